// Points out likely slips in the lists. Elimination trusts them completely, so one misspelled word
// can name the wrong sender for some other parcel.
import text_search
import unicode
import ./gifts { Lists, Parcel, Promise }
import ./groups
import ./spelling { key }

// Returns what's left of each after the start that they share.
fn endings(a: [Char], b: [Char]) -> ([Char], [Char]) {
  var at = 0
  while at < a.size and at < b.size and a[at] == b[at] { at += 1 }
  (a[at..], b[at..])
}

// Returns true if at most one character was added, dropped or changed.
fn is_one_edit_apart(a: [Char], b: [Char]) -> Bool {
  if a.size > b.size { return is_one_edit_apart(b, a) }
  (short, long) = endings(a, b)
  if short.is_empty() { return long.size <= 1 }
  short == long[1..] or short[1..] == long[1..]
}

fn is_one_swap_apart(a: [Char], b: [Char]) -> Bool {
  (one, other) = endings(a, b)
  if one.size < 2 or other.size < 2 { return false }
  one[0] == other[1] and one[1] == other[0] and one[2..] == other[2..]
}

// A plain "s" is one edit, so it isn't needed here.
fn is_plural_of(many: [Char], one: [Char]) -> Bool {
  endings(many, one) is (['e', 's'], []) | (['i', 'e', 's'], ['y'])
}

fn is_one_slip_apart(a: [Char], b: [Char]) -> Bool {
  is_one_edit_apart(a, b) or is_one_swap_apart(a, b) or is_plural_of(a, b) or is_plural_of(b, a)
}

// "group 1" and "group 2" aren't, since a digit isn't a letter.
fn is_one_letter_apart(a: [Char], b: [Char]) -> Bool {
  is_one_edit_apart(a, b)
    and a.filter(char => not unicode.is_letter(char))
      == b.filter(char => not unicode.is_letter(char))
}

fn words_in(text: Str) -> List<Text> {
  unicode
    .split_where(key(text), char => char.is_space() or unicode.is_punctuation_or_symbol(char))
    .filter_map(word => if word.is_empty() { none } else { "{word}" })
}

fn has_words_of(whole: [Text], part: [Text]) -> Bool {
  not part.is_empty() and part.all(word => whole.has(word))
}

// The forms in which a text is compared. Its letters leave out spaces and punctuation.
type Wording { text: Text, words: List<Text>, letters: List<Char>, bare_letters: List<Char> }

fn Wording.new(text: Str) -> Wording {
  words = words_in(text)
  joined = words.join("")
  Wording {
    text,
    words,
    letters: joined.char_list(),
    bare_letters: text_search.fold(joined).char_list(),
  }
}

// "books" looks like "book", "Aunt Rosa" like "Rosa", and "book/toy" like "toy". The letters are
// compared with their accents too, since taking those off turns "æ" into two.
fn looks_like(a: Wording, b: Wording) -> Bool {
  is_one_slip_apart(a.letters, b.letters)
    or is_one_slip_apart(a.bare_letters, b.bare_letters)
    or has_words_of(a.words, b.words)
    or has_words_of(b.words, a.words)
}

// Returns the positions of each two items that are alike, with the earlier one first.
fn alike_pairs<T>(items: [T], are_alike: fn(T, T) -> Bool) -> List<(Int, Int)> {
  var pairs = List<(Int, Int)>()
  for later in 0..items.size {
    for earlier in 0..later {
      if are_alike(items[earlier], items[later]) { pairs.push((earlier, later)) }
    }
  }

  pairs
}

// Finds the parcels' words that are nearly what some promise has, even if another has it exactly.
fn near_misses(written: [Text], promised: Set<Text>) -> List<Text> {
  others = promised.map(text => Wording(text))
  Set.of(written).map(text => Wording(text)).flat_map(word => {
    others.filter(other => other.text != word.text and looks_like(word, other)).map(similar => {
      "\"{word.text}\" among the parcels isn't the same as \"{similar.text}\" among the promises"
    })
  })
}

fn spelling_warnings(lists: Lists) -> List<Text> {
  parcels = lists.parcels
  categories = Set.of(lists.promises.filter_map(promise => promise.category))
  shops = Set.of(lists.promises.filter_map(promise => promise.shop))

  // Dan and Jan may both be guests, so a guest's own name is never a slip.
  names = parcels.flat_map(parcel => parcel.card + parcel.not_from)
  near_misses(names.filter(name => not lists.guests.has(name)), lists.guests)
    + near_misses(parcels.flat_map(parcel => copy parcel.categories), categories)
    + near_misses(parcels.filter_map(parcel => parcel.shop), shops)
}

// A couple may be written as one guest, but then a partner who's also listed alone is thanked
// twice.
fn joint_name_warning(name: Str, guests: [Text]) -> Text? {
  parts = key(name).replace(" and ", ",").replace("&", ",").split(',').map(part => key(part))
  if parts.size < 2 { return none }
  partner = try guests.first_where(guest => parts.has(key(guest)))
  "\"{name}\" counts as one guest, and \"{partner}\" as another. Put semicolons between names"
}

// "Rosa" may be "Aunt Rosa", who would then be thanked twice.
fn sender_warnings(promise: Promise) -> List<Text> {
  names = promise.senders
  words = names.map(name => words_in(name))
  alike_pairs(words, (a, b) => has_words_of(a, b) or has_words_of(b, a)).map(((a, b)) => {
    "\"{names[a]}\" and \"{names[b]}\" share in a gift. If that's one guest, use one name"
  })
}

// If this was the promised gift after all, the promise is free to explain someone else's parcel.
fn card_warning(lists: Lists, parcel: Parcel) -> Text? {
  guest = try parcel.card.first_where(name => lists.guests.has(name))
  if lists.promises.any(promise => lists.fits(parcel, promise)) { return none }
  "{parcel.gift} (row {parcel.row}) is from {guest} but fits no promise, so it counts as an extra gift"
}

fn could_be_one_gift(a: Promise, b: Promise) -> Bool {
  if a.senders != b.senders or (a.group is not none and b.group is not none) { return false }
  _ = groups.join(a, b) catch _ { return false }
  true
}

fn group_warning(promise: Promise, earlier: [Promise]) -> Text? {
  if promise.senders is [only] {
    return "the group \"{try promise.group}\" has nobody in it but {only}"
  }

  if not earlier.any(other => could_be_one_gift(other, promise)) { return none }
  "\"{promise.senders.join("; ")}\" is on two rows. If that's one gift, give both the same group"
}

fn split_group_warnings(promises: [Promise]) -> List<Text> {
  names = promises.filter_map(promise => promise.group)
  keys = names.map(name => key(name).char_list())
  alike_pairs(keys, (a, b) => is_one_letter_apart(a, b)).map(((a, b)) => {
    "\"{names[a]}\" and \"{names[b]}\" are two groups. If that's one gift, use one name"
  })
}

pub fn about(lists: Lists) -> List<Text> {
  guests = lists.guests.keys()
  var found = spelling_warnings(lists)
    + guests.filter_map(name => joint_name_warning(name, guests))
    + Set.of(lists.promises.flat_map(promise => sender_warnings(promise))).keys()
    + split_group_warnings(lists.promises)
    + lists.parcels.filter_map(parcel => card_warning(lists, parcel))
  for at, promise in lists.promises {
    if group_warning(promise, lists.promises[..at]) is some(warning) { found.push_unique(warning) }
  }

  found
}
