import random
import ./samples { parcel_of, promise_of }

test "which words look alike" {
  for (a, b) in [
    ("book", "Books"),
    ("Zoe", "Zoë"),
    ("Targt", "Target"),
    ("Rosa", "Aunt Rosa"),
    ("Kjær", "Kjor"),
  ] {
    expect looks_like(Wording(a), Wording(b)) and looks_like(Wording(b), Wording(a))
  }

  for (a, b) in [
    ("book", "bookend"),
    ("Gran", "Grandma"),
    ("Al", "Bo"),
    ("Aunt Sue", "Aunt Rosa"),
    ("??", "Ann"),
  ] {
    expect not looks_like(Wording(a), Wording(b)) and not looks_like(Wording(b), Wording(a))
  }
}

test "a near miss is mentioned once, unless it's another guest's name" {
  parcels = [parcel_of("books"), parcel_of("books"), parcel_of("", ["Anna"])]
  ann = promise_of("book", ["Ann"])
  expect about(Lists(parcels, [ann])) == [
    `"Anna" among the parcels isn't the same as "Ann" among the promises`,
    `"books" among the parcels isn't the same as "book" among the promises`,
  ]
  expect about(Lists(parcels, [ann, promise_of("books", ["Anna"])]))
    == [`"books" among the parcels isn't the same as "book" among the promises`]
}

test "a guest's card on something that they didn't promise" {
  parcels = [parcel_of("toy", ["Ann"]), parcel_of("book", ["Ann"]), parcel_of("toy", ["Tim"])]
  expect about(Lists(parcels, [promise_of("book", ["Ann"])]))
    == ["gift (row 2) is from Ann but fits no promise, so it counts as an extra gift"]
}

test "a group that's split by a slip" {
  expect about(Lists([], [Promise { senders: ["Cy"], group: "stroler" }]))
    == [`the group "stroler" has nobody in it but Cy`]

  gear = promise_of("gear", ["Ann", "Bob"])
  expect about(Lists([], [gear, promise_of("", ["Ann", "Bob"])]))
    == [`"Ann; Bob" is on two rows. If that's one gift, give both the same group`]
  expect about(Lists([], [gear, promise_of("book", ["Ann", "Bob"])])).is_empty()
}

test "names that were joined without a semicolon" {
  name = each("Ann and Bob", "Ann & bob", "Bob, Cy")
  couple = promise_of("", [name])
  expect about(Lists([], [couple])).is_empty()
  expect about(Lists([], [couple, promise_of("", ["Bob"])]))
    == ["\"{name}\" counts as one guest, and \"Bob\" as another. Put semicolons between names"]
}

test "a slip is pointed out even if another guest has the parcel's spelling" {
  promises = [promise_of("books", ["Dev"]), promise_of("book", ["Elena"])]
  expect about(Lists([parcel_of("book")], promises))
    == [`"book" among the parcels isn't the same as "books" among the promises`]
}

test "a comma doesn't hide a guest's name on a card" {
  expect about(Lists([parcel_of("", ["Ann, Tim"])], [promise_of("", ["Ann"])]))
    == [`"Ann, Tim" among the parcels isn't the same as "Ann" among the promises`]
}

// Returns ways to get the word slightly wrong, some of them at the letter `at`.
fn slips_in(word: Str, at: Int) -> List<Text> {
  var slips: List<Text> = [
    "{word[..at]}{word[at + 1..]}",
    "{word[..at]}x{word[at..]}",
    "{word[..at]}x{word[at + 1..]}",
    word.replace(" ", ""),
    word.replace(" ", "-"),
  ]
  for joint in [" ", ",", ", ", "/", "+", "&", ".", " and "] {
    slips.append(["{word}{joint}more", "more{joint}{word}"])
  }

  slips
}

test "a slip in either list is pointed out, whatever the other rows say" (
  position: u8,
  is_in_parcels: Bool,
  is_also_right: Bool,
) {
  word = "buy buy baby"
  for slip in slips_in(word, Int(position) % word.size) {
    right: List<Text> = [word]
    wrong: List<Text> = if is_also_right { [word, slip] } else { [slip] }
    (came, said) = if is_in_parcels { (wrong, right) } else { (right, wrong) }
    var showers: List<Lists> = [
      Lists(came.map(text => parcel_of(text)), said.map(text => promise_of(text, ["Ann"]))),
      Lists(
        came.map(shop => Parcel { ..parcel_of(""), shop }),
        said.map(shop => Promise { senders: ["Ann"], shop }),
      ),
    ]

    // Two names among the promises are two guests, however alike they are.
    if said.size == 1 {
      showers.push(Lists(came.map(name => parcel_of("", [name])), [promise_of("", said)]))
    }

    for lists in showers {
      expect about(lists).any(warning => warning.contains("\"{slip}\""))
    }
  }
}

// There are few, so that drawn words are often alike.
const plain_letters: List<Text> = ["e", "i", "l", "o", "s", "y", "한"]

const accented_letters: List<(Text, List<Text>)> = [
  ("e", ["é", "e\u{308}", "ệ", "Ę"]),
  ("i", ["í", "Î"]),
  ("l", ["ł", "ľ"]),
  ("o", ["ø", "ọ\u{301}"]),
  ("s", ["ş", "Š"]),
  ("y", ["ý"]),
]

fn drawn_word(edit rng: random.Rng) -> List<Text> {
  List.filled_by(2 + rng.below(4), _ => plain_letters[rng.below(plain_letters.size)])
}

fn with_some_accents(edit rng: random.Rng, word: [Text]) -> Text {
  word
    .map(letter => {
      (_, forms) = accented_letters.first_where(entry => entry.0 == letter) else return letter
      forms.get(rng.below(forms.size * 2)) else letter
    })
    .join("")
}

// Returns the word itself, and all that one of README.md's slips can make of it.
fn every_slip_of(word: [Text]) -> List<List<Text>> {
  var slips: List<List<Text>> = [word, word + ["e", "s"]]
  if word.last() == "y" { slips.push(word[..word.size - 1] + ["i", "e", "s"]) }
  for at in 0..=word.size {
    (before, rest) = (word[..at], word[at..])
    for letter in plain_letters { slips.push(before + [letter] + rest) }
    if rest.size < 1 { continue }
    slips.push(before + rest[1..])
    for letter in plain_letters { slips.push(before + [letter] + rest[1..]) }
    if rest.size >= 2 { slips.push(before + [rest[1], rest[0]] + rest[2..]) }
  }

  slips
}

// Returns a shower for each column in which a parcel's word is compared with the promises'.
fn showers_with(came: Text, said: [Text]) -> List<Lists> {
  guests = said.map(name => promise_of("", [name]))
  [
    Lists([parcel_of(came)], said.map(category => promise_of(category, ["Ann"]))),
    Lists([Parcel { ..parcel_of(""), shop: came }], said.map(shop => Promise {
      senders: ["Ann"],
      shop,
    })),
    Lists([parcel_of("", [came])], guests),
    Lists([Parcel { ..parcel_of(""), not_from: [came] }], guests),
  ]
}

fn near_miss_count(lists: Lists, came: Text, said: Text) -> Int {
  about(lists).count(warning => {
    warning == "\"{came}\" among the parcels isn't the same as \"{said}\" among the promises"
  })
}

test "every slip gets a warning, accents aside, even beside another near miss" (seed: u64) {
  var rng = random.new(seed)
  word = drawn_word(edit rng)
  for slip in every_slip_of(word) {
    (a, b) = (with_some_accents(edit rng, word), with_some_accents(edit rng, slip))
    (came, said) = if rng.below(2) == 0 { (a, b) } else { (b, a) }
    if came == said { continue }

    var promised: List<Text> = [said, "{came}x"]
    rng.shuffle(edit promised)
    for lists in showers_with(came, promised) {
      for each in promised { expect near_miss_count(lists, came, each) == 1 }
    }
  }
}

test "a word that takes two slips gets no warning" (seed: u64) {
  var rng = random.new(seed)
  word = drawn_word(edit rng)
  near = every_slip_of(word)
  for other in every_slip_of(near[rng.below(near.size)]) {
    if other.is_empty() or near.has(other) or every_slip_of(other).has(word) { continue }
    (came, said) = (with_some_accents(edit rng, word), with_some_accents(edit rng, other))
    for lists in showers_with(came, [said]) { expect about(lists).is_empty() }
  }
}

// Counts the warnings that quote both spellings.
fn warnings_on(promises: [Promise], a: Str, b: Str) -> Int {
  about(Lists([], promises)).count(text => text.contains("\"{a}\"") and text.contains("\"{b}\""))
}

// Each bit says whether the name has one of four words.
type WordSet = u8 where 1 <= it <= 15

fn name_words(set: WordSet) -> List<Text> {
  words: List<(u8, Text)> = [(1, "Aunt"), (2, "Dan"), (4, "Dana"), (8, "Lee")]
  words.filter(((bit, _)) => (set & bit) != 0).map(((_, word)) => copy word)
}

test "a gift's senders get one warning just if one has every word of the other" (
  first: WordSet,
  second: WordSet,
) {
  a = name_words(first).join(" ")
  b = name_words(second).reversed().join(" ").upper_ascii()
  shared = [promise_of("book", [a, "Bob", b].sorted()), promise_of("toy", [a, b].sorted())]
  expect warnings_on(shared, a, b) == Int((first & second) == first or (first & second) == second)
  expect warnings_on([promise_of("", [a]), promise_of("", [b])], a, b) == 0
}

test "senders whose names are only alike get no warning" {
  expect about(Lists([], [promise_of("", ["Ann Lee", "Bob Lee", "Dan", "Jan"])])).is_empty()
}

fn warnings_on_groups(a: Text, b: Text) -> Int {
  promises = [
    Promise { senders: ["Ann", "Bob"], group: a },
    Promise { senders: ["Cy", "Di"], group: b },
  ]
  expect warnings_on(promises.reversed(), a, b) == warnings_on(promises, a, b)
  warnings_on(promises, a, b)
}

test "two groups get one warning just if they differ by one letter" (position: u8) {
  name = "stroller 2"
  at = Int(position) % (name.size + 1)
  letters: List<Text> = ["", "l", "X", "é", "o\u{308}", "ж"]
  pieces = letters + ["1", "2", "٣", "-", "🎁", "qq"]
  for one in pieces {
    for other in pieces.filter(piece => piece != one) {
      a = "{name[..at]}{one}{name[at..]}"
      b = "{name[..at]}{other}{name[at..]}".upper_ascii()
      expect warnings_on_groups(a, b) == Int(letters.has(one) and letters.has(other))
    }
  }
}
