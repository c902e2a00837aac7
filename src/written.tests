// Writes a drawn shower into its two files, as untidily as README.md allows.
import random
import time { Date }
import unicode
import ./gifts { Lists, Mailing, Parcel, Promise }
import ./model

pub data Files { parcels: Text, promises: Text }

type Writer { rng: random.Rng, leaves_blanks_empty: Bool }

// These come along when text is pasted from a chat, a web page or a contact card.
const unseen: List<Text> = [
  "\u{ad}",
  "\u{200b}",
  "\u{200d}",
  "\u{200e}",
  "\u{202c}",
  "\u{2068}",
  "\u{fe0f}",
  "\u{feff}",
]

const apostrophes: List<Text> = ["'", "’", "‘"]

const punctuation: List<Text> = [
  "?", "??", "-", "—", "...", "…", "(", ")", "[", "]", "“", "”", "*", "_", "/", "¿", "？", " ! ",
]

const words_for_nothing: List<Text> = [
  "", "n/a", "none", "unknown", "not sure", "no card", "no note", "no name",
]

fn spellings(word: Str) -> List<Text> {
  [
    word,
    word.lower_ascii(),
    word.upper_ascii().replace("ë", "Ë"),
    word.replace("ë", "e\u{308}"),
    " {word.replace(" ", "  ")}\u{a0}",
  ]
}

// Returns the model's own spelling of a word.
pub fn meant(pasted: Str) -> Text {
  var spelling: Text = pasted
  for mark in unseen { spelling = spelling.replace(mark, "") }
  for mark in apostrophes { spelling = spelling.replace(mark, "'") }

  capitalized = model.everyone + ["Etsy", "Macy's"]
  capitalized.first_where(word => spellings(word).has(spelling)) else spelling.lower_ascii()
}

fn Writer.pick(edit self, choices: [Text]) -> Text { choices[@rng.below(choices.size)] }

fn Writer.paste(edit self, text: Str) -> Text {
  if @rng.below(4) > 0 { text } else { "{@pick(unseen)}{unicode.trim(text)}{@pick(unseen)}" }
}

fn Writer.marks(edit self) -> Text {
  if @rng.below(2) == 0 { @pick(punctuation) } else { "" }
}

fn Writer.punctuate(edit self, word: Str) -> Text {
  @paste("{@marks()}{@pick(spellings(word))}{@marks()}")
}

// Returns the word in any spelling, perhaps with punctuation at its ends.
pub fn punctuated(word: Str, seed: u64) -> Text {
  var writer = Writer { rng: random.new(seed), leaves_blanks_empty: false }
  writer.punctuate(word)
}

fn Writer.blank(edit self, column: Str = "") -> Text {
  var word = if @rng.below(2) == 0 { @pick(words_for_nothing) } else { "" }
  if column is "group" | "thanked" and @rng.below(2) == 0 { word = @pick(["no", "false"]) }
  cell = @punctuate(word)

  // It's drawn either way, so that the rest of the file comes out the same.
  if @leaves_blanks_empty { "" } else { cell }
}

fn Writer.word(edit self, word: Text?) -> Text {
  spelling = @pick(spellings(word else return @blank()))
  @paste(spelling.replace("'", @pick(apostrophes)))
}

// Now and then the first word is written again, perhaps in another spelling, or an item is blank.
fn Writer.words(edit self, words: [Text], column: Str = "") -> Text {
  if words.is_empty() { return @blank(column) }
  var items = words.map(word => @word(word))
  if @rng.below(4) == 0 { items.push(@word(words[0])) }
  if @rng.below(4) == 0 { items.insert(@rng.below(items.size + 1), @blank(column)) }
  items.join(@pick([";", "; ", "\n"]))
}

fn Writer.day(edit self, day: Date?) -> Text { "{day else return @blank()}" }

fn Writer.week_from(edit self, day: Date) -> Text { "{@pick(["week of", "Week of"])} {day}" }

// Returns a cell for each row that it takes to give these days.
fn Writer.mailing(edit self, mailed: Mailing?) -> List<Text> {
  days = mailed else return [@blank()]
  earlier_week = days.last.plus_days(-6) else panic("the showers are in 2027")
  if days.first == days.last and @rng.below(2) == 0 { return [@day(days.first)] }
  if earlier_week == days.first { return [@week_from(days.first)] }

  var weeks: List<Text> = [@week_from(earlier_week), @week_from(days.first)]
  @rng.shuffle(edit weeks)
  weeks
}

fn Writer.parcel_row(edit self, parcel: Parcel, leaves_thanked_empty: Bool) -> List<Text> {
  thanked = @words(parcel.already_thanked, "thanked")
  [
    parcel.gift,
    @day(parcel.arrived),
    @words(parcel.categories),
    @word(parcel.shop),
    @day(parcel.postmark),
    @words(parcel.card),
    @words(parcel.not_from),
    if leaves_thanked_empty { "" } else { thanked },
  ]
}

fn Writer.lone_row(edit self, promise: Promise) -> List<Text> {
  var senders = copy promise.senders
  @rng.shuffle(edit senders)
  mailed = if promise.mailed is some(days) {
    if days.first == days.last { @day(days.first) } else { @week_from(days.first) }
  } else {
    @blank()
  }

  [@words(senders), @blank("group"), @word(promise.category), @word(promise.shop), mailed]
}

// Each member and each clue is on one of the rows, and may be on others too.
fn Writer.group_rows(edit self, promise: Promise) -> List<List<Text>> {
  count = 2 + @rng.below(2)
  var names = List.filled_by(count, _ => List.filled(1, @pick(promise.senders)))
  for name in promise.senders { names[@rng.below(count)].push(name) }

  var mailings = @mailing(promise.mailed)
  while mailings.size < count { mailings.insert(@rng.below(mailings.size + 1), @blank()) }

  category_row = @rng.below(count)
  shop_row = @rng.below(count)
  List.filled_by(count, at => {
    category = if at == category_row or @rng.below(3) == 0 { promise.category } else { none }
    shop = if at == shop_row or @rng.below(3) == 0 { promise.shop } else { none }
    [@words(names[at]), @word(promise.group), @word(category), @word(shop), mailings[at]]
  })
}

// A group's later rows may be anywhere below its first.
fn Writer.promise_rows(edit self, promises: [Promise]) -> List<List<Text>> {
  var rows = List<List<Text>>()
  for _, promise in reverse promises {
    if promise.group is none {
      rows.insert(0, @lone_row(promise))
      continue
    }

    parts = @group_rows(promise)
    for part in parts[1..] { rows.insert(@rng.below(rows.size + 1), part) }
    rows.insert(0, parts[0])
  }

  rows
}

fn Writer.sheet(edit self, header: [Text], rows: [List<Text>]) -> Text {
  separator = @pick([",", ";", "\t", "|"])
  line_end = @pick(["\n", "\r\n"])
  var order = List.filled_by(header.size, at => at)
  @rng.shuffle(edit order)

  var text = order.map(at => @word(header[at])).join(separator) + line_end
  blank_row = header.map(column => if column == "gift" { "" } else { @blank(column) })
  for row in rows + List.filled(@rng.below(2), blank_row) {
    cells = order.map(at => {
      if row[at].has(';') or row[at].has('\n') { "\"{row[at]}\"" } else { row[at] }
    })

    text.add(cells.join(separator) + line_end)
  }

  text
}

pub fn files(
  shower: Lists,
  seed: u64,
  leaves_blanks_empty: Bool = false,
  leaves_thanked_empty: Bool = false,
) -> Files {
  // The shower may have been drawn from the same seed.
  var writer = Writer { rng: random.new(~seed), leaves_blanks_empty }
  parcel_rows = shower.parcels.map(parcel => writer.parcel_row(parcel, leaves_thanked_empty))
  promise_rows = writer.promise_rows(shower.promises)
  Files {
    parcels: writer.sheet(
      ["gift", "arrived", "category", "shop", "postmark", "from", "not from", "thanked"],
      parcel_rows,
    ),
    promises: writer.sheet(["from", "group", "category", "shop", "mailed"], promise_rows),
  }
}
