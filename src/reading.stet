// Turns the parents' sheet into parcels, and the host's sheet into promises.
import time { Date }
import ./gifts { Mailing, Parcel, Promise }
import ./groups { Gathering }
import ./sheet { Column, Row }
import ./spelling

const parcel_columns: List<Column> = [
  Column { name: "gift", content: :as_written, is_required: true },
  Column { name: "arrived", is_required: true },
  Column { name: "category" },
  Column { name: "shop" },
  Column { name: "postmark" },
  Column { name: "from" },
  Column { name: "not from" },
  Column {
    name: "thanked",
    content: :not_yes_or_no("\"thanked\" needs the names of those who've been thanked"),
    makes_a_row_count: false,  // The report has to be the same without these names.
  },
  Column { name: "notes" },
]

const promise_columns: List<Column> = [
  Column { name: "from", is_required: true },
  Column { name: "category" },
  Column { name: "shop" },
  Column { name: "mailed" },
  // Every row with a yes would become the same gift.
  Column { name: "group", content: :not_yes_or_no("a group needs a name of its own") },
  Column { name: "notes" },
]

// Gives each name, category, shop and group the spelling that it had first, so that "ann" is "Ann".
// Both sheets have to be read by the same Reader.
pub type Reader { spellings: Map<(Kind, Text), Text> }
  claim every entry, word in @spellings { key_of(word) == entry.1 }
  claim every method { @remembers(old self) }

type Kind = name | category | shop | group

// This is for claims, and is only optional because a proof can't know that it returns.
fn key_of(word: Str) -> Text? { spelling.key(word) }

spec fn is_same_word(a: Text, b: Text) -> Bool { key_of(a) is not none and key_of(a) == key_of(b) }

spec fn has_each_word(words: [Text], wanted: [Text]) -> Bool {
  every each in wanted {
    any word in words { is_same_word(word, each) }
  }
}

spec fn are_same_words(a: [Text], b: [Text]) -> Bool { has_each_word(a, b) and has_each_word(b, a) }

// The name has the one spelling that this Reader keeps for it.
spec fn Reader.knows(self, name: Text) -> Bool {
  opaque
  key_of(name) is some(key) and @spellings.get((Kind.name, key)) == name
}

spec fn Reader.knows_all(self, names: [Text]) -> Bool {
  every name in names { @knows(name) }
}

spec fn Reader.remembers(self, earlier: Reader) -> Bool {
  every name: Text {
    if earlier.knows(name) { @knows(name) }
  }
}

// So a guest can't turn into two, and be thanked twice or not be recognized on a card.
pub proof fn a_name_has_one_spelling(reader: Reader, a: Text, b: Text) {
  require reader.knows(a), reader.knows(b)
  claim is_same_word(a, b) == (a == b)
}

pub fn Reader.new() -> Reader { Reader { spellings: Map() } }

fn Reader.spell(edit self, kind: Kind, word: Str) -> Text {
  claim is_same_word(result, word) and if kind == :name { @knows(result) }

  @spellings.get_or_insert((kind, spelling.key(word)), word)
}

spec fn is_word_in(row: Row, column: Str, word: Text?) -> Bool {
  opaque
  if row.item(column) returns cell {
    if cell is some(written) {
      word is some(kept) and is_same_word(kept, written)
    } else {
      word is none
    }
  }
}

fn Reader.word(edit self, kind: Kind, row: Row, column: Str) -> Text? {
  claim if succeeds { is_word_in(row, column, result) }

  @spell(kind, try row.item(column))
}

fn Reader.words(edit self, kind: Kind, row: Row, column: Str) -> List<Text> {
  claim are_same_words(result, row.items(column))
  claim if kind == :name { @knows_all(result) }

  items = row.items(column)
  var words = List<Text>()
  for at, item in items {
    invariant are_same_words(words, items[..at]) and if kind == :name { @knows_all(words) }

    words.push_unique(@spell(kind, item))
  }

  words
}

fn date_in(row: Row, column: Str) -> Date? {
  text = try row.item(column)
  Date.parse(text) else fail row.mistake("\"{text}\" isn't a date like 2027-01-04")
}

fn parse_mailing(text: Str) -> Mailing? {
  claim if Date.parse(text) is some(day) {
    result is some(days) and days.first == day and days.last == day
  }

  claim if text.lower_ascii().strip_prefix("week of ") is some(rest) and result is some(days) {
    Date.parse(rest) == days.first and days.first.plus_days(6) == days.last
  }

  if Date.parse(text) is some(day) { return Mailing { first: day, last: day } }
  first = try Date.parse(try text.lower_ascii().strip_prefix("week of "))
  Mailing { first, last: try first.plus_days(6) }
}

fn mailing_in(row: Row) -> Mailing? {
  // A date that can't be read is refused, and never taken for a blank.
  claim if succeeds {
    if row.item("mailed") is some(cell) {
      result is not none and result == parse_mailing(cell)
    } else {
      result is none
    }
  }

  text = try row.item("mailed")
  parse_mailing(text)
    else fail row.mistake("\"{text}\" isn't a date like 2027-01-04 or week of 2027-01-04")
}

spec fn is_parcel_in(row: Row, parcel: Parcel) -> Bool {
  opaque
  parcel.row == row.number
    and date_in(row, "arrived") returns day
    and day == parcel.arrived
    and (if row.items("from") returns names { are_same_words(parcel.card, names) })
    and (if row.items("not from") returns names { are_same_words(parcel.not_from, names) })
    and (if row.items("category") returns words { are_same_words(parcel.categories, words) })
    and is_word_in(row, "shop", parcel.shop)
    and date_in(row, "postmark") returns postmark
    and postmark == parcel.postmark
}

fn Reader.parcel(edit self, row: Row, today: Date) -> Parcel {
  claim if succeeds { is_parcel_in(row, result) and result.arrived <= today }
  claim if succeeds { @knows_all(result.card) }

  row.refuse_a_yes()
  gift = row.text("gift")
  if gift.is_empty() { fail row.mistake("\"gift\" has to say what came") }

  parcel = Parcel {
    row: row.number,
    gift,
    arrived: date_in(row, "arrived") else fail row.mistake("\"arrived\" needs a date"),
    categories: @words(:category, row, "category"),
    shop: @word(:shop, row, "shop"),
    postmark: date_in(row, "postmark"),
    card: @words(:name, row, "from"),
    not_from: @words(:name, row, "not from"),
  }

  if parcel.arrived > today {
    fail row.mistake("the arrival on {parcel.arrived} is after today, {today}")
  }

  if parcel.postmark is some(day) and day > parcel.arrived {
    fail row.mistake("the postmark is later than the day that it arrived")
  }

  if parcel.card.first_where(name => parcel.not_from.has(name)) is some(name) {
    fail row.mistake("{name} is under both \"from\" and \"not from\"")
  }

  parcel
}

spec fn is_promise_in(row: Row, promise: Promise) -> Bool {
  opaque
  (if row.items("from") returns names { are_same_words(promise.senders, names) })
    and is_word_in(row, "group", promise.group)
    and is_word_in(row, "category", promise.category)
    and is_word_in(row, "shop", promise.shop)
    and mailing_in(row) returns days
    and promise.mailed == days
}

fn Reader.promise(edit self, row: Row) -> Promise {
  claim if succeeds { is_promise_in(row, result) }
  claim if succeeds { @knows_all(result.senders) }

  names = @words(:name, row, "from")
  spec written = names
  senders = names.sorted()
  prove every name in written { senders.has(name) }
  prove every name in senders { written.has(name) }
  prove are_same_words(senders, row.items("from"))
  prove @knows_all(senders)
  if senders.is_empty() { fail row.mistake("\"from\" needs a name") }
  row.refuse_a_yes()

  Promise {
    senders,
    group: @word(:group, row, "group"),
    category: @word(:category, row, "category"),
    shop: @word(:shop, row, "shop"),
    mailed: mailing_in(row),
  }
}

spec fn has_thanked_in(row: Row, parcel: Parcel) -> Bool {
  opaque
  if row.items("thanked") returns names { are_same_words(parcel.already_thanked, names) }
}

pub fn Reader.parcels(edit self, text: Str, today: Date) -> List<Parcel> {
  // Each row is a parcel, with just its dates, names and clues.
  claim if succeeds {
    rows = sheet.read(text, parcel_columns)
    result.size == rows.size and every at, row in rows { is_parcel_in(row, result[at]) }
  }

  claim if succeeds {
    every parcel in result { @knows_all(parcel.card) and parcel.arrived <= today }
  }

  claim if succeeds {
    every at, row in sheet.read(text, parcel_columns) { has_thanked_in(row, result[at]) }
  }

  claim if succeeds {
    every parcel in result { @knows_all(parcel.already_thanked) }
  }

  rows = sheet.read(text, parcel_columns)
  var parcels = List<Parcel>()
  for done, row in rows {
    invariant parcels.size == done and every at in 0..done { is_parcel_in(rows[at], parcels[at]) }

    parcels.push(@parcel(row, today))
  }

  // These are read last, so that they can't decide how a name on a later card is spelled.
  for done, row in rows {
    invariant every at in 0..done { has_thanked_in(rows[at], parcels[at]) }

    parcels[done].already_thanked = @words(:name, row, "thanked")
  }

  parcels
}

spec fn has_just(gathering: Gathering, rows: [Row]) -> Bool {
  gathering.rows.size == rows.size
    and every at, row in rows { is_promise_in(row, gathering.rows[at]) }
}

fn Reader.gather(edit self, rows: [Row]) -> Gathering {
  claim if succeeds { has_just(result, rows) }
  claim if succeeds {
    every said in result.rows { @knows_all(said.senders) }
  }

  var gathering = Gathering()
  for done, row in rows {
    invariant gathering.rows.size == done
      and every at in 0..done { is_promise_in(rows[at], gathering.rows[at]) }

    promise = @promise(row)
    gathering.add(promise) catch e {
      group = promise.group else panic("only the rows of a group can disagree")
      fail row.mistake("an earlier row gives the group \"{group}\" a different {e.subject}")
    }
  }

  gathering
}

// The promise has all of the row's names, and keeps within its mailing days.
spec fn accounts_for(promise: Promise, row: Row) -> Bool {
  opaque
  (if row.items("from") returns names { has_each_word(promise.senders, names) })
    and mailing_in(row) returns days
    and groups.is_mailed_within(promise.mailed, days)
}

proof fn a_row_is_accounted_for(row: Row, said: Promise, promise: Promise) {
  require is_promise_in(row, said), groups.includes(promise, said)
  claim accounts_for(promise, row)
}

pub fn Reader.promises(edit self, text: Str) -> List<Promise> {
  // The promises are just those rows, gathered, so all of Gathering's claims hold of them.
  claim if succeeds {
    rows = sheet.read(text, promise_columns)
    any gathering: Gathering { gathering.promises == result and has_just(gathering, rows) }
  }

  // No row of the host's list is lost.
  claim if succeeds {
    every row in sheet.read(text, promise_columns) {
      any promise in result { accounts_for(promise, row) }
    }
  }

  claim if succeeds {
    every promise in result { @knows_all(promise.senders) }
  }

  rows = sheet.read(text, promise_columns)
  gathering = @gather(rows)
  prove every promise in gathering.promises {
    every name in promise.senders {
      any said in gathering.rows { said.senders.has(name) }
    }
  }

  prove every at, row in rows {
    any promise in gathering.promises { accounts_for(promise, row) }
  } by {
    said = gathering.rows[at]
    prove every promise in gathering.promises {
      if groups.includes(promise, said) { accounts_for(promise, row) }
    } by {
      a_row_is_accounted_for(row, said, promise)
    }
  }

  gathering.promises
}
