// Turns the parents' sheet into parcels, and the host's sheet into promises.
import time { Date }
import unicode
import ./gifts { Mailing, Parcel, Promise }
import ./groups
import ./sheet { Columns, Row }

const parcel_columns = Columns {
  required: ["gift", "arrived"],
  optional: ["category", "shop", "postmark", "from", "not from", "notes"],
}

const promise_columns = Columns {
  required: ["from"],
  optional: ["category", "shop", "mailed", "group", "notes"],
}

// Gives each name, category, shop and group the spelling that it had first, so that "ann" is "Ann".
// Both sheets have to be read by the same Reader.
pub type Reader { spellings: Map<(Kind, Text), Text> }
type Kind = name | category | shop | group

pub fn Reader.new() -> Reader { Reader { spellings: Map() } }

fn Reader.spell(edit self, kind: Kind, word: Str) -> Text {
  @spellings.get_or_insert((kind, unicode.name_key(word)), word)
}

fn Reader.word(edit self, kind: Kind, row: Row, column: Str) -> Text? {
  @spell(kind, try row.item(column))
}

fn Reader.words(edit self, kind: Kind, row: Row, column: Str) -> List<Text> {
  var words = List<Text>()
  for item in row.items(column) { words.push_unique(@spell(kind, item)) }
  words
}

fn date_in(row: Row, column: Str) -> Date? {
  text = try row.item(column)
  Date.parse(text) else fail row.mistake("\"{text}\" isn't a date like 2027-01-04")
}

fn parse_mailing(text: Str) -> Mailing? {
  if Date.parse(text) is some(day) { return Mailing { first: day, last: day } }
  first = try Date.parse(try text.lower_ascii().strip_prefix("week of "))
  Mailing { first, last: try first.plus_days(6) }
}

fn mailing_in(row: Row) -> Mailing? {
  text = try row.item("mailed")
  parse_mailing(text)
    else fail row.mistake("\"{text}\" isn't a date like 2027-01-04 or week of 2027-01-04")
}

fn Reader.parcel(edit self, row: Row) -> Parcel {
  gift = row.text("gift")
  if gift.is_empty() { fail row.mistake("\"gift\" has to say what came") }

  parcel = Parcel {
    row: row.number,
    gift,
    arrived: date_in(row, "arrived") else fail row.mistake("\"arrived\" needs a date"),
    categories: @words(:category, row, "category"),
    shop: @word(:shop, row, "shop"),
    postmark: date_in(row, "postmark"),
    card: @words(:name, row, "from"),
    not_from: @words(:name, row, "not from"),
  }

  if parcel.postmark is some(day) and day > parcel.arrived {
    fail row.mistake("the postmark is later than the day that it arrived")
  }

  if parcel.card.first_where(name => parcel.not_from.has(name)) is some(name) {
    fail row.mistake("{name} is under both \"from\" and \"not from\"")
  }

  parcel
}

fn Reader.promise(edit self, row: Row) -> Promise {
  senders = @words(:name, row, "from").sorted()
  if senders.is_empty() { fail row.mistake("\"from\" needs a name") }

  Promise {
    senders,
    group: @word(:group, row, "group"),
    category: @word(:category, row, "category"),
    shop: @word(:shop, row, "shop"),
    mailed: mailing_in(row),
  }
}

pub fn Reader.parcels(edit self, text: Str) -> List<Parcel> {
  sheet.read(text, parcel_columns).map(row => @parcel(row))
}

pub fn Reader.promises(edit self, text: Str) -> List<Promise> {
  var gathering = groups.Gathering()
  for row in sheet.read(text, promise_columns) {
    promise = @promise(row)
    gathering.add(promise) catch e {
      group = promise.group else panic("only the rows of a group can disagree")
      fail row.mistake("an earlier row gives the group \"{group}\" a different {e.subject}")
    }
  }

  gathering.promises
}
