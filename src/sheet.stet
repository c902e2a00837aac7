// Reads a CSV file that people keep by hand or in a spreadsheet.
import csv
import ./spelling { bare_key, tidy }

// `row` is the number that a spreadsheet shows.
pub data Mistake { row: Size, message: Text }

pub data Columns { required: List<Text>, optional: List<Text> }

pub type Row { pub readonly number: Size, cells: Map<Text, Text> }

// People write these where they could have left a cell blank.
const words_for_blank: List<Text> = [
  "", "n/a", "none", "unknown", "not sure", "no card", "no note", "no name",
]

const item_separators = ascii_set(";\n")

pub fn says_yes(text: Str) -> Bool { bare_key(text) is "yes" | "true" }

fn says_something(column: Str, text: Str) -> Bool {
  word = bare_key(text)

  // Some people read these headings as "is it a group gift?" and "have we thanked them?".
  if column is "group" | "thanked" and word is "no" | "false" { return false }
  not words_for_blank.has(word)
}

fn items_in(column: Str, cell: Str) -> List<Text> {
  cell.split_in(item_separators)
    .map(item => tidy(item))
    .filter(item => says_something(column, item))
}

fn is_blank_row(cells: [Text], header: [Text]) -> Bool {
  for at, cell in cells {
    // Even "?" is taken as written under "gift", or under no heading.
    column = header.get(at) else ""
    is_blank = if column is "gift" | "" {
      tidy(cell).is_empty()
    } else if column == "thanked" {
      // Names here can't make a row count, since the report has to be the same without them.
      not items_in(column, cell).any(item => says_yes(item))
    } else {
      items_in(column, cell).is_empty()
    }

    if not is_blank { return false }
  }

  true
}

pub fn Row.mistake(self, take message: Text) -> Mistake { Mistake { row: @number, message } }

// Returns the cell's text as it's written, which is empty if the column is missing.
pub fn Row.text(self, column: Str) -> Text { tidy(@cells.get(column) else "") }

// Returns the items in a cell, which has a semicolon or a line break between them.
pub fn Row.items(self, column: Str) -> List<Text> { items_in(column, @cells.get(column) else "") }

// Returns the cell's only item, or none if it's blank.
pub fn Row.item(self, column: Str) -> Text? {
  items = @items(column)
  if items.size > 1 {
    fail @mistake("\"{column}\" takes one value, but has {items.size}")
  }

  try items.first()
}

// A misspelled column would lose its clues and change the answers, so an unknown one is refused.
fn read_header(cells: [Text], row: Size, columns: Columns) -> List<Text> {
  names = cells.map(cell => spelling.key(cell))
  known = columns.required + columns.optional
  for at, name in names {
    if name.is_empty() { continue }
    if not known.has(name) {
      message = "there's no column called \"{name}\". The columns are: {known.join(", ")}"
      fail Mistake { row, message }
    }

    if names[..at].has(name) {
      fail Mistake { row, message: "two columns are called \"{name}\"" }
    }
  }

  if columns.required.first_where(name => not names.has(name)) is some(name) {
    fail Mistake { row, message: "the column \"{name}\" is missing" }
  }

  names
}

fn read_row(cells: [Text], number: Size, header: [Text]) -> Row {
  advice = "Put quotes around a cell that has a comma"
  var row = Row { number, cells: Map() }
  for at, cell in cells {
    if header.get(at) is some(name) and not name.is_empty() {
      row.cells[name] = cell
    } else if not tidy(cell).is_empty() {
      fail row.mistake("\"{tidy(cell)}\" is under no heading. {advice}")
    }
  }

  // A stray comma moves the later cells under the wrong headings, even if the last one is blank.
  if cells.size > header.size {
    fail row.mistake("it has {cells.size} cells, but the header has {header.size}. {advice}")
  }

  row
}

// Returns the rows below the header, apart from the blank ones.
pub fn read(text: Str, columns: Columns) -> List<Row> fails Mistake {
  // Only the header decides on the separator, since other cells may have semicolons between names.
  separator = csv.guess_separator(text.lines().first_where(line => not line.is_blank()) else "")
  var reader = csv.reader(text, separator), header: List<Text>? = none, rows = List<Row>()
  loop {
    has_row = reader.next() catch e {
      fail Mistake { row: reader.row_number, message: "{e.kind.message()}" }
    }

    if not has_row { break }
    if is_blank_row(reader.row, header else []) { continue }

    if header is some(names) {
      rows.push(read_row(reader.row, reader.row_number, names))
    } else {
      header = read_header(reader.row, reader.row_number, columns)
    }
  }

  if header is none {
    fail Mistake { row: 1, message: "the first row has to name the columns, but the file is empty" }
  }

  rows
}
