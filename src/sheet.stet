// Reads a CSV file that people keep by hand or in a spreadsheet.
import csv
import ./spelling { bare_key, tidy }

// `row` is the number that a spreadsheet shows.
pub data Mistake { row: Size, message: Text }

pub type Content =
  | as_written  // Even "?" says something here.
  | items       // An item that only says "I don't know" is left out.
  // These are items too, under a heading that some people take for a question. Their no is a blank,
  // and their yes is refused with this advice.
  | not_yes_or_no(advice: Text)

pub data Column {
  name: Text,
  content: Content = :items,
  is_required: Bool = false,
  makes_a_row_count: Bool = true,  // If not, a row with nothing else in it is skipped.
}

type Cell { text: Text, content: Content }

pub type Row { pub readonly number: Size, cells: Map<Text, Cell> }

// People write these where they could have left a cell blank.
const words_for_blank: List<Text> = [
  "", "n/a", "none", "unknown", "not sure", "no card", "no note", "no name",
]

const item_separators = ascii_set(";\n")

fn Cell.says_something(self, item: Str) -> Bool {
  word = bare_key(item)
  if @content is :not_yes_or_no(_) and word is "no" | "false" { return false }
  not words_for_blank.has(word)
}

fn Cell.items(self) -> List<Text> {
  @text.split_in(item_separators).map(item => tidy(item)).filter(item => @says_something(item))
}

fn Cell.is_blank(self) -> Bool {
  if @content is :as_written { tidy(@text).is_empty() } else { @items().is_empty() }
}

// Returns the message, if the cell has a yes where its column takes none.
fn Cell.complaint(self) -> Text? {
  :not_yes_or_no(advice) = @content else return none
  yes = try @items().first_where(item => bare_key(item) is "yes" | "true")
  "{advice}, not \"{yes}\""
}

// `header` has none for a column with no heading, where anything at all makes the row count.
fn is_blank_row(texts: [Text], header: [Column?]) -> Bool {
  for at, text in texts {
    column = (header.get(at) else none) else Column { name: "", content: :as_written }
    cell = Cell { text, content: column.content }
    counts = if column.makes_a_row_count {
      not cell.is_blank()
    } else {
      cell.complaint() is not none
    }

    if counts { return false }
  }

  true
}

pub fn Row.mistake(self, take message: Text) -> Mistake { Mistake { row: @number, message } }

// Returns the cell's text as it's written, which is empty if the column is missing.
pub fn Row.text(self, column: Str) -> Text { tidy(@cells.get(column)?.text else "") }

// Returns the items in a cell, which has a semicolon or a line break between them.
pub fn Row.items(self, column: Str) -> List<Text> {
  cell = @cells.get(column) else return []
  cell.items()
}

// Returns the cell's only item, or none if it's blank.
pub fn Row.item(self, column: Str) -> Text? {
  items = @items(column)
  if items.size > 1 {
    fail @mistake("\"{column}\" takes one value, but has {items.size}")
  }

  try items.first()
}

// `read` leaves this to its caller, who decides which of a row's mistakes is reported first.
pub fn Row.refuse_a_yes(self) {
  for _, cell in @cells {
    if cell.complaint() is some(message) { fail @mistake(message) }
  }
}

// A misspelled column would lose its clues and change the answers, so an unknown one is refused.
fn read_header(cells: [Text], row: Size, columns: [Column]) -> List<Column?> {
  names = cells.map(cell => spelling.key(cell))
  known = columns.map(column => copy column.name)
  for at, name in names {
    if name.is_empty() { continue }
    if not known.has(name) {
      message = "there's no column called \"{name}\". The columns are: {known.join(", ")}"
      fail Mistake { row, message }
    }

    if names[..at].has(name) {
      fail Mistake { row, message: "two columns are called \"{name}\"" }
    }
  }

  if columns.first_where(each => each.is_required and not names.has(each.name)) is some(column) {
    fail Mistake { row, message: "the column \"{column.name}\" is missing" }
  }

  names.map(name => copy columns.first_where(column => column.name == name))
}

fn read_row(cells: [Text], number: Size, header: [Column?]) -> Row {
  advice = "Put quotes around a cell that has a comma"
  var row = Row { number, cells: Map() }
  for at, cell in cells {
    if header.get(at) is some(some(column)) {
      row.cells[column.name] = Cell { text: cell, content: column.content }
    } else if not tidy(cell).is_empty() {
      fail row.mistake("\"{tidy(cell)}\" is under no heading. {advice}")
    }
  }

  // A stray comma moves the later cells under the wrong headings, even if the last one is blank.
  if cells.size > header.size {
    fail row.mistake("it has {cells.size} cells, but the header has {header.size}. {advice}")
  }

  row
}

// Returns the rows below the header, apart from the blank ones.
pub fn read(text: Str, columns: [Column]) -> List<Row> fails Mistake {
  // Only the header decides on the separator, since other cells may have semicolons between names.
  separator = csv.guess_separator(text.lines().first_where(line => not line.is_blank()) else "")
  var reader = csv.reader(text, separator), header: List<Column?>? = none, rows = List<Row>()
  loop {
    has_row = reader.next() catch e {
      fail Mistake { row: reader.row_number, message: "{e.kind.message()}" }
    }

    if not has_row { break }
    if is_blank_row(reader.row, header else []) { continue }

    if header is some(headings) {
      rows.push(read_row(reader.row, reader.row_number, headings))
    } else {
      header = read_header(reader.row, reader.row_number, columns)
    }
  }

  if header is none {
    fail Mistake { row: 1, message: "the first row has to name the columns, but the file is empty" }
  }

  rows
}
