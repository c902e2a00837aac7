fn rows_of(text: Str) -> List<Row> {
  read(text, [Column { name: "from", is_required: true }, Column { name: "shop" }])
}

fn complaint(text: Str) -> Text {
  _ = rows_of(text) catch e { return "{e.row}: {e.message}" }
  "none"
}

test "it reads what spreadsheets write" {
  for text in [
    "from,shop\nAnn; Bob,Etsy",
    "\u{feff}Shop , FROM,,\r\nEtsy,\"Ann\r\nBob\",,\r\n,,,\r\n",
    "from;shop\n\"Ann;Bob;\";Etsy\n",
    "from\tshop\nAnn;Bob\t Etsy\u{a0}\n",
  ] {
    [row] = rows_of(text) else panic("there's one row")
    expect row.items("from") == ["Ann", "Bob"] and row.item("shop") == "Etsy"
  }
}

test "rows are numbered as in a spreadsheet" {
  expect rows_of("from\n\"Ann\nBob\"\n\nCy;Di\n").map(row => row.number) == [2, 4]
}

test "a cell may be blank, left off or marked as unknown" {
  rows = rows_of("from,shop\nAnn,\nAnn\nAnn,?\nAnn,Unknown\n")
  expect rows.size == 4
  for row in rows { expect row.item("shop") is none }
}

test "anything else is taken as written" {
  word = each("Ann?", "(Ann)", "🎁", "❤️", "?🎁?", "+", "0", "No", "NA", "no-name", "none yet")
  expect rows_of("from\n{word}")[0].items("from") == [word]
}

test "a column's rules come from the caller, whatever it's called" {
  columns = [
    Column { name: "a", content: :as_written },
    Column { name: "b", content: :not_yes_or_no("give a name"), makes_a_row_count: false },
    Column { name: "group" },
  ]
  rows = read("a,b,group\n?,No,no\n,Ann,?\n,,yes\n,Yes!,\n", columns)
  expect rows.map(row => row.number) == [2, 4, 5]
  expect rows[0].items("b").is_empty() and rows[0].items("group") == ["no"]
  expect rows[1].refuse_a_yes() succeeds
  expect rows[2].refuse_a_yes() fails Mistake { row: 5, message: `give a name, not "Yes!"` }
}

test "a cell can't send control codes to the terminal" {
  expect rows_of("from\nAnn  \u{1b}[2J")[0].text("from") == "Ann \u{fffd}[2J"
}

test "a mistake says where it is" {
  expect complaint("") == "1: the first row has to name the columns, but the file is empty"
  expect complaint("from,shp") == `1: there's no column called "shp". The columns are: from, shop`
  expect complaint("shop") == `1: the column "from" is missing`
  expect complaint("from,From") == `1: two columns are called "from"`
  expect complaint("from\nAnn, Bob")
    == `2: "Bob" is under no heading. Put quotes around a cell that has a comma`
  expect complaint("from\nAnn\n\nB\"ob") == "4: an unquoted cell contains a quote"
  expect complaint("from\nAnn\n\"Bob\nCy\n") == "3: a quote isn't closed"
  expect rows_of("from,shop\nAnn,Etsy;Target")[0].item("shop") fails Mistake { row: 2, .. }
}

test "a stray comma is refused even if it only pushes a blank off the end" {
  expect complaint("from,shop\nAnn, Bob,")
    == "2: it has 3 cells, but the header has 2. Put quotes around a cell that has a comma"
}

test "a full row is never read with its cells under the wrong headings" (
  are_filled: [Bool; 4],
  position: u8,
) {
  separator = each(",", ";", "\t", "|")
  names = ["a", "b", "c", "d"]
  columns = names.map(name => Column { name, is_required: true })
  header = names.join(separator)
  line = are_filled.map(is_filled => if is_filled { "word" } else { "" }).join(separator)
  expect read("{header}\n{line}\n", columns).size == Int(are_filled.has(true))

  at = Int(position) % (line.size + 1)
  shifted = "{line[..at]}x{separator}{line[at..]}"
  expect read("{header}\n{shifted}\n", columns) fails Mistake { row: 2, .. }
}
