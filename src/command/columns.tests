// How the files may be laid out, and what their columns may hold.
import server/scenarios { CommandResult }
import ../main { run_on, settled_report }
import ../written { Files }

with scenarios

test "it reads other separators, a byte-order mark, notes and short rows" {
  parcels = [
    "\u{feff}Gift;Arrived;From;Notes\r\n",
    "blanket, blue;2027-01-02;\"ann;BOB\";left next door\r\n",
    ";;;\r\n",
    "bib;2027-01-03\r\n",
  ].join("")
  promises = "from\tnotes\nAnn; Bob\tby phone\nCy\t\n"
  stdout = settled_report(["Ann and Bob: blanket, blue (row 2)", "Cy: bib (row 4), deduced"])
  expect run_on(Files { parcels, promises }) == CommandResult { stdout }
}

test "an unknown column is a mistake" {
  parcels = "gift,arrived,shp\nrattle,2027-01-02,Etsy\n"
  columns = "gift, arrived, category, shop, postmark, from, not from, thanked, notes"
  message = "there's no column called \"shp\". The columns are: {columns}"
  expect run_on(Files { parcels, promises: "from\nAnn\n" })
    == CommandResult { exit_code: 1, stderr: "who-sent: parcels.csv, row 1: {message}\n" }
}

test "a name under both from and not from is a mistake" {
  parcels = "gift,arrived,from,not from\ncrib,2027-01-02,Gran,gran\n"
  message = `Gran is under both "from" and "not from"`
  expect run_on(Files { parcels, promises: "from\nGran; Ann\nGran; Bob\n" })
    == CommandResult { exit_code: 1, stderr: "who-sent: parcels.csv, row 2: {message}\n" }
}
