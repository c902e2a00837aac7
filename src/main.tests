// These tests run the real main on a simulated machine. Here are the helpers that do so, a whole
// report and the exit codes. The tests of each rule are in command/, in a file for each subject.
import time { Date }
import server/scenarios { CommandResult, run_command, start_command, write_file }
import ./printed { Report }
import ./samples { january }
import ./written { Files }

with scenarios

// Runs the command on the two lists. If `today` is none, it goes by the machine's clock.
pub fn run_on(lists: Files, options: Str = "", today: Date? = january(7)) -> CommandResult {
  files = [("parcels.csv", lists.parcels.bytes), ("promises.csv", lists.promises.bytes)]
  date = if today is some(day) { "--today {day}" } else { "" }
  var result = CommandResult {}
  scenarios.run(main, autostart: false, files: files, () => {
    result = run_command("parcels.csv promises.csv {date} {options}")
  })

  result
}

// Writes a drawn shower into its two files, and reads the report that the command prints for them.
pub fn report_on(shower: Lists, seed: u64, options: Str = "", today: Date = january(20)) -> Report {
  slack = if shower.slack == 0 { "" } else { "--slack {shower.slack}" }
  result = run_on(written.files(shower, seed), "{options} {slack}", today)
  expect result.exit_code == 0
  Report(result.stdout)
}

// Each run of a test draws several showers.
pub fn for_some_seeds(seed: u64, try_one: fn(u64)) {
  for step in 0..4 { try_one(seed +% u64(step)) }
}

// The report when every parcel is thanked and nothing is missing.
pub fn settled_report(thanks: [Text]) -> Text {
  "Thank-you list\n  {thanks.join("\n  ")}\n\nAsk next\n  Nothing for now.\n"
}

const sample_parcels = """
  gift,arrived,category,from
  quilt,2027-01-02,,Gran
  stroller,2027-01-03,gear,
  picture book,2027-01-04,book,
  board book,2027-01-12,book,
  rattle,2027-01-02,toy,
  teddy,2027-01-02,toy,
  bib,2027-01-02,clothes,
  mobile,2027-01-02,nursery,
  """

const sample_promises = """
  from,category,mailed,group
  Ann; Bob,gear,,stroller
  Cy; bob,,,stroller
  Di,book,week of 2027-01-05
  Ed,book,
  Flo,toy,
  Gus,bath,2027-01-05
  Hal,bath,2027-01-06
  Ivy,nursery
  Jo,nursery
  """

fn sample_files() -> List<(Str, [u8])> {
  [("parcels.csv", sample_parcels.bytes), ("promises.csv", sample_promises.bytes)]
}

test "it prints the whole report" {
  expected = """
    Thank-you list
      Gran: quilt (row 2)
      Ann, Bob and Cy: stroller (row 3), deduced
      Ed: picture book (row 4), deduced
      Di: board book (row 5), deduced

    Sender not certain
      rattle (row 6): Flo; or someone else
      teddy (row 7): Flo; or someone else
      bib (row 8): no promise is left that fits it
      mobile (row 9): Ivy; or Jo

    May be lost
      Gus (bath, mailing 2027-01-05)
      At least 1 of these 2 hasn't come:
        Ivy (nursery)
        Jo (nursery)

    Too soon to worry
      Hal (bath, mailing 2027-01-06)

    Ask next
      Flo: Which of these did you send, alone or with others?
        rattle (row 6)
        teddy (row 7)
      Any answer that fits the lists adds at least 1 gift to the thank-you list.
      For a yes, put all of that parcel's senders in its "from" column.
      For none of them, put Flo in the "not from" column of each.

    """
  expect run_on(Files { parcels: sample_parcels, promises: sample_promises }, today: january(20))
    == CommandResult { stdout: expected }
}

test "it asks about an open parcel before a lost gift" {
  lists = Files { parcels: "gift,arrived\nbib,2027-01-02", promises: "from\nAnn\nBob" }
  expect run_on(lists).stdout
    .contains("\nAsk next\n  Ann: Did you send this, alone or with others?\n    bib (row 2)\n")
}

test "with no parcel open, it asks about lost gifts, then unknown senders" {
  about_anns_gift = "Ann (no details): Was it mailed, and is there a tracking number?"
  (parcel, promise, question) = each(
    ("bib,2027-01-02,,Ann", "Ann\nBob", about_anns_gift),
    ("bib,2027-01-02", "Ann,,2027-01-19", "Everyone: Who sent bib (row 2)?"),
    ("bib,2027-01-02", "Ann", "Nothing for now."),
    ("", "", "Nothing for now."),
  )
  lists = Files {
    parcels: "gift,arrived,category,not from\n{parcel}",
    promises: "from,category,mailed\n{promise}",
  }

  expect run_on(lists, today: january(20)).stdout.ends_with("\nAsk next\n  {question}\n")
}

test "a mistake in a list exits with 1" {
  expect run_on(Files { parcels: "gift,arrived\nbib,Friday", promises: sample_promises })
    == CommandResult {
      exit_code: 1,
      stderr: "who-sent: parcels.csv, row 2: \"Friday\" isn't a date like 2027-01-04\n",
    }
}

test "a list that's missing or can't be read exits with 2" {
  scenarios.run(main, autostart: false, files: sample_files(), () => {
    expect run_command("x promises.csv")
      == CommandResult { exit_code: 2, stderr: "who-sent: x: no such file or folder\n" }
    expect run_command("parcels.csv").exit_code == 2

    latin_1: List<u8> = [0xe9]
    write_file("promises.csv", latin_1)
    expect run_command("parcels.csv promises.csv").exit_code == 2
  })
}

test "a report that can't be written exits with 3" {
  scenarios.run(main, autostart: false, files: sample_files(), () => {
    command = start_command("parcels.csv promises.csv")
    command.close_output()
    expect command.wait_for_exit(1s) == 3
    expect command.stderr().starts_with("who-sent: the report is incomplete: ")
  })
}

test "a damaged list gives a report or a message" (
  position: u16,
  new_byte: u8?,
  is_in_parcels: Bool,
) {
  var damaged = copy (if is_in_parcels { sample_parcels } else { sample_promises }).bytes
  at = Int(position) % damaged.size
  if new_byte is some(byte) { damaged[at] = byte } else { damaged.truncate(at) }

  scenarios.run(main, autostart: false, files: sample_files(), () => {
    write_file(if is_in_parcels { "parcels.csv" } else { "promises.csv" }, damaged)
    result = run_command("parcels.csv promises.csv --today 2027-01-20")
    if damaged.utf8() is none {
      expect result.exit_code == 2
    } else if result.exit_code == 0 {
      expect result.stdout.starts_with("Thank-you list\n")
    } else {
      expect result.exit_code == 1 and result.stdout == "" and result.stderr.contains(".csv, row ")
    }
  })
}

test "a guest with several gifts is asked first if that settles more" {
  parcels = "gift,arrived\n{"bib,2027-01-02\n".repeat(5)}"
  report = run_on(Files { parcels, promises: "from\nBob\nCy\nAnn\nAnn\nAnn" }).stdout
  expect report.contains("\nAsk next\n  Ann: ") and report.contains("adds at least 3 gifts")
}

test "a guest with several gifts has each no written down, beside a yes" {
  parcels = "gift,arrived\nbib,2027-01-02\nhat,2027-01-02"
  report = run_on(Files { parcels, promises: "from\nAnn\nAnn\nBob\nBob" }).stdout
  expect report.ends_with("  For each no, put Ann in that parcel's \"not from\" column.\n")
}

test "a guest in a group is told how to say that she sent it alone" {
  parcels = "gift,arrived\nbib,2027-01-02\nhat,2027-01-02\n"
  stdout = """
    Thank-you list
      Nobody yet.

    Sender not certain
      bib (row 2): Ann and Bob; or Cy
      hat (row 3): Ann and Bob; or Cy

    Ask next
      Ann: Which of these did you send, alone or with others?
        bib (row 2)
        hat (row 3)
      Any answer that fits the lists adds at least 2 gifts to the thank-you list.
      For a yes, put all of that parcel's senders in its "from" column.
      If anyone in a group with the guest didn't share in it, put them in its "not from" column.
      For each no, put Ann in that parcel's "not from" column.

    """
  expect run_on(Files { parcels, promises: "from\nAnn; Bob\nCy\n" }) == CommandResult { stdout }
}

const three_groups_with_gran = "from\nGran; Ann\nGran; Bob\nGran; Cy\n"

test "a guest who's in every choice is asked if that settles the most" {
  parcels = "gift,arrived\ncrib,2027-01-02\npram,2027-01-02\nswing,2027-01-02\n"
  stdout = """
    Thank-you list
      Nobody yet.

    Sender not certain
      crib (row 2): Ann and Gran; or Bob and Gran; or Cy and Gran
      pram (row 3): Ann and Gran; or Bob and Gran; or Cy and Gran
      swing (row 4): Ann and Gran; or Bob and Gran; or Cy and Gran

    Ask next
      Gran: Which of these did you send, alone or with others?
        crib (row 2)
        pram (row 3)
        swing (row 4)
      Any answer that fits the lists adds at least 3 gifts to the thank-you list.
      For a yes, put all of that parcel's senders in its "from" column.
      If anyone in a group with the guest didn't share in it, put them in its "not from" column.
      For each no, put Gran in that parcel's "not from" column.

    """
  expect run_on(Files { parcels, promises: three_groups_with_gran }) == CommandResult { stdout }
}

test "a guest who's on the card is asked if that settles the most" {
  parcels = "gift,arrived,from\ncrib,2027-01-02,Gran\n"
  stdout = """
    Thank-you list
      Nobody yet.

    Sender not certain
      crib (row 2): Gran and Ann; or Gran and Bob; or Gran and Cy

    May be lost
      At least 2 of these 3 haven't come:
        Ann and Gran (no details)
        Bob and Gran (no details)
        Cy and Gran (no details)

    Ask next
      Gran: Did you send this, alone or with others?
        crib (row 2)
      Any answer that fits the lists adds at least 1 gift to the thank-you list.
      For a yes, put all of that parcel's senders in its "from" column.
      If anyone in a group with the guest didn't share in it, put them in its "not from" column.
      For a no, put Gran in its "not from" column.

    """
  expect run_on(Files { parcels, promises: three_groups_with_gran }) == CommandResult { stdout }
}

test "a guest who's in every choice wins a tie by being listed first" {
  parcels = "gift,arrived\nstroller,2027-01-02\n"
  stdout = """
    Thank-you list
      Nobody yet.

    Sender not certain
      stroller (row 2): Ann; or Ann and Bob

    May be lost
      At least 1 of these 2 hasn't come:
        Ann (no details)
        Ann and Bob (no details)

    Ask next
      Ann: Did you send this, alone or with others?
        stroller (row 2)
      Any answer that fits the lists adds at least 1 gift to the thank-you list.
      For a yes, put all of that parcel's senders in its "from" column.
      If anyone in a group with the guest didn't share in it, put them in its "not from" column.
      For a no, put Ann in its "not from" column.

    """
  expect run_on(Files { parcels, promises: "from\nAnn\nAnn; Bob\n" }) == CommandResult { stdout }
}
