// These tests run the real main on a simulated machine. Here are the helpers that do so, a whole
// report and the exit codes. The tests of each rule are in command/, in a file for each subject.
import time { Date }
import server/scenarios { CommandResult, run_command, start_command, write_file }
import ./printed { Report }
import ./samples { january }
import ./written { Files }

with scenarios

// Runs the command on the two lists. If `today` is none, it goes by the machine's clock.
pub fn run_on(lists: Files, options: Str = "", today: Date? = january(7)) -> CommandResult {
  files = [("parcels.csv", lists.parcels.bytes), ("promises.csv", lists.promises.bytes)]
  date = if today is some(day) { "--today {day}" } else { "" }
  var result = CommandResult {}
  scenarios.run(main, autostart: false, files: files, () => {
    result = run_command("parcels.csv promises.csv {date} {options}")
  })

  result
}

// Writes a drawn shower into its two files, and reads the report that the command prints for them.
pub fn report_on(shower: Lists, seed: u64, options: Str = "", today: Date = january(20)) -> Report {
  slack = if shower.slack == 0 { "" } else { "--slack {shower.slack}" }
  result = run_on(written.files(shower, seed), "{options} {slack}", today)
  expect result.exit_code == 0
  Report(result.stdout)
}

// Each run of a test draws several showers.
pub fn for_some_seeds(seed: u64, try_one: fn(u64)) {
  for step in 0..4 { try_one(seed +% u64(step)) }
}

// The report when every parcel is thanked and nothing is missing.
pub fn settled_report(thanks: [Text]) -> Text {
  "Thank-you list\n  {thanks.join("\n  ")}\n\nAsk next\n  Nothing for now.\n"
}

const sample_parcels = """
  gift,arrived,category,from
  quilt,2027-01-02,,Gran
  stroller,2027-01-03,gear,
  picture book,2027-01-04,book,
  board book,2027-01-12,book,
  rattle,2027-01-02,toy,
  teddy,2027-01-02,toy,
  bib,2027-01-02,clothes,
  mobile,2027-01-02,nursery,
  """

const sample_promises = """
  from,category,mailed,group
  Ann; Bob,gear,,stroller
  Cy; bob,,,stroller
  Di,book,week of 2027-01-05
  Ed,book,
  Flo,toy,
  Gus,bath,2027-01-05
  Hal,bath,2027-01-06
  Ivy,nursery
  Jo,nursery
  """

fn sample_files() -> List<(Str, [u8])> {
  [("parcels.csv", sample_parcels.bytes), ("promises.csv", sample_promises.bytes)]
}

test "it prints the whole report" {
  expected = """
    Thank-you list
      Gran: quilt (row 2)
      Ann, Bob and Cy: stroller (row 3), deduced
      Ed: picture book (row 4), deduced
      Di: board book (row 5), deduced

    Sender not certain
      rattle (row 6): Flo; or someone else
      teddy (row 7): Flo; or someone else
      bib (row 8): no promise is left that fits it
      mobile (row 9): Ivy; or Jo

    May be lost
      Gus (bath, mailing 2027-01-05)
      At least 1 of these 2 hasn't come:
        Ivy (nursery)
        Jo (nursery)

    Too soon to worry
      Hal (bath, mailing 2027-01-06)

    Ask next
      Flo: Which of these did you send, alone or with others?
        rattle (row 6)
        teddy (row 7)
      Any answer that fits the lists adds at least 1 gift to the thank-you list.
      For a yes, put all of that parcel's senders in its "from" column.
      For none of them, put Flo in the "not from" column of each.

    """
  expect run_on(Files { parcels: sample_parcels, promises: sample_promises }, today: january(20))
    == CommandResult { stdout: expected }
}

test "a mistake in a list exits with 1" {
  expect run_on(Files { parcels: "gift,arrived\nbib,Friday", promises: sample_promises })
    == CommandResult {
      exit_code: 1,
      stderr: "who-sent: parcels.csv, row 2: \"Friday\" isn't a date like 2027-01-04\n",
    }
}

test "a list that's missing or can't be read exits with 2" {
  scenarios.run(main, autostart: false, files: sample_files(), () => {
    expect run_command("x promises.csv")
      == CommandResult { exit_code: 2, stderr: "who-sent: x: no such file or folder\n" }
    expect run_command("parcels.csv").exit_code == 2

    latin_1: List<u8> = [0xe9]
    write_file("promises.csv", latin_1)
    expect run_command("parcels.csv promises.csv").exit_code == 2
  })
}

test "a report that can't be written exits with 3" {
  scenarios.run(main, autostart: false, files: sample_files(), () => {
    command = start_command("parcels.csv promises.csv")
    command.close_output()
    expect command.wait_for_exit(1s) == 3
    expect command.stderr().starts_with("who-sent: the report is incomplete: ")
  })
}

test "a damaged list gives a report or a message" (
  position: u16,
  new_byte: u8?,
  is_in_parcels: Bool,
) {
  var damaged = copy (if is_in_parcels { sample_parcels } else { sample_promises }).bytes
  at = Int(position) % damaged.size
  if new_byte is some(byte) { damaged[at] = byte } else { damaged.truncate(at) }

  scenarios.run(main, autostart: false, files: sample_files(), () => {
    write_file(if is_in_parcels { "parcels.csv" } else { "promises.csv" }, damaged)
    result = run_command("parcels.csv promises.csv --today 2027-01-20")
    if damaged.utf8() is none {
      expect result.exit_code == 2
    } else if result.exit_code == 0 {
      expect result.stdout.starts_with("Thank-you list\n")
    } else {
      expect result.exit_code == 1 and result.stdout == "" and result.stderr.contains(".csv, row ")
    }
  })
}
