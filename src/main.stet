// who-sent PARCELS PROMISES
//
// Reads the two lists and prints the report. Only this module touches the outside world.
import cli
import io
import system
import time { Date }
import zone
import ./gifts { Lists }
import ./missing { Patience }
import ./reading
import ./report
import ./sheet { Mistake }
import ./warnings

// No report is written from a list with a parcel that arrived after today.
claim before report.write(lists, patience, _) {
  every parcel in lists.parcels { parcel.arrived <= patience.today }
}

// Works out who sent the baby shower gifts that came without a note. Both lists are CSV files, with
// the columns' names in the first row. Dates look like 2027-01-04, and semicolons go between names.
data Options {
  // what came: gift, arrived, and any of category, shop, postmark, from, not from, thanked, notes.
  // "thanked" has the names of those who've been thanked for the parcel
  parcels: cli.File,
  promises: cli.File,  // what guests said: from, and any of category, shop, mailed, group, notes
  today: Date?,        // judge what's overdue as of this day
  // how many days a gift may be in the mail before it may be lost, and a note may wait
  wait: Size = 14,
  // how many days before or after a promise's mailing days its postmark may be.
  // The parcel still can't have arrived before the first of them
  slack: Size = 0,
  // list the thanks that each guest is still owed, and ask enough questions to settle every choice
  by_guest: Bool,
}

Options is cli.Cli {
  parcels as "PARCELS",
  promises as "PROMISES",
  today as "--today DATE",
  wait as "--wait DAYS",
  slack as "--slack DAYS"
}

data Failure { exit_code: u8, message: Text }

fn read_list<T: Owned>(file: cli.File, parse: fn(Str) -> List<T> fails Mistake) -> List<T> {
  path = file.path()
  text = io.read_text(path) catch e { fail Failure { exit_code: 2, message: "{e.unquoted()}" } }
  parse(text) catch mistake {
    fail Failure { exit_code: 1, message: "{path}, row {mistake.row}: {mistake.message}" }
  }
}

fn local_date() -> Date {
  here = zone.local(system.time_zone()) catch e {
    fail Failure { exit_code: 2, message: "{e}. Give the date with --today" }
  }

  here.to_local(Clock.now()).date
}

fn run(options: Options) {
  today = options.today else local_date()

  // The promises are read first, so that the report uses the host's spellings.
  var reader = reading.Reader()
  promises = read_list(options.promises, text => reader.promises(text))
  parcels = read_list(options.parcels, text => reader.parcels(text, today))
  lists = Lists(parcels, promises, options.slack)

  patience = Patience { today, days_in_the_mail: options.wait }
  output = report.write(lists, patience, options.by_guest)
  io.write_stdout(output) catch e {
    fail Failure { exit_code: 3, message: "the report is incomplete: {e.text()}" }
  }

  for warning in warnings.about(lists) { io.print_error("who-sent: warning: {warning}") }
}

fn main() -> u8 {
  options = cli.read<Options>("who-sent") catch e { return cli.report(e) }
  run(options) catch failure {
    return io.report(failure.exit_code, "who-sent: {system.unquoted_line(failure.message)}")
  }

  0
}
