// A parcel can't have arrived after today.
import server/scenarios { CommandResult }
import ../main { for_some_seeds, run_on }
import ../model
import ../samples { january }
import ../written { Files }

with scenarios

test "an arrival in the wrong year is a mistake" {
  parcels = "gift,arrived,category\nrattle,2027-12-20,toy\n"
  promises = "from,category,mailed\nAnn,toy,week of 2027-01-11\n"
  expect run_on(Files { parcels, promises }) == CommandResult {
    exit_code: 1,
    stderr: "who-sent: parcels.csv, row 2: the arrival on 2027-12-20 is after today, 2027-01-07\n",
  }
}

test "by the computer's date too, a parcel may arrive today but not tomorrow" {
  // The simulated clock starts on 2027-03-01.
  parcels = "gift,arrived\nbib,2027-03-01\nhat,2027-03-02"
  expect run_on(Files { parcels, promises: "from\nAnn" }, today: none) == CommandResult {
    exit_code: 1,
    stderr: "who-sent: parcels.csv, row 3: the arrival on 2027-03-02 is after today, 2027-03-01\n",
  }
}

test "a list is refused just if a parcel arrived after today" (start: u64) {
  for_some_seeds(start, seed => {
    shower = model.any_shower(seed)
    today = january(5 + Int(seed % 7))
    result = run_on(written.files(shower, seed), today: today)
    if shower.parcels.first_where(parcel => parcel.arrived > today) is some(late) {
      expect result.exit_code == 1 and result.stdout == ""
      expect result.stderr.starts_with("who-sent: parcels.csv, row {late.row}: ")
      expect result.stderr.ends_with(" is after today, {today}\n")
    } else {
      expect result.exit_code == 0
    }
  })
}
