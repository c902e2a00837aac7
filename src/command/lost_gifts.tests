// Which promised gifts may be lost, and which it's too soon to worry about.
import server/scenarios
import ../gifts { Promise }
import ../main { for_some_seeds, report_on, run_on }
import ../model
import ../printed { Expected, Missing }
import ../samples { january }
import ../written { Files }

with scenarios

test "--wait sets how long the mail may take, and today is the clock's by default" {
  lists = Files { parcels: "gift,arrived", promises: "from,mailed\nAnn,1969-12-01\nBob,9000-01-01" }
  lost = "May be lost\n  Ann (mailing 1969-12-01)\n\nToo soon to worry\n  Bob"
  expect run_on(lists, today: none).stdout.contains(lost)
  expect not run_on(lists, "--wait 99999", today: none).stdout.contains("May be lost")
  expect run_on(lists, "--wait -1", today: none).exit_code == 2
}

fn as_printed(promise: Promise) -> Expected {
  days = promise.mailed else return (promise.senders, none)
  (
    promise.senders,
    if days.first == days.last { "{days.last}" } else { "{days.first} to {days.last}" },
  )
}

test "each gift that may not have come is under the right heading" (start: u64) {
  for_some_seeds(start, seed => {
    shower = model.any_shower(seed)
    last_arrival = shower.parcels.map(parcel => Int(parcel.arrived.day)).max() else 1
    today = max(5 + Int(seed % 23), last_arrival)
    wait = Int(seed % 11)
    report = report_on(shower, seed, "--wait {wait}", january(today))

    best = model.best_explanations(shower)
    var lost = List<Missing>(), too_soon = List<Missing>()
    for rivals in model.rival_promises(shower, best) {
      promises = rivals.map(index => copy shower.promises[index])
      entry =
        (rivals.count(index => not best[0].has(index)), promises.map(each => as_printed(each)))
      may_be_in_the_mail =
        promises.all(each => each.mailed is some(days) and today <= days.last.day + wait)
      if may_be_in_the_mail { too_soon.push(entry) } else { lost.push(entry) }
    }

    expect report.missing("May be lost") == lost
    expect report.missing("Too soon to worry") == too_soon
  })
}
