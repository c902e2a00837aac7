import ./model
import ./samples { january, mailed_between }

test "a shortfall lacks the same number of gifts in every best explanation" (seed: u64) {
  lists = model.small_shower(seed)
  best = model.best_explanations(lists)
  found = shortfalls(deduction.deduce(lists))

  for index in 0..lists.promises.size {
    may_be_missing = best.any(explanation => not explanation.has(index))
    expect found.count(shortfall => shortfall.promises.has(index)) == Int(may_be_missing)
  }

  for shortfall in found {
    expect shortfall.missing_count > 0
    for explanation in best {
      expect shortfall.promises.count(index => not explanation.has(index))
        == shortfall.missing_count
    }
  }
}

test "a gift is overdue once the wait after its last mailing day is over" {
  promises = [
    Promise { senders: ["Ann"], mailed: mailed_between(4, 10) },
    Promise { senders: ["Bob"] },
  ]
  ann = Shortfall { promises: [0], missing_count: 1 }
  for (day, is_late) in [(1, false), (24, false), (25, true)] {
    expect ann.may_be_lost(promises, Patience { today: january(day), days_in_the_mail: 14 })
      == is_late
  }

  // Bob's gift has no date, and may be the one that's missing.
  either = Shortfall { promises: [0, 1], missing_count: 1 }
  expect either.may_be_lost(promises, Patience { today: january(5), days_in_the_mail: 14 })
}
