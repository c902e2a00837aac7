// Finds the promised gifts that haven't come, and decides when to worry about them.
import graph { UnionFind }
import time { Date }
import ./deduction { Findings }
import ./gifts { Promise }

// Promises that compete for too few parcels. At least `missing_count` of them haven't come, and it
// could be any of them. A promise that no parcel fits is a shortfall on its own.
pub data Shortfall { promises: List<Int>, missing_count: Int }

pub data Patience { today: Date, days_in_the_mail: Int }

pub fn shortfalls(findings: Findings) -> List<Shortfall> {
  var rivals = UnionFind()
  for possible in findings.leeway.possible {
    for promise in possible { _ = rivals.union(possible[0], promise) }
  }

  var by_leader = Map<Int, Shortfall>()
  for promise, may_be_missing in findings.leeway.may_be_missing {
    if not may_be_missing { continue }
    edit shortfall =
      by_leader.get_or_insert(rivals.find(promise), Shortfall { promises: [], missing_count: 0 })
    shortfall.promises.push(promise)
    if not findings.explanation.has(promise) { shortfall.missing_count += 1 }
  }

  by_leader.values()
}

// With no mailing date, nothing says that a gift is still on its way.
fn Patience.is_overdue(self, promise: Promise) -> Bool {
  mailing = promise.mailed else return true
  time.days_between(mailing.last, @today) > @days_in_the_mail
}

pub fn Shortfall.first_overdue(self, promises: [Promise], patience: Patience) -> Int? {
  @promises.first_where(index => patience.is_overdue(promises[index]))
}

pub fn Shortfall.may_be_lost(self, promises: [Promise], patience: Patience) -> Bool {
  @first_overdue(promises, patience) is not none
}
