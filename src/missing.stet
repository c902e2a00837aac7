// Finds the promised gifts that haven't come, and decides when to worry about them.
import graph { UnionFind }
import time { Date }
import ./deduction { Findings }
import ./gifts { Promise }

// Promises that compete for too few parcels. At least `missing_count` of them haven't come, and it
// could be any of them. A promise that no parcel fits is a shortfall on its own.
pub data Shortfall { promises: List<Int>, missing_count: Int }

pub data Patience { today: Date, days_in_the_mail: Int }

pub spec fn has_promise(shortfalls: [Shortfall], index: Int) -> Bool {
  any shortfall in shortfalls { shortfall.promises.has(index) }
}

pub fn shortfalls(findings: Findings) -> List<Shortfall> {
  claim every promise, may_be_missing in findings.leeway.may_be_missing {
    has_promise(result, promise) == may_be_missing
  }

  var rivals = UnionFind()
  for possible in findings.leeway.possible {
    for promise in possible { _ = rivals.union(possible[0], promise) }
  }

  var by_leader = Map<Int, Shortfall>()
  for promise, may_be_missing in findings.leeway.may_be_missing {
    invariant every _, each in by_leader {
      every index in each.promises {
        0 <= index < promise and findings.leeway.may_be_missing[index]
      }
    }

    invariant every index in 0..promise {
      if findings.leeway.may_be_missing[index] {
        any _, each in by_leader { each.promises.has(index) }
      }
    }

    if not may_be_missing { continue }
    edit shortfall =
      by_leader.get_or_insert(rivals.find(promise), Shortfall { promises: [], missing_count: 0 })
    shortfall.promises.push(promise)
    if not findings.explanation.has(promise) { shortfall.missing_count += 1 }
  }

  by_leader.values()
}

pub spec fn Patience.may_be_in_the_mail(self, promise: Promise) -> Bool {
  promise.mailed is some(days) and @today.day_number() <= days.last.day_number() + @days_in_the_mail
}

// With no mailing date, nothing says that a gift is still on its way.
fn Patience.is_overdue(self, promise: Promise) -> Bool {
  claim result == not @may_be_in_the_mail(promise)

  mailing = promise.mailed else return true
  time.days_between(mailing.last, @today) > @days_in_the_mail
}

pub fn Shortfall.first_overdue(self, promises: [Promise], patience: Patience) -> Int? {
  @promises.first_where(index => patience.is_overdue(promises[index]))
}

pub spec fn Shortfall.has_overdue(self, promises: [Promise], patience: Patience) -> Bool {
  any index in @promises {
    promises.get(index) is some(promise) and not patience.may_be_in_the_mail(promise)
  }
}

pub fn Shortfall.may_be_lost(self, promises: [Promise], patience: Patience) -> Bool {
  claim result == @has_overdue(promises, patience)

  @first_overdue(promises, patience) is not none
}
