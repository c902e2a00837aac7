// Gathers the host's rows into promises, and joins what the members of a declared group said.
import time { Date }
import ./gifts { Mailing, Promise }

pub table Disagreement | subject: Str {
  category             | "category"
  shop                 | "shop"
  mailing              | "mailing date"
}

fn agreed_word(a: Text?, b: Text?, disagreement: Disagreement) -> Text? {
  if a is not none and b is not none and a != b { fail disagreement }
  a else b
}

// Both have to be true, so this keeps the days that they share.
fn agreed_mailing(a: Mailing?, b: Mailing?) -> Mailing? {
  (some(one), some(other)) = (a, b) else return a else b
  first = if one.first < other.first { other.first } else { one.first }
  last = if one.last < other.last { one.last } else { other.last }
  if first > last { fail Disagreement.mailing }
  Mailing { first, last }
}

spec fn allows(promise: Promise, day: Date) -> Bool {
  if promise.mailed is some(days) { days.first <= day <= days.last }
}

pub spec fn is_mailed_within(joined: Mailing?, part: Mailing?) -> Bool {
  if part is some(said) {
    joined is some(days) and said.first <= days.first and days.last <= said.last
  }
}

spec fn keeps_clues(joined: Promise, part: Promise) -> Bool {
  (part.category is none or joined.category == part.category)
    and (part.shop is none or joined.shop == part.shop)
    and is_mailed_within(joined.mailed, part.mailed)
}

pub fn join(a: Promise, b: Promise) -> Promise {
  // Nobody is dropped from the group or added to it.
  claim if succeeds {
    every name: Text {
      result.senders.has(name) == (a.senders.has(name) or b.senders.has(name))
    }
  }

  // Each clue is kept, so a parcel that came too early for one member's promise is too early for
  // the group's.
  claim if succeeds {
    result.group == a.group and keeps_clues(result, a) and keeps_clues(result, b)
  }

  // No clue is made up.
  claim if succeeds {
    (result.category == a.category or result.category == b.category)
      and (result.shop == a.shop or result.shop == b.shop)
  }

  claim if succeeds {
    every day: Date { allows(result, day) == (allows(a, day) and allows(b, day)) }
  }

  Promise {
    senders: gifts.each_once(a.senders, b.senders).sorted(),
    group: a.group,
    category: agreed_word(a.category, b.category, :category),
    shop: agreed_word(a.shop, b.shop, :shop),
    mailed: agreed_mailing(a.mailed, b.mailed),
  }
}

// The promise has all of the row's names and clues, and no mailing day that the row rules out.
pub spec fn includes(promise: Promise, row: Promise) -> Bool {
  promise.group == row.group
    and keeps_clues(promise, row)
    and every name in row.senders { promise.senders.has(name) }
}

// Each of the promise's names and clues is from one of the rows. It only rules out a mailing day if
// one of them does.
spec fn adds_nothing(promise: Promise, rows: [Promise]) -> Bool {
  (any row in rows { row.category == promise.category })
    and (any row in rows { row.shop == promise.shop })
    and (every name in promise.senders {
      any row in rows { row.senders.has(name) }
    })
    and every day: Date {
      allows(promise, day) or any row in rows { not allows(row, day) }
    }
}

// The host's list so far. `rows` has what each row said.
pub type Gathering {
  pub readonly promises: List<Promise> = [],
  pub readonly rows: ProofOnly<List<Promise>> = proof_only([]),
}
  // Every row is in a promise.
  claim every row in @rows {
    any promise in @promises { includes(promise, row) }
  }

  // A row with no group is a gift of its own, and a group is one gift.
  claim @promises.filter(each => each.group is none) == @rows.filter(each => each.group is none)
  claim every b in 0..@promises.size {
    every a in 0..b {
      @promises[a].group is none or @promises[a].group != @promises[b].group
    }
  }

  // A promise has nobody from outside its group's rows, and no clue that could wrongly rule a
  // parcel out.
  claim every promise in @promises {
    adds_nothing(promise, @rows.filter(row => row.group == promise.group))
  }

pub fn Gathering.new() -> Gathering {
  claim result.rows.is_empty()

  Gathering {}
}

// Rows that name the same group become one promise, in the place of the first.
pub fn Gathering.add(edit self, row: Promise) {
  claim if succeeds { @rows == old @rows + [row] }

  if row.group is not none and @promises.find_where(each => each.group == row.group) is some(at) {
    @promises[at] = join(@promises[at], row)
  } else {
    @promises.push(row)
  }

  @rows = proof_only(@rows + [row])
}
