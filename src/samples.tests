// Helpers that make parcels, promises and puzzles for the tests.
import time { Date }
import ./gifts { Mailing, Parcel, Promise }
import ./matching { Puzzle }

pub fn january(day: Int) -> Date { Date.of(2027, 1, day) else panic("that's a day in January") }

pub fn mailed_between(first: Int, last: Int) -> Mailing {
  Mailing { first: january(first), last: january(last) }
}

// An empty category is an unknown one.
pub fn parcel_of(category: Str, take card: List<Text> = []) -> Parcel {
  categories: List<Text> = if category.is_empty() { [] } else { [category] }
  Parcel { row: 2, gift: "gift", arrived: january(10), categories, card }
}

pub fn promise_of(category: Str, take senders: List<Text>) -> Promise {
  Promise { senders, category: if category.is_empty() { none } else { category } }
}

// Returns a puzzle of three parcels and three promises. The low nine bits give its options, and the
// next three say which parcels go first.
pub fn three_by_three(bits: Int) -> Puzzle {
  flags = List.filled_by(12, at => (bits >> at) % 2 == 1)
  options = List.filled_by(3, at => matching.positions_of(flags[at * 3..at * 3 + 3], true))
  Puzzle { options, goes_first: flags[9..], promise_count: 3 }
}

// Lists every way to give each parcel one of its options or nothing, using no promise twice.
pub fn every_matching(options: [List<Int>]) -> List<List<Int?>> {
  var matchings: List<List<Int?>> = [[]]
  for promises in options {
    var longer = List<List<Int?>>()
    for matching in matchings {
      longer.push(matching + [none])
      for promise in promises {
        if not matching.has(promise) { longer.push(matching + [promise]) }
      }
    }

    matchings = longer
  }

  matchings
}
