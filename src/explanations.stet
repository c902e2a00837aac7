// What "certain" and "possible" mean, in terms of every way to explain the parcels. It's only for
// claims, and knows nothing of how the program searches.
import ./cover { pair_count }
import ./gifts { Lists, Parcel, Promise }
import ./matching { Puzzle }
import ./prices

// An explanation gives each parcel a promise that it fits, or none, and uses no promise twice.
pub spec fn is_explanation(lists: Lists, pairs: [Int?]) -> Bool {
  pairs.size == lists.parcels.size
    and cover.uses_no_promise_twice(pairs)
    and every at in 0..pairs.size {
      if pairs[at] is some(index) { lists.could_pair(lists.parcels[at], index) }
    }
}

spec fn is_from(promises: [Promise], promise: Int?, senders: [Text]) -> Bool {
  promise is some(index) and 0 <= index < promises.size and promises[index].senders == senders
}

// Ruling out that these senders sent the parcel at `at` leaves fewer than `count` explained.
pub spec fn is_certain(lists: Lists, at: Int, senders: [Text], count: Int) -> Bool {
  every other: List<Int?> {
    if is_explanation(lists, other)
        and not is_from(lists.promises, other.get(at) else none, senders) {
      pair_count(other) < count
    }
  }
}

// The card names all the senders of each promise that the parcel fits.
pub spec fn is_signed(lists: Lists, parcel: Parcel) -> Bool {
  every index, promise in lists.promises {
    if lists.could_pair(parcel, index) {
      every name in promise.senders { parcel.card.has(name) }
    }
  }
}

pub spec fn signed_flags(lists: Lists) -> [Bool] {
  lists.parcels.map(parcel => is_signed(lists, parcel))
}

// No other explanation has more parcels, or as many and more of the signed ones.
pub spec fn is_best(lists: Lists, pairs: [Int?]) -> Bool {
  is_explanation(lists, pairs) and every other: List<Int?> {
    if is_explanation(lists, other) { not prices.is_better(signed_flags(lists), other, pairs) }
  }
}

// This explanation pairs the parcel at `at` with a promise that the guest shared in.
pub spec fn has_sender(lists: Lists, pairs: [Int?], at: Int, guest: Text) -> Bool {
  pairs.get(at) is some(some(index))
    and lists.promises.get(index) is some(promise)
    and promise.senders.has(guest)
}

// Ruling out that the guest shared in the parcel at `at` leaves fewer than `count` explained.
pub spec fn is_needed(lists: Lists, at: Int, guest: Text, count: Int) -> Bool {
  every other: List<Int?> {
    if is_explanation(lists, other) and not has_sender(lists, other, at, guest) {
      pair_count(other) < count
    }
  }
}

// No best explanation gives the parcel at `at` a sender who isn't among these.
pub spec fn has_every_sender(lists: Lists, at: Int, names: [Text]) -> Bool {
  every pairs: List<Int?> {
    every guest: Text {
      if is_best(lists, pairs) and has_sender(lists, pairs, at, guest) { names.has(guest) }
    }
  }
}

// The guest isn't on the card, and shared in the parcel in just one of the two explanations.
pub spec fn disagree_on(lists: Lists, at: Int, guest: Text, one: [Int?], other: [Int?]) -> Bool {
  lists.parcels.get(at) is some(parcel)
    and not parcel.card.has(guest)
    and has_sender(lists, one, at, guest) != has_sender(lists, other, at, guest)
}

// Some best explanation gives the parcel at `at` other senders than `found` does.
pub spec fn is_in_doubt(lists: Lists, found: [Int?], at: Int) -> Bool {
  any other: List<Int?> {
    is_best(lists, other) and any guest: Text { disagree_on(lists, at, guest, found, other) }
  }
}

// The puzzle has just the lists' options, and the signed parcels go first.
pub spec fn is_puzzle_of(lists: Lists, puzzle: Puzzle) -> Bool {
  lists.are_options(puzzle.options)
    and puzzle.goes_first == signed_flags(lists)
    and puzzle.promise_count == lists.promises.size
}

// Whatever explains the parcels with less slack still does with more, so a best explanation with
// more has at least as many of them.
pub proof fn more_slack_explains_no_fewer(
  strict: Lists,
  loose: Lists,
  before: [Int?],
  after: [Int?],
) {
  require loose.parcels == strict.parcels and loose.promises == strict.promises
  require strict.slack <= loose.slack

  claim if is_explanation(strict, before) { is_explanation(loose, before) }
  claim if is_best(strict, before) and is_best(loose, after) {
    pair_count(before) <= pair_count(after)
  }
}
