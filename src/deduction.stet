// Decides, for each parcel, whether its senders are known.
import ./gifts { Lists, Parcel, Promise }
import ./matching { Leeway, Puzzle }

pub type Verdict =
  | on_card       // The card names all of its senders.
  | deduced(Int)  // It's from the senders of this promise, and anyone else on its card.
  | open          // More than one answer is possible.
  | mystery       // It has no card, and no promise is left for it.

pub data Findings {
  explanation: List<Int?>,  // One of the ways to explain the most parcels.
  leeway: Leeway,
  verdicts: List<Verdict>,
}

fn card_names_everyone(parcel: Parcel, promise: Promise) -> Bool {
  promise.senders.all(name => parcel.card.has(name))
}

fn verdict_on(
  parcel: Parcel,
  promises: [Promise],
  possible: [Int],
  may_be_unexplained: Bool,
) -> Verdict {
  if possible.all(index => card_names_everyone(parcel, promises[index])) {
    return if parcel.card.is_empty() { :mystery } else { :on_card }
  }

  first = possible[0]
  is_unanimous = possible.all(index => promises[index].senders == promises[first].senders)
  if is_unanimous and not may_be_unexplained { :deduced(first) } else { :open }
}

// `options` has the promises that each parcel fits, and `hint` is as for `best_matching`.
pub fn weigh(
  parcels: [Parcel],
  promises: [Promise],
  take options: List<List<Int>>,
  hint: [Int?] = [],
) -> Findings {
  // Once Ann's book has come with her card, her promise can't explain a second book. A card that
  // may be one member's signature on a group gift doesn't go first, since the rest of the group
  // would then be named on a guess.
  goes_first = List.filled_by(parcels.size, at => {
    options[at].all(index => card_names_everyone(parcels[at], promises[index]))
  })

  puzzle = Puzzle { options, goes_first, promise_count: promises.size }
  best = puzzle.best_matching(hint)
  leeway = puzzle.leeway(best)
  verdicts = List.filled_by(parcels.size, at => {
    verdict_on(parcels[at], promises, leeway.possible[at], leeway.may_be_unexplained[at])
  })

  Findings { explanation: best.promise_of, leeway, verdicts }
}

pub fn deduce(lists: Lists) -> Findings { weigh(lists.parcels, lists.promises, lists.options()) }

// Returns the names of both lists, each of them once.
fn each_once(card: [Text], senders: [Text]) -> List<Text> {
  claim every name: Text {
    result.count(each => each == name) == if card.has(name) or senders.has(name) { 1 } else { 0 }
  }

  var names = List<Text>()
  for name in card { names.push_unique(name) }
  for name in senders { names.push_unique(name) }
  names
}

// Returns who to thank for a parcel, or none if that isn't known yet.
pub fn thanks(parcel: Parcel, promises: [Promise], verdict: Verdict) -> List<Text>? {
  claim (result is none) == (verdict is :open | :mystery)
  claim if result is some(names) {
    every name: Text {
      is_sender =
        parcel.card.has(name) or (verdict is :deduced(index) and promises[index].senders.has(name))
      names.count(each => each == name) == if is_sender { 1 } else { 0 }
    }
  }

  match verdict {
    :on_card => each_once(parcel.card, [])
    :deduced(index) => each_once(parcel.card, promises[index].senders)
    :open | :mystery => none
  }
}
