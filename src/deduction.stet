// Decides, for each parcel, whether its senders are known.
import ./cover
import ./doubt
import ./explanations { has_every_sender, is_best, is_certain, is_in_doubt, is_puzzle_of }
import ./gifts { Lists, Parcel, Promise, each_once, is_mailed_too_late }
import ./matching { Leeway, Puzzle }
import ./prices

pub type Verdict =
  | on_card       // The card names all of its senders.
  | deduced(Int)  // It's from the senders of this promise, and anyone else on its card.
  | open          // It has more than one choice of senders.
  | mystery       // It has no card, and no promise is left for it.

pub data Findings {
  explanation: List<Int?>,  // One of the ways to explain the most parcels.
  leeway: Leeway,
  verdicts: List<Verdict>,
}

pub fn card_names_everyone(parcel: Parcel, promise: Promise) -> Bool {
  promise.senders.all(name => parcel.card.has(name))
}

// If a parcel is thanked by its card alone, the card misses nobody from a gift that it could be.
spec fn leaves_nobody_out(parcel: Parcel, promises: [Promise], possible: [Int]) -> Bool {
  every index in possible {
    0 <= index < promises.size and every name in promises[index].senders { parcel.card.has(name) }
  }
}

spec fn adds_to_card(parcel: Parcel, promises: [Promise], index: Int) -> Bool {
  promises.get(index) is some(promise) and any name in promise.senders { not parcel.card.has(name) }
}

fn verdict_on(
  parcel: Parcel,
  promises: [Promise],
  possible: [Int],
  may_be_unexplained: Bool,
) -> Verdict {
  claim if result is :deduced(index) { possible.has(index) }
  claim if result is :deduced(index) { adds_to_card(parcel, promises, index) }
  claim if result is :mystery { parcel.card.is_empty() }
  claim if result is :on_card | :mystery { leaves_nobody_out(parcel, promises, possible) }

  if possible.all(index => card_names_everyone(parcel, promises[index])) {
    return if parcel.card.is_empty() { :mystery } else { :on_card }
  }

  first = possible[0]
  is_unanimous = possible.all(index => promises[index].senders == promises[first].senders)
  if is_unanimous and not may_be_unexplained { :deduced(first) } else { :open }
}

// Once Ann's book has come with her card, her promise can't explain a second book. A card that may
// be one member's signature on a group gift doesn't go first, since the rest of the group would
// then be named on a guess.
fn puzzle_of(parcels: [Parcel], promises: [Promise], take options: List<List<Int>>) -> Puzzle {
  goes_first = List.filled_by(parcels.size, at => {
    options[at].all(index => card_names_everyone(parcels[at], promises[index]))
  })

  Puzzle { options, goes_first, promise_count: promises.size }
}

pub fn whole_puzzle(lists: Lists) -> Puzzle {
  claim is_puzzle_of(lists, result)

  puzzle_of(lists.parcels, lists.promises, lists.options())
}

// `options` has the promises that each parcel fits, and `hint` is as for `best_matching`.
pub fn weigh(
  parcels: [Parcel],
  promises: [Promise],
  take options: List<List<Int>>,
  hint: [Int?] = [],
) -> Findings {
  claim result.verdicts.size == parcels.size and result.leeway.possible.size == (old options).size
  claim every at, possible in result.leeway.possible {
    every index in possible { (old options)[at].has(index) }
  }

  claim every at, verdict in result.verdicts {
    if verdict is :deduced(index) {
      at < result.leeway.possible.size and result.leeway.possible[at].has(index)
    }
  }

  claim every at, verdict in result.verdicts {
    if verdict is :on_card | :mystery {
      at < result.leeway.possible.size
        and leaves_nobody_out(parcels[at], promises, result.leeway.possible[at])
    }
  }

  claim every at, verdict in result.verdicts {
    match verdict {
      :mystery => parcels[at].card.is_empty()
      :deduced(index) => adds_to_card(parcels[at], promises, index)
      :on_card | :open => true
    }
  }

  puzzle = puzzle_of(parcels, promises, options)
  best = puzzle.best_matching(hint)
  leeway = puzzle.leeway(best)
  verdicts = List.filled_by(parcels.size, at => {
    verdict_on(parcels[at], promises, leeway.possible[at], leeway.may_be_unexplained[at])
  })

  Findings { explanation: best.promise_of, leeway, verdicts }
}

fn confirms_certainty(
  lists: Lists,
  options: [List<Int>],
  found: [Int?],
  at: Int,
  senders: [Text],
) -> Bool {
  proved require lists.are_options(options) and 0 <= at < options.size
  claim if result { is_certain(lists, at, senders, cover.pair_count(found)) }

  var others = copy options
  others[at].retain(index => lists.promises[index].senders != senders)
  puzzle = Puzzle {
    options: others,
    goes_first: List.filled(options.size, false),
    promise_count: lists.promises.size,
  }

  cover.always_has_fewer_than(puzzle, matching.pair_count(found), found)
}

// Each pairing, unexplained parcel and missing gift of every best explanation is in the leeway.
pub spec fn hides_nothing(lists: Lists, leeway: Leeway) -> Bool {
  leeway.may_be_missing.size == lists.promises.size and every pairs: List<Int?> {
    if is_best(lists, pairs) { prices.is_within(leeway, pairs) }
  }
}

fn confirms_search(lists: Lists, puzzle: Puzzle, findings: Findings) -> Bool {
  proved require is_puzzle_of(lists, puzzle)
  claim if result {
    is_best(lists, findings.explanation) and hides_nothing(lists, findings.leeway)
  }

  cover.confirms_matching(puzzle.options, findings.explanation)
    and prices.confirms_leeway(puzzle, findings.explanation, findings.leeway)
}

// What a verdict says about all of the best explanations, whichever of them the search came upon.
pub spec fn is_justified(lists: Lists, found: [Int?], at: Int, verdict: Verdict) -> Bool {
  lists.parcels.get(at) is some(parcel) and match verdict {
    :on_card => has_every_sender(lists, at, parcel.card)
    :deduced(index) => {
      lists.promises.get(index) is some(promise)
        and adds_to_card(parcel, lists.promises, index)
        and has_every_sender(lists, at, promise.senders)
        and is_certain(lists, at, promise.senders, cover.pair_count(found))
    }
    :open => is_in_doubt(lists, found, at)
    :mystery => parcel.card.is_empty() and has_every_sender(lists, at, [])
  }
}

// The search isn't proved, so this confirms its answers, and panics at a wrong one.
pub fn deduce(lists: Lists) -> Findings {
  // The explanation is a best one, and nothing that's in any other is hidden.
  claim is_best(lists, result.explanation) and hides_nothing(lists, result.leeway)

  // Each parcel has a verdict. Nobody is named on a guess or left out, and no parcel is left open
  // that elimination can settle.
  claim result.verdicts.size == lists.parcels.size
  claim every at, verdict in result.verdicts {
    is_justified(lists, result.explanation, at, verdict)
  }

  // A card that's thanked alone has everyone in the parcel's choices. That isn't part of
  // `is_justified`, since the leeway isn't proved to have only what the best explanations do.
  claim every at, verdict in result.verdicts {
    if verdict is :on_card {
      at < result.leeway.possible.size
        and leaves_nobody_out(lists.parcels[at], lists.promises, result.leeway.possible[at])
    }
  }

  // No parcel is paired with a promise that was mailed after it arrived, for certain or possibly.
  claim every at, verdict in result.verdicts {
    if verdict is :deduced(index) {
      not is_mailed_too_late(lists.promises[index], lists.parcels[at])
    }
  }

  claim every at, possible in result.leeway.possible {
    every index in possible {
      not is_mailed_too_late(lists.promises[index], lists.parcels[at])
    }
  }

  puzzle = whole_puzzle(lists)
  findings = weigh(lists.parcels, lists.promises, puzzle.options)
  if not confirms_search(lists, puzzle, findings) {
    panic("the search finds a best matching, and all that varies among them")
  }

  for at, verdict in findings.verdicts {
    invariant every earlier in 0..at {
      if findings.verdicts[earlier] is :deduced(index) {
        is_certain(
          lists,
          earlier,
          lists.promises[index].senders,
          cover.pair_count(findings.explanation),
        )
      }
    }

    :deduced(index) = verdict else continue
    senders = lists.promises[index].senders
    if not confirms_certainty(lists, puzzle.options, findings.explanation, at, senders) {
      panic("a sender who's in every best matching has a cover to show for it")
    }
  }

  for at, verdict in findings.verdicts {
    if verdict is not :open { continue }
    if not doubt.confirms_doubt(lists, puzzle, findings.explanation, findings.leeway, at) {
      panic("an open parcel has other senders in some best matching")
    }
  }

  findings
}

// Returns who to thank for a parcel, or none if that isn't known yet.
pub fn thanks(parcel: Parcel, promises: [Promise], verdict: Verdict) -> List<Text>? {
  claim (result is none) == (verdict is :open | :mystery)
  claim if result is some(names) {
    every name: Text {
      is_sender =
        parcel.card.has(name) or (verdict is :deduced(index) and promises[index].senders.has(name))
      names.count(each => each == name) == if is_sender { 1 } else { 0 }
    }
  }

  match verdict {
    :on_card => each_once(parcel.card, [])
    :deduced(index) => each_once(parcel.card, promises[index].senders)
    :open | :mystery => none
  }
}

pub spec fn is_in_a_choice(lists: Lists, leeway: Leeway, at: Int, name: Text) -> Bool {
  opaque
  lists.parcels.get(at) is some(parcel)
    and leeway.possible.get(at) is some(possible)
    and ((leeway.may_be_unexplained.get(at) == true and parcel.card.has(name))
      or any index in possible { parcel.card.has(name) or lists.has_promised(name, index) })
}

pub spec fn is_in_every_choice(lists: Lists, leeway: Leeway, at: Int, name: Text) -> Bool {
  opaque
  lists.parcels.get(at) is some(parcel)
    and leeway.possible.get(at) is some(possible)
    and (parcel.card.has(name)
      or (leeway.may_be_unexplained.get(at) == false
        and every index in possible { lists.has_promised(name, index) }))
}

// Returns each set of people who may have sent the parcel at `at`, perhaps more than once. An empty
// one stands for someone who's in neither list.
pub fn choices(lists: Lists, leeway: Leeway, at: Int) -> List<List<Text>> {
  claim every name: Text {
    is_in_a_choice(lists, leeway, at, name) == any choice in result { choice.has(name) }
  }

  claim every name: Text {
    is_in_every_choice(lists, leeway, at, name) == every choice in result { choice.has(name) }
  }

  card = lists.parcels[at].card
  var found = leeway.possible[at].map(index => each_once(card, lists.promises[index].senders))
  if leeway.may_be_unexplained[at] { found.push(card) }
  found
}
