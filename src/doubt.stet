// Confirms that elimination can't settle a parcel, by finding a second best explanation that gives
// it other senders.
import ./cover
import ./explanations { disagree_on, is_best, is_in_doubt, is_puzzle_of }
import ./gifts { Lists }
import ./matching { Leeway, Puzzle }
import ./prices

fn senders_of(lists: Lists, promise: Int?) -> [Text] {
  lists.promises[promise else return []].senders
}

// Returns someone who's not on the card, and who shared in just one of the two promises.
fn disputed_guest(lists: Lists, at: Int, one: Int?, other: Int?) -> Text? {
  if one == other { return none }
  (ones, others) = (senders_of(lists, one), senders_of(lists, other))
  (ones + others).first_where(guest => {
    ones.has(guest) != others.has(guest) and not lists.parcels[at].card.has(guest)
  })
}

// Returns the best matching in which the parcel at `at` has this promise, or has none.
fn best_with(take puzzle: Puzzle, at: Int, choice: Int?, hint: [Int?]) -> List<Int?> {
  for edit promises in puzzle.options { promises.retain(promise => promise != choice) }
  puzzle.options[at] = if choice is some(promise) { [promise] } else { [] }
  puzzle.best_matching(hint).promise_of
}

fn first_count(goes_first: [Bool], pairs: [Int?]) -> Int {
  claim result == prices.first_count(goes_first, pairs)

  var count = 0
  for at, pair in pairs {
    if pair is not none and goes_first[at] { count += 1 }
  }

  count
}

fn is_as_good(lists: Lists, puzzle: Puzzle, found: [Int?], other: [Int?]) -> Bool {
  proved require is_puzzle_of(lists, puzzle) and is_best(lists, found)
  claim if result { is_best(lists, other) }

  cover.confirms_matching(puzzle.options, other)
    and matching.pair_count(other) == matching.pair_count(found)
    and first_count(puzzle.goes_first, other) == first_count(puzzle.goes_first, found)
}

// A true answer is proved right. The leeway only says where to look.
pub fn confirms_doubt(
  lists: Lists,
  puzzle: Puzzle,
  found: [Int?],
  leeway: Leeway,
  at: Int,
) -> Bool {
  proved require is_puzzle_of(lists, puzzle) and is_best(lists, found)
  claim if result { is_in_doubt(lists, found, at) }

  // If no other promise will do, it's left unexplained.
  choice = leeway.possible[at].first_where(promise => {
    disputed_guest(lists, at, found[at], promise) is not none
  })

  other = best_with(puzzle, at, choice, found)
  guest = disputed_guest(lists, at, found[at], other[at]) else return false
  prove disagree_on(lists, at, guest, found, other)
  is_as_good(lists, puzzle, found, other)
}
