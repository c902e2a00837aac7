import random
import ./samples { every_matching, three_by_three }

fn rank(puzzle: Puzzle, matching: [Int?]) -> (Int, Int) {
  var pairs = 0, first_pairs = 0
  for parcel, promise in matching {
    if promise is none { continue }
    pairs += 1
    if puzzle.goes_first[parcel] { first_pairs += 1 }
  }

  (pairs, first_pairs)
}

fn expect_same_as_trying_everything(puzzle: Puzzle, hint: [Int?]) {
  matchings = every_matching(puzzle.options)
  top = matchings.map(matching => rank(puzzle, matching)).max()
  all_best = matchings.filter(matching => rank(puzzle, matching) == top)

  found = puzzle.best_matching(hint)
  expect all_best.has(found.promise_of)

  leeway = puzzle.leeway(found)
  for parcel, options in puzzle.options {
    expect leeway.possible[parcel]
      == options.filter(promise => all_best.any(best => best[parcel] == promise))
    expect leeway.may_be_unexplained[parcel] == all_best.any(best => best[parcel] is none)
  }

  for promise in 0..puzzle.promise_count {
    expect leeway.may_be_missing[promise] == all_best.any(best => not best.has(promise))
  }
}

test "every puzzle of three parcels and three promises" {
  for bits in 0..1 << 12 { expect_same_as_trying_everything(three_by_three(bits), []) }
}

test "larger puzzles, from any hint" (seed: u64) {
  var rng = random.new(seed)
  parcel_count = rng.below(8)
  promise_count = rng.below(8)
  sparseness = 2 + rng.below(3)
  options = List.filled_by(parcel_count, _ => {
    positions_of(List.filled_by(promise_count, _ => rng.below(sparseness) == 0), true)
  })

  goes_first = List.filled_by(parcel_count, _ => rng.below(3) == 0)
  hint: List<Int?> = List.filled_by(rng.below(8), _ => some(rng.below(8)))

  expect_same_as_trying_everything(Puzzle { options, goes_first, promise_count }, hint)
}
