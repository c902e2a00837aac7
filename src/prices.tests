import ./samples { every_matching, three_by_three }

// Returns each leeway that has one thing fewer.
fn narrower(leeway: Leeway) -> List<Leeway> {
  var found = List<Leeway>()
  for at, possible in leeway.possible {
    for position in 0..possible.size {
      found.push(leeway)
      _ = found[found.size - 1].possible[at].remove(position)
    }
  }

  for at in matching.positions_of(leeway.may_be_unexplained, true) {
    found.push(leeway)
    found[found.size - 1].may_be_unexplained[at] = false
  }

  for at in matching.positions_of(leeway.may_be_missing, true) {
    found.push(leeway)
    found[found.size - 1].may_be_missing[at] = false
  }

  found
}

// The claim would hold of a check that refused everything, so this tries both answers.
test "it accepts just the whole leeway of every puzzle of three parcels and three promises" {
  for bits in 0..1 << 12 {
    puzzle = three_by_three(bits)
    best = puzzle.best_matching()
    leeway = puzzle.leeway(best)
    expect confirms_leeway(puzzle, best.promise_of, leeway)
    expect not narrower(leeway).any(each => confirms_leeway(puzzle, best.promise_of, each))
  }
}

test "it refuses a matching that has too few pairs, or passes over a parcel that goes first" {
  puzzle = Puzzle { options: [[0], [0], [1]], goes_first: [false, true, false], promise_count: 2 }
  leeway = puzzle.leeway(puzzle.best_matching())
  for found in every_matching(puzzle.options) {
    expect confirms_leeway(puzzle, found, leeway) == (found == [none, 0, 1])
  }
}
