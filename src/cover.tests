import ./matching
import ./samples { every_matching }

// The claims would hold of checks that refused everything, so these try both answers.
test "the bound is exact for every puzzle of three parcels and three promises" {
  for bits in 0..1 << 9 {
    flags = List.filled_by(9, at => (bits >> at) % 2 == 1)
    options = List.filled_by(3, at => matching.positions_of(flags[at * 3..at * 3 + 3], true))
    sizes = every_matching(options).map(pairs => pairs.count(pair => pair is not none))
    puzzle = Puzzle { options, goes_first: List.filled(3, false), promise_count: 3 }
    for size in 0..=4 {
      expect always_has_fewer_than(puzzle, size, []) == sizes.all(each => each < size)
    }
  }
}

test "a matching has one entry for each parcel, keeps to the options and shares no promise" {
  options: List<List<Int>> = [[0, 1], [1]]
  expect confirms_matching(options, [0, 1]) and confirms_matching(options, [none, none])
  expect not confirms_matching(options, [0])
  expect not confirms_matching(options, [none, 0])
  expect not confirms_matching(options, [1, 1])
}
