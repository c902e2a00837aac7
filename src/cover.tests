import ./samples { every_matching, three_by_three }

// The claims would hold of checks that refused everything, so these try both answers.
test "the bound is exact for every puzzle of three parcels and three promises" {
  for bits in 0..1 << 9 {
    puzzle = three_by_three(bits)
    sizes = every_matching(puzzle.options).map(pairs => pairs.count(pair => pair is not none))
    for size in 0..=4 {
      expect always_has_fewer_than(puzzle, size, []) == sizes.all(each => each < size)
    }
  }
}

test "a matching has one entry for each parcel, keeps to the options and shares no promise" {
  options: List<List<Int>> = [[0, 1], [1]]
  expect confirms_matching(options, [0, 1]) and confirms_matching(options, [none, none])
  expect not confirms_matching(options, [0])
  expect not confirms_matching(options, [none, 0])
  expect not confirms_matching(options, [1, 1])
}
