import ./answers { Yes }

fn yes_to(parcels: [Int]) -> Answer {
  Answer { yeses: parcels.map(parcel => Yes { parcel, promise: 0 }), has_noes: true }
}

test "the answers of each length with the fewest and the most choices go first" {
  possible = [2, 3, 9].map(count => List.filled_by(count, index => index))
  listed: List<List<Int>> = [[0], [1], [2], [0, 1], [0, 2], [1, 2], []]
  expected: List<List<Int>> = [[], [0], [0, 1], [2], [1, 2], [1], [0, 2]]
  expect likely_worst_first(listed.map(parcels => yes_to(parcels)), possible)
    == expected.map(parcels => yes_to(parcels))
}
