import ./model
import ./samples { parcel_of, promise_of }

// Returns the situation with every parcel weighed for itself.
pub fn without_twins(situation: Situation) -> Situation {
  Situation { ..situation, previous_twin: List.filled(situation.lists.parcels.size, none) }
}

test "a guest may say yes to a promise that a card has taken" {
  // Di may say that she sent the last parcel alone, though the book has taken that promise.
  parcels = [parcel_of("", ["Di"]), parcel_of("book", ["Di"]), parcel_of("")]
  promises = [promise_of("", ["Di"]), promise_of("toy", ["Cy", "Di"])]
  lists = Lists(parcels, promises)
  findings = deduction.deduce(lists)
  expect findings.leeway.possible[2] == [1]
  expect Situation(lists, findings, default_max_answers)
    .yeses_to("Di", 2)
    .has(Yes { parcel: 2, promise: 0 })
}

// The claims would hold if no twin ever stood for another, but the question would be slow.
test "the search finds the same for every two twins" (seed: u64) {
  lists = model.shower_with_twins(seed)
  findings = deduction.deduce(lists)
  expect Situation(lists, findings, default_max_answers).previous_twin
    == twins.previous_twins(lists, lists.options())
}
