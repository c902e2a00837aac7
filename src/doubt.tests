import ./deduction
import ./model

// The claim would hold of a check that refused everything, so this tries both answers.
test "it confirms just the parcels for which the model has several choices" (seed: u64) {
  lists = model.any_shower(seed)
  best = model.best_explanations(lists)
  puzzle = deduction.whole_puzzle(lists)
  leeway = puzzle.leeway(puzzle.best_matching())
  found = best[Int(seed % 101) % best.size]
  for at in 0..lists.parcels.size {
    expect confirms_doubt(lists, puzzle, found, leeway, at)
      == (model.choices(lists, best, at).size > 1)
  }
}
