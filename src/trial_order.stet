// Puts a guest's answers in the order to weigh them. That only changes how soon the question is
// found.
//
// One poor answer puts a guest out of the running, so those that are likely to be poor go first.
// They tend to be about the parcels with the fewest choices, or with the most. Fewer yeses help
// less, but may not fit the lists at all, so answers of each length take turns.
import ./answers { Answer }

fn choice_count(answer: Answer, possible: [List<Int>]) -> Int {
  answer.yeses.sum(yes => possible[yes.parcel].size)
}

// The first and the last answer of each length have turn 0, the next ones inward have 1, and so on.
fn turns_from_both_ends(lengths: [Int]) -> List<Int> {
  var totals = Map<Int, Int>(), passed = Map<Int, Int>(), turns = List<Int>()
  for length in lengths { totals.increment(length) }
  for length in lengths {
    from_start = passed.get(length) else 0
    from_end = totals[length] - 1 - from_start
    turns.push(min(from_start, from_end))
    passed.increment(length)
  }

  turns
}

// `possible` has the promises that each parcel may be.
pub fn likely_worst_first(answers: [Answer], possible: [List<Int>]) -> List<Answer> {
  claim every answer in answers { result.has(answer) }

  by_choices = answers.sorted_by(answer => choice_count(answer, possible))
  turns = turns_from_both_ends(by_choices.map(answer => answer.yeses.size))
  in_turn = List.filled_by(by_choices.size, at => at).sorted_by(at => turns[at])
  in_turn.map(at => copy by_choices[at])
}
