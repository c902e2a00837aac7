import ./gifts { Parcel }
import ./model
import ./samples { parcel_of, promise_of }

fn question_for(lists: Lists) -> Question? { most_useful(lists, deduction.deduce(lists)) }

test "it asks the guest whose answer settles the most" {
  // Ann and Bob sent the books. Cy, Di and Ed each have two of the other three to choose from.
  kinds = [["book"], ["book"], ["a", "b"], ["b", "c"], ["c", "a"]]
  parcels =
    List.filled_by(5, at => Parcel { ..parcel_of(""), categories: kinds[at].map(kind => "{kind}") })
  promises = [("book", "Ann"), ("book", "Bob"), ("a", "Cy"), ("b", "Di"), ("c", "Ed")].map(
    ((category, name)) => promise_of(category, [name])
  )

  expect question_for(Lists(parcels, promises))
    == Question { guest: "Cy", parcels: [2, 4], least_gain: 3 }
}

test "it may ask a guest who's sure to have shared in the parcel" {
  promises = [promise_of("", ["Ann"]), promise_of("", ["Ann", "Bob"])]
  expect question_for(Lists([parcel_of("")], promises))
    == Question { guest: "Ann", parcels: [0], least_gain: 1 }
}

test "an extra gift with the guest's card is a yes, and is settled too" {
  promises = [promise_of("", ["Ann", "Gran"])]
  expect question_for(Lists(List.filled(3, parcel_of("", ["Gran"])), promises))
    == Question { guest: "Ann", parcels: [0, 1, 2], least_gain: 3 }

  // Only Gran can say that one of these came from neither group.
  two_groups = promises[..] + [promise_of("", ["Bob", "Gran"])]
  expect question_for(Lists(List.filled(3, parcel_of("", ["Gran"])), two_groups))
    == Question { guest: "Gran", parcels: [0, 1, 2], least_gain: 3 }
}

test "it allows for a yes to a promise that a card has taken" {
  // Di may say that she sent the last parcel alone, though the book has taken that promise.
  parcels = [parcel_of("", ["Di"]), parcel_of("book", ["Di"]), parcel_of("")]
  promises = [promise_of("", ["Di"]), promise_of("toy", ["Cy", "Di"])]
  lists = Lists(parcels, promises)
  expect question_for(lists) == Question { guest: "Di", parcels: [0, 2], least_gain: 1 }
}

fn model_progress(lists: Lists) -> (Int, Int) {
  best = model.best_explanations(lists)
  var thanked = 0, open_pairings = 0
  for at in 0..lists.parcels.size {
    choices = model.choices(lists, best, at)
    if choices.size > 1 {
      open_pairings += Set.of(best.filter_map(explanation => explanation[at])).size
    } else if choices != [[]] {
      thanked += 1
    }
  }

  (thanked, -open_pairings)
}

// Returns the parcels that have a choice of senders, with the guest in at least one.
fn model_doubts(lists: Lists, best: [List<Int?>], guest: Text) -> List<Int> {
  List.filled_by(lists.parcels.size, at => at).filter(at => {
    choices = model.choices(lists, best, at)
    choices.size > 1 and choices.any(names => names.has(guest))
  })
}

// Returns the parcels with the guest's whole answer written in, if `truth` is what happened.
fn reply(lists: Lists, truth: [Int?], guest: Text, asked: [Int]) -> List<Parcel> {
  theirs = lists.promises.filter(promise => promise.senders.has(guest))
  companions = Set.of(theirs.flat_map(promise => copy promise.senders)).keys()
  var parcels = copy lists.parcels, noes = List<Int>()
  for at in asked {
    [senders] = model.choices(lists, [truth], at) else panic("one explanation gives one answer")
    if senders.has(guest) {
      for name in senders { parcels[at].card.push_unique(name) }
      parcels[at].not_from.append(companions.filter(name => not parcels[at].card.has(name)))
    } else {
      noes.push(at)
    }
  }

  // Once the only gift of a guest who's in no group is found, the rest goes without saying.
  if noes == asked or theirs.size > 1 or companions != [guest] {
    for at in noes { parcels[at].not_from.push(guest) }
  }

  parcels
}

fn model_question(lists: Lists) -> Question? {
  best = model.best_explanations(lists)
  truths = model.fullest_explanations(lists)
  var expected: Question? = none, to_beat = (-1, 0)
  for guest in lists.guests {
    parcels = model_doubts(lists, best, guest)
    if parcels.is_empty() { continue }

    outcomes = Set.of(truths.map(truth => reply(lists, truth, guest, parcels)))
    worst = outcomes.map(each => model_progress(model.with_parcels(lists, each))).min()
      else panic("there's an answer")
    if worst > to_beat {
      to_beat = worst
      expected = Question { guest, parcels, least_gain: worst.0 - model_progress(lists).0 }
    }
  }

  expected
}

test "matches a model that asks every guest, whatever really happened" (seed: u64) {
  for lists in [model.any_shower(seed), model.crowded_shower(seed)] {
    expect question_for(lists) == model_question(lists)
  }
}

test "the gain is still met when there are too many answers to weigh" (seed: u64) {
  lists = each(model.any_shower(seed), model.crowded_shower(seed))
  question = most_useful(lists, deduction.deduce(lists), max_answers: each(0, 3)) else return
  truths = model.fullest_explanations(lists)
  least = model_progress(lists).0 + question.least_gain
  for parcels in Set.of(
    truths.map(truth => reply(lists, truth, question.guest, question.parcels))
  ) {
    expect model_progress(model.with_parcels(lists, parcels)).0 >= least
  }
}

test "the question is the same as when every twin is weighed" (seed: u64) {
  lists = model.shower_with_twins(seed)
  findings = deduction.deduce(lists)
  situation = Situation(lists, findings, each(12, 200))
  expect best_question(situation) == best_question(answers.without_twins(situation))
}

test "it weighs as many of an answer's yeses as the limit allows" {
  // Seven parcels make 21 pairs and 35 triples.
  promises = ["Bob", "Cy", "Di", "Ed", "Ann", "Ann", "Ann"].map(name => promise_of("", [name]))
  lists = Lists(List.filled(7, parcel_of("")), promises)
  for (limit, guest, gain) in [(20, "Bob", 1), (21, "Ann", 2), (34, "Ann", 2), (35, "Ann", 3)] {
    asked = most_useful(lists, deduction.deduce(lists), limit) else panic("the parcels are open")
    expect asked.guest == guest and asked.least_gain == gain
  }
}

test "asking and asking again closes every parcel, and names nobody wrongly" (
  seed: u64,
  pick: u16,
) {
  start = each(model.small_shower(seed), model.crowded_shower(seed))
  best = model.best_explanations(start)
  truth = best[Int(pick) % best.size]

  var lists = copy start
  while question_for(lists) is some(question) {
    answered = reply(lists, truth, question.guest, question.parcels)
    expect answered != lists.parcels
    lists = model.with_parcels(start, answered)
  }

  for at, verdict in deduction.deduce(lists).verdicts {
    expect verdict is not :open
    if deduction.thanks(lists.parcels[at], lists.promises, verdict) is some(names) {
      expect [names.sorted()] == model.choices(start, [truth], at)
    }
  }
}
