import ./deduction
import ./model
import ./printed { Report }
import ./samples { parcel_of, promise_of }

fn tells_all_apart(guests: [Text], choices: [List<Text>]) -> Bool {
  choices.all(one => choices.all(other => {
    one == other or guests.any(guest => one.has(guest) != other.has(guest))
  }))
}

fn model_round(lists: Lists) -> List<(Text, List<Int>)> {
  best = model.best_explanations(lists)
  choices = List.filled_by(lists.parcels.size, at => model.choices(lists, best, at))
  var questions = List<(Text, List<Int>)>()
  for name in model.everyone.sorted() {
    parcels = List.filled_by(choices.size, at => at).filter(at => {
      0 < choices[at].count(names => names.has(name)) < choices[at].size
    })

    if not parcels.is_empty() { questions.push((name, parcels)) }
  }

  for at in reverse 0..questions.size {
    rest = (questions[..at] + questions[at + 1..]).map(((name, _)) => copy name)
    if choices.all(each => tells_all_apart(rest, each)) { questions.remove(at) }
  }

  questions
}

test "a round has the guests and parcels that a model gives" (seed: u64) {
  for lists in [model.any_shower(seed), model.crowded_shower(seed)] {
    expected = model_round(lists)
    report = Report.of(lists, by_guest: true)
    expect report.round(lists.parcels) == expected
    if expected.is_empty() {
      expect report.under("Ask next") == Report.of(lists).under("Ask next")
    }
  }
}

fn expect_no_choice(lists: Lists) {
  after = Report.of(lists, by_guest: true)
  for parcel in lists.parcels {
    expect after.entries(parcel).all(entry => entry.choices == [[]])
  }
}

test "a round's answers leave no choice, whichever best explanation they agree with" (seed: u64) {
  for lists in [model.any_shower(seed), model.crowded_shower(seed)] {
    before = Report.of(lists, by_guest: true)
    truths = model.best_explanations(lists)
    for parcels in Set.of(truths.map(truth => before.answered(lists, truth))) {
      expect_no_choice(model.with_parcels(lists, parcels))
    }
  }
}

test "one round settles a shower of a real size" (seed: u64) {
  lists = model.true_story(seed, max_gifts: 40).lists
  before = Report.of(lists, by_guest: true)
  parcels = before.answered(lists, deduction.deduce(lists).explanation)
  expect_no_choice(model.with_parcels(lists, parcels))
}

test "guests are dropped from the last, capitals aside" {
  promises = ["Cy", "ann", "Bob"].map(name => promise_of("", [name]))
  lists = Lists([parcel_of("")], promises)
  expect guests_to_ask(lists, deduction.deduce(lists).leeway) == ["ann", "Bob"]
}
