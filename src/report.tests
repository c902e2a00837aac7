import ./model
import ./printed { Asked, Report }
import ./samples { january }

const patience_on_the_20th = Patience { today: january(20), days_in_the_mail: 7 }

test "every parcel is reported once, with the senders that the model allows" (seed: u64) {
  lists = model.small_shower(seed)
  best = model.best_explanations(lists)
  parts = write(lists, patience_on_the_20th).split_text("\n\n").list()
  thanked = parts[0].lines()
  unsettled = (parts.first_where(part => part.starts_with("Sender not certain")) else "").lines()

  for at, parcel in lists.parcels {
    answers = model.answers(lists, best, at)
    [line] = (thanked + unsettled).filter(each => each.contains(parcel.gift))
      else panic("a parcel has one line")
    expect thanked.has(line) == (answers.size == 1 and answers != [[]])

    choices = line.split_text("; or ").map(choice => names_in(choice))
    expect choices.sorted() == answers.sorted()
  }
}

test "every promise that may not have come is reported" (seed: u64) {
  lists = model.small_shower(seed)
  best = model.best_explanations(lists)
  lines = write(lists, patience_on_the_20th)
    .split_text("\n\n")
    .filter(part => part.starts_with("May be lost") or part.starts_with("Too soon to worry"))
    .flat_map(part => part.lines().map(line => names_in(line)))

  var expected = List<List<Text>>()
  for index, promise in lists.promises {
    if best.any(explanation => not explanation.has(index)) { expected.push(promise.senders) }
  }

  expect lines.filter(names => names.size > 0).sorted() == expected.sorted()
}

// These are too large for the model. They also show that the checks at run time pass real answers.
test "a true story of a real shower's size has its senders in the report" (seed: u64) {
  story = model.true_story(seed, max_gifts: 60)
  report = Report(write(story.lists, patience_on_the_20th))
  for at, parcel in story.lists.parcels {
    [entry] = report.entries(parcel) else panic("a parcel has one line")
    expect entry.choices.has(story.sent_by[at])
  }
}

// Follows the report's instructions for writing down an answer, which may be a yes to several.
fn answered(lists: Lists, asked: Asked, truth: [Int?]) -> List<Parcel> {
  var parcels = copy lists.parcels
  for at in asked.parcels {
    if truth[at] is some(index) and lists.promises[index].senders.has(asked.guest) {
      for name in lists.promises[index].senders { parcels[at].card.push_unique(name) }
    }
  }

  if asked.wants_each_no or parcels == lists.parcels {
    for at in asked.parcels {
      if not parcels[at].card.has(asked.guest) { parcels[at].not_from.push(asked.guest) }
    }
  }

  parcels
}

fn thanked_count(lists: Lists) -> Int {
  report = Report(write(lists, patience_on_the_20th))
  lists.parcels.count(parcel => report.thanks(parcel) is not none)
}

test "any answer that fits the lists adds as many gifts as the report says" (seed: u64) {
  lists = model.any_shower(seed)
  asked = Report(write(lists, patience_on_the_20th)).question(lists.parcels) else return
  truths = model.fullest_explanations(lists)
  for parcels in Set.of(truths.map(truth => answered(lists, asked, truth))) {
    expect thanked_count(model.with_parcels(lists, parcels)) >= thanked_count(lists) + asked.gain
  }
}

test "once an answer is written down, the guest is only beside the parcels that they owned" (
  seed: u64,
) {
  lists = model.any_shower(seed)
  asked = Report(write(lists, patience_on_the_20th)).question(lists.parcels) else return
  truths = model.fullest_explanations(lists)
  for parcels in Set.of(truths.map(truth => answered(lists, asked, truth))) {
    report = Report(write(model.with_parcels(lists, parcels), patience_on_the_20th))
    for at in asked.parcels {
      for names in report.entries(parcels[at])[0].choices {
        expect names.has(asked.guest) == parcels[at].card.has(asked.guest)
      }
    }
  }
}

// Returns the names in sorted order, as often as they appear.
fn names_in(text: Str) -> List<Text> {
  var names = List<Text>()
  for name in model.everyone.sorted() {
    for _ in 0..text.count(name) { names.push(name) }
  }

  names
}
