import ./gifts
import ./model
import ./printed { Report }

test "every parcel is reported once, with the senders that the model allows" (seed: u64) {
  lists = model.small_shower(seed)
  best = model.best_explanations(lists)
  report = Report.of(lists)
  for at, parcel in lists.parcels {
    choices = model.choices(lists, best, at)
    [entry] = report.entries(parcel) else panic("a parcel has one line")
    expect entry.is_thanked == (choices.size == 1 and choices != [[]])
    expect entry.choices == choices.sorted()
  }
}

test "every promise that may not have come is reported" (seed: u64) {
  lists = model.small_shower(seed)
  best = model.best_explanations(lists)
  report = Report.of(lists)
  listed = (report.missing("May be lost") + report.missing("Too soon to worry")).flat_map(
    ((_, promises)) => promises.map(((senders, _)) => copy senders)
  )

  var expected = List<List<Text>>()
  for index, promise in lists.promises {
    if best.any(explanation => not explanation.has(index)) { expected.push(promise.senders) }
  }

  expect listed.sorted() == expected.sorted()
}

// These are too large for the model. They also show that the checks at run time pass real answers.
test "a true story of a real shower's size has its senders in the report" (seed: u64) {
  story = model.true_story(seed, max_gifts: 60)
  report = Report.of(story.lists)
  for at, parcel in story.lists.parcels {
    [entry] = report.entries(parcel) else panic("a parcel has one line")
    expect entry.choices.has(story.sent_by[at])
  }
}

fn thanked_count(lists: Lists) -> Int {
  report = Report.of(lists)
  lists.parcels.count(parcel => report.thanks(parcel) is not none)
}

test "any answer that fits the lists adds as many gifts as the report says" (seed: u64) {
  lists = each(model.any_shower(seed), model.crowded_shower(seed))
  before = Report.of(lists)
  asked = before.question(lists.parcels) else return
  truths = model.fullest_explanations(lists)
  for parcels in Set.of(truths.map(truth => before.answered(lists, truth))) {
    expect thanked_count(model.with_parcels(lists, parcels)) >= thanked_count(lists) + asked.gain
  }
}

test "once an answer is written down, the guest is only beside the parcels that they owned" (
  seed: u64,
) {
  lists = each(model.any_shower(seed), model.crowded_shower(seed))
  before = Report.of(lists)
  asked = before.question(lists.parcels) else return
  truths = model.fullest_explanations(lists)
  for parcels in Set.of(truths.map(truth => before.answered(lists, truth))) {
    report = Report.of(model.with_parcels(lists, parcels))
    for at in asked.parcels {
      for names in report.entries(parcels[at])[0].choices {
        expect names.has(asked.guest) == parcels[at].card.has(asked.guest)
      }

      // Nor are they asked about those again.
      expect report.thanks(parcels[at]) is not none or not parcels[at].card.has(asked.guest)
      expect not report.round(parcels)
        .any(((guest, again)) => guest == asked.guest and again.has(at))
    }
  }
}

// Returns each set of people who could have sent the parcel with the guest, promised or not.
fn conceivable_senders(parcel: Parcel, guest: Text) -> List<List<Text>> {
  var sets = List.filled(1, gifts.each_once(parcel.card, [guest]))
  for name in model.everyone.filter(
    each => not sets[0].has(each) and not parcel.not_from.has(each)
  ) {
    sets.append(sets.map(names => names + [name]))
  }

  sets
}

test "whoever a guest says sent a parcel, following the report thanks just them" (
  seed: u64,
  by_guest: Bool,
) {
  for lists in [model.any_shower(seed), model.crowded_shower(seed)] {
    report = Report.of(lists, by_guest)
    for (guest, asked) in report.round(lists.parcels) {
      at = asked[Int(seed % u64(asked.size))]
      for senders in conceivable_senders(lists.parcels[at], guest) {
        var parcels = copy lists.parcels
        parcels[at] = report.with_yes(lists, parcels[at], guest, senders)
        after = Report.of(model.with_parcels(lists, parcels))
        expect after.thanks(parcels[at]) == senders.sorted()
      }
    }
  }
}

test "the line about groups follows the one for a yes, just if someone who's asked is in one" (
  seed: u64,
  by_guest: Bool,
) {
  for lists in [model.any_shower(seed), model.crowded_shower(seed)] {
    report = Report.of(lists, by_guest)
    questions = report.round(lists.parcels)
    is_in_group = questions.any(((guest, _)) => {
      lists.promises.any(promise => promise.senders.has(guest) and promise.senders != [guest])
    })

    lines = report.under("Ask next")
    expect lines.count(line => line.starts_with("If anyone in a group")) == Int(is_in_group)
    if is_in_group {
      [.., yes_line, group_line, no_line] = lines else panic("a question has its instructions")
      expect yes_line.starts_with("For a yes") and group_line.starts_with("If anyone in a group")
      expect no_line.starts_with(
        if by_guest or questions[0].1.size == 1 { "For a no" } else { "For each no" }
      )
    }
  }
}
