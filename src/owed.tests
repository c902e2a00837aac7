// These compare the printed sections with a model that tries every explanation.
import ./model
import ./printed { Report }
import ./samples { parcel_of, promise_of }

fn model_with(others: [Text]) -> Text {
  var words = ""
  for at, name in others {
    words += if at == 0 { ", with " } else if at == others.size - 1 { " and " } else { ", " }
    words += name
  }

  words
}

// Returns each parcel that this person is owed thanks for, with its line.
fn model_debts(lists: Lists, best: [List<Int?>], name: Text) -> List<(Parcel, Text)> {
  var debts = List<(Parcel, Text)>()
  for at, parcel in lists.parcels {
    [senders] = model.choices(lists, best, at) else continue
    if not senders.has(name) or parcel.already_thanked.has(name) { continue }

    others = Set.of(parcel.card + senders).keys().filter(other => other != name)
    how = if parcel.card.has(name) { "" } else { ", deduced" }
    debts.push((parcel, "  {printed.label(parcel)}{model_with(others)}{how}"))
  }

  debts
}

fn model_expects_more(lists: Lists, best: [List<Int?>], name: Text, wait: Int) -> Bool {
  for at in 0..lists.parcels.size {
    choices = model.choices(lists, best, at)
    if choices.size > 1 and choices.any(names => names.has(name)) { return true }
  }

  model.rival_promises(lists, best).any(rivals => {
    promises = rivals.map(index => copy lists.promises[index])
    promises.all(each => each.mailed is some(days) and 20 <= days.last.day + wait)
      and promises.any(each => each.senders.has(name))
  })
}

test "each thanks that's owed is under its person and the right heading once, and no other is" (
  seed: u64,
) {
  lists = model.partly_thanked(model.any_shower(seed), seed)
  best = model.best_explanations(lists)
  wait = 8 + Int(seed % 11)

  var now = List<Text>(), later = List<Text>()
  for name in model.everyone.sorted() {
    debts = model_debts(lists, best, name)
    if debts.is_empty() { continue }

    lines = [name] + debts.map(((_, line)) => copy line)
    can_wait = debts.all(((parcel, _)) => 20 <= parcel.arrived.day + wait)
    if can_wait and model_expects_more(lists, best, name, wait) {
      later += lines
    } else {
      now += lines
    }
  }

  if now.is_empty() { now.push("Nobody for now.") }
  report = Report.of(lists, by_guest: true, today: 20, wait: wait)
  expect report.under("Thank now") == now
  expect report.under("Wait to thank") == later
}

test "someone who's only on the card of an uncertain parcel waits too" {
  parcels = [parcel_of("bib", ["Tim"]), Parcel { ..parcel_of("toy", ["Ann", "Tim"]), row: 3 }]
  promises = [promise_of("toy", ["Ann"]), promise_of("toy", ["Ann", "Bob"])]
  for (today, heading) in [(24, "Wait to thank"), (25, "Thank now")] {
    report = Report.of(Lists(parcels, promises), by_guest: true, today: today, wait: 14)
    expect report.under(heading) == ["Tim", "  gift (row 2)"]
  }
}

test "thanks are to be checked just if some best explanation lacks that sender" (seed: u64) {
  lists = model.partly_thanked(model.any_shower(seed), seed)
  best = model.best_explanations(lists)
  var expected = List<Text>()
  for name in model.everyone.sorted() {
    for at, parcel in lists.parcels {
      is_certain = model.choices(lists, best, at).all(names => names.has(name))
      if parcel.already_thanked.has(name) and not is_certain {
        expected.push_unique(name)
        expected.push("  {printed.label(parcel)}")
      }
    }
  }

  report = Report.of(lists, by_guest: true, wait: 14)
  expect report.under("Check these thanks") == expected
}
