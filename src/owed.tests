// These compare the printed sections with a model that tries every explanation.
import ./missing { Patience }
import ./model
import ./printed { Report }
import ./report
import ./samples { january }

fn model_with(others: [Text]) -> Text {
  var words = ""
  for at, name in others {
    words += if at == 0 { ", with " } else if at == others.size - 1 { " and " } else { ", " }
    words += name
  }

  words
}

// Returns each parcel that this person is owed thanks for, with its line.
fn model_debts(lists: Lists, best: [List<Int?>], name: Text) -> List<(Parcel, Text)> {
  var debts = List<(Parcel, Text)>()
  for at, parcel in lists.parcels {
    [senders] = model.answers(lists, best, at) else continue
    if not senders.has(name) or parcel.already_thanked.has(name) { continue }

    others = Set.of(parcel.card + senders).keys().filter(other => other != name)
    how = if parcel.card.has(name) { "" } else { ", deduced" }
    debts.push((parcel, "  {printed.label(parcel)}{model_with(others)}{how}"))
  }

  debts
}

test "each thanks that's owed is under its person once, and no other is" (seed: u64) {
  lists = model.partly_thanked(model.any_shower(seed), seed)
  best = model.best_explanations(lists)
  patience = Patience { today: january(20), days_in_the_mail: Int(seed % 19) }

  var now = List<Text>()
  for name in model.everyone.sorted() {
    debts = model_debts(lists, best, name)
    if debts.is_empty() { continue }

    now += [name] + debts.map(((_, line)) => copy line)
  }

  if now.is_empty() { now.push("Nobody for now.") }
  sections = Report(report.write(lists, patience, by_guest: true))
  expect sections.under("Thank now") == now
}
