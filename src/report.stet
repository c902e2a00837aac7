// Puts the findings into words.
import ./deduction { Findings }
import ./gifts { Lists, Parcel }

// Writes "Ann", "Ann and Bob" or "Ann, Bob and Cy".
fn in_words(names: [Text]) -> Text {
  if names.size < 2 { return names.join("") }
  "{names[..names.size - 1].join(", ")} and {names[names.size - 1]}"
}

fn label(parcel: Parcel) -> Text { "{parcel.gift} (row {parcel.row})" }

// A section with no lines is left out.
fn section(title: Str, lines: [Text]) -> Text? {
  if lines.is_empty() { return none }
  "{title}\n{lines.map(line => "  {line}\n").join("")}"
}

fn thank_you_lines(lists: Lists, findings: Findings) -> List<Text> {
  var lines = List<Text>()
  for at, parcel in lists.parcels {
    verdict = findings.verdicts[at]
    names = deduction.thanks(parcel, lists.promises, verdict) else continue
    how = if verdict is :deduced(_) { ", deduced" } else { "" }
    lines.push("{in_words(names)}: {label(parcel)}{how}")
  }

  if lines.is_empty() { ["Nobody yet."] } else { lines }
}

fn possible_senders(lists: Lists, findings: Findings, at: Int) -> List<Text> {
  card = lists.parcels[at].card
  var choices = Set<Text>()
  for index in findings.leeway.possible[at] {
    choices.add(in_words(gifts.each_once(card, lists.promises[index].senders)))
  }

  if findings.leeway.may_be_unexplained[at] {
    choices.add(if card.is_empty() { "someone else" } else { in_words(card) })
  }

  choices.keys()
}

fn unsettled_lines(lists: Lists, findings: Findings) -> List<Text> {
  var lines = List<Text>()
  for at, parcel in lists.parcels {
    match findings.verdicts[at] {
      :open => lines.push("{label(parcel)}: {possible_senders(lists, findings, at).join("; or ")}")
      :mystery => lines.push("{label(parcel)}: no promise is left that fits it")
      :on_card | :deduced(_) => {}
    }
  }

  lines
}

pub fn write(lists: Lists) -> Text {
  findings = deduction.deduce(lists)
  sections = [
    section("Thank-you list", thank_you_lines(lists, findings)),
    section("Sender not certain", unsettled_lines(lists, findings)),
  ]
  sections.filter_map(text => text).join("\n")
}
