// Puts the findings into words.
import ./deduction { Findings }
import ./gifts { Lists, Mailing, Parcel, Promise }
import ./instructions
import ./missing { Patience, Shortfall }
import ./outline { Outline, Thanks }
import ./owed { ByGuest, Debt }
import ./question { Question }
import ./round
import ./spelling

// Writes "Ann", "Ann and Bob" or "Ann, Bob and Cy".
fn in_words(names: [Text]) -> Text {
  if names.size < 2 { return names.join("") }
  "{names[..names.size - 1].join(", ")} and {names[names.size - 1]}"
}

fn label(parcel: Parcel) -> Text { "{parcel.gift} (row {parcel.row})" }

fn mailing_days(mailing: Mailing) -> Text {
  if mailing.first == mailing.last {
    "{mailing.first}"
  } else {
    "{mailing.first} to {mailing.last}"
  }
}

fn describe(promise: Promise) -> Text {
  var clues = List<Text>()
  if promise.group is some(group) { clues.push("the {group} group") }
  if promise.category is some(category) { clues.push(category) }
  if promise.shop is some(shop) { clues.push("from {shop}") }
  if promise.mailed is some(mailing) { clues.push("mailing {mailing_days(mailing)}") }
  "{in_words(promise.senders)} ({if clues.is_empty() { "no details" } else { clues.join(", ") }})"
}

// A section with no lines is left out.
fn section(title: Str, lines: [Text]) -> Text? {
  if lines.is_empty() { return none }
  "{title}\n{lines.map(line => "  {line}\n").join("")}"
}

fn thank_you_lines(lists: Lists, thanked: [Thanks]) -> List<Text> {
  if thanked.is_empty() { return ["Nobody yet."] }
  thanked.map(thanks => {
    how = if thanks.is_deduced { ", deduced" } else { "" }
    "{in_words(thanks.names)}: {label(lists.parcels[thanks.at])}{how}"
  })
}

// Takes a name with each line, and puts the lines under their names.
fn lines_by_person(entries: [(Text, Text)]) -> List<Text> {
  by_name = entries.group_by(entry => copy entry.0)
  var lines = List<Text>()
  for name in spelling.sorted_names(by_name.keys()) {
    lines.push(name)
    for (_, line) in by_name[name] { lines.push("  {line}") }
  }

  lines
}

fn debt_lines(lists: Lists, debts: [Debt]) -> List<Text> {
  lines_by_person(debts.map(debt => {
    others = if debt.others.is_empty() { "" } else { ", with {in_words(debt.others)}" }
    how = if debt.is_deduced { ", deduced" } else { "" }
    (copy debt.name, "{label(lists.parcels[debt.at])}{others}{how}")
  }))
}

fn guest_sections(lists: Lists, guests: ByGuest) -> List<Text?> {
  now = debt_lines(lists, guests.thank_now)
  doubtful = guests.to_check.map(thanks => (copy thanks.name, label(lists.parcels[thanks.at])))
  [
    section("Thank now", if now.is_empty() { ["Nobody for now."] } else { now }),
    section("Wait to thank", debt_lines(lists, guests.thank_later)),
    section("Check these thanks", lines_by_person(doubtful)),
  ]
}

fn choices_in_words(lists: Lists, findings: Findings, at: Int) -> List<Text> {
  choices = deduction.choices(lists, findings.leeway, at)
  Set.of(choices.map(names => if names.is_empty() { "someone else" } else { in_words(names) }))
    .keys()
}

fn unsettled_line(lists: Lists, findings: Findings, at: Int) -> Text {
  parcel = label(lists.parcels[at])
  if findings.verdicts[at] is :mystery { return "{parcel}: no promise is left that fits it" }
  "{parcel}: {choices_in_words(lists, findings, at).join("; or ")}"
}

fn shortfall_lines(shortfall: Shortfall, promises: [Promise]) -> List<Text> {
  if shortfall.promises is [only] { return [describe(promises[only])] }

  count = shortfall.missing_count
  verb = if count == 1 { "hasn't" } else { "haven't" }
  var lines: List<Text> = ["At least {count} of these {shortfall.promises.size} {verb} come:"]
  for index in shortfall.promises { lines.push("  {describe(promises[index])}") }
  lines
}

fn asking_lines(lists: Lists, guest: Text, parcels: [Int]) -> List<Text> {
  opening = if parcels.size == 1 { "Did you send this" } else { "Which of these did you send" }
  var lines: List<Text> = ["{guest}: {opening}, alone or with others?"]
  for at in parcels { lines.push("  {label(lists.parcels[at])}") }
  lines
}

fn question_lines(lists: Lists, asked: Question) -> List<Text> {
  guest = asked.guest
  var lines = asking_lines(lists, guest, asked.parcels)

  if asked.least_gain > 0 {
    gain = asked.least_gain.with_noun("gift", "gifts")
    lines.push("Any answer that fits the lists adds at least {gain} to the thank-you list.")
  }

  lines + instructions.for_one_guest(lists, guest, asked.parcels.size)
}

fn round_lines(lists: Lists, findings: Findings, guests: [Text]) -> List<Text> {
  lines = guests.flat_map(guest => {
    parcels = round.parcels_with_guest_in_only_some_choices(lists, findings, guest)
    asking_lines(lists, guest, parcels)
  })

  lines + instructions.for_a_round(lists, guests)
}

// With no parcel open, it's time to chase a lost gift, and after that a parcel's unknown sender.
fn next_question_lines(
  lists: Lists,
  findings: Findings,
  lost: [Shortfall],
  patience: Patience,
  by_guest: Bool,
) -> List<Text> {
  proved require deduction.hides_nothing(lists, findings.leeway)

  if by_guest {
    guests = round.guests_to_ask(lists, findings.leeway)
    if not guests.is_empty() { return round_lines(lists, findings, guests) }
  } else if question.most_useful(lists, findings) is some(asked) {
    return question_lines(lists, asked)
  }

  if lost.first() is some(shortfall) {
    index = shortfall.first_overdue(lists.promises, patience) else panic("a lost gift is overdue")
    return ["{describe(lists.promises[index])}: Was it mailed, and is there a tracking number?"]
  }

  if findings.verdicts.find(:mystery) is some(at) {
    return ["Everyone: Who sent {label(lists.parcels[at])}?"]
  }

  ["Nothing for now."]
}

pub fn write(lists: Lists, patience: Patience, by_guest: Bool = false) -> Text {
  outline = Outline(lists, patience)
  Outline { findings, thanked, unsettled, lost, on_the_way } = outline
  thanks: List<Text?> = if by_guest {
    guest_sections(lists, ByGuest(lists, outline, patience))
  } else {
    [section("Thank-you list", thank_you_lines(lists, thanked))]
  }

  sections = thanks + [
    section("Sender not certain", unsettled.map(at => unsettled_line(lists, findings, at))),
    section("May be lost", lost.flat_map(each => shortfall_lines(each, lists.promises))),
    section(
      "Too soon to worry",
      on_the_way.flat_map(each => shortfall_lines(each, lists.promises)),
    ),
    section("Ask next", next_question_lines(lists, findings, lost, patience, by_guest)),
  ]
  sections.filter_map(text => text).join("\n")
}
