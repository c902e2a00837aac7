// Reads the report on a drawn shower, as the parents would. Names come back sorted, in the model's
// spelling, and as often as they were printed.
import ./gifts { Lists, Parcel }
import ./missing { Patience }
import ./model
import ./report
import ./samples { january }
import ./written { meant }

pub type Report { sections: Map<Text, List<Text>> }

// `choices` has one list of names for a gift that's thanked, and an empty one for a stranger.
pub data Entry { is_thanked: Bool, is_deduced: Bool, choices: List<List<Text>> }

pub fn Report.new(text: Str) -> Report {
  var sections = Map<Text, List<Text>>()
  for part in text.split_text("\n\n") {
    lines = part.lines()
    expect not sections.has(lines[0])
    sections[lines[0]] = lines[1..].map(line => "{line.trim_prefix("  ")}")
  }

  Report { sections }
}

// Writes the report without running the command. `today` is a day in January.
pub fn Report.of(lists: Lists, by_guest: Bool = false, today: Int = 20, wait: Int = 7) -> Report {
  Report(report.write(lists, Patience { today: january(today), days_in_the_mail: wait }, by_guest))
}

pub fn Report.under(self, heading: Str) -> List<Text> { @sections.get(heading) else [] }

fn names_in(words: Str) -> List<Text> {
  if words == "someone else" or words == "no promise is left that fits it" { return [] }
  words.replace(" and ", ", ").split_text(", ").map(name => meant(name)).sorted()
}

pub fn label(parcel: Parcel) -> Text { "{parcel.gift} (row {parcel.row})" }

// Returns each line that says who sent the parcel, or who may have.
pub fn Report.entries(self, parcel: Parcel) -> List<Entry> {
  var entries = List<Entry>()
  for line in @under("Thank-you list") {
    (names, some(ending)) = line.cut_text(": {label(parcel)}") else continue
    expect ending == "" or ending == ", deduced"
    entries.push(Entry { is_thanked: true, is_deduced: ending != "", choices: [names_in(names)] })
  }

  for line in @under("Sender not certain") {
    words = line.strip_prefix("{label(parcel)}: ") else continue
    choices = words.split_text("; or ").map(choice => names_in(choice)).sorted()
    entries.push(Entry { is_thanked: false, is_deduced: false, choices })
  }

  entries
}

pub fn Report.thanks(self, parcel: Parcel) -> List<Text>? {
  (try @entries(parcel).first_where(entry => entry.is_thanked)).choices[0]
}

// A promise's senders, and its mailing days as they're printed.
pub type Expected = (List<Text>, Text?)

// How many haven't come, and the promises that those are among.
pub type Missing = (Int, List<Expected>)

fn expected_in(line: Str) -> Expected {
  (names, some(clues)) = line.trim().cut_text(" (") else panic("a promise has its clues")
  (_, days) = clues.trim_suffix(")").cut_text("mailing ")
  (names_in(names), days)
}

pub fn Report.missing(self, heading: Str) -> List<Missing> {
  var found = List<Missing>()
  for line in @under(heading) {
    if line.strip_prefix("At least ") is some(rest) {
      found.push((first_number(rest), []))
    } else if line.starts_with("  ") {
      found[found.size - 1].1.push(expected_in(line))
    } else {
      found.push((1, [expected_in(line)]))
    }
  }

  found
}

fn first_number(words: Str) -> Int { words.cut(' ').0.to_int() else panic("it begins with one") }

pub data Asked { guest: Text, parcels: List<Int>, gain: Int }

// Returns none unless the question is about who sent some of these parcels.
pub fn Report.question(self, parcels: [Parcel]) -> Asked? {
  lines = @under("Ask next")
  if not lines[0].ends_with("alone or with others?") { return none }

  gain = lines.filter_map(line => line.cut_text("adds at least ").1).first() else "0"
  Asked {
    guest: meant(lines[0].cut(':').0),
    parcels: lines.filter_map(line => parcels.find_where(parcel => line == "  {label(parcel)}")),
    gain: first_number(gain),
  }
}

// Returns each guest who's asked in a round of questions, with the positions of their parcels.
pub fn Report.round(self, parcels: [Parcel]) -> List<(Text, List<Int>)> {
  var questions = List<(Text, List<Int>)>()
  for line in @under("Ask next") {
    if line.ends_with("alone or with others?") {
      questions.push((meant(line.cut(':').0), []))
    } else if parcels.find_where(parcel => line == "  {label(parcel)}") is some(at) {
      questions[questions.size - 1].1.push(at)
    }
  }

  questions
}

// Returns the parcel with a yes written in, by the lines under "Ask next" and nothing else.
pub fn Report.with_yes(
  self,
  lists: Lists,
  take parcel: Parcel,
  guest: Text,
  senders: [Text],
) -> Parcel {
  for name in senders { parcel.card.push_unique(name) }
  if @under("Ask next").any(line => line.starts_with("If anyone in a group with the guest")) {
    for promise in lists.promises.filter(each => each.senders.has(guest)) {
      for name in promise.senders {
        if not parcel.card.has(name) { parcel.not_from.push_unique(name) }
      }
    }
  }

  parcel
}

// Returns true if the lines under "Ask next" want the guest's noes even when there's also a yes.
fn Report.wants_each_no(self, lists: Lists, guest: Text) -> Bool {
  lines = @under("Ask next")
  if lines.any(line => line.ends_with("unless they said yes to their only gift.")) {
    return lists.promises.count(promise => promise.senders.has(guest)) > 1
  }

  lines.any(line => line.starts_with("For each no"))
}

// Returns the parcels with the answer of each guest who's asked written in as the report says, if
// `truth` is what happened.
pub fn Report.answered(self, lists: Lists, truth: [Int?]) -> List<Parcel> {
  var parcels = copy lists.parcels
  for (guest, asked) in @round(lists.parcels) {
    var noes = List<Int>()
    for at in asked {
      [senders] = model.choices(lists, [truth], at) else panic("one explanation gives one answer")
      if senders.has(guest) {
        parcels[at] = @with_yes(lists, parcels[at], guest, senders)
      } else {
        noes.push(at)
      }
    }

    if noes == asked or @wants_each_no(lists, guest) {
      for at in noes { parcels[at].not_from.push(guest) }
    }
  }

  parcels
}
