// Chooses enough guests to ask that their answers settle every parcel at once.
//
// A guest tells two choices for a parcel apart by being in one and not in the other.
import bitset { BitSet }
import ./gifts { Lists }
import ./matching { Leeway }
import ./sheet

// These guests may have sent each of these parcels. Many parcels share their choices, so going
// parcel by parcel would repeat most of the work.
data Choice { guests: Set<Text>, parcels: BitSet }

// Anyone else on a card is in all of its parcel's choices, and so tells none apart.
fn all_choices(lists: Lists, leeway: Leeway) -> List<Choice> {
  var choices =
    lists.promises.map(promise => Choice { guests: Set.of(promise.senders), parcels: BitSet() })
  for at, parcel in lists.parcels {
    for index in leeway.possible[at] { choices[index].parcels.add(at) }
    if leeway.may_be_unexplained[at] {
      guests = Set.of(parcel.card.filter(name => lists.guests.has(name)))
      choices.push(Choice { guests, parcels: BitSet.of([at]) })
    }
  }

  choices
}

// Returns true if two choices for some parcel differ in nobody but this guest.
fn is_only_difference(choices: [Choice], guest: Text) -> Bool {
  for one in choices {
    if not one.guests.has(guest) { continue }
    var rest = copy one.guests
    _ = rest.swap_remove(guest)
    if choices.any(other => other.guests == rest and other.parcels.has_any(one.parcels)) {
      return true
    }
  }

  false
}

// Returns them in sorted order. There are none if no parcel has a choice of senders.
pub fn guests_to_ask(lists: Lists, leeway: Leeway) -> List<Text> {
  var choices = all_choices(lists, leeway), asked = List<Text>()
  for _, guest in reverse sheet.sorted_names(lists.guests.keys()) {
    if is_only_difference(choices, guest) {
      asked.insert(0, guest)
    } else {
      for edit choice in choices { _ = choice.guests.swap_remove(guest) }
    }
  }

  asked
}
