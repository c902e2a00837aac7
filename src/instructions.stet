// Tells the parents how to write a guest's answer into the list of parcels.
import ./gifts { Lists }

fn is_in_a_group(lists: Lists, guest: Text) -> Bool {
  lists.promises.any(promise => promise.senders.size > 1 and promise.senders.has(guest))
}

// A yes uses up a guest's only promise, unless it's a group's and they sent this without the group.
// If a promise may be left, their noes have to be written too.
pub fn needs_each_no(lists: Lists, guest: Text) -> Bool {
  lists.gift_count(guest) > 1 or is_in_a_group(lists, guest)
}

// One member's name under "from" may stand for a whole group, unless the others are ruled out.
fn for_a_yes(lists: Lists, guests: [Text]) -> List<Text> {
  var lines: List<Text> = ["For a yes, put all of that parcel's senders in its \"from\" column."]
  if guests.any(guest => is_in_a_group(lists, guest)) {
    lines.push(
      "If anyone in a group with the guest didn't share in it, put them in its \"not from\" column."
    )
  }

  lines
}

pub fn for_one_guest(lists: Lists, guest: Text, parcel_count: Int) -> List<Text> {
  for_a_no = if parcel_count == 1 {
    "For a no, put {guest} in its \"not from\" column."
  } else if needs_each_no(lists, guest) {
    "For each no, put {guest} in that parcel's \"not from\" column."
  } else {
    "For none of them, put {guest} in the \"not from\" column of each."
  }

  for_a_yes(lists, [guest]) + [for_a_no]
}

pub fn for_a_round(lists: Lists, guests: [Text]) -> List<Text> {
  for_a_no: Text =
    "For a no, put the guest in its \"not from\" column, unless they said yes to their only gift."
  for_a_yes(lists, guests) + [for_a_no]
}
