// Finds the parcels that no clue tells apart, so that one of them can be weighed for all.
import ./gifts { Lists }

// Two parcels are twins if they fit the same promises, and have the same guests on their cards.
pub spec fn are_twins(lists: Lists, at: Int, other_at: Int) -> Bool {
  lists.parcels.get(at) is some(one)
    and lists.parcels.get(other_at) is some(other)
    and (every index: Int {
      lists.could_pair(one, index) == lists.could_pair(other, index)
    })
    and every guest in lists.guests { one.card.has(guest) == other.card.has(guest) }
}

fn guests_on_card(lists: Lists, at: Int) -> List<Text> {
  claim every guest in lists.guests { result.has(guest) == lists.parcels[at].card.has(guest) }

  lists.parcels[at].card.filter(name => lists.guests.has(name)).sorted()
}

// Returns, for each parcel, the last of its twins that comes before it.
pub fn previous_twins(lists: Lists, options: [List<Int>]) -> List<Int?> {
  proved require lists.are_options(options)
  claim every at, previous in result {
    if previous is some(twin) { 0 <= twin < at and are_twins(lists, twin, at) }
  }

  var latest = Map<(List<Int>, List<Text>), Int>(), previous = List<Int?>()
  for at in 0..lists.parcels.size {
    invariant every clues, twin in latest {
      0 <= twin < at and clues.0 == options[twin] and every guest in lists.guests {
        clues.1.has(guest) == lists.parcels[twin].card.has(guest)
      }
    }

    invariant previous.size == at and every later, earlier in previous {
      if earlier is some(twin) { 0 <= twin < later and are_twins(lists, twin, later) }
    }

    clues = (copy options[at], guests_on_card(lists, at))
    previous.push(latest.get(clues))
    latest[clues] = at
  }

  previous
}
