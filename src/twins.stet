// Finds the parcels that no clue tells apart, so that one of them can be weighed for all.
import ./gifts { Lists }

fn guests_on_card(lists: Lists, at: Int) -> List<Text> {
  lists.parcels[at].card.filter(name => lists.guests.has(name)).sorted()
}

// Two parcels are twins if they fit the same promises, and have the same guests on their cards.
pub fn previous_twins(lists: Lists, options: [List<Int>]) -> List<Int?> {
  claim every at, previous in result {
    if previous is some(twin) {
      0 <= twin < at
        and options[twin] == options[at]
        and guests_on_card(lists, twin) == guests_on_card(lists, at)
    }
  }

  var latest = Map<(List<Int>, List<Text>), Int>(), previous = List<Int?>()
  for at in 0..lists.parcels.size {
    invariant every key, twin in latest {
      0 <= twin < at and key == (options[twin], guests_on_card(lists, twin))
    }

    clues = (copy options[at], guests_on_card(lists, at))
    previous.push(latest.get(clues))
    latest[clues] = at
  }

  previous
}
