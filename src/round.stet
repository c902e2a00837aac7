// Chooses enough guests to ask that their answers settle every parcel at once.
//
// A guest tells two choices for a parcel apart by being in one and not in the other.
import bitset { BitSet }
import ./deduction { Findings, hides_nothing }
import ./explanations { disagree_on, is_best, is_explanation }
import ./gifts { Lists }
import ./matching { Leeway }
import ./spelling

// These guests may have sent each of these parcels. Many parcels share their choices, so going
// parcel by parcel would repeat most of the work.
data Choice { guests: Set<Text>, parcels: BitSet }

// This is the choice in which the parcel at `at` has this promise, or has none.
spec fn Choice.stands_for(self, lists: Lists, at: Int, promise: Int?) -> Bool {
  @parcels.has(at) and lists.parcels.get(at) is some(parcel) and every name: Text {
    @guests.has(name)
      == if promise is some(index) {
        lists.has_promised(name, index)
      } else {
        parcel.card.has(name) and lists.guests.has(name)
      }
  }
}

spec fn has_choice(choices: [Choice], lists: Lists, at: Int, promise: Int?) -> Bool {
  any choice in choices { choice.stands_for(lists, at, promise) }
}

// Anyone else on a card is in all of its parcel's choices, and so tells none apart.
fn all_choices(lists: Lists, leeway: Leeway) -> List<Choice> {
  claim every at in 0..lists.parcels.size {
    every index in leeway.possible.get(at) else [] {
      result.get(index) is some(choice) and choice.stands_for(lists, at, index)
    }
  }

  claim every at in 0..lists.parcels.size {
    if leeway.may_be_unexplained.get(at) == true { has_choice(result, lists, at, none) }
  }

  claim every choice in result {
    every name in choice.guests { lists.guests.has(name) }
  }

  var unexplained = List<Choice>()
  var promised =
    lists.promises.map(promise => Choice { guests: Set.of(promise.senders), parcels: BitSet() })
  for at, parcel in lists.parcels {
    invariant every earlier in 0..at {
      if leeway.may_be_unexplained.get(earlier) == true {
        has_choice(unexplained, lists, earlier, none)
      }
    }

    for index in leeway.possible[at] { promised[index].parcels.add(at) }
    if leeway.may_be_unexplained[at] {
      guests = Set.of(parcel.card.filter(name => lists.guests.has(name)))
      unexplained.push(Choice { guests, parcels: BitSet.of([at]) })
    }
  }

  promised + unexplained
}

spec fn are_rivals(one: Choice, other: Choice) -> Bool {
  any at: Int { one.parcels.has(at) and other.parcels.has(at) }
}

spec fn tells_apart(guest: Text, one: Choice, other: Choice) -> Bool {
  one.guests.has(guest) != other.guests.has(guest)
}

fn lacks_just(part: Set<Text>, whole: Set<Text>, guest: Text) -> Bool {
  not part.has(guest) and whole.has_all(part) and whole.all(name => name == guest or part.has(name))
}

// Returns true if two choices for some parcel differ in nobody but this guest.
fn is_only_difference(choices: [Choice], guest: Text) -> Bool {
  claim if not result {
    every one in choices {
      every other in choices {
        if are_rivals(one, other) and tells_apart(guest, one, other) {
          any name: Text { name != guest and tells_apart(name, one, other) }
        }
      }
    }
  }

  choices.any(
    one => one.guests.has(guest) and choices.any(other => {
      lacks_just(other.guests, one.guests, guest) and other.parcels.has_any(one.parcels)
    })
  )
}

spec fn are_enough(asked: [Text], choices: [Choice]) -> Bool {
  every one in choices {
    every other in choices {
      if are_rivals(one, other) and one.guests != other.guests {
        any guest in asked { tells_apart(guest, one, other) }
      }
    }
  }
}

// A guest who's dropped is taken out of the choices, which then differ only in those who remain.
fn without_the_needless(take choices: List<Choice>, guests: [Text]) -> List<Text> {
  proved require every choice in choices {
    every name in choice.guests { guests.has(name) }
  }

  claim are_enough(result, old choices)

  var asked = List<Text>()
  for left, guest in reverse guests {
    invariant choices.size == (old choices).size and every at, choice in choices {
      identical(choice.parcels, (old choices)[at].parcels)
        and every name in choice.guests { asked.has(name) or guests[..left].has(name) }
    }

    invariant every a, one in old choices {
      every b, other in old choices {
        every name: Text {
          if tells_apart(name, choices[a], choices[b]) { tells_apart(name, one, other) }
        }
      }
    }

    invariant every a, one in old choices {
      every b, other in old choices {
        if are_rivals(one, other) and one.guests != other.guests {
          any name: Text { tells_apart(name, choices[a], choices[b]) }
        }
      }
    }

    if is_only_difference(choices, guest) {
      asked.insert(0, guest)
    } else {
      drop_guest(edit choices, guest)
    }
  }

  asked
}

fn drop_guest(edit choices: List<Choice>, guest: Text) {
  claim choices.size == (old choices).size and every at, before in old choices {
    identical(choices[at].parcels, before.parcels) and every name: Text {
      choices[at].guests.has(name) == (before.guests.has(name) and name != guest)
    }
  }

  for edit choice in choices { _ = choice.guests.swap_remove(guest) }
}

proof fn someone_can_tell(
  lists: Lists,
  choices: [Choice],
  asked: [Text],
  at: Int,
  name: Text,
  one: [Int?],
  other: [Int?],
) {
  require are_enough(asked, choices), disagree_on(lists, at, name, one, other)
  require is_explanation(lists, one), has_choice(choices, lists, at, one[at])
  require is_explanation(lists, other), has_choice(choices, lists, at, other[at])
  claim any guest in asked { disagree_on(lists, at, guest, one, other) }
}

// Returns them in sorted order. There are none if no parcel has a choice of senders.
pub fn guests_to_ask(lists: Lists, leeway: Leeway) -> List<Text> {
  proved require hides_nothing(lists, leeway)

  // If two best explanations give a parcel different senders, someone who's asked can say which is
  // wrong.
  claim every one: List<Int?> {
    every other: List<Int?> {
      every at in 0..lists.parcels.size {
        every name: Text {
          if is_best(lists, one)
              and is_best(lists, other)
              and disagree_on(lists, at, name, one, other) {
            any guest in result { disagree_on(lists, at, guest, one, other) }
          }
        }
      }
    }
  }

  choices = all_choices(lists, leeway)
  spec all = choices
  asked = without_the_needless(choices, spelling.sorted_names(lists.guests.keys()))
  prove every one: List<Int?> {
    every other: List<Int?> {
      every at in 0..lists.parcels.size {
        every name: Text {
          if is_best(lists, one)
              and is_best(lists, other)
              and disagree_on(lists, at, name, one, other) {
            any guest in asked { disagree_on(lists, at, guest, one, other) }
          }
        }
      }
    }
  } by {
    someone_can_tell(lists, all, asked, at, name, one, other)
  }

  asked
}

// Returns the parcels that the guest may or may not have sent.
pub fn parcels_with_guest_in_only_some_choices(
  lists: Lists,
  findings: Findings,
  guest: Text,
) -> List<Int> {
  leeway = findings.leeway
  is_theirs = lists.promises.map(promise => promise.senders.has(guest))
  var parcels = List<Int>()
  for at, parcel in lists.parcels {
    if findings.verdicts[at] is not :open or parcel.card.has(guest) { continue }

    their_count = leeway.possible[at].count(promise => is_theirs[promise])
    is_sure = their_count == leeway.possible[at].size and not leeway.may_be_unexplained[at]
    if their_count > 0 and not is_sure { parcels.push(at) }
  }

  parcels
}
