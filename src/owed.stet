// Decides who's owed thanks for what, whose note can wait, and who may have been thanked in error.
import time
import ./deduction { hides_nothing, is_in_a_choice, is_in_every_choice }
import ./explanations { has_sender, is_best }
import ./gifts { Lists, Parcel }
import ./matching { Leeway }
import ./missing { Patience, Shortfall }
import ./outline { Outline, Thanks, has_no_repeats }

// One person is owed thanks for the parcel at `at`, which they sent with the `others`.
pub data Debt { name: Text, at: Int, others: List<Text>, is_deduced: Bool }

// This person was thanked for the parcel at `at`, but may not have sent it.
pub data DoubtfulThanks { name: Text, at: Int }

pub data ByGuest { thank_now: List<Debt>, thank_later: List<Debt>, to_check: List<DoubtfulThanks> }

spec fn was_thanked(parcels: [Parcel], name: Text, at: Int) -> Bool {
  parcels.get(at) is some(parcel) and parcel.already_thanked.has(name)
}

spec fn is_owed(parcels: [Parcel], thanked: [Thanks], name: Text, at: Int) -> Bool {
  not was_thanked(parcels, name, at)
    and any thanks in thanked { thanks.at == at and thanks.names.has(name) }
}

spec fn times_listed(debts: [Debt], name: Text, at: Int) -> Int {
  debts.count(debt => debt.name == name and debt.at == at)
}

fn debts_for(parcel: Parcel, thanks: Thanks) -> List<Debt> {
  claim every name: Text {
    every at: Int {
      times_listed(result, name, at)
        == if at == thanks.at and not parcel.already_thanked.has(name) {
          thanks.names.count(each => each == name)
        } else {
          0
        }
    }
  }

  thanks.names.filter(name => not parcel.already_thanked.has(name)).map(name => Debt {
    name,
    at: thanks.at,
    others: thanks.names.filter(other => other != name),
    is_deduced: not parcel.card.has(name),
  })
}

fn all_debts(parcels: [Parcel], thanked: [Thanks]) -> List<Debt> {
  proved require has_no_repeats(thanked)
  claim every name: Text {
    every at: Int {
      times_listed(result, name, at) == Int(is_owed(parcels, thanked, name, at))
    }
  }

  var debts = List<Debt>()
  for done, thanks in thanked {
    invariant every name: Text {
      every at: Int {
        times_listed(debts, name, at) == Int(is_owed(parcels, thanked[..done], name, at))
      }
    }

    debts.append(debts_for(parcels[thanks.at], thanks))
  }

  debts
}

spec fn may_have_sent(lists: Lists, leeway: Leeway, parcels: [Int], name: Text) -> Bool {
  any at in parcels { is_in_a_choice(lists, leeway, at, name) }
}

fn everyone_in_a_choice(lists: Lists, leeway: Leeway, parcels: [Int]) -> Set<Text> {
  claim every name: Text {
    result.has(name) == may_have_sent(lists, leeway, parcels, name)
  }

  var names = Set<Text>()
  for done, at in parcels {
    invariant every name: Text {
      names.has(name) == may_have_sent(lists, leeway, parcels[..done], name)
    }

    names.extend(deduction.choices(lists, leeway, at).flat_map(choice => copy choice))
  }

  names
}

spec fn shares_in(lists: Lists, shortfalls: [Shortfall], name: Text) -> Bool {
  any shortfall in shortfalls {
    any index in shortfall.promises { lists.has_promised(name, index) }
  }
}

fn guests_in(lists: Lists, shortfalls: [Shortfall]) -> Set<Text> {
  claim every name: Text { result.has(name) == shares_in(lists, shortfalls, name) }

  promises = shortfalls.flat_map(shortfall => copy shortfall.promises)
  Set.of(promises.flat_map(index => copy lists.promises[index].senders))
}

spec fn has_more_to_come(lists: Lists, outline: Outline, name: Text) -> Bool {
  may_have_sent(lists, outline.findings.leeway, outline.unsettled, name)
    or shares_in(lists, outline.on_the_way, name)
}

spec fn came_long_ago(parcels: [Parcel], at: Int, patience: Patience) -> Bool {
  parcels.get(at) is some(parcel)
    and parcel.arrived.day_number() + patience.days_in_the_mail < patience.today.day_number()
}

fn kept_waiting_too_long(parcels: [Parcel], debts: [Debt], patience: Patience) -> Set<Text> {
  claim every name: Text {
    result.has(name) == any debt in debts {
      debt.name == name and came_long_ago(parcels, debt.at, patience)
    }
  }

  var names = Set<Text>()
  for debt in debts {
    days = time.days_between(parcels[debt.at].arrived, patience.today)
    if days > patience.days_in_the_mail { names.add(debt.name) }
  }

  names
}

spec fn is_doubtful(lists: Lists, leeway: Leeway, thanks: DoubtfulThanks) -> Bool {
  was_thanked(lists.parcels, thanks.name, thanks.at)
    and not is_in_every_choice(lists, leeway, thanks.at, thanks.name)
}

// Every choice for a settled parcel has just its thanks, and a mystery's only choice has nobody.
fn doubtful_thanks_for(lists: Lists, leeway: Leeway, at: Int) -> List<DoubtfulThanks> {
  claim every thanks: DoubtfulThanks {
    result.has(thanks) == (thanks.at == at and is_doubtful(lists, leeway, thanks))
  }

  choices = deduction.choices(lists, leeway, at)
  lists.parcels[at].already_thanked
    .filter(name => not choices.all(choice => choice.has(name)))
    .map(name => DoubtfulThanks { name, at })
}

fn all_doubtful_thanks(lists: Lists, leeway: Leeway) -> List<DoubtfulThanks> {
  claim every thanks: DoubtfulThanks { result.has(thanks) == is_doubtful(lists, leeway, thanks) }

  var doubtful = List<DoubtfulThanks>()
  for at in 0..lists.parcels.size { doubtful.append(doubtful_thanks_for(lists, leeway, at)) }
  doubtful
}

pub fn ByGuest.new(lists: Lists, outline: Outline, patience: Patience) -> ByGuest {
  proved require has_no_repeats(outline.thanked) and hides_nothing(lists, outline.findings.leeway)

  // Each thanks that's owed is listed exactly once, and no other is.
  claim every name: Text {
    every at: Int {
      times_listed(result.thank_now, name, at) + times_listed(result.thank_later, name, at)
        == Int(is_owed(lists.parcels, outline.thanked, name, at))
    }
  }

  // Nobody is under both headings.
  claim every now in result.thank_now {
    every later in result.thank_later { now.name != later.name }
  }

  // A guest waits just if more may come, and nothing that they're owed for came long ago.
  claim every debt in result.thank_later {
    has_more_to_come(lists, outline, debt.name)
      and not came_long_ago(lists.parcels, debt.at, patience)
  }

  claim every debt in result.thank_now {
    if has_more_to_come(lists, outline, debt.name) {
      any other in result.thank_now {
        other.name == debt.name and came_long_ago(lists.parcels, other.at, patience)
      }
    }
  }

  claim every thanks: DoubtfulThanks {
    result.to_check.has(thanks) == is_doubtful(lists, outline.findings.leeway, thanks)
  }

  // Whichever best explanation is true, no thanks to the wrong person goes unnoticed.
  claim every pairs: List<Int?> {
    every at, parcel in lists.parcels {
      every name in parcel.already_thanked {
        if is_best(lists, pairs)
            and not parcel.card.has(name)
            and not has_sender(lists, pairs, at, name) {
          result.to_check.has(DoubtfulThanks { name, at })
        }
      }
    }
  }

  debts = all_debts(lists.parcels, outline.thanked)
  waiting = everyone_in_a_choice(lists, outline.findings.leeway, outline.unsettled)
    .union(guests_in(lists, outline.on_the_way))
    .difference(kept_waiting_too_long(lists.parcels, debts, patience))
  ByGuest {
    thank_now: debts.filter(debt => not waiting.has(debt.name)),
    thank_later: debts.filter(debt => waiting.has(debt.name)),
    to_check: all_doubtful_thanks(lists, outline.findings.leeway),
  }
}
