// Decides who's owed thanks for what, whose note can wait, and who may have been thanked in error.
import time
import ./deduction
import ./gifts { Lists, Parcel }
import ./matching { Leeway }
import ./missing { Patience }
import ./outline { Outline, Thanks }

// One person is owed thanks for the parcel at `at`, which they sent with the `others`.
pub data Debt { name: Text, at: Int, others: List<Text>, is_deduced: Bool }

// This person was thanked for the parcel at `at`, but may not have sent it.
pub data Slip { name: Text, at: Int }

pub data ByGuest { thank_now: List<Debt>, thank_later: List<Debt>, to_check: List<Slip> }

fn debts_for(parcel: Parcel, thanks: Thanks) -> List<Debt> {
  thanks.names.filter(name => not parcel.already_thanked.has(name)).map(name => Debt {
    name,
    at: thanks.at,
    others: thanks.names.filter(other => other != name),
    is_deduced: not parcel.card.has(name),
  })
}

fn all_debts(parcels: [Parcel], thanked: [Thanks]) -> List<Debt> {
  thanked.flat_map(thanks => debts_for(parcels[thanks.at], thanks))
}

// Returns those who may have sent an unsettled parcel, or a gift that's still in the mail.
fn with_more_to_come(lists: Lists, outline: Outline) -> Set<Text> {
  var names = Set<Text>()
  for at in outline.unsettled {
    for choice in deduction.choices(lists, outline.findings.leeway, at) { names.extend(choice) }
  }

  for shortfall in outline.on_the_way {
    for index in shortfall.promises { names.extend(lists.promises[index].senders) }
  }

  names
}

fn kept_waiting_too_long(parcels: [Parcel], debts: [Debt], patience: Patience) -> Set<Text> {
  var names = Set<Text>()
  for debt in debts {
    days = time.days_between(parcels[debt.at].arrived, patience.today)
    if days > patience.days_in_the_mail { names.add(debt.name) }
  }

  names
}

// Every choice for a settled parcel has just its thanks, and a mystery's only choice has nobody.
fn slips_for(lists: Lists, leeway: Leeway, at: Int) -> List<Slip> {
  choices = deduction.choices(lists, leeway, at)
  lists.parcels[at].already_thanked
    .filter(name => not choices.all(choice => choice.has(name)))
    .map(name => Slip { name, at })
}

fn all_slips(lists: Lists, leeway: Leeway) -> List<Slip> {
  var slips = List<Slip>()
  for at in 0..lists.parcels.size { slips.append(slips_for(lists, leeway, at)) }
  slips
}

pub fn ByGuest.new(lists: Lists, outline: Outline, patience: Patience) -> ByGuest {
  debts = all_debts(lists.parcels, outline.thanked)
  waiting = with_more_to_come(lists, outline)
    .difference(kept_waiting_too_long(lists.parcels, debts, patience))
  ByGuest {
    thank_now: debts.filter(debt => not waiting.has(debt.name)),
    thank_later: debts.filter(debt => waiting.has(debt.name)),
    to_check: all_slips(lists, outline.findings.leeway),
  }
}
