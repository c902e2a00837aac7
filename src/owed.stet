// Decides who's owed thanks for what.
import ./gifts { Lists, Parcel }
import ./outline { Outline, Thanks }

// One person is owed thanks for the parcel at `at`, which they sent with the `others`.
pub data Debt { name: Text, at: Int, others: List<Text>, is_deduced: Bool }

pub data ByGuest { thank_now: List<Debt> }

fn debts_for(parcel: Parcel, thanks: Thanks) -> List<Debt> {
  thanks.names.filter(name => not parcel.already_thanked.has(name)).map(name => Debt {
    name,
    at: thanks.at,
    others: thanks.names.filter(other => other != name),
    is_deduced: not parcel.card.has(name),
  })
}

fn all_debts(parcels: [Parcel], thanked: [Thanks]) -> List<Debt> {
  thanked.flat_map(thanks => debts_for(parcels[thanks.at], thanks))
}

pub fn ByGuest.new(lists: Lists, outline: Outline) -> ByGuest {
  ByGuest { thank_now: all_debts(lists.parcels, outline.thanked) }
}
