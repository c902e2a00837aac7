// Joins what the members of a declared group said into one promise.
import ./gifts { Mailing, Promise }

pub table Disagreement | subject: Str {
  category             | "category"
  shop                 | "shop"
  mailing              | "mailing date"
}

fn agreed_word(a: Text?, b: Text?, disagreement: Disagreement) -> Text? {
  if a is not none and b is not none and a != b { fail disagreement }
  a else b
}

// Both have to be true, so this keeps the days that they share.
fn agreed_mailing(a: Mailing?, b: Mailing?) -> Mailing? {
  (some(one), some(other)) = (a, b) else return a else b
  first = if one.first < other.first { other.first } else { one.first }
  last = if one.last < other.last { one.last } else { other.last }
  if first > last { fail Disagreement.mailing }
  Mailing { first, last }
}

spec fn is_mailed_no_earlier(joined: Promise, part: Promise) -> Bool {
  if part.mailed is some(said) { joined.mailed is some(days) and said.first <= days.first }
}

pub fn join(a: Promise, b: Promise) -> Promise {
  // Nobody is dropped from the group or added to it.
  claim if succeeds {
    every name: Text {
      result.senders.has(name) == (a.senders.has(name) or b.senders.has(name))
    }
  }

  // A parcel that came too early for one member's promise is too early for the group's.
  claim if succeeds {
    is_mailed_no_earlier(result, a) and is_mailed_no_earlier(result, b)
  }

  Promise {
    senders: gifts.each_once(a.senders, b.senders).sorted(),
    group: a.group,
    category: agreed_word(a.category, b.category, :category),
    shop: agreed_word(a.shop, b.shop, :shop),
    mailed: agreed_mailing(a.mailed, b.mailed),
  }
}
