// What came, what was promised, and when a parcel could be a promised gift.
//
// Names, categories and shops are compared exactly here, so whoever builds the lists has to spell
// each of them in one way.
import time { Date }

// The days on which a promised gift may have been mailed.
pub data Mailing { first: Date, last: Date } where first <= last

// A clue that's none or empty is unknown, and rules nothing out.
pub data Parcel {
  row: Size,
  gift: Text,
  arrived: Date,
  categories: List<Text> = [],
  shop: Text? = none,
  postmark: Date? = none,
  card: List<Text> = [],  // Known senders, from a card or from a guest's answer.
  not_from: List<Text> = [],
  // This isn't a clue, since they may have been thanked in error.
  already_thanked: List<Text> = [],
}

// One gift that's expected. A group gift has several senders, in sorted order.
pub data Promise {
  senders: List<Text>,
  group: Text? = none,  // The host's name for a group gift that's spread over several rows.
  category: Text? = none,
  shop: Text? = none,
  mailed: Mailing? = none,
}

pub type Lists {
  pub readonly parcels: List<Parcel>,
  pub readonly promises: List<Promise>,
  pub readonly guests: Set<Text>,  // Everyone who made a promise, in the order they're listed.
  pub readonly slack: Size,  // How many days a postmark may be outside a promise's mailing days.
}
  claim every name: Text { @guests.has(name) == is_guest(@promises, name) }

spec fn is_guest(promises: [Promise], name: Text) -> Bool {
  any promise in promises { promise.senders.has(name) }
}

pub spec fn Lists.has_promised(self, name: Text, index: Int) -> Bool {
  @promises.get(index) is some(promise) and promise.senders.has(name)
}

pub fn Lists.new(
  take parcels: List<Parcel>,
  take promises: List<Promise>,
  slack: Size = 0,
) -> Lists {
  claim result.parcels == old parcels and result.promises == old promises and result.slack == slack

  guests = Set.of(promises.flat_map(promise => copy promise.senders))
  Lists { parcels, promises, guests, slack }
}

// Returns how many promises the guest shares in.
pub fn Lists.gift_count(self, guest: Text) -> Int {
  @promises.count(promise => promise.senders.has(guest))
}

// Returns the names of both lists, each of them once.
pub fn each_once(first: [Text], second: [Text]) -> List<Text> {
  claim every name: Text {
    result.count(each => each == name) == if first.has(name) or second.has(name) { 1 } else { 0 }
  }

  var names = List<Text>()
  for name in first { names.push_unique(name) }
  for name in second { names.push_unique(name) }
  names
}

pub spec fn is_mailed_too_late(promise: Promise, parcel: Parcel) -> Bool {
  promise.mailed is some(mailing) and parcel.arrived < mailing.first
}

spec fn has_other_postmark(promise: Promise, parcel: Parcel, slack: Int) -> Bool {
  promise.mailed is some(mailing)
    and parcel.postmark is some(day)
    and (day.day_number() < mailing.first.day_number() - slack
      or mailing.last.day_number() + slack < day.day_number())
}

spec fn has_other_category(promise: Promise, parcel: Parcel) -> Bool {
  promise.category is some(said)
    and parcel.categories.size > 0
    and every category in parcel.categories { category != said }
}

spec fn has_other_shop(promise: Promise, parcel: Parcel) -> Bool {
  promise.shop is some(said) and parcel.shop is some(shop) and shop != said
}

spec fn is_disowned(promise: Promise, parcel: Parcel) -> Bool {
  any sender in promise.senders { parcel.not_from.has(sender) }
}

spec fn has_other_card(promises: [Promise], promise: Promise, parcel: Parcel) -> Bool {
  has_no_sender = every sender in promise.senders { not parcel.card.has(sender) }
  has_other_guest = any name in parcel.card {
    is_guest(promises, name) and not promise.senders.has(name)
  }

  parcel.card.size > 0 and (has_no_sender or has_other_guest)
}

// These are all of the reasons why a parcel can't be a promised gift. The claims about who sent
// what rest on this, and not on `fits`, so that code which refused too much would break them.
pub spec fn Lists.rules_out(self, parcel: Parcel, promise: Promise) -> Bool {
  is_mailed_too_late(promise, parcel)
    or has_other_postmark(promise, parcel, @slack)
    or has_other_category(promise, parcel)
    or has_other_shop(promise, parcel)
    or is_disowned(promise, parcel)
    or has_other_card(@promises, promise, parcel)
}

fn Mailing.is_near(self, day: Date, slack: Size) -> Bool {
  time.days_between(day, @first) <= slack and time.days_between(@last, day) <= slack
}

// The slack is only for the postmark. A parcel still can't arrive before the first mailing day.
fn dates_agree(parcel: Parcel, promise: Promise, slack: Size) -> Bool {
  mailing = promise.mailed else return true
  if parcel.postmark is some(day) and not mailing.is_near(day, slack) { return false }
  mailing.first <= parcel.arrived
}

fn categories_agree(parcel: Parcel, promise: Promise) -> Bool {
  category = promise.category else return true
  parcel.categories.is_empty() or parcel.categories.has(category)
}

fn shops_agree(parcel: Parcel, promise: Promise) -> Bool {
  parcel.shop is none or promise.shop is none or parcel.shop == promise.shop
}

// One member may sign for a whole group, and a card may add people who promised nothing, such as a
// guest's children. But any other guest's name on it means that this is some other gift.
fn Lists.names_agree(self, parcel: Parcel, promise: Promise) -> Bool {
  if parcel.not_from.any(name => promise.senders.has(name)) { return false }
  if parcel.card.is_empty() { return true }

  parcel.card.any(name => promise.senders.has(name))
    and parcel.card.all(name => promise.senders.has(name) or not @guests.has(name))
}

// Returns true if nothing that's known says that the parcel isn't the promised gift.
pub fn Lists.fits(self, parcel: Parcel, promise: Promise) -> Bool {
  claim result == not @rules_out(parcel, promise)

  // This is stated apart from `rules_out`, so that no change to that list can give it up.
  claim if result { not is_mailed_too_late(promise, parcel) }

  dates_agree(parcel, promise, @slack)
    and categories_agree(parcel, promise)
    and shops_agree(parcel, promise)
    and @names_agree(parcel, promise)
}

// Knowing less about a gift never takes its senders out of the running. If it did, a guest who was
// vague, or a card that fell off, would get someone else named as certain.
pub proof fn a_blank_rules_nothing_out(
  lists: Lists,
  parcel: Parcel,
  promise: Promise,
  vague_parcel: Parcel,
  vague_promise: Promise,
) {
  require vague_parcel.arrived == parcel.arrived and vague_promise.senders == promise.senders
  require vague_parcel.categories.is_empty() or vague_parcel.categories == parcel.categories
  require vague_parcel.shop is none or vague_parcel.shop == parcel.shop
  require vague_parcel.postmark is none or vague_parcel.postmark == parcel.postmark
  require vague_parcel.card.is_empty() or vague_parcel.card == parcel.card
  require vague_parcel.not_from.is_empty() or vague_parcel.not_from == parcel.not_from
  require vague_promise.category is none or vague_promise.category == promise.category
  require vague_promise.shop is none or vague_promise.shop == promise.shop
  require vague_promise.mailed is none or vague_promise.mailed == promise.mailed

  claim if lists.fits(parcel, promise) { lists.fits(vague_parcel, vague_promise) }
}

pub proof fn thanks_are_no_evidence(
  lists: Lists,
  parcel: Parcel,
  promise: Promise,
  already_thanked: List<Text>,
) {
  claim lists.fits(Parcel { ..parcel, already_thanked }, promise) == lists.fits(parcel, promise)
}

// With no slack, a postmark has to be one of the mailing days.
pub proof fn no_slack_is_exact(lists: Lists, parcel: Parcel, promise: Promise) {
  claim if lists.slack == 0 and promise.mailed is some(days) and parcel.postmark is some(day) {
    lists.fits(parcel, promise)
      == (days.first <= day <= days.last
        and lists.fits(Parcel { ..parcel, postmark: none }, promise))
  }
}

pub spec fn Lists.could_pair(self, parcel: Parcel, index: Int) -> Bool {
  0 <= index < @promises.size and not @rules_out(parcel, @promises[index])
}

pub spec fn Lists.are_options(self, options: [List<Int>]) -> Bool {
  options.size == @parcels.size and every at, parcel in @parcels {
    every index: Int { options[at].has(index) == @could_pair(parcel, index) }
  }
}

// Returns, for each parcel, the positions of the promises that it fits.
pub fn Lists.options(self) -> List<List<Int>> {
  claim @are_options(result)

  @parcels.map(parcel => @options_for(parcel))
}

fn Lists.options_for(self, parcel: Parcel) -> List<Int> {
  claim every index: Int { result.has(index) == @could_pair(parcel, index) }

  var fitting = List<Int>()
  for index, promise in @promises {
    if @fits(parcel, promise) { fitting.push(index) }
  }

  fitting
}
