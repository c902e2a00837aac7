// What came, what was promised, and when a parcel could be a promised gift.
//
// Names, categories and shops are compared exactly here, so whoever builds the lists has to spell
// each of them in one way.
import time { Date }

// The days on which a promised gift may have been mailed.
pub data Mailing { first: Date, last: Date } where first <= last

// A clue that's none or empty is unknown, and rules nothing out.
pub data Parcel {
  row: Size,
  gift: Text,
  arrived: Date,
  categories: List<Text> = [],
  shop: Text? = none,
  postmark: Date? = none,
  card: List<Text> = [],  // Known senders, from a card or from a guest's answer.
  not_from: List<Text> = [],
}

// One gift that's expected. A group gift has several senders, in sorted order.
pub data Promise {
  senders: List<Text>,
  group: Text? = none,  // The host's name for a group gift that's spread over several rows.
  category: Text? = none,
  shop: Text? = none,
  mailed: Mailing? = none,
}

pub type Lists {
  pub readonly parcels: List<Parcel>,
  pub readonly promises: List<Promise>,
  pub readonly guests: Set<Text>,  // Everyone who made a promise, in the order they're listed.
}

pub fn Lists.new(take parcels: List<Parcel>, take promises: List<Promise>) -> Lists {
  guests = Set.of(promises.flat_map(promise => copy promise.senders))
  Lists { parcels, promises, guests }
}

// Returns the names of both lists, each of them once.
pub fn each_once(first: [Text], second: [Text]) -> List<Text> {
  claim every name: Text {
    result.count(each => each == name) == if first.has(name) or second.has(name) { 1 } else { 0 }
  }

  var names = List<Text>()
  for name in first { names.push_unique(name) }
  for name in second { names.push_unique(name) }
  names
}

pub spec fn is_mailed_too_late(promise: Promise, parcel: Parcel) -> Bool {
  promise.mailed is some(mailing) and parcel.arrived < mailing.first
}

fn dates_agree(parcel: Parcel, promise: Promise) -> Bool {
  mailing = promise.mailed else return true
  if parcel.postmark is some(day) and not (mailing.first <= day <= mailing.last) { return false }
  mailing.first <= parcel.arrived
}

fn categories_agree(parcel: Parcel, promise: Promise) -> Bool {
  category = promise.category else return true
  parcel.categories.is_empty() or parcel.categories.has(category)
}

fn shops_agree(parcel: Parcel, promise: Promise) -> Bool {
  parcel.shop is none or promise.shop is none or parcel.shop == promise.shop
}

// One member may sign for a whole group, and a card may add people who promised nothing, such as a
// guest's children. But any other guest's name on it means that this is some other gift.
fn Lists.names_agree(self, parcel: Parcel, promise: Promise) -> Bool {
  if parcel.not_from.any(name => promise.senders.has(name)) { return false }
  if parcel.card.is_empty() { return true }

  parcel.card.any(name => promise.senders.has(name))
    and parcel.card.all(name => promise.senders.has(name) or not @guests.has(name))
}

// Returns true if nothing that's known says that the parcel isn't the promised gift.
pub fn Lists.fits(self, parcel: Parcel, promise: Promise) -> Bool {
  claim if result { not is_mailed_too_late(promise, parcel) }

  dates_agree(parcel, promise)
    and categories_agree(parcel, promise)
    and shops_agree(parcel, promise)
    and @names_agree(parcel, promise)
}

pub spec fn Lists.are_options(self, options: [List<Int>]) -> Bool {
  options.size == @parcels.size and every at, parcel in @parcels {
    every index: Int {
      options[at].has(index) == (0 <= index < @promises.size and @fits(parcel, @promises[index]))
    }
  }
}

// Returns, for each parcel, the positions of the promises that it fits.
pub fn Lists.options(self) -> List<List<Int>> {
  claim @are_options(result)

  @parcels.map(parcel => @options_for(parcel))
}

fn Lists.options_for(self, parcel: Parcel) -> List<Int> {
  claim every index: Int {
    result.has(index) == (0 <= index < @promises.size and @fits(parcel, @promises[index]))
  }

  var fitting = List<Int>()
  for index, promise in @promises {
    if @fits(parcel, promise) { fitting.push(index) }
  }

  fitting
}
