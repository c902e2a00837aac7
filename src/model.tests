// A slow model of the rules, which tries every explanation, and small showers to try it on.
import random
import time
import ./gifts { Lists, Parcel, Promise }
import ./samples { every_matching, january, mailed_between }

const guests: List<Text> = ["Ann", "Bob", "Cy", "Di O'Lee", "Zoë"]

// Tim made no promise.
pub const everyone: List<Text> = guests + ["Tim"]

fn maybe(edit rng: random.Rng, words: [Text]) -> Text? { try words.get(rng.below(words.size * 2)) }

fn some_of(edit rng: random.Rng, words: [Text], one_in: Int) -> List<Text> {
  var chosen = List<Text>()
  for word in words {
    if rng.below(one_in) == 0 { chosen.push(word) }
  }

  chosen
}

fn drawn_promise(edit rng: random.Rng, index: Int) -> Promise {
  var senders = some_of(edit rng, guests, 10)
  senders.push_unique(guests[rng.below(5)])
  is_declared = senders.size > 1 and rng.below(3) > 0

  // A row gives a day or a week, but the weeks of a group's rows may overlap by any amount.
  more_days = if is_declared { rng.below(7) } else { 6 * rng.below(2) }
  first = 1 + rng.below(10)
  Promise {
    senders: senders.sorted(),
    group: if is_declared { "mom's pool {index}" } else { none },
    category: maybe(edit rng, ["kid's book", "toy", "bib"]),
    shop: maybe(edit rng, ["Etsy", "Macy's"]),
    mailed: if rng.below(2) == 0 { mailed_between(first, first + more_days) } else { none },
  }
}

// Half of the showers have none.
fn drawn_slack(edit rng: random.Rng) -> Size { rng.below(2) * (1 + rng.below(2)) }

pub fn with_parcels(shower: Lists, parcels: [Parcel]) -> Lists {
  Lists(parcels, shower.promises, shower.slack)
}

// It has few guests, categories and days, so that they often clash or tie.
pub fn small_shower(seed: u64) -> Lists {
  var rng = random.new(seed), parcels = List<Parcel>(), promises = List<Promise>()
  for at in 0..rng.below(7) {
    card = some_of(edit rng, everyone, 12)
    parcels.push(Parcel {
      row: at + 2,
      gift: "gift {at}",
      arrived: january(5 + rng.below(6)),
      categories: some_of(edit rng, ["kid's book", "toy", "bib"], 3),
      shop: maybe(edit rng, ["Etsy", "Macy's"]),
      postmark: if rng.below(5) == 0 { january(1 + rng.below(5)) } else { none },
      not_from: some_of(edit rng, guests, 15).filter(name => not card.has(name)),
      card,
    })
  }

  for index in 0..rng.below(7) { promises.push(drawn_promise(edit rng, index)) }
  Lists(parcels, promises, drawn_slack(edit rng))
}

// A shower in which each parcel really is a promised gift, and nobody has misremembered. A guest
// may be early or late by as much as the slack, but nothing comes before its first mailing day.
pub data TrueStory { lists: Lists, sent_by: List<List<Text>> }

// The parents note only some of what there is to see.
fn parcel_for(edit rng: random.Rng, promise: Promise, at: Int, slack: Size) -> Parcel {
  days = promise.mailed else mailed_between(1, 10)
  mailed_on = rng.between(max(days.first.day - slack, 1), days.last.day + slack)
  category = promise.category else "bib"
  signers = some_of(edit rng, promise.senders, 3)
  Parcel {
    row: at + 2,
    gift: "gift {at}",
    arrived: january(max(mailed_on + rng.below(3), Int(days.first.day))),
    categories: if rng.below(3) == 0 { [] } else { some_of(edit rng, ["quilt"], 4) + [category] },
    shop: if rng.below(3) == 0 { none } else { promise.shop else "Etsy" },
    postmark: if rng.below(3) == 0 { january(mailed_on) } else { none },
    card: if signers.is_empty() { [] } else { signers + some_of(edit rng, ["Tim"], 4) },
    not_from: some_of(edit rng, guests, 8).filter(name => not promise.senders.has(name)),
  }
}

pub fn true_story(seed: u64, max_gifts: Int = 6) -> TrueStory {
  var rng = random.new(seed), parcels = List<Parcel>(), sent_by = List<List<Text>>()
  promises = List.filled_by(1 + rng.below(max_gifts), index => drawn_promise(edit rng, index))
  var delivered = promises.filter(_ => rng.below(5) > 0)
  rng.shuffle(edit delivered)
  slack = drawn_slack(edit rng)
  for at, promise in delivered {
    parcels.push(parcel_for(edit rng, promise, at, slack))
    sent_by.push(Set.of(promise.senders + parcels[at].card).keys().sorted())
  }

  TrueStory { lists: Lists(parcels, promises, slack), sent_by }
}

// Clues that are drawn at random often clash, while a true story has longer chains to deduce.
pub fn any_shower(seed: u64) -> Lists {
  if seed % 2 == 0 { small_shower(seed) } else { true_story(seed).lists }
}

// Its only clues are names, and its groups overlap, so that choices often differ by one guest.
pub fn crowded_shower(seed: u64) -> Lists {
  var rng = random.new(seed)
  parcels = List.filled_by(1 + rng.below(4), at => {
    card = some_of(edit rng, everyone, 6)
    not_from = some_of(edit rng, guests, 8).filter(name => not card.has(name))
    Parcel { row: at + 2, gift: "gift {at}", arrived: january(10), card, not_from }
  })

  promises = List.filled_by(1 + rng.below(5), _ => {
    var senders = some_of(edit rng, guests[..4], 3)
    senders.push_unique(guests[rng.below(3)])
    Promise { senders: senders.sorted() }
  })

  Lists(parcels, promises)
}

// Its parcels are drawn from a few, so most have twins. It's too large for the model.
pub fn shower_with_twins(seed: u64) -> Lists {
  (one, other) = (crowded_shower(seed), true_story(seed).lists)
  kinds = one.parcels + other.parcels.first_items(2)
  var rng = random.new(seed)
  parcels = List.filled_by(2 + rng.below(7), _ => kinds[rng.below(kinds.size)])
  Lists(parcels, one.promises + other.promises.first_items(3), other.slack)
}

// Anyone may have been thanked for any parcel, rightly or not.
pub fn partly_thanked(shower: Lists, seed: u64) -> Lists {
  var rng = random.new(seed +% 1), parcels = copy shower.parcels
  for edit parcel in parcels { parcel.already_thanked = some_of(edit rng, everyone, 4) }
  with_parcels(shower, parcels)
}

fn clashes(parcel: Parcel, promise: Promise, lists: Lists) -> Bool {
  if promise.mailed is some(days) {
    if days.first > parcel.arrived { return true }
    if parcel.postmark is some(day) {
      gaps = days.first.through(days.last).map(said => time.days_between(said, day).abs())
      if gaps.all(gap => gap > lists.slack) { return true }
    }
  }

  if promise.category is some(said) and parcel.categories.size > 0 {
    if parcel.categories.all(category => category != said) { return true }
  }

  if promise.shop is some(said) and parcel.shop is some(shop) and said != shop { return true }
  if promise.senders.any(name => parcel.not_from.has(name)) { return true }

  guests_on_card = parcel.card.filter(name => lists.promises.any(each => each.senders.has(name)))
  if parcel.card.size > 0 and guests_on_card.size == 0 { return true }
  guests_on_card.any(name => not promise.senders.has(name))
}

fn fitting(parcel: Parcel, lists: Lists) -> List<Int> {
  List
    .filled_by(lists.promises.size, index => index)
    .filter(index => not clashes(parcel, lists.promises[index], lists))
}

pub fn explanations(lists: Lists) -> List<List<Int?>> {
  every_matching(lists.parcels.map(parcel => fitting(parcel, lists)))
}

pub fn explained(explanation: [Int?]) -> Int { explanation.count(promise => promise is not none) }

pub fn most_explained(lists: Lists) -> Int {
  explanations(lists).map(each => explained(each)).max() else panic("pairing nothing is one")
}

// Any of these could be what really happened, without the lists being wrong.
pub fn fullest_explanations(lists: Lists) -> List<List<Int?>> {
  most = most_explained(lists)
  explanations(lists).filter(each => explained(each) == most)
}

// These explain the most parcels, and then the most of those whose cards leave no doubt.
pub fn best_explanations(lists: Lists) -> List<List<Int?>> {
  signed = List.filled_by(lists.parcels.size, at => at).filter(at => {
    parcel = lists.parcels[at]
    fitting(parcel, lists)
      .all(index => Set.of(parcel.card).has_all(Set.of(lists.promises[index].senders)))
  })

  ranked = explanations(lists)
    .map(each => ((explained(each), signed.count(at => each[at] is not none)), copy each))
  top = ranked.map(pair => pair.0).max()
  ranked.filter(pair => pair.0 == top).map(pair => copy pair.1)
}

// Returns each different choice of senders for a parcel, sorted. An empty one is a stranger.
pub fn choices(lists: Lists, best: [List<Int?>], at: Int) -> List<List<Text>> {
  Set.of(best.map(explanation => {
    var names = Set.of(lists.parcels[at].card)
    if explanation[at] is some(index) { names.extend(lists.promises[index].senders) }
    names.keys().sorted()
  })).keys()
}

// Returns the promises that may not have come, in the sets that compete for the same parcels.
pub fn rival_promises(lists: Lists, best: [List<Int?>]) -> List<List<Int>> {
  var sets = List
    .filled_by(lists.promises.size, index => List.filled(1, index))
    .filter(set => best.any(explanation => not explanation.has(set[0])))
  for at in 0..lists.parcels.size {
    wanted = best.filter_map(explanation => explanation[at])
    joined = sets.filter(set => set.any(index => wanted.has(index))).flat_map(set => copy set)
    sets.retain(set => not joined.has(set[0]))
    if not joined.is_empty() { sets.push(joined.sorted()) }
  }

  sets.sorted()
}
