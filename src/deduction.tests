import ./model
import ./samples { parcel_of, promise_of }

// Returns a word or some names for each parcel.
fn outcome(take parcels: List<Parcel>, take promises: List<Promise>) -> List<Text> {
  lists = Lists(parcels, promises)
  findings = deduce(lists)
  List.filled_by(lists.parcels.size, at => {
    verdict = findings.verdicts[at]
    names = thanks(lists.parcels[at], lists.promises, verdict) else return "{verdict}"
    names.join("+")
  })
}

test "one certain pairing settles the next" {
  promises = [promise_of("", ["Ann"]), promise_of("book", ["Bob"])]
  expect outcome([parcel_of("book"), parcel_of("toy")], promises) == ["Bob", "Ann"]
}

test "a tie names nobody" {
  ann = promise_of("book", ["Ann"])
  book = parcel_of("book")
  expect outcome([book], [ann, promise_of("book", ["Bob"])]) == ["open"]
  expect outcome([book, book], [ann]) == ["open", "open"]
}

test "two promises from one guest settle two parcels" {
  ann = promise_of("book", ["Ann"])
  expect outcome([parcel_of("book"), parcel_of("book")], [ann, ann]) == ["Ann", "Ann"]
}

test "a card uses up its sender's promise" {
  parcels = [parcel_of("book"), parcel_of("book", ["Ann"])]
  ann = promise_of("book", ["Ann"])
  expect outcome(parcels, [ann]) == ["mystery", "Ann"]
  expect outcome(parcels, [ann, promise_of("book", ["Bob"])]) == ["Bob", "Ann"]
}

test "one member's card brings in the group, unless another parcel could be theirs" {
  group = promise_of("", ["Ann", "Bob", "Cy"])
  signed = parcel_of("", ["Bob", "Tim"])
  expect outcome([signed], [group]) == ["Bob+Tim+Ann+Cy"]
  expect outcome([signed, parcel_of("")], [group]) == ["open", "open"]
}

test "a list may be empty" {
  expect outcome([], [promise_of("", ["Ann"])]).is_empty()
  expect outcome([parcel_of(""), parcel_of("", ["Tim"])], []) == ["mystery", "Tim"]
}

test "matches a model that tries every explanation" (seed: u64) {
  lists = model.small_shower(seed)
  findings = deduce(lists)
  best = model.best_explanations(lists)
  for at, parcel in lists.parcels {
    choices = model.choices(lists, best, at)
    thanked = thanks(parcel, lists.promises, findings.verdicts[at])
    expect (findings.verdicts[at] is :open) == (choices.size > 1)
    expect (findings.verdicts[at] is :mystery) == (choices == [[]])
    if thanked is some(names) { expect choices == [names.sorted()] }

    for index in 0..lists.promises.size {
      expect findings.leeway.possible[at].has(index) == best.any(each => each[at] == index)
    }
  }
}

test "ruling out anyone who's thanked without a card explains fewer parcels" (seed: u64) {
  lists = model.small_shower(seed)
  findings = deduce(lists)
  most = model.explanations(lists).map(each => model.explained(each)).max()
  for at, parcel in lists.parcels {
    names = thanks(parcel, lists.promises, findings.verdicts[at]) else continue
    for name in names.filter(each => not parcel.card.has(each)) {
      var parcels = copy lists.parcels
      parcels[at].not_from.push(name)
      for other in model.explanations(model.with_parcels(lists, parcels)) {
        expect most is some(count) and model.explained(other) < count
      }
    }
  }
}

test "more slack never leaves fewer parcels explained" (seed: u64) {
  shower = model.any_shower(seed)
  counts = List.filled_by(8, slack => {
    model.explained(deduce(Lists(shower.parcels, shower.promises, slack)).explanation)
  })

  expect counts.is_sorted()
}
