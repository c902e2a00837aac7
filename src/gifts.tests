import ./samples { january, mailed_between, parcel_of, promise_of }

// Cy is another guest who made a promise.
fn could_be(parcel: Parcel, promise: Promise, slack: Size = 0) -> Bool {
  Lists([parcel], [promise, promise_of("", ["Cy"])], slack).options()[0].has(0)
}

test "a parcel can arrive on the first mailing day, but not before it" {
  parcel = parcel_of("")
  expect could_be(parcel, Promise { senders: ["Ann"], mailed: mailed_between(10, 16) })
  expect not could_be(parcel, Promise { senders: ["Ann"], mailed: mailed_between(11, 17) })
}

test "a postmark has to be one of the mailing days" {
  promise = Promise { senders: ["Ann"], mailed: mailed_between(2, 8) }
  for (day, is_inside) in [(1, false), (2, true), (8, true), (9, false)] {
    expect could_be(Parcel { ..parcel_of(""), postmark: january(day) }, promise) == is_inside
  }
}

test "slack allows a postmark that many days early or late, and no more" {
  promise = Promise { senders: ["Ann"], mailed: mailed_between(4, 6) }
  for (day, is_near) in [(1, false), (2, true), (5, true), (8, true), (9, false)] {
    expect could_be(Parcel { ..parcel_of(""), postmark: january(day) }, promise, slack: 2)
      == is_near
  }
}

test "no slack lets a parcel arrive before the first mailing day" {
  slack = each(3, 1 << 56)
  parcel = Parcel { ..parcel_of(""), postmark: each(january(9), none) }
  expect could_be(parcel, Promise { senders: ["Ann"], mailed: mailed_between(10, 16) }, slack)
  expect not could_be(parcel, Promise { senders: ["Ann"], mailed: mailed_between(11, 17) }, slack)
}

test "a category or a shop only counts when both sides give one" {
  book = promise_of("book", ["Ann"])
  expect could_be(parcel_of(""), book) and not could_be(parcel_of("toy"), book)
  expect could_be(Parcel { ..parcel_of(""), categories: ["toy", "book"] }, book)

  from_etsy = Parcel { ..parcel_of("book"), shop: "Etsy" }
  expect could_be(from_etsy, book) and could_be(from_etsy, Promise { ..book, shop: "Etsy" })
  expect not could_be(from_etsy, Promise { ..book, shop: "Target" })
}

test "a card fits the promises that its guests share in" {
  group = promise_of("", ["Ann", "Bob"])
  expect could_be(parcel_of("", ["Ann"]), group)
  expect could_be(parcel_of("", ["Bob", "little Tim"]), group)
  expect not could_be(parcel_of("", ["Ann", "Cy"]), group)
  expect not could_be(parcel_of("", ["little Tim"]), group)
}

test "ruling out a guest rules out their groups" {
  parcel = Parcel { ..parcel_of(""), not_from: ["Bob"] }
  expect not could_be(parcel, promise_of("", ["Ann", "Bob"]))
  expect could_be(parcel, promise_of("", ["Ann"]))
}
