import ./model
import ./samples { january, mailed_between }
import ./written { meant }

const today = january(20)

fn promises_in(text: Str) -> List<Promise> {
  var reader = Reader()
  reader.promises(text)
}

fn parcel_complaint(row: Str) -> Text {
  var reader = Reader()
  _ = reader.parcels("gift,arrived,postmark,from,not from,thanked\n{row}", today) catch e {
    return e.message
  }

  "none"
}

fn promise_complaint(rows: Str) -> Text {
  _ = promises_in("from,mailed,group,category,shop\n{rows}") catch e { return e.message }
  "none"
}

test "both sheets share the first spelling of each word" {
  var reader = Reader()
  expect reader.promises("from,category,shop,notes\nZoë; Ann  Lee; ann lee,Book,Etsy,by phone")
    == [Promise { senders: ["Ann Lee", "Zoë"], category: "Book", shop: "Etsy" }]

  text = """
    gift,arrived,category,shop,postmark,from,not from
    Moon book,2027-01-09,book; toy,ETSY,2027-01-09,ZOË,ANN LEE
    """
  expect reader.parcels(text, today) == [
    Parcel {
      row: 2,
      gift: "Moon book",
      arrived: january(9),
      categories: ["Book", "toy"],
      shop: "Etsy",
      postmark: january(9),
      card: ["Zoë"],
      not_from: ["Ann Lee"],
    },
  ]
}

test "a mailing is a day, or the seven days from a date" {
  expect promises_in("from,mailed\nAnn,2027-01-06\nBob,Week of 2027-01-06\nCy,")
      .map(each => each.mailed)
    == [mailed_between(6, 6), mailed_between(6, 12), none]
}

test "a parcel that makes no sense is refused" {
  expect parcel_complaint(",2027-01-09") == `"gift" has to say what came`
  expect parcel_complaint("??,") == `"arrived" needs a date`
  expect parcel_complaint("bib,") == `"arrived" needs a date`
  expect parcel_complaint("bib,2027-02-30") == `"2027-02-30" isn't a date like 2027-01-04`
  expect parcel_complaint("bib,2027-01-09,2027-01-10")
    == "the postmark is later than the day that it arrived"
  expect parcel_complaint("bib,2027-01-09,,Ann,ann") == `Ann is under both "from" and "not from"`
}

test "a promise that makes no sense is refused" {
  expect promise_complaint("?,2027-01-09") == `"from" needs a name`
  for mailed in ["soon", "1/4/27", "week of 9999-12-31"] {
    expect promise_complaint("Ann,{mailed}")
      == "\"{mailed}\" isn't a date like 2027-01-04 or week of 2027-01-04"
  }
}

test "a group's rows pool their names and their clues" {
  promises = promises_in("""
    from,group,category,shop,mailed
    Cy; Ann,Stroller,gear,,week of 2027-01-04
    Ann,,book
    Bob; ann,stroller,,Target,week of 2027-01-06
    Cy,stroller,Gear
    """)
  stroller = Promise {
    senders: ["Ann", "Bob", "Cy"],
    group: "Stroller",
    category: "gear",
    shop: "Target",
    mailed: mailed_between(6, 10),
  }

  expect promises == [stroller, Promise { senders: ["Ann"], category: "book" }]
}

test "a group's rows have to agree" {
  for (row, subject) in [
    ("Bob,2027-01-11,crib", "mailing date"),
    ("Bob,,crib,toy", "category"),
    ("Bob,,crib,,Etsy", "shop"),
  ] {
    expect promise_complaint("Ann,week of 2027-01-04,crib,gear,Target\n{row}")
      == "an earlier row gives the group \"crib\" a different {subject}"
  }
}

test "a yes is never a group's name, however it's written" (seed: u64) {
  yes = written.punctuated(each("yes", "true"), seed)
  for cell in [yes, "crib; {yes}"] {
    expect promise_complaint("Ann,,{cell}").starts_with("a group needs a name of its own")
  }
}

test "a yes is never a name under thanked, however it's written" (seed: u64) {
  yes = written.punctuated(each("yes", "true"), seed)
  for row in ["bib,2027-01-09,,,,{yes}", "bib,2027-01-09,,,,Ann; {yes}", ",,,,,{yes}"] {
    expect parcel_complaint(row).starts_with(`"thanked" needs the names`)
  }
}

test "yes and no are ordinary words in a longer name, and in any other column" {
  word: Text = each("yes", "true", "no", "false")
  expect promises_in("from,group,category,shop\n{word},{word} way,{word},{word}")
    == [Promise { senders: [word], group: "{word} way", category: word, shop: word }]
}

fn as_meant(words: [Text]) -> List<Text> { words.map(word => meant(word)).sorted() }

test "a drawn shower reads back, however it's spelled and spread over rows" (seed: u64) {
  shower = model.partly_thanked(model.small_shower(seed), seed)
  files = written.files(shower, seed)
  var reader = Reader()
  promises = reader.promises(files.promises)
  parcels = reader.parcels(files.parcels, today)

  expect shower.promises == promises.map(promise => Promise {
    senders: as_meant(promise.senders),
    group: promise.group.map(word => meant(word)),
    category: promise.category.map(word => meant(word)),
    shop: promise.shop.map(word => meant(word)),
    mailed: promise.mailed,
  })

  expect shower.parcels == parcels.map(parcel => Parcel {
    ..parcel,
    categories: parcel.categories.map(word => meant(word)),
    shop: parcel.shop.map(word => meant(word)),
    card: parcel.card.map(word => meant(word)),
    not_from: parcel.not_from.map(word => meant(word)),
    already_thanked: parcel.already_thanked.map(word => meant(word)),
  })

  // The rest of the program compares words exactly, so each has to have one spelling.
  words = Set.of(
    promises.flat_map(each => each.senders + [each.category else "", each.shop else ""])
      + parcels.flat_map(each => each.card + each.not_from + each.categories + [each.shop else ""])
      + parcels.flat_map(each => copy each.already_thanked)
  )
  expect Set.of(words.map(word => meant(word))).size == words.size
}

test "a character that can't be seen makes no second guest, and no clue" {
  promises =
    promises_in("from,group,category\nAnn; Bob,crib\n\u{200e}Ann; Bob\u{200b},crib,\u{200b}")
  expect promises == [Promise { senders: ["Ann", "Bob"], group: "crib" }]
}
