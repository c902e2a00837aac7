// What "Ask next" has without --by-guest: who is asked, and how to write the answer in.
import server/scenarios { CommandResult }
import ../main { run_on }
import ../samples { january }
import ../written { Files }

with scenarios

test "it asks about an open parcel before a lost gift" {
  lists = Files { parcels: "gift,arrived\nbib,2027-01-02", promises: "from\nAnn\nBob" }
  expect run_on(lists).stdout
    .contains("\nAsk next\n  Ann: Did you send this, alone or with others?\n    bib (row 2)\n")
}

test "with no parcel open, it asks about lost gifts, then unknown senders" {
  about_anns_gift = "Ann (no details): Was it mailed, and is there a tracking number?"
  (parcel, promise, question) = each(
    ("bib,2027-01-02,,Ann", "Ann\nBob", about_anns_gift),
    ("bib,2027-01-02", "Ann,,2027-01-19", "Everyone: Who sent bib (row 2)?"),
    ("bib,2027-01-02", "Ann", "Nothing for now."),
    ("", "", "Nothing for now."),
  )
  lists = Files {
    parcels: "gift,arrived,category,not from\n{parcel}",
    promises: "from,category,mailed\n{promise}",
  }

  expect run_on(lists, today: january(20)).stdout.ends_with("\nAsk next\n  {question}\n")
}

test "a guest with several gifts is asked first if that settles more" {
  parcels = "gift,arrived\n{"bib,2027-01-02\n".repeat(5)}"
  report = run_on(Files { parcels, promises: "from\nBob\nCy\nAnn\nAnn\nAnn" }).stdout
  expect report.contains("\nAsk next\n  Ann: ") and report.contains("adds at least 3 gifts")
}

const three_groups_with_gran = "from\nGran; Ann\nGran; Bob\nGran; Cy\n"

test "a guest who's in every choice is asked if that settles the most" {
  parcels = "gift,arrived\ncrib,2027-01-02\npram,2027-01-02\nswing,2027-01-02\n"
  stdout = """
    Thank-you list
      Nobody yet.

    Sender not certain
      crib (row 2): Ann and Gran; or Bob and Gran; or Cy and Gran
      pram (row 3): Ann and Gran; or Bob and Gran; or Cy and Gran
      swing (row 4): Ann and Gran; or Bob and Gran; or Cy and Gran

    Ask next
      Gran: Which of these did you send, alone or with others?
        crib (row 2)
        pram (row 3)
        swing (row 4)
      Any answer that fits the lists adds at least 3 gifts to the thank-you list.
      For a yes, put all of that parcel's senders in its "from" column.
      If anyone in a group with the guest didn't share in it, put them in its "not from" column.
      For each no, put Gran in that parcel's "not from" column.

    """
  expect run_on(Files { parcels, promises: three_groups_with_gran }) == CommandResult { stdout }
}

test "a guest who's on the card is asked if that settles the most" {
  parcels = "gift,arrived,from\ncrib,2027-01-02,Gran\n"
  stdout = """
    Thank-you list
      Nobody yet.

    Sender not certain
      crib (row 2): Gran and Ann; or Gran and Bob; or Gran and Cy

    May be lost
      At least 2 of these 3 haven't come:
        Ann and Gran (no details)
        Bob and Gran (no details)
        Cy and Gran (no details)

    Ask next
      Gran: Did you send this, alone or with others?
        crib (row 2)
      Any answer that fits the lists adds at least 1 gift to the thank-you list.
      For a yes, put all of that parcel's senders in its "from" column.
      If anyone in a group with the guest didn't share in it, put them in its "not from" column.
      For a no, put Gran in its "not from" column.

    """
  expect run_on(Files { parcels, promises: three_groups_with_gran }) == CommandResult { stdout }
}

test "a guest who's in every choice wins a tie by being listed first" {
  parcels = "gift,arrived\nstroller,2027-01-02\n"
  stdout = """
    Thank-you list
      Nobody yet.

    Sender not certain
      stroller (row 2): Ann; or Ann and Bob

    May be lost
      At least 1 of these 2 hasn't come:
        Ann (no details)
        Ann and Bob (no details)

    Ask next
      Ann: Did you send this, alone or with others?
        stroller (row 2)
      Any answer that fits the lists adds at least 1 gift to the thank-you list.
      For a yes, put all of that parcel's senders in its "from" column.
      If anyone in a group with the guest didn't share in it, put them in its "not from" column.
      For a no, put Ann in its "not from" column.

    """
  expect run_on(Files { parcels, promises: "from\nAnn\nAnn; Bob\n" }) == CommandResult { stdout }
}

test "a guest with several gifts has each no written down, beside a yes" {
  parcels = "gift,arrived\nbib,2027-01-02\nhat,2027-01-02"
  report = run_on(Files { parcels, promises: "from\nAnn\nAnn\nBob\nBob" }).stdout
  expect report.ends_with("  For each no, put Ann in that parcel's \"not from\" column.\n")
}

test "a guest with two gifts is asked ahead of those with one, and each of her noes counts" {
  parcels = "gift,arrived\nbib,2027-01-02\nhat,2027-01-02\nsocks,2027-01-02\nmittens,2027-01-02\n"
  stdout = """
    Thank-you list
      Nobody yet.

    Sender not certain
      bib (row 2): Bob; or Cy; or Ann
      hat (row 3): Bob; or Cy; or Ann
      socks (row 4): Bob; or Cy; or Ann
      mittens (row 5): Bob; or Cy; or Ann

    Ask next
      Ann: Which of these did you send, alone or with others?
        bib (row 2)
        hat (row 3)
        socks (row 4)
        mittens (row 5)
      Any answer that fits the lists adds at least 2 gifts to the thank-you list.
      For a yes, put all of that parcel's senders in its "from" column.
      For each no, put Ann in that parcel's "not from" column.

    """
  expect run_on(Files { parcels, promises: "from\nBob\nCy\nAnn\nAnn\n" })
    == CommandResult { stdout }
}

test "a guest in a group is told how to say that she sent it alone" {
  parcels = "gift,arrived\nbib,2027-01-02\nhat,2027-01-02\n"
  stdout = """
    Thank-you list
      Nobody yet.

    Sender not certain
      bib (row 2): Ann and Bob; or Cy
      hat (row 3): Ann and Bob; or Cy

    Ask next
      Ann: Which of these did you send, alone or with others?
        bib (row 2)
        hat (row 3)
      Any answer that fits the lists adds at least 2 gifts to the thank-you list.
      For a yes, put all of that parcel's senders in its "from" column.
      If anyone in a group with the guest didn't share in it, put them in its "not from" column.
      For each no, put Ann in that parcel's "not from" column.

    """
  expect run_on(Files { parcels, promises: "from\nAnn; Bob\nCy\n" }) == CommandResult { stdout }
}
