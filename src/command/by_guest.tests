// With --by-guest: who is owed thanks, who waits, which thanks to check, and the round of
// questions.
import server/scenarios { CommandResult }
import ../main { for_some_seeds, run_on }
import ../model
import ../printed { Report }
import ../samples { january }
import ../written { Files }

with scenarios

test "--by-guest lists what each person is still owed thanks for" {
  parcels = """
    gift,arrived,category,from,thanked
    stroller,2027-01-02,gear,Cy,BOB
    quilt,2027-01-03,bedding,Gran,Gran
    Goodnight Moon,2027-01-04,book,,no
    bib,2027-01-05,clothes,Ann; baby Tim,
    """
  promises = "from,category\nGran,bedding\nElena,book\nAnn; Bob; Cy,gear\nAnn,clothes\n"
  stdout = """
    Thank now
      Ann
        stroller (row 2), with Cy and Bob, deduced
        bib (row 5), with baby Tim
      baby Tim
        bib (row 5), with Ann
      Cy
        stroller (row 2), with Ann and Bob
      Elena
        Goodnight Moon (row 4), deduced

    Ask next
      Nothing for now.

    """
  expect run_on(Files { parcels, promises }, "--by-guest") == CommandResult { stdout }
}

test "a guest waits for one note, until a parcel has been here too long" {
  parcels = """
    gift,arrived,category,from,thanked
    bib,2026-12-28,clothes,Ann,
    quilt,2026-12-27,bedding,Bob,
    bottles,2026-12-01,feeding,Cy,Cy
    mobile,2027-01-05,nursery,Cy,
    sling,2027-01-06,gear,Di,
    rattle,2027-01-06,toy,,
    fox,2027-01-06,toy,,
    """
  promises = """
    from,category,mailed
    Ann,clothes,
    Ann,book,2027-01-05
    Bob,bedding,
    Bob,toy,
    Cy,feeding,
    Cy,nursery,
    Cy,toy,
    Di,gear,
    Di,bath,2026-12-01
    """
  stdout = """
    Thank now
      Bob
        quilt (row 3)
      Di
        sling (row 6)

    Wait to thank
      Ann
        bib (row 2)
      Cy
        mobile (row 5)

    Sender not certain
      rattle (row 7): Bob; or Cy
      fox (row 8): Bob; or Cy

    May be lost
      Di (bath, mailing 2026-12-01)

    Too soon to worry
      Ann (book, mailing 2027-01-05)

    Ask next
      Bob: Which of these did you send, alone or with others?
        rattle (row 7)
        fox (row 8)
      For a yes, put all of that parcel's senders in its "from" column.
      For a no, put the guest in its "not from" column, unless they said yes to their only gift.

    """
  expect run_on(Files { parcels, promises }, "--by-guest --wait 10") == CommandResult { stdout }
}

test "thanks are to be checked once a later parcel undoes a deduction" {
  parcels = """
    gift,arrived,category,from,thanked
    rattle,2026-12-20,toy,,Flo
    fox,2027-01-05,toy,Flo,
    quilt,2027-01-05,bedding,Gran,Ann
    """
  promises = "from,category\nFlo,toy\nGran,bedding\n"
  stdout = """
    Thank now
      Flo
        fox (row 3)
      Gran
        quilt (row 4)

    Check these thanks
      Ann
        quilt (row 4)
      Flo
        rattle (row 2)

    Sender not certain
      rattle (row 2): no promise is left that fits it

    Ask next
      Everyone: Who sent rattle (row 2)?

    """
  expect run_on(Files { parcels, promises }, "--by-guest") == CommandResult { stdout }
}

test "a round asks enough guests to settle every choice" {
  parcels = """
    gift,arrived,category
    rattle,2027-01-02,toy
    fox,2027-01-03,toy
    blocks,2027-01-03,toy
    Goodnight Moon,2027-01-04,book
    Corduroy,2027-01-05,book
    """
  promises = "from,category\nHana,toy\nGus,toy\nFlo,toy\nZoe,book\n"
  stdout = """
    Thank now
      Nobody for now.

    Sender not certain
      rattle (row 2): Hana; or Gus; or Flo
      fox (row 3): Hana; or Gus; or Flo
      blocks (row 4): Hana; or Gus; or Flo
      Goodnight Moon (row 5): Zoe; or someone else
      Corduroy (row 6): Zoe; or someone else

    Ask next
      Flo: Which of these did you send, alone or with others?
        rattle (row 2)
        fox (row 3)
        blocks (row 4)
      Gus: Which of these did you send, alone or with others?
        rattle (row 2)
        fox (row 3)
        blocks (row 4)
      Zoe: Which of these did you send, alone or with others?
        Goodnight Moon (row 5)
        Corduroy (row 6)
      For a yes, put all of that parcel's senders in its "from" column.
      For a no, put the guest in its "not from" column, unless they said yes to their only gift.

    """
  expect run_on(Files { parcels, promises }, "--by-guest") == CommandResult { stdout }
}

test "a guest who's in every choice was rightly thanked, and isn't asked" {
  parcels = "gift,arrived,from,thanked\nstroller,2027-01-02,,Ann; Cy\n"
  promises = "from\nAnn\nAnn; Bob; Cy\n"
  stdout = """
    Thank now
      Nobody for now.

    Check these thanks
      Cy
        stroller (row 2)

    Sender not certain
      stroller (row 2): Ann; or Ann, Bob and Cy

    May be lost
      At least 1 of these 2 hasn't come:
        Ann (no details)
        Ann, Bob and Cy (no details)

    Ask next
      Bob: Did you send this, alone or with others?
        stroller (row 2)
      For a yes, put all of that parcel's senders in its "from" column.
      If anyone in a group with the guest didn't share in it, put them in its "not from" column.
      For a no, put the guest in its "not from" column, unless they said yes to their only gift.

    """
  expect run_on(Files { parcels, promises }, "--by-guest") == CommandResult { stdout }
}

test "--by-guest leaves the other sections and the warnings alone" (start: u64) {
  for_some_seeds(start, seed => {
    shower = model.partly_thanked(model.any_shower(seed), seed)
    files = written.files(shower, seed)
    options = "--slack {shower.slack}"
    plain = run_on(files, options, january(20))
    by_guest = run_on(files, "{options} --by-guest", january(20))
    expect by_guest.exit_code == 0 and by_guest.stderr == plain.stderr
    expect by_guest.stdout.starts_with("Thank now\n")
    for heading in ["Sender not certain", "May be lost", "Too soon to worry"] {
      expect Report(by_guest.stdout).under(heading) == Report(plain.stdout).under(heading)
    }
  })
}
