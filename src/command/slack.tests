// With --slack, a postmark may be a few days outside the mailing days.
import server/scenarios { CommandResult }
import ../gifts { Parcel }
import ../main { for_some_seeds, run_on, settled_report }
import ../model
import ../samples { january }
import ../written { Files }

with scenarios

const late_rattle = "gift,arrived,category,postmark\nrattle,2026-12-20,toy,2026-12-16\n"

const toy_from_ann = "from,category,mailed\nAnn,toy,2026-12-14\n"

test "--slack pairs a parcel that was mailed a little late" {
  stdout = settled_report(["Ann: rattle (row 2), deduced"])
  expect run_on(Files { parcels: late_rattle, promises: toy_from_ann }, "--slack 2")
    == CommandResult { stdout }
}

test "too little slack is the same as none" {
  stdout = """
    Thank-you list
      Nobody yet.

    Sender not certain
      rattle (row 2): no promise is left that fits it

    May be lost
      Ann (toy, mailing 2026-12-14)

    Ask next
      Ann (toy, mailing 2026-12-14): Was it mailed, and is there a tracking number?

    """
  lists = Files { parcels: late_rattle, promises: toy_from_ann }
  expect run_on(lists, each("--slack 1", "--slack 0", "")) == CommandResult { stdout }
}

test "slack counts from both ends of a week, which is printed as it was given" {
  parcels = """
    gift,arrived,category,postmark
    rattle,2026-12-17,toy,2026-12-11
    board book,2026-12-28,book,2026-12-23
    bib,2026-12-17,clothes,2026-12-10
    towel,2026-12-28,bath,2026-12-24
    """
  promises = """
    from,category,mailed
    Ann,toy,week of 2026-12-14
    Bob,book,week of 2026-12-14
    Cy,clothes,week of 2026-12-14
    Di,bath,week of 2026-12-14
    """
  stdout = """
    Thank-you list
      Ann: rattle (row 2), deduced
      Bob: board book (row 3), deduced

    Sender not certain
      bib (row 4): no promise is left that fits it
      towel (row 5): no promise is left that fits it

    May be lost
      Cy (clothes, mailing 2026-12-14 to 2026-12-20)
      Di (bath, mailing 2026-12-14 to 2026-12-20)

    Ask next
      Cy (clothes, mailing 2026-12-14 to 2026-12-20): Was it mailed, and is there a tracking number?

    """
  expect run_on(Files { parcels, promises }, "--slack 3") == CommandResult { stdout }
}

test "a near postmark counts no less than an exact one" {
  parcels = """
    gift,arrived,category,postmark
    rattle,2026-12-20,toy,2026-12-14
    blocks,2026-12-21,toy,2026-12-15
    """
  promises = "from,category,mailed\nAnn,toy,2026-12-14\nBob,toy,2026-12-15\n"
  stdout = """
    Thank-you list
      Nobody yet.

    Sender not certain
      rattle (row 2): Ann; or Bob
      blocks (row 3): Ann; or Bob

    Ask next
      Ann: Which of these did you send, alone or with others?
        rattle (row 2)
        blocks (row 3)
      Any answer that fits the lists adds at least 2 gifts to the thank-you list.
      For a yes, put all of that parcel's senders in its "from" column.
      For none of them, put Ann in the "not from" column of each.

    """
  expect run_on(Files { parcels, promises }, "--slack 1") == CommandResult { stdout }
}

test "slack doesn't let a parcel arrive before the first mailing day" {
  parcels = "gift,arrived,category\nGoodnight Moon,2026-12-20,book\nCorduroy,2026-12-30,book\n"
  promises = "from,category,mailed\nDev,book,week of 2026-12-21\nElena,book,\n"
  stdout =
    settled_report(["Elena: Goodnight Moon (row 2), deduced", "Dev: Corduroy (row 3), deduced"])
  expect run_on(Files { parcels, promises }, "--slack 7") == CommandResult { stdout }
}

test "a card with a near postmark isn't called an extra gift" {
  parcels = "gift,arrived,postmark,from\nrattle,2026-12-20,2026-12-16,Ann\n"
  expect run_on(Files { parcels, promises: toy_from_ann }, "--slack 2")
    == CommandResult { stdout: settled_report(["Ann: rattle (row 2)"]) }
}

test "slack applies to a group, and doesn't move the day on which a gift may be lost" {
  parcels = """
    gift,arrived,category,postmark,thanked
    stroller,2026-12-30,gear,2026-12-22,Ann
    ,,,,Bob
    """
  promises = """
    from,category,mailed,group
    Ann,gear,week of 2026-12-14,pram
    Bob,,2026-12-17,pram
    Cy,book,2026-12-23,
    Di,bath,2026-12-24,
    """
  stdout = """
    Thank now
      Bob
        stroller (row 2), with Ann, deduced

    May be lost
      Cy (book, mailing 2026-12-23)

    Too soon to worry
      Di (bath, mailing 2026-12-24)

    Ask next
      Cy (book, mailing 2026-12-23): Was it mailed, and is there a tracking number?

    """
  expect run_on(Files { parcels, promises }, "--slack 5 --by-guest") == CommandResult { stdout }
}

test "slack doesn't let a group's rows disagree" {
  parcels = "gift,arrived,postmark\nstroller,2026-12-20,2026-12-14\n"
  promises = "from,mailed,group\nAnn,2026-12-14,pram\nBob,2026-12-15,pram\n"
  result = run_on(Files { parcels, promises }, "--slack 3")
  expect result.exit_code == 1 and result.stdout == "" and result.stderr.contains("pram")
}

test "the other clues have to agree, however much slack there is" {
  parcels = """
    gift,arrived,category,shop,postmark,not from
    rattle,2027-01-05,toy,Etsy,2027-01-02,Cy
    """
  promises = """
    from,category,shop,mailed
    Ann,toy,Etsy,2026-11-02
    Bob,toy,Target,2027-01-02
    Cy,toy,Etsy,2027-01-02
    """
  stdout = """
    Thank-you list
      Ann: rattle (row 2), deduced

    Too soon to worry
      Bob (toy, from Target, mailing 2027-01-02)
      Cy (toy, from Etsy, mailing 2027-01-02)

    Ask next
      Nothing for now.

    """
  expect run_on(Files { parcels, promises }, "--slack 10000000") == CommandResult { stdout }
}

test "--slack 0 changes nothing, and other slack only matters to a postmark" (start: u64) {
  for_some_seeds(start, seed => {
    shower = model.any_shower(seed)
    options = if seed % 3 == 0 { "--by-guest" } else { "" }
    files = written.files(shower, seed)
    expect run_on(files, "{options} --slack 0", january(20)) == run_on(files, options, january(20))

    parcels = shower.parcels.map(parcel => Parcel { ..parcel, postmark: none })
    unmarked = written.files(model.with_parcels(shower, parcels), seed)
    plain = run_on(unmarked, options, january(20))
    expect plain.exit_code == 0
    expect run_on(unmarked, "{options} --slack 30", january(20)) == plain
  })
}

test "--slack refuses what --wait does" {
  lists = Files { parcels: late_rattle, promises: toy_from_ann }
  for days in ["-1", "1.5", "two", "2d", "", "72057594037927937"] {
    wait = run_on(lists, "--wait {days}")
    slack = run_on(lists, "--slack {days}")
    expect slack.exit_code == 2 and slack.stdout == "" and slack.stderr.contains("--slack")
    expect slack.stderr == wait.stderr.replace("--wait", "--slack")
  }
}
