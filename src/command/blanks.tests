// What counts as a blank cell, and the columns in which a no is blank and a yes is refused.
import server/scenarios { CommandResult }
import ../main { for_some_seeds, run_on, settled_report }
import ../model
import ../samples { january }
import ../written { Files }

with scenarios

test "a way of saying that there's no card isn't thanked" {
  parcels = """
    gift,arrived,category,from
    rattle,2026-12-20,toy,no note
    board book,2026-12-21,book,—
    bib,2026-12-22,clothes,(No card)
    towel,2026-12-23,bath,Di; ??
    """
  promises = "from,category,mailed\nAnn,toy,not sure\nBob,book,...\nCy,clothes,\nDi,bath,\n"
  stdout = settled_report([
    "Ann: rattle (row 2), deduced",
    "Bob: board book (row 3), deduced",
    "Cy: bib (row 4), deduced",
    "Di: towel (row 5)",
  ])
  expect run_on(Files { parcels, promises }) == CommandResult { stdout }
}

test "a shop that isn't known rules nobody out" {
  parcels = "gift,arrived,category,shop\nrattle,2026-12-20,toy,Etsy\n"
  promises = "from,category,shop\nAnn,toy,??\nBob,toy,\n"
  stdout = """
    Thank-you list
      Nobody yet.

    Sender not certain
      rattle (row 2): Ann; or Bob

    May be lost
      At least 1 of these 2 hasn't come:
        Ann (toy)
        Bob (toy)

    Ask next
      Ann: Did you send this, alone or with others?
        rattle (row 2)
      Any answer that fits the lists adds at least 1 gift to the thank-you list.
      For a yes, put all of that parcel's senders in its "from" column.
      For a no, put Ann in its "not from" column.

    """
  expect run_on(Files { parcels, promises }) == CommandResult { stdout }
}

test "a row of blanks is skipped, as an empty one is" {
  expect run_on(Files {
    parcels: "gift,arrived\n,?\nbib,2027-01-02",
    promises: "from,shop\n-,-\nAnn",
  }) == CommandResult { stdout: settled_report(["Ann: bib (row 3), deduced"]) }
}

test "a cell that counts as blank gives the same report as an empty one" (start: u64) {
  for_some_seeds(start, seed => {
    shower = model.any_shower(seed)
    plain = run_on(written.files(shower, seed, leaves_blanks_empty: true), today: january(20))
    expect plain.exit_code == 0
    expect run_on(written.files(shower, seed), today: january(20)) == plain
  })
}

test "guests with a no under group aren't joined" {
  parcels = """
    gift,arrived,category
    rattle,2026-12-20,toy
    board book,2026-12-21,book
    stroller,2026-12-22,gear
    bib,2026-12-23,clothes
    towel,2026-12-24,bath
    """
  promises = """
    from,category,group
    Ann,toy,no
    Bob,book,No.
    Cy,gear,pram
    Di,,pram
    Ed,clothes,FALSE
    Flo,,FALSE
    """
  stdout = settled_report([
    "Ann: rattle (row 2), deduced",
    "Bob: board book (row 3), deduced",
    "Cy and Di: stroller (row 4), deduced",
    "Ed: bib (row 5), deduced",
    "Flo: towel (row 6), deduced",
  ])
  expect run_on(Files { parcels, promises }) == CommandResult { stdout }
}

test "a yes under group is a mistake" {
  promises = "from,group\nAnn; Bob,Yes\nCy; Di,yes\n"
  expect run_on(Files { parcels: "gift,arrived\nstroller,2026-12-20\n", promises })
    == CommandResult {
      exit_code: 1,
      stderr: "who-sent: promises.csv, row 2: a group needs a name of its own, not \"Yes\"\n",
    }
}

test "a yes under thanked is a mistake" {
  parcels = "gift,arrived,from,thanked\nrattle,2027-01-02,Ann,Yes!\n"
  message = `"thanked" needs the names of those who've been thanked, not "Yes!"`
  expect run_on(Files { parcels, promises: "from\nAnn\n" })
    == CommandResult { exit_code: 1, stderr: "who-sent: parcels.csv, row 2: {message}\n" }
}
