// Names under "thanked" are never evidence.
import server/scenarios { CommandResult }
import ../main { for_some_seeds, run_on, settled_report }
import ../model
import ../samples { january }
import ../written { Files }

with scenarios

test "a name under thanked settles nothing" {
  parcels = "gift,arrived,thanked\nrattle,2027-01-02,Ann\nfox,2027-01-03,FALSE\n"
  stdout = """
    Thank-you list
      Nobody yet.

    Sender not certain
      rattle (row 2): Ann; or Bob
      fox (row 3): Ann; or Bob

    Ask next
      Ann: Which of these did you send, alone or with others?
        rattle (row 2)
        fox (row 3)
      Any answer that fits the lists adds at least 2 gifts to the thank-you list.
      For a yes, put all of that parcel's senders in its "from" column.
      For none of them, put Ann in the "not from" column of each.

    """
  expect run_on(Files { parcels, promises: "from\nAnn\nBob\n" }) == CommandResult { stdout }
}

test "a name under thanked neither respells a later card nor makes a row count" {
  parcels = "gift,arrived,from,thanked\nbib,2027-01-02,Ann,TIM\n,,,Ann\nhat,2027-01-02,Tim,\n"
  expect run_on(Files { parcels, promises: "from\n" })
    == CommandResult { stdout: settled_report(["Ann: bib (row 2)", "Tim: hat (row 4)"]) }
}

test "the report is the same as with nothing under thanked" (start: u64) {
  for_some_seeds(start, seed => {
    shower = model.partly_thanked(model.any_shower(seed), seed)
    plain = run_on(written.files(shower, seed, leaves_thanked_empty: true), today: january(20))
    expect plain.exit_code == 0
    expect run_on(written.files(shower, seed), today: january(20)) == plain
  })
}
