// Which spellings are the same guest.
import server/scenarios { CommandResult }
import ../main { run_on, settled_report }
import ../written { Files }

with scenarios

test "a guest is thanked once, with the host's apostrophe" {
  parcels = "gift,arrived,from\nstroller,2027-01-07,O’Neil; Bob\n"
  promises = "from,mailed\nO'Neil; Bob,\nAnn,week of 2027-01-11\n"
  stdout = """
    Thank-you list
      O'Neil and Bob: stroller (row 2)

    Too soon to worry
      Ann (mailing 2027-01-11 to 2027-01-17)

    Ask next
      Nothing for now.

    """
  expect run_on(Files { parcels, promises }) == CommandResult { stdout }
}

test "a Turkish name in capitals is the same guest" {
  parcels = "gift,arrived,from\ncrib,2027-01-02,YILDIZ; Ann\npram,2027-01-02,ipek; Bob\n"
  stdout = settled_report(["Yıldız and Ann: crib (row 2)", "İpek and Bob: pram (row 3)"])
  expect run_on(Files { parcels, promises: "from\nYıldız; Ann\nİpek; Bob\n" })
    == CommandResult { stdout }
}
