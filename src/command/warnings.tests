// Warnings about likely slips, which change neither the report nor the exit code.
import server/scenarios { CommandResult }
import ../main { run_on, settled_report }
import ../written { Files }

with scenarios

fn near_miss_warning(written: Str, promised: Str) -> Text {
  "who-sent: warning: \"{written}\" among the parcels isn't the same as \"{promised}\" among the promises\n"
}

fn report_without_ann(gift: Str, clue: Str) -> Text {
  """
    Thank-you list
      Bob: {gift} (row 2), deduced

    May be lost
      Ann ({clue})

    Ask next
      Ann ({clue}): Was it mailed, and is there a tracking number?

    """
}

test "a warning goes to standard error, and doesn't stop the report" {
  parcels = "gift,arrived,shop\nbib,2027-01-02,Targt"
  result = run_on(Files { parcels, promises: "from,shop\nAnn,Target" })
  expect result.exit_code == 0 and result.stdout.contains("May be lost\n  Ann (from Target)\n")
  expect result.stderr == near_miss_warning("Targt", "Target")
}

test "two swapped letters get a warning" {
  parcels = "gift,arrived,shop\nrattle,2027-01-02,Esty\n"
  expect run_on(Files { parcels, promises: "from,shop\nAnn,Etsy\nBob,\n" }) == CommandResult {
    stdout: report_without_ann("rattle", "from Etsy"),
    stderr: near_miss_warning("Esty", "Etsy"),
  }
}

test "a plural that adds more than a letter gets a warning" {
  (one, many) = each(("accessory", "accessories"), ("dress", "dresses"))
  parcels = "gift,arrived,category\nbow,2027-01-02,{one}\n"
  expect run_on(Files { parcels, promises: "from,category\nAnn,{many}\nBob,\n" }) == CommandResult {
    stdout: report_without_ann("bow", many),
    stderr: near_miss_warning(one, many),
  }
}

test "a misspelled name, or one without its accents, gets a warning" {
  (slip, name) = each(("Jose Garcia", "José García"), ("Micheal", "Michael"))
  parcels = "gift,arrived,from\ncrib,2027-01-02,Ann; {slip}\n"
  expect run_on(Files { parcels, promises: "from\nAnn; {name}\n" }) == CommandResult {
    stdout: settled_report(["Ann, {slip} and {name}: crib (row 2), deduced"]),
    stderr: near_miss_warning(slip, name),
  }
}

test "capitals that leave off an accent are another person, with a warning" {
  parcels = "gift,arrived,from\ncrib,2027-01-02,ΝΙΚΟΣ; Ann\n"
  expect run_on(Files { parcels, promises: "from\nΝίκος; Ann\n" }) == CommandResult {
    stdout: settled_report(["ΝΙΚΟΣ, Ann and Νίκος: crib (row 2), deduced"]),
    stderr: near_miss_warning("ΝΙΚΟΣ", "Νίκος"),
  }
}

test "two senders of a gift who may be one guest get a warning" {
  parcels = "gift,arrived,category\nstroller,2026-12-20,gear\n"
  promises = "from,category,group\nRosa; Bob,gear,stroller\nAunt Rosa,,stroller\n"
  warning = `"Aunt Rosa" and "Rosa" share in a gift. If that's one guest, use one name`
  expect run_on(Files { parcels, promises }) == CommandResult {
    stdout: settled_report(["Aunt Rosa, Bob and Rosa: stroller (row 2), deduced"]),
    stderr: "who-sent: warning: {warning}\n",
  }
}

test "two groups that may be one get a warning" {
  parcels = "gift,arrived,category\nstroller,2026-12-20,gear\nhat,2026-12-20,clothes\n"
  promises = "from,category,group\nAnn,gear,stroller\nBob,,stroller\nCy,,stroler\nDi,,stroler\n"
  warning = `"stroller" and "stroler" are two groups. If that's one gift, use one name`
  expect run_on(Files { parcels, promises }) == CommandResult {
    stdout: settled_report([
      "Ann and Bob: stroller (row 2), deduced",
      "Cy and Di: hat (row 3), deduced",
    ]),
    stderr: "who-sent: warning: {warning}\n",
  }
}
