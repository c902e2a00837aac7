// Who's thanked for a parcel, and who's offered as a choice.
import server/scenarios { CommandResult }
import ../main { for_some_seeds, report_on, run_on }
import ../model
import ../printed { Entry }
import ../written { Files }

with scenarios

test "a name that's not on the card is only thanked if ruling it out explains fewer gifts" (
  start: u64,
) {
  for_some_seeds(start, seed => {
    shower = model.any_shower(seed)
    report = report_on(shower, seed)
    most = model.most_explained(shower)
    for at, parcel in shower.parcels {
      names = report.thanks(parcel) else continue
      for name in names.filter(each => not parcel.card.has(each)) {
        var parcels = copy shower.parcels
        parcels[at].not_from.push(name)
        expect model.most_explained(model.with_parcels(shower, parcels)) < most
      }
    }
  })
}

test "nobody is printed beside a parcel that came before they mailed theirs" (start: u64) {
  for_some_seeds(start, seed => {
    shower = model.any_shower(seed)
    report = report_on(shower, seed)
    for parcel in shower.parcels {
      in_time = shower.promises.filter(promise => {
        (promise.mailed?.first else parcel.arrived) <= parcel.arrived
      })

      for names in report.entries(parcel).flat_map(entry => copy entry.choices) {
        expect names == parcel.card.sorted()
          or in_time.any(promise => Set.of(names) == Set.of(promise.senders + parcel.card))
      }
    }
  })
}

test "the thanks for a gift name everyone who shared in it once" (start: u64) {
  for_some_seeds(start, seed => {
    shower = model.any_shower(seed)
    report = report_on(shower, seed)
    best = model.best_explanations(shower)
    for at, parcel in shower.parcels {
      names = report.thanks(parcel) else continue
      for index in Set.of(best.filter_map(explanation => explanation[at])) {
        for sender in shower.promises[index].senders {
          expect names.count(name => name == sender) == 1
        }
      }
    }
  })
}

// This knows what happened, so it doesn't rest on the model's idea of what fits.
test "if the lists are true, the real senders are always thanked or offered" (start: u64) {
  for_some_seeds(start, seed => {
    story = model.true_story(seed)
    report = report_on(story.lists, seed)
    for at, parcel in story.lists.parcels {
      [entry] = report.entries(parcel) else panic("a parcel has one line")
      expect entry.choices.has(story.sent_by[at])
    }
  })
}

test "each parcel has one line, with every possible sender, and a deduced one says so" (
  start: u64,
) {
  for_some_seeds(start, seed => {
    shower = model.any_shower(seed)
    report = report_on(shower, seed)
    best = model.best_explanations(shower)
    for at, parcel in shower.parcels {
      choices = model.choices(shower, best, at).sorted()
      is_thanked = choices.size == 1 and choices != [[]]
      is_deduced = is_thanked and choices[0] != parcel.card.sorted()
      expect report.entries(parcel) == [Entry { is_thanked, is_deduced, choices }]
    }

    lines = report.under("Thank-you list") + report.under("Sender not certain")
    expect lines.count(line => line != "Nobody yet.") == shower.parcels.size
  })
}

test "another member under not from says that a guest sent it alone" {
  promises = "from\nAnn\nAnn; Bob; Cy"
  parcels = "gift,arrived,from,not from\nbib,2027-01-02,Ann,"
  expect run_on(Files { parcels, promises }).stdout.starts_with("Thank-you list\n  Nobody yet.\n")
  expect run_on(Files { parcels: "{parcels}Bob", promises }).stdout
    .contains("\n  Ann: bib (row 2)\n")
}

test "a card takes its guest's promise, and one member's card brings in the group" {
  parcels = """
    gift,arrived,category,from
    Corduroy,2027-01-02,book,
    Goodnight Moon,2027-01-03,book,Ann
    crib,2027-01-04,gear,Cy; baby Tim
    """
  promises = "from,category\nAnn,book\nDi; Cy; Bob,gear\n"
  stdout = """
    Thank-you list
      Ann: Goodnight Moon (row 3)
      Cy, baby Tim, Bob and Di: crib (row 4), deduced

    Sender not certain
      Corduroy (row 2): no promise is left that fits it

    Ask next
      Everyone: Who sent Corduroy (row 2)?

    """
  expect run_on(Files { parcels, promises }) == CommandResult { stdout }
}

test "a gift that a guest sent without her group is an extra, and the group's is still missing" {
  parcels = "gift,arrived,from,not from\nbib,2027-01-02,Ann,Bob\nhat,2027-01-02,,Ann\n"
  stdout = """
    Thank-you list
      Ann: bib (row 2)
      Cy: hat (row 3), deduced

    May be lost
      Ann and Bob (no details)

    Ask next
      Ann and Bob (no details): Was it mailed, and is there a tracking number?

    """
  warning = "bib (row 2) is from Ann but fits no promise, so it counts as an extra gift"
  expect run_on(Files { parcels, promises: "from\nAnn; Bob\nCy\n" })
    == CommandResult { stdout, stderr: "who-sent: warning: {warning}\n" }
}
