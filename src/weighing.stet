// Weighs a guest's answer by writing it into the list of parcels, as the parents would, and
// deducing again.
import ./answers { Answer, Candidate, Situation }
import ./deduction { Findings }
import ./gifts { Lists, Parcel }
import ./matching { Puzzle }

// What's left to find out. Less is better, and the pairings only break a tie.
pub data Remaining {
  unsettled_count: Size,  // The parcels that aren't on the thank-you list.
  open_pairings: Size,
}

Remaining is Ordered

pub spec fn unsettled_count(findings: Findings) -> Int {
  findings.verdicts.count(verdict => verdict is :open | :mystery)
}

pub fn remaining_in(findings: Findings) -> Remaining {
  claim result.unsettled_count == unsettled_count(findings)

  var remaining = Remaining { unsettled_count: 0, open_pairings: 0 }
  for at, verdict in findings.verdicts {
    match verdict {
      :on_card | :deduced(_) => {}
      :open => {
        remaining.unsettled_count += 1
        remaining.open_pairings += findings.leeway.possible[at].size
      }
      :mystery => remaining.unsettled_count += 1
    }
  }

  remaining
}

// What an answer says about one parcel.
type Statement =
  | nothing
  | no
  | yes(Int)    // It's from the senders of this promise.
  | extra_gift  // It has the guest's card, but is none of their promises.

// Returns a statement for each parcel.
fn statements_in(lists: Lists, candidate: Candidate, answer: Answer) -> List<Statement> {
  var statements = List.filled(lists.parcels.size, Statement.nothing)
  if answer.has_noes {
    for at in candidate.parcels {
      statements[at] = if lists.parcels[at].card.has(candidate.guest) { :extra_gift } else { :no }
    }
  }

  for yes in answer.yeses { statements[yes.parcel] = :yes(yes.promise) }
  statements
}

fn parcels_as_written(lists: Lists, statements: [Statement]) -> List<Parcel> {
  var parcels = copy lists.parcels
  for at, statement in statements {
    :yes(promise) = statement else continue
    parcels[at].card = gifts.each_once(parcels[at].card, lists.promises[promise].senders)
  }

  parcels
}

// Returns the promises that each parcel still fits once the statements are written in.
fn options_as_written(
  situation: Situation,
  candidate: Candidate,
  statements: [Statement],
) -> List<List<Int>> {
  lists = situation.lists
  var options = copy situation.options
  for at, edit fitting in options {
    match statements[at] {
      :nothing => {}
      :no => fitting.retain(index => not candidate.shares_in[index])
      // The rest of the guest's groups go under "not from".
      :yes(promise) => fitting.retain(index => situation.have_same_senders(index, promise))
      // The list can't say that a gift is an extra, so it's written as a yes with the card's names.
      :extra_gift => fitting.retain(index => {
        deduction.card_names_everyone(lists.parcels[at], lists.promises[index])
      })
    }
  }

  options
}

// Returns a way to explain as many gifts as before, in which each yes has a promise and no extra
// gift has one.
fn explanation_with(
  situation: Situation,
  written_options: [List<Int>],
  statements: [Statement],
) -> List<Int?>? {
  is_yes = statements.map(statement => statement is :yes(_))
  puzzle = Puzzle {
    options: List.filled_by(statements.size, at => {
      if statements[at] is :extra_gift { List<Int>() } else { copy written_options[at] }
    }),
    goes_first: is_yes,
    promise_count: situation.lists.promises.size,
  }

  before = situation.findings.explanation
  pairs = puzzle.best_matching(before).promise_of
  if matching.pair_count(pairs) < matching.pair_count(before) { return none }
  if matching.positions_of(is_yes, true).any(at => pairs[at] is none) { return none }
  pairs
}

// Returns none if the answer doesn't fit the lists, because it would leave fewer gifts explained.
pub fn remaining_after(situation: Situation, candidate: Candidate, answer: Answer) -> Remaining? {
  lists = situation.lists
  statements = statements_in(lists, candidate, answer)
  options = options_as_written(situation, candidate, statements)
  explanation = try explanation_with(situation, options, statements)
  parcels = parcels_as_written(lists, statements)
  remaining_in(deduction.weigh(parcels, lists.promises, options, explanation))
}
