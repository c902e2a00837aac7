// Chooses which guest to ask "Which of these did you send, alone or with others?"
//
// Each answer is judged by writing it into the list of parcels, as the parents would, and deducing
// again. A question is as good as its least helpful answer.
import ./answers { Answer, Candidate, Situation, Yes, default_max_answers }
import ./deduction { Findings }
import ./gifts { Lists }
import ./matching { Puzzle }

pub data Question {
  guest: Text,
  parcels: List<Int>,
  least_gain: Int,  // Any answer that fits the lists adds this many gifts to the thank-you list.
}

// How much is known. The greater one has more gifts to thank for, or else fewer open pairings.
type Progress = (Int, Int)

// A candidate's answers are tried from the last. `worst` is the least progress that one has made so
// far, so it can only fall.
type Trial { untried_count: Size, worst: Progress }

const unbeaten: Progress = (Int.max_value(), 0)

spec fn thanked_count(findings: Findings) -> Int {
  findings.verdicts.count(verdict => verdict is :on_card | :deduced(_))
}

fn progress_of(findings: Findings) -> Progress {
  claim result.0 == thanked_count(findings)

  var thanked = 0, open_pairings = 0
  for at, verdict in findings.verdicts {
    match verdict {
      :on_card | :deduced(_) => thanked += 1
      :open => open_pairings += findings.leeway.possible[at].size
      :mystery => {}
    }
  }

  (thanked, -open_pairings)
}

// Returns a way to explain as many gifts as before, in which each yes has one of its options.
fn explanation_with(
  situation: Situation,
  take options: List<List<Int>>,
  yeses: [Yes],
) -> List<Int?>? {
  var goes_first = List.filled(options.size, false)
  for yes in yeses { goes_first[yes.parcel] = true }

  puzzle = Puzzle { options, goes_first, promise_count: situation.lists.promises.size }
  pairs = puzzle.best_matching(situation.findings.explanation).promise_of
  if matching.pair_count(pairs) < matching.pair_count(situation.findings.explanation) {
    return none
  }

  if yeses.any(yes => pairs[yes.parcel] is none) { return none }
  pairs
}

// Returns none if the answer doesn't fit the lists, because it would leave fewer gifts explained.
fn progress_after(situation: Situation, candidate: Candidate, answer: Answer) -> Progress? {
  promises = situation.lists.promises
  var parcels = copy situation.lists.parcels, options = copy situation.options
  var extra_gifts = List<Int>()
  if answer.has_noes {
    is_theirs = promises.map(promise => promise.senders.has(candidate.guest))
    for at in candidate.parcels {
      if answer.yeses.any(yes => yes.parcel == at) { continue }
      if parcels[at].card.has(candidate.guest) { extra_gifts.push(at) }
      options[at].retain(index => not is_theirs[index])
    }
  }

  // With the rest of the guest's groups under "not from", only these senders' promises still fit.
  for yes in answer.yeses {
    edit parcel = parcels[yes.parcel]
    parcel.card = gifts.each_once(parcel.card, promises[yes.promise].senders)
    options[yes.parcel].retain(index => situation.have_same_senders(index, yes.promise))
  }

  explanation = try explanation_with(situation, options, answer.yeses)

  // The list can't say that a gift is an extra, so it still fits a promise from the card's names.
  for at in extra_gifts {
    options[at] = situation.options[at].filter(
      index => deduction.card_names_everyone(parcels[at], promises[index])
    )
  }

  progress_of(deduction.weigh(parcels, promises, options, explanation))
}

// Each of the answers that fits the lists makes at least this much progress.
spec fn guarantees(
  situation: Situation,
  candidate: Candidate,
  answers: [Answer],
  least: Progress,
) -> Bool {
  every answer in answers {
    if progress_after(situation, candidate, answer) is some(progress) { least <= progress }
  }
}

// One of the candidate's answers makes just this much progress.
spec fn may_give(situation: Situation, candidate: Candidate, progress: Progress) -> Bool {
  progress == unbeaten
    or any answer in candidate.answers { progress_after(situation, candidate, answer) == progress }
}

// Returns the position of the candidate whose least helpful answer is best, and that answer's
// progress.
fn winner(situation: Situation, candidates: [Candidate]) -> (Int, Progress)? {
  claim (result is none) == candidates.is_empty()
  claim if result is some((at, least)) {
    0 <= at < candidates.size
      and guarantees(situation, candidates[at], candidates[at].answers, least)
  }

  // Everyone else has an answer that does no better, and those who are listed earlier do worse.
  claim if result is some((at, least)) {
    every position, rival in candidates {
      any worst: Progress {
        may_give(situation, rival, worst)
          and if position < at { worst < least } else { worst <= least }
      }
    }
  }

  var trials = candidates.map(each => Trial { untried_count: each.answers.size, worst: unbeaten })

  // Only the leader's answers are tried. Once it has none left, nobody can overtake it.
  loop {
    invariant trials.size == candidates.size and every at, trial in trials {
      trial.untried_count <= candidates[at].answers.size
        and guarantees(
          situation,
          candidates[at],
          candidates[at].answers[trial.untried_count..],
          trial.worst,
        )
        and may_give(situation, candidates[at], trial.worst)
    }

    at = try trials.find_max_by(trial => trial.worst)
    edit leader = trials[at]
    if leader.untried_count == 0 { return (at, leader.worst) }

    leader.untried_count -= 1
    answer = candidates[at].answers[leader.untried_count]
    if progress_after(situation, candidates[at], answer) is some(progress)
        and progress < leader.worst {
      leader.worst = progress
    }
  }
}

fn best_question(situation: Situation) -> Question? {
  // No other guest is sure to settle more.
  claim every guest in situation.lists.guests {
    if situation.candidate(guest) is some(rival) {
      result is some(asked) and any worst: Progress {
        may_give(situation, rival, worst)
          and worst.0 <= thanked_count(situation.findings) + asked.least_gain
      }
    }
  }

  // Each answer that fits the lists settles as much as the question says.
  claim if result is some(asked) {
    situation.candidate(asked.guest) is some(chosen)
      and chosen.parcels == asked.parcels
      and every answer in chosen.answers {
        if progress_after(situation, chosen, answer) is some((thanked, _)) {
          thanked >= thanked_count(situation.findings) + asked.least_gain
        }
      }
  }

  candidates = situation.lists.guests.keys().filter_map(guest => situation.candidate(guest))
  (at, least) = try winner(situation, candidates)
  Question {
    guest: candidates[at].guest,
    parcels: candidates[at].parcels,
    least_gain: least.0 - progress_of(situation.findings).0,
  }
}

// Returns none if no parcel is open. A tie goes to the guest who's listed first.
pub fn most_useful(
  lists: Lists,
  findings: Findings,
  max_answers: Int = default_max_answers,
) -> Question? {
  best_question(Situation(lists, findings, max_answers))
}
