// Chooses which guest to ask "Which of these did you send, alone or with others?"
//
// Each answer is judged by writing it into the list of parcels, as the parents would, and deducing
// again. A question is as good as its least helpful answer.
import ./deduction { Findings }
import ./gifts { Lists }
import ./matching { Puzzle }

pub data Question {
  guest: Text,
  parcels: List<Int>,
  least_gain: Int,  // Any answer that fits the lists adds this many gifts to the thank-you list.
}

type Answer = none_of_them | sent(parcel: Int, promise: Int)

// How much is known. The greater one has more gifts to thank for, or else fewer open pairings.
type Progress = (Int, Int)

type Situation {
  lists: read Lists,
  findings: read Findings,
  options: List<List<Int>>,
  credible: List<List<Int>>,  // For each parcel, the promises that a guest could say it is.
}

type Candidate { guest: Text, parcels: List<Int>, answers: List<Answer> }

// A candidate's answers are tried from the last. `worst` is the least progress that one has made so
// far, so it can only fall.
type Trial { untried_count: Size, worst: Progress }

const unbeaten: Progress = (Int.max_value(), 0)

spec fn thanked_count(findings: Findings) -> Int {
  findings.verdicts.count(verdict => verdict is :on_card | :deduced(_))
}

fn progress_of(findings: Findings) -> Progress {
  claim result.0 == thanked_count(findings)

  var thanked = 0, open_pairings = 0
  for at, verdict in findings.verdicts {
    match verdict {
      :on_card | :deduced(_) => thanked += 1
      :open => open_pairings += findings.leeway.possible[at].size
      :mystery => {}
    }
  }

  (thanked, -open_pairings)
}

// A card only takes a promise ahead of another parcel until a guest says that one is theirs too. So
// an answer may be any pairing that explains as many gifts, and not just one that's in the report.
fn Situation.new(lists: Lists, findings: Findings) -> Situation {
  puzzle = Puzzle {
    options: lists.options(),
    goes_first: List.filled(lists.parcels.size, false),
    promise_count: lists.promises.size,
  }

  credible = puzzle.leeway(puzzle.best_matching(findings.explanation)).possible
  Situation { lists, findings, options: puzzle.options, credible }
}

spec fn Situation.senders_of(self, promise: Int) -> [Text] {
  if @lists.promises.get(promise) is some(found) { found.senders } else { [] }
}

spec fn Situation.has_yes(self, answers: [Answer], at: Int, senders: [Text]) -> Bool {
  any answer in answers {
    answer is :sent(parcel, promise) and parcel == at and @senders_of(promise) == senders
  }
}

// There's an answer for each set of people that the guest could have sent the parcel with.
spec fn Situation.has_each_yes(self, answers: [Answer], guest: Text, at: Int) -> Bool {
  every promise in @credible.get(at) else [] {
    if @senders_of(promise).has(guest) { @has_yes(answers, at, @senders_of(promise)) }
  }
}

// Only the senders get written down, so two promises from the same people are one answer.
fn Situation.yes_answers(self, guest: Text, at: Int) -> List<Answer> {
  claim @has_each_yes(result, guest, at)

  var answers = List<Answer>(), seen = Set<List<Text>>()
  for done, promise in @credible[at] {
    invariant every senders in seen { @has_yes(answers, at, senders) }
    invariant every earlier in @credible[at][..done] {
      if @senders_of(earlier).has(guest) { @has_yes(answers, at, @senders_of(earlier)) }
    }

    senders = @lists.promises[promise].senders
    if senders.has(guest) and seen.add(senders) { answers.push(:sent(at, promise)) }
  }

  answers
}

// Returns none if there's no parcel that the guest may or may not have sent.
fn Situation.candidate(self, guest: Text) -> Candidate? {
  // No answer is overlooked.
  claim if result is some(candidate) {
    candidate.guest == guest
      and candidate.answers.has(:none_of_them)
      and every at in candidate.parcels { @has_each_yes(candidate.answers, guest, at) }
  }

  leeway = @findings.leeway
  is_theirs = @lists.promises.map(promise => promise.senders.has(guest))
  var parcels = List<Int>(), answers = List<Answer>()
  for at, parcel in @lists.parcels {
    if @findings.verdicts[at] is not :open or parcel.card.has(guest) { continue }

    theirs = leeway.possible[at].filter(promise => is_theirs[promise])
    is_sure = theirs.size == leeway.possible[at].size and not leeway.may_be_unexplained[at]
    if theirs.is_empty() or is_sure { continue }

    parcels.push(at)
    answers.append(@yes_answers(guest, at))
  }

  if parcels.is_empty() { return none }

  // This tends to be the least helpful answer, so it goes where it will be tried first.
  answers.push(:none_of_them)
  Candidate { guest, parcels, answers }
}

// Returns none if the answer doesn't fit the lists, because it would leave fewer gifts explained.
fn Situation.progress_after(self, candidate: Candidate, answer: Answer) -> Progress? {
  promises = @lists.promises
  var parcels = copy @lists.parcels, options = copy @options
  match answer {
    :none_of_them => for at in candidate.parcels {
      parcels[at].not_from.push(candidate.guest)
      options[at].retain(index => not promises[index].senders.has(candidate.guest))
    }
    :sent(at, promise) => {
      parcels[at].card = gifts.each_once(parcels[at].card, promises[promise].senders)
      options[at].retain(index => @lists.fits(parcels[at], promises[index]))
    }
  }

  after = deduction.weigh(parcels, promises, options, @findings.explanation)
  if matching.pair_count(after.explanation) < matching.pair_count(@findings.explanation) {
    return none
  }

  progress_of(after)
}

// Each of the answers that fits the lists makes at least this much progress.
spec fn Situation.guarantees(
  self,
  candidate: Candidate,
  answers: [Answer],
  least: Progress,
) -> Bool {
  every answer in answers {
    if @progress_after(candidate, answer) is some(progress) { least <= progress }
  }
}

// One of the candidate's answers makes just this much progress.
spec fn Situation.may_give(self, candidate: Candidate, progress: Progress) -> Bool {
  progress == unbeaten
    or any answer in candidate.answers { @progress_after(candidate, answer) == progress }
}

// Returns the position of the candidate whose least helpful answer is best, and that answer's
// progress.
fn Situation.winner(self, candidates: [Candidate]) -> (Int, Progress)? {
  claim (result is none) == candidates.is_empty()
  claim if result is some((at, least)) {
    0 <= at < candidates.size and @guarantees(candidates[at], candidates[at].answers, least)
  }

  // Everyone else has an answer that does no better, and those who are listed earlier do worse.
  claim if result is some((at, least)) {
    every position, rival in candidates {
      any worst: Progress {
        @may_give(rival, worst) and if position < at { worst < least } else { worst <= least }
      }
    }
  }

  var trials = candidates.map(each => Trial { untried_count: each.answers.size, worst: unbeaten })

  // Only the leader's answers are tried. Once it has none left, nobody can overtake it.
  loop {
    invariant trials.size == candidates.size and every at, trial in trials {
      trial.untried_count <= candidates[at].answers.size
        and @guarantees(candidates[at], candidates[at].answers[trial.untried_count..], trial.worst)
        and @may_give(candidates[at], trial.worst)
    }

    at = try trials.find_max_by(trial => trial.worst)
    edit leader = trials[at]
    if leader.untried_count == 0 { return (at, leader.worst) }

    leader.untried_count -= 1
    answer = candidates[at].answers[leader.untried_count]
    if @progress_after(candidates[at], answer) is some(progress) and progress < leader.worst {
      leader.worst = progress
    }
  }
}

fn Situation.question(self) -> Question? {
  // No other guest is sure to settle more.
  claim every guest in @lists.guests {
    if @candidate(guest) is some(rival) {
      result is some(asked) and any worst: Progress {
        @may_give(rival, worst) and worst.0 <= thanked_count(@findings) + asked.least_gain
      }
    }
  }

  // Each answer that fits the lists settles as much as the question says.
  claim if result is some(asked) {
    @candidate(asked.guest) is some(chosen)
      and chosen.parcels == asked.parcels
      and every answer in chosen.answers {
        if @progress_after(chosen, answer) is some((thanked, _)) {
          thanked >= thanked_count(@findings) + asked.least_gain
        }
      }
  }

  candidates = @lists.guests.keys().filter_map(guest => @candidate(guest))
  (at, least) = try @winner(candidates)
  Question {
    guest: candidates[at].guest,
    parcels: candidates[at].parcels,
    least_gain: least.0 - progress_of(@findings).0,
  }
}

// Returns none if no parcel is open. A tie goes to the guest who's listed first.
pub fn most_useful(lists: Lists, findings: Findings) -> Question? {
  Situation(lists, findings).question()
}
