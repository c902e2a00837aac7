// Chooses which guest to ask "Which of these did you send, alone or with others?"
//
// Each answer is judged by writing it into the list of parcels, as the parents would, and deducing
// again. A question is as good as its least helpful answer.
import ./deduction { Findings }
import ./gifts { Lists }
import ./instructions
import ./matching { Puzzle }

pub data Question {
  guest: Text,
  parcels: List<Int>,
  least_gain: Int,  // Any answer that fits the lists adds this many gifts to the thank-you list.
}

// The parcel is from the senders of this promise.
type Yes { parcel: Int, promise: Int }

// With `has_noes`, the other parcels that the guest was asked about are none of their promises. One
// that has their card is then an extra gift, which is written in as a yes with the card's names.
type Answer { yeses: List<Yes>, has_noes: Bool }

// A guest with many gifts has too many answers to weigh them all. Where more than this many have
// the same number of yeses, only their earlier yeses are weighed, which may understate the gain.
const default_max_answers = 5000

// How much is known. The greater one has more gifts to thank for, or else fewer open pairings.
type Progress = (Int, Int)

type Situation {
  lists: read Lists,
  findings: read Findings,
  options: List<List<Int>>,
  credible: List<List<Int>>,  // For each parcel, the promises that a guest could say it is.
  previous_twin: List<Int?>,  // For each parcel, the last earlier one that no clue tells from it.
  max_answers: Int,
}

type Candidate {
  guest: Text,
  parcels: List<Int>,
  yeses: ProofOnly<List<Yes>>,
  answers: List<Answer>,
}

// A candidate's answers are tried from the last. `worst` is the least progress that one has made so
// far, so it can only fall.
type Trial { untried_count: Size, worst: Progress }

const unbeaten: Progress = (Int.max_value(), 0)

spec fn thanked_count(findings: Findings) -> Int {
  findings.verdicts.count(verdict => verdict is :on_card | :deduced(_))
}

fn progress_of(findings: Findings) -> Progress {
  claim result.0 == thanked_count(findings)

  var thanked = 0, open_pairings = 0
  for at, verdict in findings.verdicts {
    match verdict {
      :on_card | :deduced(_) => thanked += 1
      :open => open_pairings += findings.leeway.possible[at].size
      :mystery => {}
    }
  }

  (thanked, -open_pairings)
}

fn guests_on_card(lists: Lists, at: Int) -> List<Text> {
  lists.parcels[at].card.filter(name => lists.guests.has(name)).sorted()
}

// Two parcels are twins if they fit the same promises, and have the same guests on their cards.
fn previous_twins(lists: Lists, options: [List<Int>]) -> List<Int?> {
  claim every at, previous in result {
    if previous is some(twin) {
      0 <= twin < at
        and options[twin] == options[at]
        and guests_on_card(lists, twin) == guests_on_card(lists, at)
    }
  }

  var latest = Map<(List<Int>, List<Text>), Int>(), previous = List<Int?>()
  for at in 0..lists.parcels.size {
    invariant every key, twin in latest {
      0 <= twin < at and key == (options[twin], guests_on_card(lists, twin))
    }

    clues = (copy options[at], guests_on_card(lists, at))
    previous.push(latest.get(clues))
    latest[clues] = at
  }

  previous
}

// A card only takes a promise ahead of another parcel until a guest says that one is theirs too. So
// an answer may be any pairing that explains as many gifts, and not just one that's in the report.
fn Situation.new(lists: Lists, findings: Findings, max_answers: Int) -> Situation {
  puzzle = Puzzle {
    options: lists.options(),
    goes_first: List.filled(lists.parcels.size, false),
    promise_count: lists.promises.size,
  }

  credible = puzzle.leeway(puzzle.best_matching(findings.explanation)).possible
  previous_twin = previous_twins(lists, puzzle.options)
  Situation { lists, findings, options: puzzle.options, credible, previous_twin, max_answers }
}

spec fn Situation.senders_of(self, promise: Int) -> [Text] {
  if @lists.promises.get(promise) is some(found) { found.senders } else { [] }
}

spec fn Situation.has_yes(self, yeses: [Yes], at: Int, senders: [Text]) -> Bool {
  any yes in yeses { yes.parcel == at and @senders_of(yes.promise) == senders }
}

// There's a yes for each set of people that the guest could have sent the parcel with.
spec fn Situation.has_each_yes(self, yeses: [Yes], guest: Text, at: Int) -> Bool {
  every promise in @credible.get(at) else [] {
    if @senders_of(promise).has(guest) { @has_yes(yeses, at, @senders_of(promise)) }
  }
}

// Only the senders get written down, so two promises from the same people are one answer.
fn Situation.yeses_to(self, guest: Text, at: Int) -> List<Yes> {
  claim @has_each_yes(result, guest, at)

  var yeses = List<Yes>(), seen = Set<List<Text>>()
  for done, promise in @credible[at] {
    invariant every senders in seen { @has_yes(yeses, at, senders) }
    invariant every earlier in @credible[at][..done] {
      if @senders_of(earlier).has(guest) { @has_yes(yeses, at, @senders_of(earlier)) }
    }

    senders = @lists.promises[promise].senders
    if senders.has(guest) and seen.add(senders) { yeses.push(Yes { parcel: at, promise }) }
  }

  yeses
}

fn Situation.have_same_senders(self, one: Int, other: Int) -> Bool {
  @lists.promises[one].senders == @lists.promises[other].senders
}

// Returns each way to add a yes for a later parcel, or none if there are too many.
fn Situation.with_one_more(self, combinations: [List<Yes>], yeses: [Yes]) -> List<List<Yes>>? {
  var longer = List<List<Yes>>()
  for yes in yeses {
    senders = @lists.promises[yes.promise].senders
    promised_count = @lists.promises.count(promise => promise.senders == senders)
    for earlier in combinations {
      if earlier.any(each => each.parcel >= yes.parcel) { continue }
      if earlier.count(each => @have_same_senders(each.promise, yes.promise)) < promised_count {
        longer.push(earlier + [yes])
      }
    }

    if longer.size > @max_answers { return none }
  }

  longer
}

// "None of them" is an answer, and so is each yes by itself.
spec fn has_short_answers(answers: [Answer], yeses: [Yes]) -> Bool {
  (any answer in answers { answer.yeses.is_empty() and answer.has_noes }) and every yes in yeses {
    any answer in answers { answer.yeses == [yes] }
  }
}

fn Situation.answers_from(self, guest: Text, yeses: [Yes]) -> List<Answer> {
  claim has_short_answers(result, yeses)

  var answers = List<Answer>(), has_noes = instructions.needs_each_no(@lists, guest)
  var longest = yeses.map(yes => List.filled(1, yes))
  for _ in 1..@lists.gift_count(guest) {
    invariant every yes in yeses {
      longest.has([yes]) or any answer in answers { answer.yeses == [yes] }
    }

    longer = @with_one_more(longest, yeses) else {
      has_noes = false  // The longest now stand for all the answers that begin with them.
      break
    }

    if longer.is_empty() { break }
    answers.append(longest.map(each => Answer { yeses: each, has_noes: true }))
    longest = longer
  }

  answers.append(longest.map(each => Answer { yeses: each, has_noes }))
  answers.push(Answer { yeses: [], has_noes: true })
  answers
}

spec fn Situation.has_previous_twin(self, at: Int) -> Bool {
  @previous_twin.get(at) is some(some(_))
}

// Swapping two twins doesn't change what an answer settles, so it's enough to weigh the answers
// whose yeses are for the earliest.
fn Situation.skips_no_twin(self, answer: Answer) -> Bool {
  answer.yeses.all(yes => {
    twin = @previous_twin[yes.parcel] else return true
    answer.yeses.any(each => each.parcel == twin)
  })
}

// One poor answer puts a guest out of the running, so the likeliest go last, where they're tried
// first. Those tend to be about the parcels with the fewest choices, or with the most. Fewer yeses
// help less, but may not fit the lists at all, so answers of each length take turns.
fn Situation.in_order_to_try(self, answers: [Answer]) -> List<Answer> {
  claim every answer in answers { result.has(answer) }

  possible = @findings.leeway.possible
  by_choices = answers.sorted_by(each => each.yeses.sum(yes => possible[yes.parcel].size))
  var totals = Map<Int, Int>(), counts = Map<Int, Int>(), turns = List<(Int, Answer)>()
  for answer in answers { totals.increment(answer.yeses.size) }
  for done, answer in by_choices {
    invariant turns.size == done and every at in 0..done { turns[at].1 == by_choices[at] }

    length = answer.yeses.size
    counts.increment(length)
    turns.push((min(counts[length] - 1, totals[length] - counts[length]), answer))
  }

  turns.sorted_by(turn => turn.0).reversed().map(turn => copy turn.1)
}

// Returns the open parcels that have the guest in a choice. Even if they're in all of its choices,
// they can say who else sent it.
fn parcels_with_guest_in_any_choice(lists: Lists, findings: Findings, guest: Text) -> List<Int> {
  is_theirs = lists.promises.map(promise => promise.senders.has(guest))
  var parcels = List<Int>()
  for at, possible in findings.leeway.possible {
    if findings.verdicts[at] is :open and possible.any(promise => is_theirs[promise]) {
      parcels.push(at)
    }
  }

  parcels
}

// Returns none if there's nothing to ask the guest about.
fn Situation.candidate(self, guest: Text) -> Candidate? {
  // No yes is overlooked, though one for a twin is weighed as that of the earliest.
  claim if result is some(candidate) {
    candidate.guest == guest
      and has_short_answers(
        candidate.answers,
        candidate.yeses.filter(yes => not @has_previous_twin(yes.parcel)),
      )
      and every at in candidate.parcels { @has_each_yes(candidate.yeses, guest, at) }
  }

  parcels = parcels_with_guest_in_any_choice(@lists, @findings, guest)
  if parcels.is_empty() { return none }

  var yeses = List<Yes>()
  for at in parcels { yeses.append(@yeses_to(guest, at)) }
  answers = @answers_from(guest, yeses).filter(answer => @skips_no_twin(answer))
  Candidate { guest, parcels, yeses: proof_only(yeses), answers: @in_order_to_try(answers) }
}

// Returns a way to explain as many gifts as before, in which each yes has one of its options.
fn Situation.explanation_with(self, take options: List<List<Int>>, yeses: [Yes]) -> List<Int?>? {
  var goes_first = List.filled(options.size, false)
  for yes in yeses { goes_first[yes.parcel] = true }

  puzzle = Puzzle { options, goes_first, promise_count: @lists.promises.size }
  pairs = puzzle.best_matching(@findings.explanation).promise_of
  if matching.pair_count(pairs) < matching.pair_count(@findings.explanation) { return none }
  if yeses.any(yes => pairs[yes.parcel] is none) { return none }
  pairs
}

// Returns none if the answer doesn't fit the lists, because it would leave fewer gifts explained.
fn Situation.progress_after(self, candidate: Candidate, answer: Answer) -> Progress? {
  promises = @lists.promises
  var parcels = copy @lists.parcels, options = copy @options
  var extra_gifts = List<Int>()
  if answer.has_noes {
    is_theirs = promises.map(promise => promise.senders.has(candidate.guest))
    for at in candidate.parcels {
      if answer.yeses.any(yes => yes.parcel == at) { continue }
      if parcels[at].card.has(candidate.guest) { extra_gifts.push(at) }
      options[at].retain(index => not is_theirs[index])
    }
  }

  // With the rest of the guest's groups under "not from", only these senders' promises still fit.
  for yes in answer.yeses {
    edit parcel = parcels[yes.parcel]
    parcel.card = gifts.each_once(parcel.card, promises[yes.promise].senders)
    options[yes.parcel].retain(index => @have_same_senders(index, yes.promise))
  }

  explanation = try @explanation_with(options, answer.yeses)

  // The list can't say that a gift is an extra, so it still fits a promise from the card's names.
  for at in extra_gifts {
    options[at] =
      @options[at].filter(index => deduction.card_names_everyone(parcels[at], promises[index]))
  }

  progress_of(deduction.weigh(parcels, promises, options, explanation))
}

// Each of the answers that fits the lists makes at least this much progress.
spec fn Situation.guarantees(
  self,
  candidate: Candidate,
  answers: [Answer],
  least: Progress,
) -> Bool {
  every answer in answers {
    if @progress_after(candidate, answer) is some(progress) { least <= progress }
  }
}

// One of the candidate's answers makes just this much progress.
spec fn Situation.may_give(self, candidate: Candidate, progress: Progress) -> Bool {
  progress == unbeaten
    or any answer in candidate.answers { @progress_after(candidate, answer) == progress }
}

// Returns the position of the candidate whose least helpful answer is best, and that answer's
// progress.
fn Situation.winner(self, candidates: [Candidate]) -> (Int, Progress)? {
  claim (result is none) == candidates.is_empty()
  claim if result is some((at, least)) {
    0 <= at < candidates.size and @guarantees(candidates[at], candidates[at].answers, least)
  }

  // Everyone else has an answer that does no better, and those who are listed earlier do worse.
  claim if result is some((at, least)) {
    every position, rival in candidates {
      any worst: Progress {
        @may_give(rival, worst) and if position < at { worst < least } else { worst <= least }
      }
    }
  }

  var trials = candidates.map(each => Trial { untried_count: each.answers.size, worst: unbeaten })

  // Only the leader's answers are tried. Once it has none left, nobody can overtake it.
  loop {
    invariant trials.size == candidates.size and every at, trial in trials {
      trial.untried_count <= candidates[at].answers.size
        and @guarantees(candidates[at], candidates[at].answers[trial.untried_count..], trial.worst)
        and @may_give(candidates[at], trial.worst)
    }

    at = try trials.find_max_by(trial => trial.worst)
    edit leader = trials[at]
    if leader.untried_count == 0 { return (at, leader.worst) }

    leader.untried_count -= 1
    answer = candidates[at].answers[leader.untried_count]
    if @progress_after(candidates[at], answer) is some(progress) and progress < leader.worst {
      leader.worst = progress
    }
  }
}

fn Situation.question(self) -> Question? {
  // No other guest is sure to settle more.
  claim every guest in @lists.guests {
    if @candidate(guest) is some(rival) {
      result is some(asked) and any worst: Progress {
        @may_give(rival, worst) and worst.0 <= thanked_count(@findings) + asked.least_gain
      }
    }
  }

  // Each answer that fits the lists settles as much as the question says.
  claim if result is some(asked) {
    @candidate(asked.guest) is some(chosen)
      and chosen.parcels == asked.parcels
      and every answer in chosen.answers {
        if @progress_after(chosen, answer) is some((thanked, _)) {
          thanked >= thanked_count(@findings) + asked.least_gain
        }
      }
  }

  candidates = @lists.guests.keys().filter_map(guest => @candidate(guest))
  (at, least) = try @winner(candidates)
  Question {
    guest: candidates[at].guest,
    parcels: candidates[at].parcels,
    least_gain: least.0 - progress_of(@findings).0,
  }
}

// Returns none if no parcel is open. A tie goes to the guest who's listed first.
pub fn most_useful(
  lists: Lists,
  findings: Findings,
  max_answers: Int = default_max_answers,
) -> Question? {
  Situation(lists, findings, max_answers).question()
}
