// Lists the answers that a guest could give to "Which of these did you send, alone or with others?"
import ./deduction { Findings }
import ./gifts { Lists }
import ./instructions
import ./matching { Puzzle }
import ./trial_order
import ./twins

// The parcel is from the senders of this promise.
pub data Yes { parcel: Int, promise: Int }

// With `has_noes`, the other parcels that the guest was asked about are none of their promises. One
// that has their card is then an extra gift, which is written in as a yes with the card's names.
pub data Answer { yeses: List<Yes>, has_noes: Bool }

// A guest with many gifts has too many answers to weigh them all. Where more than this many have
// the same number of yeses, only their earlier yeses are weighed, which may understate the gain.
pub const default_max_answers = 5000

pub type Situation {
  pub readonly lists: read Lists,
  pub readonly findings: read Findings,
  pub readonly options: List<List<Int>>,  // For each parcel, the promises that it fits.
  credible: List<List<Int>>,  // For each parcel, the promises that a guest could say it is.
  previous_twin: List<Int?>,  // For each parcel, the last earlier one that no clue tells from it.
  max_answers: Int,
}

pub data Candidate {
  guest: Text,
  shares_in: List<Bool>,  // For each promise, whether the guest is one of its senders.
  parcels: List<Int>,
  yeses: ProofOnly<List<Yes>>,
  answers: List<Answer>,
}

// A card only takes a promise ahead of another parcel until a guest says that one is theirs too. So
// an answer may be any pairing that explains as many gifts, and not just one that's in the report.
pub fn Situation.new(lists: Lists, findings: Findings, max_answers: Int) -> Situation {
  puzzle = Puzzle {
    options: lists.options(),
    goes_first: List.filled(lists.parcels.size, false),
    promise_count: lists.promises.size,
  }

  credible = puzzle.leeway(puzzle.best_matching(findings.explanation)).possible
  previous_twin = twins.previous_twins(lists, puzzle.options)
  Situation { lists, findings, options: puzzle.options, credible, previous_twin, max_answers }
}

spec fn Situation.senders_of(self, promise: Int) -> [Text] {
  if @lists.promises.get(promise) is some(found) { found.senders } else { [] }
}

spec fn Situation.has_yes(self, yeses: [Yes], at: Int, senders: [Text]) -> Bool {
  any yes in yeses { yes.parcel == at and @senders_of(yes.promise) == senders }
}

// There's a yes for each set of people that the guest could have sent the parcel with.
spec fn Situation.has_each_yes(self, yeses: [Yes], guest: Text, at: Int) -> Bool {
  every promise in @credible.get(at) else [] {
    if @senders_of(promise).has(guest) { @has_yes(yeses, at, @senders_of(promise)) }
  }
}

// Only the senders get written down, so two promises from the same people are one answer.
fn Situation.yeses_to(self, guest: Text, at: Int) -> List<Yes> {
  claim @has_each_yes(result, guest, at)

  var yeses = List<Yes>(), seen = Set<List<Text>>()
  for done, promise in @credible[at] {
    invariant every senders in seen { @has_yes(yeses, at, senders) }
    invariant every earlier in @credible[at][..done] {
      if @senders_of(earlier).has(guest) { @has_yes(yeses, at, @senders_of(earlier)) }
    }

    senders = @lists.promises[promise].senders
    if senders.has(guest) and seen.add(senders) { yeses.push(Yes { parcel: at, promise }) }
  }

  yeses
}

pub fn Situation.have_same_senders(self, one: Int, other: Int) -> Bool {
  @lists.promises[one].senders == @lists.promises[other].senders
}

// Returns each way to add a yes for a later parcel, or none if there are too many.
fn Situation.with_one_more(self, combinations: [List<Yes>], yeses: [Yes]) -> List<List<Yes>>? {
  var longer = List<List<Yes>>()
  for yes in yeses {
    senders = @lists.promises[yes.promise].senders
    promised_count = @lists.promises.count(promise => promise.senders == senders)
    for earlier in combinations {
      if earlier.any(each => each.parcel >= yes.parcel) { continue }
      if earlier.count(each => @have_same_senders(each.promise, yes.promise)) < promised_count {
        longer.push(earlier + [yes])
      }
    }

    if longer.size > @max_answers { return none }
  }

  longer
}

// The ways in which a guest could give yeses together. Where there are too many to go on, the
// longest are cut short. Each of those stands for all that begin with it, and so says no to
// nothing.
type Combinations { whole: List<List<Yes>>, cut_short: List<List<Yes>> }

fn Situation.combinations(self, yeses: [Yes], gift_count: Int) -> Combinations {
  claim every yes in yeses { result.whole.has([yes]) or result.cut_short.has([yes]) }

  var shorter = List<List<Yes>>(), longest = yeses.map(yes => List.filled(1, yes))
  for _ in 1..gift_count {
    invariant every yes in yeses { shorter.has([yes]) or longest.has([yes]) }

    longer = @with_one_more(longest, yeses)
      else return Combinations { whole: shorter, cut_short: longest }
    if longer.is_empty() { break }
    shorter.append(longest)
    longest = longer
  }

  Combinations { whole: shorter + longest, cut_short: [] }
}

// "None of them" is an answer, and so is each yes by itself.
spec fn has_short_answers(answers: [Answer], yeses: [Yes]) -> Bool {
  (any answer in answers { answer.yeses.is_empty() and answer.has_noes }) and every yes in yeses {
    any answer in answers { answer.yeses == [yes] }
  }
}

fn Situation.answers_from(self, guest: Text, yeses: [Yes]) -> List<Answer> {
  claim has_short_answers(result, yeses)

  Combinations { whole, cut_short } = @combinations(yeses, @lists.gift_count(guest))
  has_noes = instructions.needs_each_no(@lists, guest)
  whole.map(each => Answer { yeses: each, has_noes })
    + cut_short.map(each => Answer { yeses: each, has_noes: false })
    + [Answer { yeses: [], has_noes: true }]
}

spec fn Situation.has_previous_twin(self, at: Int) -> Bool {
  @previous_twin.get(at) is some(some(_))
}

// Swapping two twins doesn't change what an answer settles, so it's enough to weigh the answers
// whose yeses are for the earliest.
fn Situation.skips_no_twin(self, answer: Answer) -> Bool {
  answer.yeses.all(yes => {
    twin = @previous_twin[yes.parcel] else return true
    answer.yeses.any(each => each.parcel == twin)
  })
}

// Returns the open parcels that have the guest in a choice. Even if they're in all of its choices,
// they can say who else sent it.
fn parcels_with_guest_in_any_choice(findings: Findings, shares_in: [Bool]) -> List<Int> {
  var parcels = List<Int>()
  for at, possible in findings.leeway.possible {
    if findings.verdicts[at] is :open and possible.any(promise => shares_in[promise]) {
      parcels.push(at)
    }
  }

  parcels
}

// Returns none if there's nothing to ask the guest about.
pub fn Situation.candidate(self, guest: Text) -> Candidate? {
  // No yes is overlooked, though one for a twin is weighed as that of the earliest.
  claim if result is some(candidate) {
    candidate.guest == guest
      and has_short_answers(
        candidate.answers,
        candidate.yeses.filter(yes => not @has_previous_twin(yes.parcel)),
      )
      and every at in candidate.parcels { @has_each_yes(candidate.yeses, guest, at) }
  }

  shares_in = @lists.promises.map(promise => promise.senders.has(guest))
  parcels = parcels_with_guest_in_any_choice(@findings, shares_in)
  if parcels.is_empty() { return none }

  var yeses = List<Yes>()
  for at in parcels { yeses.append(@yeses_to(guest, at)) }
  answers = @answers_from(guest, yeses).filter(answer => @skips_no_twin(answer))
  Candidate {
    guest,
    shares_in,
    parcels,
    yeses: proof_only(yeses),
    answers: trial_order.likely_worst_first(answers, @findings.leeway.possible),
  }
}
