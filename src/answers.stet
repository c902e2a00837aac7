// Lists the answers that a guest could give to "Which of these did you send, alone or with others?"
import ./deduction { Findings }
import ./gifts { Lists }
import ./instructions
import ./matching { Puzzle }
import ./trial_order
import ./twins { are_twins }

// The parcel is from the senders of this promise.
pub data Yes { parcel: Int, promise: Int }

// With `has_noes`, the other parcels that the guest was asked about are none of their promises. One
// that has their card is then an extra gift, which is written in as a yes with the card's names.
pub data Answer { yeses: List<Yes>, has_noes: Bool }

// A guest with many gifts has too many answers to weigh them all. Where more than this many have
// the same number of yeses, only their earlier yeses are weighed, which may understate the gain.
pub const default_max_answers = 5000

pub type Situation {
  pub readonly lists: read Lists,
  pub readonly findings: read Findings,
  pub readonly options: List<List<Int>>,  // For each parcel, the promises that it fits.
  credible: List<List<Int>>,  // For each parcel, the promises that a guest could say it is.
  previous_twin: List<Int?>,  // For each parcel, the last earlier one that no clue tells from it.
  max_answers: Int,
}
  claim every at, previous in @previous_twin {
    if previous is some(twin) {
      0 <= twin < at
        and are_twins(@lists, twin, at)
        and are_found_alike(@findings, @credible, twin, at)
    }
  }

pub data Candidate {
  guest: Text,
  shares_in: List<Bool>,  // For each promise, whether the guest is one of its senders.
  parcels: List<Int>,
  answers: List<Answer>,
}

// The search always finds the same for twins, but it isn't proved to. If it ever didn't, each would
// be weighed for itself.
fn are_found_alike(findings: Findings, credible: [List<Int>], one: Int, other: Int) -> Bool {
  (findings.verdicts.get(one) == :open) == (findings.verdicts.get(other) == :open)
    and findings.leeway.possible.get(one) == findings.leeway.possible.get(other)
    and credible.get(one) == credible.get(other)
}

// A card only takes a promise ahead of another parcel until a guest says that one is theirs too. So
// an answer may be any pairing that explains as many gifts, and not just one that's in the report.
pub fn Situation.new(lists: Lists, findings: Findings, max_answers: Int) -> Situation {
  puzzle = Puzzle {
    options: lists.options(),
    goes_first: List.filled(lists.parcels.size, false),
    promise_count: lists.promises.size,
  }

  credible = puzzle.leeway(puzzle.best_matching(findings.explanation)).possible
  previous = twins.previous_twins(lists, puzzle.options)
  previous_twin = List.filled_by(previous.size, at => {
    twin = try previous[at]
    if are_found_alike(findings, credible, twin, at) { some(twin) } else { none }
  })

  Situation { lists, findings, options: puzzle.options, credible, previous_twin, max_answers }
}

spec fn Situation.senders_of(self, promise: Int) -> [Text] {
  if @lists.promises.get(promise) is some(found) { found.senders } else { [] }
}

spec fn Situation.has_yes(self, yeses: [Yes], at: Int, senders: [Text]) -> Bool {
  any yes in yeses { yes.parcel == at and @senders_of(yes.promise) == senders }
}

// There's a yes for each set of people that the guest could have sent the parcel with.
spec fn Situation.has_each_yes(self, yeses: [Yes], guest: Text, at: Int) -> Bool {
  every promise in @credible.get(at) else [] {
    if @senders_of(promise).has(guest) { @has_yes(yeses, at, @senders_of(promise)) }
  }
}

// Only the senders get written down, so two promises from the same people are one answer.
fn Situation.yeses_to(self, guest: Text, at: Int) -> List<Yes> {
  claim @has_each_yes(result, guest, at)

  var yeses = List<Yes>(), seen = Set<List<Text>>()
  for done, promise in @credible[at] {
    invariant every senders in seen { @has_yes(yeses, at, senders) }
    invariant every earlier in @credible[at][..done] {
      if @senders_of(earlier).has(guest) { @has_yes(yeses, at, @senders_of(earlier)) }
    }

    senders = @lists.promises[promise].senders
    if senders.has(guest) and seen.add(senders) { yeses.push(Yes { parcel: at, promise }) }
  }

  yeses
}

pub fn Situation.have_same_senders(self, one: Int, other: Int) -> Bool {
  @lists.promises[one].senders == @lists.promises[other].senders
}

// Returns each way to add a yes for a later parcel, or none if there are too many.
fn Situation.with_one_more(self, combinations: [List<Yes>], yeses: [Yes]) -> List<List<Yes>>? {
  var longer = List<List<Yes>>()
  for yes in yeses {
    senders = @lists.promises[yes.promise].senders
    promised_count = @lists.promises.count(promise => promise.senders == senders)
    for earlier in combinations {
      if earlier.any(each => each.parcel >= yes.parcel) { continue }
      if earlier.count(each => @have_same_senders(each.promise, yes.promise)) < promised_count {
        longer.push(earlier + [yes])
      }
    }

    if longer.size > @max_answers { return none }
  }

  longer
}

// The ways in which a guest could give yeses together. Where there are too many to go on, the
// longest are cut short. Each of those stands for all that begin with it, and so says no to
// nothing.
type Combinations { whole: List<List<Yes>>, cut_short: List<List<Yes>> }

fn Situation.combinations(self, yeses: [Yes], gift_count: Int) -> Combinations {
  claim every yes in yeses { result.whole.has([yes]) or result.cut_short.has([yes]) }

  var shorter = List<List<Yes>>(), longest = yeses.map(yes => List.filled(1, yes))
  for _ in 1..gift_count {
    longer = @with_one_more(longest, yeses)
      else return Combinations { whole: shorter, cut_short: longest }
    if longer.is_empty() { break }
    shorter.append(longest)
    longest = longer
  }

  Combinations { whole: shorter + longest, cut_short: [] }
}

spec fn has_none_of_them(answers: [Answer]) -> Bool {
  any answer in answers { answer.yeses.is_empty() and answer.has_noes }
}

fn Situation.answers_from(self, guest: Text, yeses: [Yes]) -> List<Answer> {
  // "None of them" is an answer, and so is each yes by itself.
  claim has_none_of_them(result) and every yes in yeses {
    any answer in result { answer.yeses == [yes] }
  }

  Combinations { whole, cut_short } = @combinations(yeses, @lists.gift_count(guest))
  has_noes = instructions.needs_each_no(@lists, guest)
  whole.map(each => Answer { yeses: each, has_noes })
    + cut_short.map(each => Answer { yeses: each, has_noes: false })
    + [Answer { yeses: [], has_noes: true }]
}

// Swapping two twins doesn't change what an answer settles, so it's enough to weigh the answers
// whose yeses are for the earliest.
fn Situation.skips_no_twin(self, answer: Answer) -> Bool {
  answer.yeses.all(yes => {
    twin = @previous_twin[yes.parcel] else return true
    answer.yeses.any(each => each.parcel == twin)
  })
}

// Returns the open parcels that have the guest in a choice. Even if they're in all of its choices,
// they can say who else sent it.
fn parcels_with_guest_in_any_choice(findings: Findings, shares_in: [Bool]) -> List<Int> {
  claim every at: Int {
    result.has(at)
      == (findings.verdicts.get(at) == :open
        and findings.leeway.possible.get(at) is some(possible)
        and any promise in possible { shares_in.get(promise) == true })
  }

  var parcels = List<Int>()
  for at, possible in findings.leeway.possible {
    if findings.verdicts[at] is :open and possible.any(promise => shares_in[promise]) {
      parcels.push(at)
    }
  }

  parcels
}

// One of the answers is just these senders' yes, for this parcel or for an earlier twin of it.
spec fn Situation.weighs_yes(self, answers: [Answer], at: Int, senders: [Text]) -> Bool {
  any answer in answers {
    answer.yeses is [yes]
      and @senders_of(yes.promise) == senders
      and (yes.parcel == at or (yes.parcel < at and are_twins(@lists, yes.parcel, at)))
  }
}

// That holds for each set of people that the guest could have sent the parcel with.
spec fn Situation.weighs_each_yes(self, answers: [Answer], guest: Text, at: Int) -> Bool {
  every promise in @credible.get(at) else [] {
    if @senders_of(promise).has(guest) { @weighs_yes(answers, at, @senders_of(promise)) }
  }
}

// Follows the twins back to the earliest, whose yeses are weighed themselves.
proof fn a_twin_is_weighed_as_the_earliest(
  situation: Situation,
  guest: Text,
  parcels: [Int],
  answers: [Answer],
  at: Int,
) {
  require parcels.has(at), at >= 0
  require every each in parcels {
    if situation.previous_twin.get(each) is some(some(twin)) {
      parcels.has(twin)
    } else {
      situation.weighs_each_yes(answers, guest, each)
    }
  }

  decreases at
  claim situation.weighs_each_yes(answers, guest, at)

  if situation.previous_twin.get(at) is some(some(twin)) {
    a_twin_is_weighed_as_the_earliest(situation, guest, parcels, answers, twin)
  }
}

// Returns none if there's nothing to ask the guest about.
pub fn Situation.candidate(self, guest: Text) -> Candidate? {
  // No yes is overlooked, and nor is "none of them".
  claim if result is some(candidate) {
    candidate.guest == guest
      and has_none_of_them(candidate.answers)
      and every at in candidate.parcels { @weighs_each_yes(candidate.answers, guest, at) }
  }

  shares_in = @lists.promises.map(promise => promise.senders.has(guest))
  parcels = parcels_with_guest_in_any_choice(@findings, shares_in)
  if parcels.is_empty() { return none }

  var yeses = List<Yes>()
  for at in parcels { yeses.append(@yeses_to(guest, at)) }
  needed = @answers_from(guest, yeses).filter(answer => @skips_no_twin(answer))
  answers = trial_order.likely_worst_first(needed, @findings.leeway.possible)

  // A parcel's twin is asked about too, and a parcel with no earlier twin keeps each of its yeses.
  prove every at in parcels {
    if @previous_twin.get(at) is some(some(twin)) { parcels.has(twin) }
  }

  prove every at in parcels { @has_each_yes(yeses, guest, at) }
  prove every yes in yeses {
    if @previous_twin.get(yes.parcel) is not some(some(_)) {
      any answer in answers { answer.yeses == [yes] }
    }
  }

  prove every at in parcels {
    if @previous_twin.get(at) is not some(some(_)) { @weighs_each_yes(answers, guest, at) }
  }

  prove every at in parcels { @weighs_each_yes(answers, guest, at) } by {
    a_twin_is_weighed_as_the_earliest(self, guest, parcels, answers, at)
  }

  Candidate { guest, shares_in, parcels, answers }
}
