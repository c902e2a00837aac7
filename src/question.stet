// Chooses which guest to ask "Which of these did you send, alone or with others?"
//
// Each answer is judged by writing it into the list of parcels, as the parents would, and deducing
// again. A question is as good as its least helpful answer.
import ./deduction { Findings }
import ./gifts { Lists }
import ./matching { Puzzle }

pub data Question {
  guest: Text,
  parcels: List<Int>,
  least_gain: Int,  // Any answer that fits the lists adds this many gifts to the thank-you list.
}

type Answer = none_of_them | sent(parcel: Int, promise: Int)

// How much is known. The greater one has more gifts to thank for, or else fewer open pairings.
type Progress = (Int, Int)

type Situation {
  lists: read Lists,
  findings: read Findings,
  options: List<List<Int>>,
  credible: List<List<Int>>,  // For each parcel, the promises that a guest could say it is.
}

// `worst` is the least progress that an answer has made so far, so it can only fall.
type Candidate { guest: Text, parcels: List<Int>, untried: List<Answer>, worst: Progress }

fn progress_of(findings: Findings) -> Progress {
  var thanked = 0, open_pairings = 0
  for at, verdict in findings.verdicts {
    match verdict {
      :on_card | :deduced(_) => thanked += 1
      :open => open_pairings += findings.leeway.possible[at].size
      :mystery => {}
    }
  }

  (thanked, -open_pairings)
}

// A card only takes a promise ahead of another parcel until a guest says that one is theirs too. So
// an answer may be any pairing that explains as many gifts, and not just one that's in the report.
fn Situation.new(lists: Lists, findings: Findings) -> Situation {
  puzzle = Puzzle {
    options: lists.options(),
    goes_first: List.filled(lists.parcels.size, false),
    promise_count: lists.promises.size,
  }

  credible = puzzle.leeway(puzzle.best_matching(findings.explanation)).possible
  Situation { lists, findings, options: puzzle.options, credible }
}

// Returns none if there's no parcel that the guest may or may not have sent.
fn Situation.candidate(self, guest: Text) -> Candidate? {
  leeway = @findings.leeway
  is_theirs = @lists.promises.map(promise => promise.senders.has(guest))
  var parcels = List<Int>(), untried = List<Answer>()
  for at, parcel in @lists.parcels {
    if @findings.verdicts[at] is not :open or parcel.card.has(guest) { continue }

    theirs = leeway.possible[at].filter(promise => is_theirs[promise])
    is_sure = theirs.size == leeway.possible[at].size and not leeway.may_be_unexplained[at]
    if theirs.is_empty() or is_sure { continue }

    parcels.push(at)

    // Only the senders get written down, so two promises from the same people are one answer.
    var seen = Set<List<Text>>()
    for promise in @credible[at] {
      if is_theirs[promise] and seen.add(@lists.promises[promise].senders) {
        untried.push(:sent(at, promise))
      }
    }
  }

  if parcels.is_empty() { return none }

  // This tends to be the least helpful answer, so it goes where it will be tried first.
  untried.push(:none_of_them)
  Candidate { guest, parcels, untried, worst: (Int.max_value(), 0) }
}

// Returns none if the answer doesn't fit the lists, because it would leave fewer gifts explained.
fn Situation.progress_after(self, candidate: Candidate, answer: Answer) -> Progress? {
  promises = @lists.promises
  var parcels = copy @lists.parcels, options = copy @options
  match answer {
    :none_of_them => for at in candidate.parcels {
      parcels[at].not_from.push(candidate.guest)
      options[at].retain(index => not promises[index].senders.has(candidate.guest))
    }
    :sent(at, promise) => {
      parcels[at].card = gifts.each_once(parcels[at].card, promises[promise].senders)
      options[at].retain(index => @lists.fits(parcels[at], promises[index]))
    }
  }

  after = deduction.weigh(parcels, promises, options, @findings.explanation)
  if matching.pair_count(after.explanation) < matching.pair_count(@findings.explanation) {
    return none
  }

  progress_of(after)
}

// Returns none if no parcel is open. A tie goes to the guest who's listed first.
pub fn most_useful(lists: Lists, findings: Findings) -> Question? {
  situation = Situation(lists, findings)
  var candidates = lists.guests.filter_map(guest => situation.candidate(guest))

  // Only the leader's answers are tried. Once it has none left, nobody can overtake it.
  loop {
    at = try candidates.find_max_by(candidate => candidate.worst)
    edit leader = candidates[at]
    answer = leader.untried.pop() else {
      least_gain = leader.worst.0 - progress_of(findings).0
      return Question { guest: leader.guest, parcels: leader.parcels, least_gain }
    }

    if situation.progress_after(leader, answer) is some(progress) and progress < leader.worst {
      leader.worst = progress
    }
  }
}
