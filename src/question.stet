// Chooses which guest to ask "Which of these did you send, alone or with others?"
//
// A question is as good as its least helpful answer, which is the one that leaves the most to find
// out.
import ./answers { Answer, Candidate, Situation, default_max_answers }
import ./deduction { Findings }
import ./gifts { Lists }
import ./weighing { Remaining, remaining_after, remaining_in, unsettled_count }

pub data Question {
  guest: Text,
  parcels: List<Int>,
  least_gain: Int,  // Any answer that fits the lists adds this many gifts to the thank-you list.
}

// `worst` is the most that any of a candidate's answers has left so far, so it can only rise.
type Trial { tried_count: Size, worst: Remaining }

const nothing_left = Remaining { unsettled_count: 0, open_pairings: 0 }

// None of the answers that fit the lists leaves more than this.
spec fn leave_at_most(
  situation: Situation,
  candidate: Candidate,
  answers: [Answer],
  most: Remaining,
) -> Bool {
  every answer in answers {
    if remaining_after(situation, candidate, answer) is some(remaining) { remaining <= most }
  }
}

// One of the candidate's answers leaves just this much, unless it's nothing.
spec fn may_leave(situation: Situation, candidate: Candidate, remaining: Remaining) -> Bool {
  remaining == nothing_left or any answer in candidate.answers {
    remaining_after(situation, candidate, answer) == remaining
  }
}

// Returns the position of the candidate whose least helpful answer is best, and what that leaves.
fn winner(situation: Situation, candidates: [Candidate]) -> (Int, Remaining)? {
  claim (result is none) == candidates.is_empty()
  claim if result is some((at, most)) {
    0 <= at < candidates.size
      and leave_at_most(situation, candidates[at], candidates[at].answers, most)
  }

  // Everyone else has an answer that does no better, and those who are listed earlier do worse.
  claim if result is some((at, most)) {
    every position, rival in candidates {
      any worst: Remaining {
        may_leave(situation, rival, worst)
          and if position < at { worst > most } else { worst >= most }
      }
    }
  }

  var trials = List.filled(candidates.size, Trial { tried_count: 0, worst: nothing_left })

  // Only the leader's answers are tried. Once it has none left, nobody can overtake it.
  loop {
    invariant trials.size == candidates.size and every at, trial in trials {
      candidate = candidates[at]
      trial.tried_count <= candidate.answers.size
        and leave_at_most(situation, candidate, candidate.answers[..trial.tried_count], trial.worst)
        and may_leave(situation, candidate, trial.worst)
    }

    at = try trials.find_min_by(trial => trial.worst)
    edit leader = trials[at]
    answer = candidates[at].answers.get(leader.tried_count) else return (at, leader.worst)
    leader.tried_count += 1
    remaining = remaining_after(situation, candidates[at], answer) else continue
    if remaining > leader.worst { leader.worst = remaining }
  }
}

fn best_question(situation: Situation) -> Question? {
  // No other guest is sure to settle more.
  claim every guest in situation.lists.guests {
    if situation.candidate(guest) is some(rival) {
      result is some(asked) and any worst: Remaining {
        may_leave(situation, rival, worst)
          and unsettled_count(situation.findings) - worst.unsettled_count <= asked.least_gain
      }
    }
  }

  // Each answer that fits the lists settles as much as the question says.
  claim if result is some(asked) {
    situation.candidate(asked.guest) is some(chosen)
      and chosen.parcels == asked.parcels
      and every answer in chosen.answers {
        if remaining_after(situation, chosen, answer) is some(remaining) {
          unsettled_count(situation.findings) - remaining.unsettled_count >= asked.least_gain
        }
      }
  }

  candidates = situation.lists.guests.keys().filter_map(guest => situation.candidate(guest))
  (at, most) = try winner(situation, candidates)
  Question {
    guest: candidates[at].guest,
    parcels: candidates[at].parcels,
    least_gain: remaining_in(situation.findings).unsettled_count - most.unsettled_count,
  }
}

// Returns none if no parcel is open. A tie goes to the guest who's listed first.
pub fn most_useful(
  lists: Lists,
  findings: Findings,
  max_answers: Int = default_max_answers,
) -> Question? {
  best_question(Situation(lists, findings, max_answers))
}
