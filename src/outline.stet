// Decides what goes under each heading of the report. The claims here are the program's rules, as
// close to the printed page as they're proved.
import ./cover
import ./deduction { Findings, is_justified }
import ./explanations { has_every_sender, is_best, is_in_doubt, is_needed }
import ./gifts { Lists, is_mailed_too_late }
import ./missing { Patience, Shortfall, has_promise }

pub data Thanks { at: Int, names: List<Text>, is_deduced: Bool }

pub data Outline {
  findings: Findings,
  thanked: List<Thanks>,
  unsettled: List<Int>,
  lost: List<Shortfall>,
  on_the_way: List<Shortfall>,
}

// Everyone who signed the card or may have shared in the gift is thanked exactly once.
spec fn thanks_everyone_once(lists: Lists, thanks: Thanks) -> Bool {
  opaque
  lists.parcels.get(thanks.at) is some(parcel)
    and (every name in parcel.card { thanks.names.has(name) })
    and has_every_sender(lists, thanks.at, thanks.names)
    and every name in thanks.names { thanks.names.count(each => each == name) == 1 }
}

// Ruling out a name that's not on the card leaves fewer parcels explained than in `found`. The
// thanks are marked as deduced just if there's such a name.
spec fn guesses_nobody(lists: Lists, found: [Int?], thanks: Thanks) -> Bool {
  opaque
  lists.parcels.get(thanks.at) is some(parcel)
    and (every name in thanks.names {
      parcel.card.has(name) or is_needed(lists, thanks.at, name, cover.pair_count(found))
    })
    and thanks.is_deduced == any name in thanks.names { not parcel.card.has(name) }
}

// The best explanations disagree on its senders, or it has no card and none of them has a sender.
spec fn cannot_be_settled(lists: Lists, found: [Int?], at: Int) -> Bool {
  opaque
  is_in_doubt(lists, found, at)
    or (lists.parcels.get(at) is some(parcel)
      and parcel.card.is_empty()
      and has_every_sender(lists, at, []))
}

// Returns none if the parcel's senders aren't known.
fn thanks_for(lists: Lists, findings: Findings, at: Int) -> Thanks? {
  proved require findings.verdicts.get(at) is some(verdict)
    and is_justified(lists, findings.explanation, at, verdict)
  claim if result is some(thanks) { thanks.at == at and thanks_everyone_once(lists, thanks) }
  claim if result is some(thanks) { guesses_nobody(lists, findings.explanation, thanks) }
  claim if result is none { cannot_be_settled(lists, findings.explanation, at) }

  verdict = findings.verdicts[at]
  names = try deduction.thanks(lists.parcels[at], lists.promises, verdict)
  Thanks { at, names, is_deduced: verdict is :deduced(_) }
}

pub spec fn has_no_repeats(thanked: [Thanks]) -> Bool {
  every position, thanks in thanked {
    (every earlier in 0..position { thanked[earlier].at < thanks.at })
      and every name in thanks.names { thanks.names.count(each => each == name) == 1 }
  }
}

pub fn Outline.new(lists: Lists, patience: Patience) -> Outline {
  claim is_best(lists, result.findings.explanation)
  claim deduction.hides_nothing(lists, result.findings.leeway)
  claim has_no_repeats(result.thanked)

  // Each parcel is under one heading, once.
  claim every at in 0..lists.parcels.size {
    result.thanked.count(thanks => thanks.at == at) + result.unsettled.count(each => each == at)
      == 1
  }

  claim every thanks in result.thanked { thanks_everyone_once(lists, thanks) }
  claim every thanks in result.thanked {
    guesses_nobody(lists, result.findings.explanation, thanks)
  }

  claim every at in result.unsettled { cannot_be_settled(lists, result.findings.explanation, at) }

  // The choices beside a parcel come from these, so none was mailed after it arrived.
  claim every at, possible in result.findings.leeway.possible {
    every index in possible {
      not is_mailed_too_late(lists.promises[index], lists.parcels[at])
    }
  }

  // A gift that any best explanation lacks is listed, and if it's overdue it may be lost.
  claim every pairs: List<Int?> {
    every index, promise in lists.promises {
      if is_best(lists, pairs) and not pairs.has(index) {
        has_promise(result.lost, index)
          or (has_promise(result.on_the_way, index) and patience.may_be_in_the_mail(promise))
      }
    }
  }

  // A gift that was found to have come is under neither heading.
  claim every index, may_be_missing in result.findings.leeway.may_be_missing {
    if has_promise(result.lost, index) or has_promise(result.on_the_way, index) { may_be_missing }
  }

  // Nothing is called lost unless it's overdue, or listed together with a gift that is.
  claim every shortfall in result.lost { shortfall.has_overdue(lists.promises, patience) }

  findings = deduction.deduce(lists)
  var thanked = List<Thanks>(), unsettled = List<Int>()
  for at in 0..lists.parcels.size {
    invariant every parcel in 0..lists.parcels.size {
      thanked.count(thanks => thanks.at == parcel) + unsettled.count(each => each == parcel)
        == if parcel < at { 1 } else { 0 }
    }

    if thanks_for(lists, findings, at) is some(thanks) {
      thanked.push(thanks)
    } else {
      unsettled.push(at)
    }
  }

  shortfalls = missing.shortfalls(findings)
  lost = shortfalls.filter(each => each.may_be_lost(lists.promises, patience))
  on_the_way = shortfalls.filter(each => not each.may_be_lost(lists.promises, patience))
  Outline { findings, thanked, unsettled, lost, on_the_way }
}
