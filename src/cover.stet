// Evidence that no matching is larger than some size, with a proof that the evidence is enough.
//
// A cover is some parcels and some promises, such that every option involves one of them. Each of
// them is in at most one pair, so no matching has more pairs than the cover has members. By König's
// theorem, there's always a cover that's as small as the largest matching.
import graph { Graph }
import ./matching { Puzzle }

data Cover { parcels: List<Bool>, promises: List<Bool> }

pub spec fn pair_count(pairs: [Int?]) -> Int { pairs.count(promise => promise is not none) }

pub spec fn uses_no_promise_twice(pairs: [Int?]) -> Bool {
  every a in 0..pairs.size {
    every b in 0..a { pairs[a] is none or pairs[a] != pairs[b] }
  }
}

pub spec fn is_matching(options: [List<Int>], pairs: [Int?]) -> Bool {
  pairs.size == options.size and uses_no_promise_twice(pairs) and every at in 0..pairs.size {
    if pairs[at] is some(promise) { options[at].has(promise) }
  }
}

pub fn confirms_matching(options: [List<Int>], pairs: [Int?]) -> Bool {
  claim if result { is_matching(options, pairs) }

  if pairs.size != options.size { return false }
  var used = Set<Int>()
  for at, pair in pairs {
    invariant every earlier in pairs[..at] {
      if earlier is some(promise) { used.has(promise) }
    }

    promise = pair else continue
    if not options[at].has(promise) or not used.add(promise) { return false }
  }

  true
}

spec fn member_count(flags: [Bool]) -> Int { flags.count(is_member => is_member) }

spec fn touches_every_pair(parcels: [Bool], promises: [Bool], pairs: [Int?]) -> Bool {
  pairs.size == parcels.size and every at in 0..pairs.size {
    if pairs[at] is some(promise) {
      parcels[at] or (0 <= promise < promises.size and promises[promise])
    }
  }
}

// Takes away the last pair together with the member that touches it.
proof fn no_more_pairs_than_members(parcels: [Bool], promises: [Bool], pairs: [Int?]) {
  require touches_every_pair(parcels, promises, pairs), uses_no_promise_twice(pairs)
  decreases pairs.size
  claim pair_count(pairs) <= member_count(parcels) + member_count(promises)

  if pairs.size > 0 {
    last = pairs.size - 1
    if pairs[last] is some(promise) and not parcels[last] {
      no_more_pairs_than_members(
        parcels[..last],
        promises.with_item_at(promise, false),
        pairs[..last],
      )
    } else {
      no_more_pairs_than_members(parcels[..last], promises, pairs[..last])
    }
  }
}

// Follows every chain of swaps that an unpaired parcel could start. The cover is the promises that
// those reach, and the parcels that they don't.
fn smallest_cover(puzzle: Puzzle, hint: [Int?]) -> Cover {
  best = puzzle.best_matching(hint)
  takes_from = Graph.of(puzzle.options, (edit edges, promises) => {
    for promise in promises {
      if best.parcel_of[promise] is some(holder) { edges.add(holder) }
    }
  })

  is_reached = takes_from.descendants(best.promise_of.map(promise => promise is none))

  Cover {
    parcels: is_reached.map(reached => not reached),
    promises: best.parcel_of.map(holder => holder is some(parcel) and is_reached[parcel]),
  }
}

fn Cover.shows_fewer_than(self, options: [List<Int>], size: Int) -> Bool {
  claim if result {
    every pairs: List<Int?> {
      if is_matching(options, pairs) { pair_count(pairs) < size }
    }
  }

  if @parcels.size != options.size { return false }
  for at, promises in options {
    if not @parcels[at] and not promises.all(promise => @promises.get(promise) == true) {
      return false
    }
  }

  prove every pairs: List<Int?> {
    if is_matching(options, pairs) {
      pair_count(pairs) <= member_count(@parcels) + member_count(@promises)
    }
  } by {
    if is_matching(options, pairs) { no_more_pairs_than_members(@parcels, @promises, pairs) }
  }

  @parcels.count(is_member => is_member) + @promises.count(is_member => is_member) < size
}

// Returns whether every matching of the puzzle has fewer than `size` pairs. A true answer is proved
// right, whatever mistakes the search makes. `hint` is as for `best_matching`.
pub fn always_has_fewer_than(puzzle: Puzzle, size: Int, hint: [Int?]) -> Bool {
  claim if result {
    every pairs: List<Int?> {
      if is_matching(puzzle.options, pairs) { pair_count(pairs) < size }
    }
  }

  smallest_cover(puzzle, hint).shows_fewer_than(puzzle.options, size)
}
