// Pairs as many parcels with promises as possible, and finds what all such matchings have in
// common. Parcels and promises are only positions here.
import graph { Graph }

pub data Puzzle {
  options: List<List<Int>>,  // For each parcel, the promises that it fits.
  goes_first: List<Bool>,    // For each parcel, whether it wins a promise that others also fit.
  promise_count: Size,
}

pub type Matching { pub readonly promise_of: List<Int?>, pub readonly parcel_of: List<Int?> }

// What varies among the best matchings of a puzzle.
pub data Leeway {
  possible: List<List<Int>>,       // For each parcel, the promises that it has in any of them.
  may_be_unexplained: List<Bool>,  // For each parcel.
  may_be_missing: List<Bool>,      // For each promise.
}

pub fn pair_count(promise_of: [Int?]) -> Int { promise_of.count(promise => promise is not none) }

pub fn positions_of(flags: [Bool], wanted: Bool) -> List<Int> {
  var positions = List<Int>()
  for at, flag in flags {
    if flag == wanted { positions.push(at) }
  }

  positions
}

fn Matching.pair(edit self, parcel: Int, promise: Int) {
  @promise_of[parcel] = promise
  @parcel_of[promise] = parcel
}

// Looks for a chain of swaps that frees a promise for the parcel `start`, and makes them.
// `wanted_by` marks the promises that have been tried. A failed search leaves its marks for the
// next one, since those promises stay out of reach until the matching changes.
fn Matching.make_room(edit self, options: [List<Int>], start: Int, edit wanted_by: List<Int?>) {
  var queue: List<Int> = [start], next = 0
  while next < queue.size {
    parcel = queue[next]
    next += 1
    for promise in options[parcel] {
      if wanted_by[promise] is not none { continue }
      wanted_by[promise] = parcel
      if @parcel_of[promise] is some(holder) {
        queue.push(holder)
      } else {
        @swap_back_from(promise, wanted_by)
        wanted_by = List.filled(wanted_by.size, none)
        return
      }
    }
  }
}

fn Matching.swap_back_from(edit self, free_promise: Int, wanted_by: [Int?]) {
  var freed: Int? = free_promise
  while freed is some(promise) {
    parcel = wanted_by[promise] else panic("the search reached this promise")
    freed = @promise_of[parcel]
    @pair(parcel, promise)
  }
}

// Returns a best matching: it has as many pairs as possible, and as many of the parcels that go
// first. `hint` can be the `promise_of` of a similar puzzle's matching, which saves time.
pub fn Puzzle.best_matching(self, hint: [Int?] = []) -> Matching {
  var matching = Matching {
    promise_of: List.filled(@options.size, none),
    parcel_of: List.filled(@promise_count, none),
  }

  // Swaps never leave a paired parcel without a promise, so the first round keeps all that it won.
  for is_first_round in [true, false] {
    round = positions_of(@goes_first, is_first_round)
    for parcel in round {
      some(some(promise)) = hint.get(parcel) else continue
      if @options[parcel].has(promise) and matching.parcel_of[promise] is none {
        matching.pair(parcel, promise)
      }
    }

    var wanted_by: List<Int?> = List.filled(@promise_count, none)
    for parcel in round {
      if matching.promise_of[parcel] is none {
        matching.make_room(@options, parcel, edit wanted_by)
      }
    }
  }

  matching
}

// Any two best matchings differ by rings of swaps, in which each parcel takes the promise of the
// next. So a swap is possible just when it's on a cycle of the graph of who could take from whom.
// Three more nodes close the chains that have ends. One holds the unused promises, and accepts any
// parcel's in exchange. The other two, one for each round, let a parcel give up its promise so that
// an unpaired parcel of the same round gets one.
//
// Nodes that are on a cycle together have the same number here, and no edge leads to a higher one.
pub data Rings {
  of_parcel: List<Int>,
  of_holder: List<Int>,  // For each promise.
  of_unused: Int,
  of_first_bench: Int,
  of_second_bench: Int,
}

pub fn Puzzle.rings(self, best: Matching) -> Rings {
  count = @options.size
  (unused, first_bench, second_bench) = (count, count + 1, count + 2)
  holder_of = best.parcel_of.map(holder => holder else unused)
  bench_of = @goes_first.map(is_first => if is_first { first_bench } else { second_bench })

  swaps = Graph.filled_by(count + 3, (edit edges, node) => {
    if node < count {
      for promise in @options[node] { edges.add(holder_of[promise]) }
      edges.add(bench_of[node])
    } else {
      for parcel, promise in best.promise_of {
        if node == if promise is none { bench_of[parcel] } else { unused } { edges.add(parcel) }
      }

      // These only put the three in order. A cycle through one would make a better matching.
      if node == unused { edges.add(second_bench) }
      if node == second_bench { edges.add(first_bench) }
    }
  })

  ring_of = swaps.strongly_connected_components().labels.map(label => Int(label))
  Rings {
    of_parcel: ring_of[..count],
    of_holder: holder_of.map(holder => ring_of[holder]),
    of_unused: ring_of[unused],
    of_first_bench: ring_of[first_bench],
    of_second_bench: ring_of[second_bench],
  }
}

pub fn Rings.of_bench(self, goes_first: Bool) -> Int {
  if goes_first { @of_first_bench } else { @of_second_bench }
}

pub fn Puzzle.leeway(self, best: Matching) -> Leeway {
  claim result.possible.size == @options.size
  claim every parcel, possible in result.possible {
    every promise in possible { @options[parcel].has(promise) }
  }

  rings = @rings(best)
  Leeway {
    possible: List.filled_by(@options.size, parcel => {
      @options[parcel].filter(promise => rings.of_holder[promise] == rings.of_parcel[parcel])
    }),
    may_be_unexplained: List.filled_by(@options.size, parcel => {
      rings.of_parcel[parcel] == rings.of_bench(@goes_first[parcel])
    }),
    may_be_missing: rings.of_holder.map(ring => ring == rings.of_unused),
  }
}
