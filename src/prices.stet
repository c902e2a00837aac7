// Evidence that a Leeway hides nothing, with a proof that the evidence is enough.
//
// Say that a pair is worth some amount, and more if its parcel goes first. Put a price on each
// parcel and promise, so that no pair is worth more than its two prices. A matching that's worth as
// much as all the prices together can then waste nothing: each of its pairs is worth exactly its
// prices, and whatever it leaves out is free. So it can only do what the prices allow.
import ./cover { is_matching, pair_count, uses_no_promise_twice }
import ./matching { Leeway, Puzzle }

data Prices { pair: Int, bonus: Int, parcels: List<Int>, promises: List<Int> }

pub spec fn first_count(goes_first: [Bool], pairs: [Int?]) -> Int {
  range_list(0, pairs.size).count(at => pairs[at] is not none and goes_first.get(at) == true)
}

// It has more pairs, or as many and more of the parcels that go first.
pub spec fn is_better(goes_first: [Bool], pairs: [Int?], other: [Int?]) -> Bool {
  pair_count(pairs) > pair_count(other)
    or (pair_count(pairs) == pair_count(other)
      and first_count(goes_first, pairs) > first_count(goes_first, other))
}

// The leeway has each of the matching's pairs, and each parcel and promise that it leaves out.
pub spec fn is_within(leeway: Leeway, pairs: [Int?]) -> Bool {
  leeway.possible.size == pairs.size
    and leeway.may_be_unexplained.size == pairs.size
    and (every at, pair in pairs {
      if pair is some(promise) {
        leeway.possible[at].has(promise)
      } else {
        leeway.may_be_unexplained[at]
      }
    })
    and every promise, may_be_missing in leeway.may_be_missing {
      may_be_missing or pairs.has(promise)
    }
}

// `worths` has what a pair is worth for each parcel.
spec fn worth(worths: [Int], pairs: [Int?]) -> Int {
  if pairs.size == 0 { return 0 }
  last = pairs.size - 1
  worth(worths, pairs[..last]) + if pairs[last] is none { 0 } else { worths.get(last) else 0 }
}

spec fn is_paid_for(worths: [Int], parcels: [Int], promises: [Int], pairs: [Int?]) -> Bool {
  parcels.size == pairs.size
    and worths.size >= pairs.size
    and (every price in parcels { price >= 0 })
    and (every price in promises { price >= 0 })
    and every at, pair in pairs {
      if pair is some(promise) {
        0 <= promise < promises.size and worths[at] <= parcels[at] + promises[promise]
      }
    }
}

spec fn wastes_nothing(worths: [Int], parcels: [Int], promises: [Int], pairs: [Int?]) -> Bool {
  (every at, pair in pairs {
    if pair is some(promise) {
      worths.get(at) == (parcels.get(at) else 0) + (promises.get(promise) else 0)
    } else {
      parcels.get(at) == 0
    }
  }) and every promise, price in promises { price == 0 or pairs.has(promise) }
}

// Takes away the last parcel together with the price of its promise.
proof fn no_more_worth_than_prices(worths: [Int], parcels: [Int], promises: [Int], pairs: [Int?]) {
  require is_paid_for(worths, parcels, promises, pairs), uses_no_promise_twice(pairs)
  decreases pairs.size
  claim worth(worths, pairs) <= parcels.sum() + promises.sum()
  claim if worth(worths, pairs) == parcels.sum() + promises.sum() {
    wastes_nothing(worths, parcels, promises, pairs)
  }

  if pairs.size > 0 {
    last = pairs.size - 1
    if pairs[last] is some(promise) {
      no_more_worth_than_prices(
        worths,
        parcels[..last],
        promises.with_item_at(promise, 0),
        pairs[..last],
      )
    } else {
      no_more_worth_than_prices(worths, parcels[..last], promises, pairs[..last])
    }
  }
}

proof fn worth_by_counts(worths: [Int], goes_first: [Bool], pair: Int, bonus: Int, pairs: [Int?]) {
  require worths.size == goes_first.size, pairs.size <= worths.size
  require every at, is_first in goes_first {
    worths[at] == if is_first { pair + bonus } else { pair }
  }

  decreases pairs.size
  claim worth(worths, pairs) == pair * pair_count(pairs) + bonus * first_count(goes_first, pairs)

  if pairs.size > 0 {
    worth_by_counts(worths, goes_first, pair, bonus, pairs[..pairs.size - 1])
  }
}

// A promise costs more the further its holder is from the unused ones, so that just the swaps
// within a ring are fair.
fn prices_for(puzzle: Puzzle, hint: [Int?]) -> Prices {
  rings = puzzle.rings(puzzle.best_matching(hint))
  Prices {
    pair: rings.of_unused - rings.of_second_bench,
    bonus: rings.of_second_bench - rings.of_first_bench,
    parcels: List.filled_by(puzzle.options.size, at => {
      rings.of_parcel[at] - rings.of_bench(puzzle.goes_first[at])
    }),
    promises: rings.of_holder.map(ring => rings.of_unused - ring),
  }
}

fn worth_of(worths: [Int], pairs: [Int?]) -> Int {
  claim result == worth(worths, pairs)

  var total = 0
  for at, pair in pairs {
    if pair is not none { total += worths[at] }
  }

  total
}

// No option is worth more than its prices, and the leeway has whatever wastes nothing.
spec fn Prices.agree_with(self, worths: [Int], options: [List<Int>], leeway: Leeway) -> Bool {
  [worths.size, @parcels.size, leeway.possible.size, leeway.may_be_unexplained.size].all(
    size => size == options.size
  )
    and @promises.size == leeway.may_be_missing.size
    and (every index, price in @promises {
      price > 0 or (price == 0 and leeway.may_be_missing[index])
    })
    and (every at, price in @parcels {
      price > 0 or (price == 0 and leeway.may_be_unexplained[at])
    })
    and every at, promises in options {
      every promise in promises {
        0 <= promise < @promises.size
          and worths[at] <= @parcels[at] + @promises[promise]
          and if worths[at] == @parcels[at] + @promises[promise] {
            leeway.possible[at].has(promise)
          }
      }
    }
}

// Whatever is free may be left out.
fn marks_the_free(prices: [Int], may_be_left_out: [Bool]) -> Bool {
  claim if result {
    prices.size == may_be_left_out.size
      and every at, price in prices { price > 0 or (price == 0 and may_be_left_out[at]) }
  }

  prices.all(price => price >= 0) and may_be_left_out == prices.map(price => price == 0)
}

fn Prices.allow_just(self, worths: [Int], options: [List<Int>], leeway: Leeway) -> Bool {
  claim if result { @agree_with(worths, options, leeway) }

  if worths.size != options.size
      or @parcels.size != options.size
      or leeway.possible.size != options.size {
    return false
  }

  for at, promises in options {
    fair_price = worths[at] - @parcels[at]
    if not promises.all(promise => @promises.get(promise) is some(price) and price >= fair_price) {
      return false
    }

    if leeway.possible[at] != promises.filter(promise => @promises[promise] == fair_price) {
      return false
    }
  }

  marks_the_free(@parcels, leeway.may_be_unexplained)
    and marks_the_free(@promises, leeway.may_be_missing)
}

// No matching is better than `found`, and every one that's as good is within the leeway.
pub spec fn is_complete(puzzle: Puzzle, found: [Int?], leeway: Leeway) -> Bool {
  leeway.may_be_missing.size == puzzle.promise_count and every other: List<Int?> {
    if is_matching(puzzle.options, other) {
      not is_better(puzzle.goes_first, other, found)
        and (is_better(puzzle.goes_first, found, other) or is_within(leeway, other))
    }
  }
}

fn Prices.show_complete(self, puzzle: Puzzle, found: [Int?], leeway: Leeway) -> Bool {
  claim if result {
    every other: List<Int?> {
      if is_matching(puzzle.options, other) and pair_count(other) == pair_count(found) {
        first_count(puzzle.goes_first, other) < first_count(puzzle.goes_first, found)
          or (first_count(puzzle.goes_first, other) == first_count(puzzle.goes_first, found)
            and is_within(leeway, other))
      }
    }
  }

  worths = puzzle.goes_first.map(is_first => if is_first { @pair + @bonus } else { @pair })
  if @bonus <= 0 or found.size != worths.size or not @allow_just(worths, puzzle.options, leeway) {
    return false
  }

  if worth_of(worths, found) != @parcels.sum() + @promises.sum() { return false }

  proof worth_by_counts(worths, puzzle.goes_first, @pair, @bonus, found)
  prove every other: List<Int?> {
    if is_matching(puzzle.options, other) and pair_count(other) == pair_count(found) {
      first_count(puzzle.goes_first, other) < first_count(puzzle.goes_first, found)
        or (first_count(puzzle.goes_first, other) == first_count(puzzle.goes_first, found)
          and is_within(leeway, other))
    }
  } by {
    worth_by_counts(worths, puzzle.goes_first, @pair, @bonus, other)
    no_more_worth_than_prices(worths, @parcels, @promises, other)
    prove first_count(puzzle.goes_first, other) <= first_count(puzzle.goes_first, found)
  }

  true
}

// A true answer is proved right, whatever mistakes the search makes.
pub fn confirms_leeway(puzzle: Puzzle, found: [Int?], leeway: Leeway) -> Bool {
  claim if result { is_complete(puzzle, found, leeway) }

  leeway.may_be_missing.size == puzzle.promise_count
    and cover.always_has_fewer_than(puzzle, matching.pair_count(found) + 1, found)
    and prices_for(puzzle, found).show_complete(puzzle, found, leeway)
}
