// Fits a staircase to labeled scores by isotonic regression.
import ./probabilities { Millionths, Probability, steps }
import ./samples { Sample }

// A calibration map. Each stair runs up to the next, and the first also covers all lower scores.
pub type Staircase { stairs: List<Stair> }
  claim @stairs.size > 0
  claim @stairs.sorted((a, b) => a.probability < b.probability)

data Stair { from: F64, probability: Probability }

pub fn Staircase.is_flat(self) -> Bool { @stairs.size == 1 }

pub fn Staircase.probability(self, score: F64) -> Probability {
  @stairs[@highest_stair(score, 0, @stairs.size - 1)].probability
}

fn Staircase.highest_stair(self, score: F64, low: Int, high: Int) -> Int {
  require 0 <= low <= high < @stairs.size
  decreases high - low

  claim low <= result <= high

  if low == high { return low }
  middle = (low + high + 1) / 2
  if @stairs[middle].from <= score {
    @highest_stair(score, middle, high)
  } else {
    @highest_stair(score, low, middle - 1)
  }
}

// Returns the least-squares fit to Platt's targets that never decreases, or none if there are no
// samples.
pub fn fit(samples: [Sample]) -> Staircase? uses nothing {
  claim (result is none) == samples.is_empty()

  if samples.is_empty() { return none }
  order = ascending(samples)
  stairs = rises(ranked(samples, order))
    .map(rise => Stair { from: samples[order[rise.rank]].score, probability: rise.probability })

  Staircase { stairs }
}

// Returns the samples' positions, from the lowest score to the highest.
fn ascending(samples: [Sample]) -> List<Int> {
  claim result.size == samples.size and is_permutation(result, range_list(0, samples.size))
  claim every at in result { 0 <= at < samples.size }
  claim if every sample in samples { not sample.score.is_nan() } {
    every j in 0..result.size {
      every i in 0..j { goes_before(samples, result[i], result[j]) }
    }
  }

  var order = List.filled_by(samples.size, at => at)
  order.sort_with((a, b) => samples[a].score < samples[b].score)
  order
}

spec fn goes_before(samples: [Sample], a: Int, b: Int) -> Bool {
  samples.get(a) is some(one)
    and samples.get(b) is some(other)
    and (one.score < other.score or (one.score == other.score and a < b))
}

// All that the fit knows of a sample, besides its rank. `is_tied` compares it with the one before.
data Ranked { is_positive: Bool, is_tied: Bool }

fn ranked(samples: [Sample], order: [Int]) -> List<Ranked> {
  List.filled_by(order.size, rank => Ranked {
    is_positive: samples[order[rank]].is_positive,
    is_tied: rank > 0 and samples[order[rank]].score <= samples[order[rank - 1]].score,
  })
}

// The fit reaches this probability at this rank.
data Rise { rank: Int, probability: Probability }

fn rises(samples: [Ranked]) -> List<Rise> {
  claim result.is_empty() == samples.is_empty()
  claim every rise in result { 0 <= rise.rank < samples.size }
  claim result.sorted((a, b) => a.probability < b.probability)

  all = Pool { start: 0, size: samples.size, positives: samples.count(one => one.is_positive) }
  var found = List<Rise>()
  for pool in pools_of(samples) {
    // Pools that round to the same probability make one stair.
    probability = pool.mean_target(all)
    if found.last() is some(last) and probability <= last.probability { continue }
    found.push(Rise { rank: pool.start, probability })
  }

  found
}

// Samples of neighboring ranks, which share one value.
data Pool { start: Int, size: Int, positives: Int }

// Pools neighbors until each pool has a higher share of positives than the one before. A mean
// target rises with that share, so the pools can be found in whole numbers.
fn pools_of(samples: [Ranked]) -> List<Pool> {
  claim result.is_empty() == samples.is_empty()
  claim every pool in result { 0 <= pool.start < samples.size }

  var pools = List<Pool>(), current = Pool { start: 0, size: 0, positives: 0 }
  for rank, sample in samples {
    current.size += 1
    if sample.is_positive { current.positives += 1 }

    // A tie has to be whole before its share can be compared.
    if samples.get(rank + 1) is some(next) and next.is_tied { continue }
    while pools.last() is some(last) and not current.is_above(last) {
      current = last.joined(current)
      _ = pools.pop()
    }

    pools.push(current)
    current = Pool { start: rank + 1, size: 0, positives: 0 }
  }

  pools
}

fn Pool.is_above(self, other: Pool) -> Bool {
  i128(@positives) * other.size > i128(other.positives) * @size
}

fn Pool.joined(self, next: Pool) -> Pool {
  Pool { start: @start, size: @size + next.size, positives: @positives + next.positives }
}

// The targets are (n + 1) / (n + 2) for n positives in all, and 1 / (n + 2) for n negatives. Their
// mean is kept as a fraction, since a float can't tell an exact half of a millionth.
fn Pool.mean_target(self, all: Pool) -> Probability {
  high_divisor = i128(all.positives) + 2
  low_divisor = i128(all.size - all.positives) + 2
  total = (high_divisor - 1) * low_divisor * @positives + high_divisor * (@size - @positives)
  units = total.mul_div(steps, high_divisor * low_divisor * @size, :half_up)
    else panic("a pool isn't empty")
  Millionths.units(Int(units))
}

// A higher score never gets a lower probability.
pub proof fn never_decreases(fitted: Staircase, lower: F64, higher: F64) {
  require lower <= higher

  claim fitted.probability(lower) <= fitted.probability(higher)

  search_keeps_order(fitted, lower, higher, 0, fitted.stairs.size - 1)
}

proof fn search_keeps_order(fitted: Staircase, lower: F64, higher: F64, low: Int, high: Int) {
  require lower <= higher, 0 <= low <= high < fitted.stairs.size
  decreases high - low

  claim fitted.highest_stair(lower, low, high) <= fitted.highest_stair(higher, low, high)

  if low < high {
    middle = (low + high + 1) / 2
    search_keeps_order(fitted, lower, higher, middle, high)
    search_keeps_order(fitted, lower, higher, low, middle - 1)
  }
}

// The two lists have the same labels, and their scores have the same order and the same ties.
pub spec fn are_ranked_alike(first: [Sample], second: [Sample]) -> Bool {
  first.size == second.size and every i in 0..first.size {
    first[i].is_positive == second[i].is_positive
      and not first[i].score.is_nan()
      and not second[i].score.is_nan()
      and every j in 0..first.size {
        (first[i].score <= first[j].score) == (second[i].score <= second[j].score)
      }
  }
}

// `x` has the same place among the first list's scores as `y` has among the second's.
pub spec fn are_placed_alike(first: [Sample], x: F64, second: [Sample], y: F64) -> Bool {
  first.size == second.size
    and every i in 0..first.size { (first[i].score <= x) == (second[i].score <= y) }
}

// A probability depends only on the order of the scores.
pub proof fn only_order_matters(first: [Sample], x: F64, second: [Sample], y: F64) {
  require are_ranked_alike(first, second), are_placed_alike(first, x, second, y)

  claim if fit(first) returns some(one) and fit(second) returns some(other) {
    one.probability(x) == other.probability(y)
  }

  if fit(first) returns some(one) and fit(second) returns some(other) {
    // Both lists sort the same way, so `rises` is given the same input.
    sorts_alike(first, second)
    spec order = ascending(first)
    prove ascending(second) == order
    prove ranked(second, order) == ranked(first, order)

    // So the stairs start at the same samples, and each score is on the same stair.
    searches_alike(one, x, other, y, 0, one.stairs.size - 1)
  }
}

proof fn sorts_alike(first: [Sample], second: [Sample]) {
  require are_ranked_alike(first, second)

  claim if ascending(first) returns one and ascending(second) returns other { one == other }

  if ascending(first) returns one and ascending(second) returns other {
    prove one.sorted((a, b) => goes_before(first, a, b))
    prove every i in 1..other.size { goes_before(first, other[i - 1], other[i]) }
  }
}

proof fn searches_alike(one: Staircase, x: F64, other: Staircase, y: F64, low: Int, high: Int) {
  require one.stairs.size == other.stairs.size, 0 <= low <= high < one.stairs.size
  require every i in 0..one.stairs.size { (one.stairs[i].from <= x) == (other.stairs[i].from <= y) }
  decreases high - low

  claim one.highest_stair(x, low, high) == other.highest_stair(y, low, high)

  if low < high {
    middle = (low + high + 1) / 2
    searches_alike(one, x, other, y, middle, high)
    searches_alike(one, x, other, y, low, middle - 1)
  }
}
