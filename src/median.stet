// A role's median: what its ads fix for certain, and the estimate between those limits.
import ./estimate { Estimate }
import ./pay { Pay, Range, max_pay }

// The median is within `at_least` and `at_most` whatever each job really pays. It's undetermined if
// there's no `estimate`.
pub data Median { estimate: Pay?, at_least: Pay?, at_most: Pay? }

pub fn median_of(estimate: Estimate) -> Median {
  spec ranges = estimate.ranges

  // A limit is missing, and the median undetermined, when half of the ads are open on that side.
  claim (result.at_most is none) == (2 * ranges.count(range => range.high is none) >= ranges.size)
  claim (result.at_least is none) == (2 * ranges.count(range => range.low is none) >= ranges.size)

  // Each limit is one that more than half of the ads state, and an estimate is within both.
  claim if result.at_least is some(figure) {
    2 * ranges.count(range => range.low is some(low) and low >= figure) > ranges.size
  }

  claim if result.at_most is some(figure) {
    2 * ranges.count(range => range.high is some(high) and high <= figure) > ranges.size
  }

  claim if result.estimate is some(figure) {
    result.at_least is some(low) and result.at_most is some(high) and low <= figure <= high
  }

  at_least = majority_floor(estimate.ranges)
  at_most = majority_ceiling(estimate.ranges)
  (some(low), some(high)) = (at_least, at_most)
    else return Median { estimate: none, at_least, at_most }

  Median { estimate: halfway_point(estimate, low, high), at_least, at_most }
}

// Returns the figure that a role is ordered by. A median with no limits at all comes below any.
pub fn Median.rank(self) -> Int {
  claim if @estimate is some(figure) { result == figure }

  if @estimate is some(figure) { return figure }
  if @at_least is some(low) and @at_most is some(high) { return (low + high) / 2 }
  @at_least else @at_most else 0
}

// Returns the highest pay that more than half of the ads promise.
fn majority_floor(ranges: [Range]) -> Pay? {
  claim (result is none) == (2 * ranges.count(range => range.low is none) >= ranges.size)

  if not most_pay_at_least(ranges, 1) { return none }
  first_where(1, max_pay, figure => not most_pay_at_least(ranges, figure + 1))
}

// Returns the lowest pay that more than half of the ads can't exceed.
fn majority_ceiling(ranges: [Range]) -> Pay? {
  claim (result is none) == (2 * ranges.count(range => range.high is none) >= ranges.size)

  if not most_pay_at_most(ranges, max_pay) { return none }
  first_where(1, max_pay, figure => most_pay_at_most(ranges, figure))
}

fn most_pay_at_least(ranges: [Range], figure: Int) -> Bool {
  2 * ranges.count(range => range.low is some(low) and low >= figure) > ranges.size
}

fn most_pay_at_most(ranges: [Range], figure: Int) -> Bool {
  2 * ranges.count(range => range.high is some(high) and high <= figure) > ranges.size
}

// Returns none if the weight splits evenly across a gap of more than 1%, since any pay in the gap
// is as good a median as any other.
fn halfway_point(estimate: Estimate, low: Pay, high: Pay) -> Pay? {
  half = estimate.total_weight() / 2
  reaches_half = first_where(low, high, figure => estimate.weight_below(figure + 1).least >= half)
  passes_half =
    first_where(reaches_half, high, figure => { estimate.weight_below(figure + 1).least > half })

  if passes_half - reaches_half > reaches_half / 100 { return none }
  (reaches_half + passes_half) / 2
}

// Finds where a test turns from false to true, by halving. Returns `to` if it's false until then.
fn first_where(from: Pay, to: Pay, holds: fn(Pay) -> Bool) -> Pay {
  require from <= to
  claim from <= result <= to
  claim result == from or not holds(result - 1)
  claim result == to or holds(result)

  var low = from, high = to
  while low < high {
    middle = (low + high) / 2
    if holds(middle) { high = middle } else { low = middle + 1 }
  }

  low
}
