// A role's quartiles: what its ads fix for certain, and the estimate between those limits.
import ./estimate { Estimate, weight_below_rises, weight_follows_ads, weight_is_definite }
import ./median { Median, median_of }
import ./pay { Pay, Range, max_pay }
import ./search { first_where }
import ./sharing { ad_weight }

// A quartile is within `at_least` and `at_most` whatever each job really pays. If it lacks either,
// it's undetermined, and has no `estimate`.
pub data Quartile { estimate: Pay?, at_least: Pay?, at_most: Pay? }

pub data Quartiles { lower: Quartile, upper: Quartile }

type Quarters = Int where 1 <= it <= 3

// Wherever the tails' weight lies, this many quarters of the weight are at the figure or below it,
// and fewer are below it.
spec fn cuts(estimate: Estimate, quarters: Int, figure: Pay) -> Bool {
  4 * estimate.possibly_below(figure)
    < quarters * ad_weight * estimate.ranges.size
    <= 4 * estimate.surely_below(figure + 1)
}

pub fn quartiles_of(estimate: Estimate) -> Quartiles {
  claim if result.lower.estimate is some(figure) { cuts(estimate, 1, figure) }
  claim if result.upper.estimate is some(figure) { cuts(estimate, 3, figure) }

  // A quartile is undetermined exactly when the ads leave it open on either side.
  spec ad_count = estimate.ranges.size
  spec no_floor = estimate.ranges.count(range => range.low is none)
  spec no_ceiling = estimate.ranges.count(range => range.high is none)
  claim (result.lower.estimate is none)
    == (4 * no_floor >= ad_count or 4 * no_ceiling > 3 * ad_count)
  claim (result.upper.estimate is none)
    == (4 * no_ceiling > ad_count or 4 * no_floor >= 3 * ad_count)

  Quartiles { lower: quartile_at(estimate, 1), upper: quartile_at(estimate, 3) }
}

fn quartile_at(estimate: Estimate, quarters: Quarters) -> Quartile {
  spec ranges = estimate.ranges
  claim if result.estimate is some(figure) { cuts(estimate, quarters, figure) }

  // The limits are this quartile of the floors and of the ceilings, unless open ads leave none.
  spec needed = quarters * ranges.size
  claim match result.at_least {
    some(figure) => 4 * ranges.count(range => (range.low else 0) < figure)
      < needed
      <= 4 * ranges.count(range => (range.low else 0) <= figure)
    none => 4 * ranges.count(range => range.low is none) >= needed
  }

  claim match result.at_most {
    some(figure) => 4 * ranges.count(range => range.high is some(high) and high < figure)
      < needed
      <= 4 * ranges.count(range => range.high is some(high) and high <= figure)
    none => 4 * ranges.count(range => range.high is not none) < needed
  }

  // An estimate has both limits and is within them, and none is withheld if the ads give both.
  claim if result.estimate is some(figure) {
    result.at_least is some(low) and result.at_most is some(high) and low <= figure <= high
  }

  claim if result.at_least is not none and result.at_most is not none {
    result.estimate is not none
  }

  // No figure is made up above every ceiling that the ads state.
  claim if result.estimate is some(figure) {
    any range in ranges { (range.high else 0) >= figure }
  }

  at_least = floor_at(estimate.ranges, quarters)
  at_most = ceiling_at(estimate.ranges, quarters)
  (some(low), some(high)) = (at_least, at_most)
    else return Quartile { estimate: none, at_least, at_most }

  proof weight_follows_ads(estimate, low)
  proof weight_follows_ads(estimate, high + 1)
  prove any range in ranges { range.low is some(floor) and floor <= low }
  prove any range in ranges { range.high is some(ceiling) and ceiling >= high }
  Quartile { estimate: pay_reaching(estimate, quarters, low, high), at_least, at_most }
}

// Returns the lowest pay with this many quarters of the weight at or below it.
fn pay_reaching(estimate: Estimate, quarters: Quarters, low: Pay, high: Pay) -> Pay {
  spec needed = quarters * ad_weight * estimate.ranges.size
  proved require 4 * estimate.possibly_below(low) < needed <= 4 * estimate.surely_below(high + 1)
  proved require any range in estimate.ranges { range.low is some(floor) and floor <= low }
  proved require any range in estimate.ranges { range.high is some(ceiling) and ceiling >= high }
  claim low <= result <= high and cuts(estimate, quarters, result)

  weight = estimate.total_weight() / 4 * quarters
  figure = first_where(low, high, salary => estimate.weight_below(salary + 1).least >= weight)
  proof weight_is_definite(estimate, figure)
  figure
}

// Returns the quartile if every job pays the least that its ad allows.
fn floor_at(ranges: [Range], quarters: Quarters) -> Pay? {
  if may_reach(ranges, quarters, 0) { return none }
  first_where(1, max_pay, figure => may_reach(ranges, quarters, figure))
}

// Returns the quartile if every job pays the most that its ad allows.
fn ceiling_at(ranges: [Range], quarters: Quarters) -> Pay? {
  if not must_reach(ranges, quarters, max_pay) { return none }
  first_where(1, max_pay, figure => must_reach(ranges, quarters, figure))
}

// Whether this many quarters of the jobs may pay `figure` or less.
fn may_reach(ranges: [Range], quarters: Quarters, figure: Int) -> Bool {
  4 * ranges.count(range => (range.low else 0) <= figure) >= quarters * ranges.size
}

// Whether this many quarters of the jobs surely pay `figure` or less.
fn must_reach(ranges: [Range], quarters: Quarters, figure: Int) -> Bool {
  4 * ranges.count(range => range.high is some(high) and high <= figure) >= quarters * ranges.size
}

// The lower quartile is never above the upper, and an estimated median is never outside them.
pub proof fn are_in_order(estimate: Estimate, found: Quartiles, median: Median) {
  require found == quartiles_of(estimate), median == median_of(estimate)

  spec lower = found.lower.estimate
  spec upper = found.upper.estimate
  spec middle = median.estimate
  claim if lower is some(low) and upper is some(high) { low <= high }
  claim if lower is some(low) and middle is some(figure) { low <= figure }
  claim if middle is some(figure) and upper is some(high) { figure <= high }

  if lower is some(low) and upper is some(high) { more_weight_is_higher(estimate, low, high) }
  if lower is some(low) and middle is some(figure) { more_weight_is_higher(estimate, low, figure) }
  if middle is some(figure) and upper is some(high) {
    more_weight_is_higher(estimate, figure, high)
  }
}

proof fn more_weight_is_higher(estimate: Estimate, first: Pay, second: Pay) {
  claim if estimate.possibly_below(first) < estimate.surely_below(second + 1) { first <= second }

  if second < first { weight_below_rises(estimate, second + 1, first) }
}
