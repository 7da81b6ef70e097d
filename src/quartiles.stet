// A role's quartiles: what its ads fix for certain, and the estimate between those limits.
import ./estimate {
  Estimate, no_ceiling_is_invented, weight_below_rises, weight_follows_ads, weight_is_definite,
}
import ./median { Median, median_of }
import ./pay { Pay, Range, max_pay }
import ./search { first_where }
import ./sharing { ad_weight }

// A quartile is within `at_least` and `at_most` whatever each job really pays. It's undetermined if
// there's no `estimate`. Unlike a median, it can have an estimate and lack a limit.
pub data Quartile { estimate: Pay?, at_least: Pay?, at_most: Pay? }

pub data Quartiles { lower: Quartile, upper: Quartile }

type Quarters = Int where 1 <= it <= 3

// Wherever the tails' weight lies, this many quarters of the weight are at the figure or below it,
// and fewer are below it.
spec fn cuts(estimate: Estimate, quarters: Int, figure: Pay) -> Bool {
  4 * estimate.possibly_below(figure)
    < quarters * ad_weight * estimate.ranges.size
    <= 4 * estimate.surely_below(figure + 1)
}

// There's an answer exactly when some figure cuts the weight there, and it's that figure.
spec fn is_cut(estimate: Estimate, quarters: Int, answer: Pay?) -> Bool {
  match answer {
    some(figure) => cuts(estimate, quarters, figure)
    none => every figure: Pay { not cuts(estimate, quarters, figure) }
  }
}

pub fn quartiles_of(estimate: Estimate) -> Quartiles {
  claim is_cut(estimate, 1, result.lower.estimate) and is_cut(estimate, 3, result.upper.estimate)

  // A quartile is undetermined exactly when the ads leave it open on either side.
  spec ad_count = estimate.ranges.size
  spec no_floor = estimate.ranges.count(range => range.low is none)
  spec no_ceiling = estimate.ranges.count(range => range.high is none)
  claim (result.lower.estimate is none)
    == (4 * no_floor >= ad_count or 4 * no_ceiling > 3 * ad_count)
  claim (result.upper.estimate is none)
    == (4 * no_ceiling > ad_count or 4 * no_floor >= 3 * ad_count)

  Quartiles { lower: quartile_at(estimate, 1), upper: quartile_at(estimate, 3) }
}

fn quartile_at(estimate: Estimate, quarters: Quarters) -> Quartile {
  spec ranges = estimate.ranges
  claim is_cut(estimate, quarters, result.estimate)

  // The limits are this quartile of the floors and of the ceilings, unless open ads leave none.
  spec needed = quarters * ranges.size
  claim match result.at_least {
    some(figure) => 4 * ranges.count(range => (range.low else 0) < figure)
      < needed
      <= 4 * ranges.count(range => (range.low else 0) <= figure)
    none => 4 * ranges.count(range => range.low is none) >= needed
  }

  claim match result.at_most {
    some(figure) => 4 * ranges.count(range => range.high is some(high) and high < figure)
      < needed
      <= 4 * ranges.count(range => range.high is some(high) and high <= figure)
    none => 4 * ranges.count(range => range.high is not none) < needed
  }

  // An estimate has both limits and is within them, and none is withheld if the ads give both.
  claim if result.estimate is some(figure) {
    result.at_least is some(low) and result.at_most is some(high) and low <= figure <= high
  }

  claim if result.at_least is not none and result.at_most is not none {
    result.estimate is not none
  }

  // No figure is made up above every ceiling that the ads state.
  claim if result.estimate is some(figure) {
    any range in ranges { (range.high else 0) >= figure }
  }

  reached = pay_reaching(estimate, quarters)
  at_least = floor_at(estimate.ranges, quarters)
  at_most = ceiling_at(estimate.ranges, quarters)
  proof cut_follows_ads(estimate, quarters, reached else 1)
  Quartile { estimate: reached, at_least, at_most }
}

proof fn cut_follows_ads(estimate: Estimate, quarters: Quarters, figure: Pay) {
  spec ranges = estimate.ranges
  claim if cuts(estimate, quarters, figure) {
    4 * ranges.count(range => range.high is some(high) and high < figure)
      < quarters * ranges.size
      <= 4 * ranges.count(range => (range.low else 0) <= figure)
  }

  claim if cuts(estimate, quarters, figure) {
    any range in ranges { (range.high else 0) >= figure }
  }

  weight_follows_ads(estimate, figure)
  if every range in ranges { (range.high else 0) < figure } {
    no_ceiling_is_invented(estimate, figure, figure + 1)
  }
}

// Returns the lowest pay with this many quarters of the weight at or below it. Returns none if
// that's in a tail, where any figure would give an open ad a limit.
fn pay_reaching(estimate: Estimate, quarters: Quarters) -> Pay? {
  spec ranges = estimate.ranges
  claim is_cut(estimate, quarters, result)

  // A tail only reaches a quartile that the ads leave open on its side.
  spec has_limits = 4 * ranges.count(range => range.low is none)
    < quarters * ranges.size
    <= 4 * ranges.count(range => range.high is not none)
  claim if has_limits { result is not none }

  weight = estimate.total_weight() / 4 * quarters
  figure = first_where(1, max_pay, salary => estimate.weight_below(salary + 1).least >= weight)
  is_in_upper_tail = estimate.weight_below(figure + 1).least < weight
  is_in_lower_tail = estimate.weight_below(figure).most >= weight
  prove every other: Pay {
    if cuts(estimate, quarters, other) { other == figure }
  } by {
    if other < figure { weight_below_rises(estimate, other + 1, figure) }
    if figure < other {
      weight_below_rises(estimate, figure + 1, other)
      weight_follows_ads(estimate, other)
    }
  }

  prove if has_limits { not is_in_upper_tail and not is_in_lower_tail } by {
    weight_follows_ads(estimate, figure)
    weight_follows_ads(estimate, figure + 1)
    prove not is_in_upper_tail
    prove any range in ranges { range.low is some(low) and low <= figure }
    prove any range in ranges { range.high is some(high) and figure <= high }
    weight_is_definite(estimate, figure)
  }

  if is_in_upper_tail or is_in_lower_tail { none } else { figure }
}

// Returns the quartile if every job pays the least that its ad allows.
fn floor_at(ranges: [Range], quarters: Quarters) -> Pay? {
  if may_reach(ranges, quarters, 0) { return none }
  first_where(1, max_pay, figure => may_reach(ranges, quarters, figure))
}

// Returns the quartile if every job pays the most that its ad allows.
fn ceiling_at(ranges: [Range], quarters: Quarters) -> Pay? {
  if not must_reach(ranges, quarters, max_pay) { return none }
  first_where(1, max_pay, figure => must_reach(ranges, quarters, figure))
}

// Whether this many quarters of the jobs may pay `figure` or less.
fn may_reach(ranges: [Range], quarters: Quarters, figure: Int) -> Bool {
  4 * ranges.count(range => (range.low else 0) <= figure) >= quarters * ranges.size
}

// Whether this many quarters of the jobs surely pay `figure` or less.
fn must_reach(ranges: [Range], quarters: Quarters, figure: Int) -> Bool {
  4 * ranges.count(range => range.high is some(high) and high <= figure) >= quarters * ranges.size
}

// The lower quartile is never above the upper, and an estimated median is never outside them.
pub proof fn are_in_order(estimate: Estimate, found: Quartiles, median: Median) {
  require found == quartiles_of(estimate), median == median_of(estimate)

  spec lower = found.lower.estimate
  spec upper = found.upper.estimate
  spec middle = median.estimate
  claim if lower is some(low) and upper is some(high) { low <= high }
  claim if lower is some(low) and middle is some(figure) { low <= figure }
  claim if middle is some(figure) and upper is some(high) { figure <= high }

  if lower is some(low) and upper is some(high) { more_weight_is_higher(estimate, low, high) }
  if lower is some(low) and middle is some(figure) { more_weight_is_higher(estimate, low, figure) }
  if middle is some(figure) and upper is some(high) {
    more_weight_is_higher(estimate, figure, high)
  }
}

proof fn more_weight_is_higher(estimate: Estimate, first: Pay, second: Pay) {
  claim if estimate.possibly_below(first) < estimate.surely_below(second + 1) { first <= second }

  if second < first { weight_below_rises(estimate, second + 1, first) }
}
