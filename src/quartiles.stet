// A role's quartiles: what its ads fix for certain, and the estimate between those limits.
import ./estimate { Estimate, weight_below_rises, weight_follows_ads, weight_is_definite }
import ./median { median_of }
import ./pay { Pay }
import ./quantile { Quantile, nth_ceiling, nth_floor }
import ./search { first_where }
import ./sharing { ad_weight }

pub data Quartiles { lower: Quantile, upper: Quantile }

type Quarters = Int where 1 <= it <= 3

// Wherever the tails' weight lies, this many quarters of the weight are at the figure or below it,
// and fewer are below it.
spec fn cuts(estimate: Estimate, quarters: Int, figure: Pay) -> Bool {
  4 * estimate.possibly_below(figure)
    < quarters * ad_weight * estimate.ranges.size
    <= 4 * estimate.surely_below(figure + 1)
}

pub fn quartiles_of(estimate: Estimate) -> Quartiles {
  claim if result.lower.estimate is some(figure) { cuts(estimate, 1, figure) }
  claim if result.upper.estimate is some(figure) { cuts(estimate, 3, figure) }

  // A quartile is undetermined exactly when the ads leave it open on either side.
  spec ad_count = estimate.ranges.size
  spec no_floor = estimate.ranges.count(range => range.low is none)
  spec no_ceiling = estimate.ranges.count(range => range.high is none)
  claim (result.lower.estimate is none)
    == (4 * no_floor >= ad_count or 4 * no_ceiling > 3 * ad_count)
  claim (result.upper.estimate is none)
    == (4 * no_ceiling > ad_count or 4 * no_floor >= 3 * ad_count)

  Quartiles { lower: quartile_at(estimate, 1), upper: quartile_at(estimate, 3) }
}

fn quartile_at(estimate: Estimate, quarters: Quarters) -> Quantile {
  spec ranges = estimate.ranges
  claim if result.estimate is some(figure) { cuts(estimate, quarters, figure) }

  // The limits are this quartile of the floors and of the ceilings, unless open ads leave none.
  spec needed = quarters * ranges.size
  claim match result.at_least {
    some(figure) => 4 * ranges.count(range => (range.low else 0) < figure)
      < needed
      <= 4 * ranges.count(range => (range.low else 0) <= figure)
    none => 4 * ranges.count(range => range.low is none) >= needed
  }

  claim match result.at_most {
    some(figure) => 4 * ranges.count(range => range.high is some(high) and high < figure)
      < needed
      <= 4 * ranges.count(range => range.high is some(high) and high <= figure)
    none => 4 * ranges.count(range => range.high is not none) < needed
  }

  // No estimate is withheld if the ads give both limits.
  claim if result.at_least is not none and result.at_most is not none {
    result.estimate is not none
  }

  // No figure is made up above every ceiling that the ads state.
  claim if result.estimate is some(figure) {
    any range in ranges { (range.high else 0) >= figure }
  }

  // A quartile is the lowest pay that reaches its part, so even at an even split, both limits are
  // at the first ad that does.
  n = (quarters * estimate.ranges.size).ceil_div(4)
  at_least = nth_floor(estimate.ranges, n)
  at_most = nth_ceiling(estimate.ranges, n)
  (some(low), some(high)) = (at_least, at_most) else return Quantile.undetermined(at_least, at_most)

  proof weight_follows_ads(estimate, low)
  proof weight_follows_ads(estimate, high + 1)
  prove any range in ranges { range.low is some(floor) and floor <= low }

  // Like the floor, the ceiling is within what the ads state, so the search stays out of the tails.
  prove any range in ranges { range.high is some(ceiling) and ceiling >= high }
  Quantile.estimated(pay_reaching(estimate, quarters, low, high), low, high)
}

// Returns the lowest pay with this many quarters of the weight at or below it.
fn pay_reaching(estimate: Estimate, quarters: Quarters, low: Pay, high: Pay) -> Pay {
  spec needed = quarters * ad_weight * estimate.ranges.size
  proved require 4 * estimate.possibly_below(low) < needed <= 4 * estimate.surely_below(high + 1)
  proved require any range in estimate.ranges { range.low is some(floor) and floor <= low }
  proved require any range in estimate.ranges { range.high is some(ceiling) and ceiling >= high }
  claim low <= result <= high and cuts(estimate, quarters, result)

  weight = estimate.total_weight() / 4 * quarters
  figure = first_where(low, high, salary => estimate.weight_below(salary + 1).least >= weight)
  proof weight_is_definite(estimate, figure)
  figure
}

// The lower quartile is never above the upper, and an estimated median is never outside them.
pub proof fn are_in_order(estimate: Estimate, found: Quartiles, median: Quantile) {
  require found == quartiles_of(estimate), median == median_of(estimate)

  spec lower = found.lower.estimate
  spec upper = found.upper.estimate
  spec middle = median.estimate
  claim if lower is some(low) and upper is some(high) { low <= high }
  claim if lower is some(low) and middle is some(figure) { low <= figure }
  claim if middle is some(figure) and upper is some(high) { figure <= high }

  if lower is some(low) and upper is some(high) { more_weight_is_higher(estimate, low, high) }
  if lower is some(low) and middle is some(figure) { more_weight_is_higher(estimate, low, figure) }
  if middle is some(figure) and upper is some(high) {
    more_weight_is_higher(estimate, figure, high)
  }
}

proof fn more_weight_is_higher(estimate: Estimate, first: Pay, second: Pay) {
  claim if estimate.possibly_below(first) < estimate.surely_below(second + 1) { first <= second }

  if second < first { weight_below_rises(estimate, second + 1, first) }
}
