// A role's quartiles: what its ads fix for certain, and the estimate between those limits.
import ./estimate { Estimate }
import ./pay { Pay, Range, max_pay }
import ./search { first_where }

// A quartile is within `at_least` and `at_most` whatever each job really pays. It's undetermined if
// there's no `estimate`. Unlike a median, it can have an estimate and lack a limit.
pub data Quartile { estimate: Pay?, at_least: Pay?, at_most: Pay? }

pub data Quartiles { lower: Quartile, upper: Quartile }

type Quarters = Int where 1 <= it <= 3

pub fn quartiles_of(estimate: Estimate) -> Quartiles {
  Quartiles { lower: quartile_at(estimate, 1), upper: quartile_at(estimate, 3) }
}

fn quartile_at(estimate: Estimate, quarters: Quarters) -> Quartile {
  Quartile {
    estimate: pay_reaching(estimate, quarters),
    at_least: floor_at(estimate.ranges, quarters),
    at_most: ceiling_at(estimate.ranges, quarters),
  }
}

// Returns the lowest pay with this many quarters of the weight at or below it. Returns none if
// that's in a tail, where any figure would give an open ad a limit.
fn pay_reaching(estimate: Estimate, quarters: Quarters) -> Pay? {
  weight = estimate.total_weight() / 4 * quarters
  figure = first_where(1, max_pay, salary => estimate.weight_below(salary + 1).least >= weight)
  is_in_upper_tail = estimate.weight_below(figure + 1).least < weight
  is_in_lower_tail = estimate.weight_below(figure).most >= weight
  if is_in_upper_tail or is_in_lower_tail { none } else { figure }
}

// Returns the quartile if every job pays the least that its ad allows.
fn floor_at(ranges: [Range], quarters: Quarters) -> Pay? {
  if may_reach(ranges, quarters, 0) { return none }
  first_where(1, max_pay, figure => may_reach(ranges, quarters, figure))
}

// Returns the quartile if every job pays the most that its ad allows.
fn ceiling_at(ranges: [Range], quarters: Quarters) -> Pay? {
  if not must_reach(ranges, quarters, max_pay) { return none }
  first_where(1, max_pay, figure => must_reach(ranges, quarters, figure))
}

// Whether this many quarters of the jobs may pay `figure` or less.
fn may_reach(ranges: [Range], quarters: Quarters, figure: Int) -> Bool {
  4 * ranges.count(range => (range.low else 0) <= figure) >= quarters * ranges.size
}

// Whether this many quarters of the jobs surely pay `figure` or less.
fn must_reach(ranges: [Range], quarters: Quarters, figure: Int) -> Bool {
  4 * ranges.count(range => range.high is some(high) and high <= figure) >= quarters * ranges.size
}
