// What a median and a quartile have in common: the limits that a role's ads fix for certain, and
// the estimate between them.
import ./pay { Pay, Range, max_pay }
import ./search { first_where }

// A median or a quartile. It's within `at_least` and `at_most` whatever each job really pays, and
// it's undetermined if there's no `estimate`.
pub type Quantile {
  pub readonly estimate: Pay?,
  pub readonly at_least: Pay?,
  pub readonly at_most: Pay?,
}
  // An estimate has both limits, and is within them.
  claim if @estimate is some(figure) {
    @at_least is some(low) and @at_most is some(high) and low <= figure <= high
  }

pub fn Quantile.estimated(figure: Pay, at_least: Pay, at_most: Pay) -> Quantile {
  proved require at_least <= figure <= at_most

  Quantile { estimate: figure, at_least, at_most }
}

pub fn Quantile.undetermined(at_least: Pay?, at_most: Pay?) -> Quantile {
  Quantile { estimate: none, at_least, at_most }
}

// Returns the figure that a role is ordered by. A median with no limits at all comes below any.
pub fn Quantile.rank(self) -> Int {
  claim if @estimate is some(figure) { result == figure }

  if @estimate is some(figure) { return figure }
  if @at_least is some(low) and @at_most is some(high) { return (low + high) / 2 }
  @at_least else @at_most else 0
}

// Returns the nth lowest pay, counting from 1, if every job pays the least that its ad allows.
// That's none if so many ads have no floor.
pub fn nth_floor(ranges: [Range], n: Int) -> Pay? {
  require 1 <= n <= ranges.size
  claim match result {
    some(figure) => ranges.count(range => (range.low else 0) < figure)
      < n
      <= ranges.count(range => (range.low else 0) <= figure)
    none => ranges.count(range => range.low is none) >= n
  }

  // Counted from the top, the nth ad and those after it promise this pay, and not all promise more.
  claim if result is some(figure) {
    ranges.count(range => range.low is some(low) and low > figure)
      <= ranges.size - n
      < ranges.count(range => range.low is some(low) and low >= figure)
  }

  if count_floors_up_to(ranges, 0) >= n { return none }
  first_where(1, max_pay, figure => count_floors_up_to(ranges, figure) >= n)
}

// Returns the nth lowest pay, counting from 1, if every job pays the most that its ad allows.
// That's none if fewer ads have a ceiling.
pub fn nth_ceiling(ranges: [Range], n: Int) -> Pay? {
  require 1 <= n <= ranges.size
  claim match result {
    some(figure) => ranges.count(range => range.high is some(high) and high < figure)
      < n
      <= ranges.count(range => range.high is some(high) and high <= figure)
    none => ranges.count(range => range.high is not none) < n
  }

  if count_ceilings_up_to(ranges, max_pay) < n { return none }
  first_where(1, max_pay, figure => count_ceilings_up_to(ranges, figure) >= n)
}

// Counts the jobs that may pay `figure` or less.
fn count_floors_up_to(ranges: [Range], figure: Int) -> Int {
  ranges.count(range => (range.low else 0) <= figure)
}

// Counts the jobs that surely pay `figure` or less.
fn count_ceilings_up_to(ranges: [Range], figure: Int) -> Int {
  ranges.count(range => range.high is some(high) and high <= figure)
}
