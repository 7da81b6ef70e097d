// The phrases that the table and the picture share.
import ./comparison { Comparison }
import ./estimate { Bounds, Estimate }
import ./median { Median }
import ./pay { Pay }
import ./quartiles { Quartile }

pub fn median_text(median: Median) -> Text {
  estimate_text(median.estimate, median.at_least, median.at_most)
}

pub fn quartile_text(quartile: Quartile) -> Text {
  estimate_text(quartile.estimate, quartile.at_least, quartile.at_most)
}

fn estimate_text(estimate: Pay?, at_least: Pay?, at_most: Pay?) -> Text {
  figure = estimate else return "undetermined"
  if at_least == figure and at_most == figure { return figure.with_commas() }
  "about {shown_figure(figure, at_least, at_most).with_commas()}"
}

// Three digits are all that an estimate is good for, unless they'd put it outside its limits.
fn shown_figure(figure: Pay, at_least: Pay?, at_most: Pay?) -> Int {
  rounded = to_three_digits(figure)
  if (at_least else rounded) <= rounded <= (at_most else rounded) { rounded } else { figure }
}

pub fn limits_text(median: Median) -> Text { range_text(median.at_least, median.at_most) }

pub fn range_text(at_least: Pay?, at_most: Pay?) -> Text {
  match (at_least, at_most) {
    (some(low), some(high)) if low == high => "exactly {low.with_commas()}"
    (some(low), some(high)) => "{low.with_commas()} to {high.with_commas()}"
    (some(low), none) => "at least {low.with_commas()}"
    (none, some(high)) => "at most {high.with_commas()}"
    (none, none) => "any pay"
  }
}

fn to_three_digits(figure: Pay) -> Int {
  var step = 1
  while figure / step >= 1000 { step *= 10 }
  (figure + step / 2) / step * step
}

// Says how much of a role's weight is below the offer. That's a range if the offer is in a tail.
pub fn standing_text(estimate: Estimate, offer: Pay) -> Text {
  bounds_text(estimate.weight_below(offer), estimate.total_weight())
}

// Says how much of a role the ads allow the offer to beat, whatever each job really pays.
pub fn standing_limits_text(estimate: Estimate, offer: Pay) -> Text {
  bounds_text(estimate.allowed_below(offer), estimate.total_weight())
}

// A range is rounded outward, so that it stays true.
fn bounds_text(bounds: Bounds, total: Int) -> Text {
  Bounds { least, most } = bounds
  if least == most { return percent_text(least, total) }
  "{100 * least / total}% to {(100 * most).ceil_div(total)}%"
}

// Only nothing is 0%, and only everything is 100%.
pub fn percent_text(part: Int, total: Int) -> Text {
  match (100 * part + total / 2) / total {
    0 if part > 0 => "<1%"
    100 if part < total => ">99%"
    percent => "{percent}%"
  }
}

// Says what the figures are, and what was left out of them.
pub fn basis_text(comparison: Comparison) -> Text {
  currency = if comparison.currency is :named(name) { " in {name}" } else { "" }
  hours = comparison.schedule.hours.text().without_trailing_zeros()
  weeks = comparison.schedule.weeks.text().without_trailing_zeros()
  distinct = comparison.rows.sum(row => row.ad_count()).with_noun("distinct ad", "distinct ads")
  "Yearly pay{currency} from {distinct}, at {hours} hours a week for {weeks} weeks. "
    + "Left out: {left_out_text(comparison)}."
}

fn left_out_text(comparison: Comparison) -> Text {
  repostings = comparison.repostings.with_noun("reposting", "repostings")
  without_pay = "{comparison.without_pay.with_noun("ad", "ads")} with no pay"
  unread = comparison.unread else return "{repostings} and {without_pay}"
  "{repostings}, {without_pay} and {unread.with_noun("ad", "ads")} with unread pay"
}

test "an estimate is rounded, but never to a figure that the ads rule out" {
  expect median_text(Median { estimate: 97_951, at_least: 1, at_most: 99_000 }) == "about 98,000"
  expect median_text(Median { estimate: 97_951, at_least: 1, at_most: 97_990 }) == "about 97,951"
  expect median_text(Median { estimate: 97_949, at_least: 97_910, at_most: 99_000 })
    == "about 97,949"
  expect median_text(Median { estimate: 97_951, at_least: 97_951, at_most: 97_951 }) == "97,951"
}

test "a quartile that lacks a limit is rounded within the one that it has" {
  expect quartile_text(Quartile { estimate: 97_951, at_least: 1, at_most: none }) == "about 98,000"
  expect quartile_text(Quartile { estimate: 97_949, at_least: 97_949, at_most: none })
    == "about 97,949"
  expect quartile_text(Quartile { estimate: 97_951, at_least: none, at_most: 97_951 })
    == "about 97,951"
}

test "a median is called undetermined exactly when it has no estimate" (median: Median) {
  expect (median_text(median) == "undetermined") == (median.estimate is none)
}

expect limits_text(Median { estimate: none, at_least: none, at_most: 9000 }) == "at most 9,000"

test "a range of percentages is rounded outward" {
  estimate = Estimate([
    pay.Range { low: 10, high: 10 },
    pay.Range { low: 20, high: none },
    pay.Range { low: 20, high: none },
    pay.Range { low: 20, high: none },
    pay.Range { low: 90, high: none },
    pay.Range { low: 90, high: none },
  ])

  expect standing_text(estimate, 50) == "16% to 67%"
}

expect [0, 1, 5, 994, 999, 1000].map(part => percent_text(part, 1000))
  == ["0%", "<1%", "1%", "99%", ">99%", "100%"]
