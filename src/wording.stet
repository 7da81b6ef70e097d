// The phrases that the table and the picture share.
import ./comparison { Comparison }
import ./estimate { Bounds, Estimate }
import ./pay { Pay }
import ./quantile { Quantile }

pub fn quantile_text(quantile: Quantile) -> Text {
  Quantile { estimate: some(figure), at_least: some(low), at_most: some(high) } =
    quantile else return "undetermined"
  if low == high { return figure.with_commas() }

  // Three digits are all that an estimate is good for, unless they'd put it outside its limits.
  rounded = to_three_digits(figure)
  shown = if low <= rounded <= high { rounded } else { figure }
  "about {shown.with_commas()}"
}

pub fn limits_text(quantile: Quantile) -> Text { range_text(quantile.at_least, quantile.at_most) }

pub fn range_text(at_least: Pay?, at_most: Pay?) -> Text {
  match (at_least, at_most) {
    (some(low), some(high)) if low == high => "exactly {low.with_commas()}"
    (some(low), some(high)) => "{low.with_commas()} to {high.with_commas()}"
    (some(low), none) => "at least {low.with_commas()}"
    (none, some(high)) => "at most {high.with_commas()}"
    (none, none) => "any pay"
  }
}

fn to_three_digits(figure: Pay) -> Int {
  var step = 1
  while figure / step >= 1000 { step *= 10 }
  (figure + step / 2) / step * step
}

// Says how much of a role's weight is below the offer. That's a range if the offer is in a tail.
pub fn standing_text(estimate: Estimate, offer: Pay) -> Text {
  bounds_text(estimate.weight_below(offer), estimate.total_weight())
}

// Says how much of a role the ads allow the offer to beat, whatever each job really pays.
pub fn standing_limits_text(estimate: Estimate, offer: Pay) -> Text {
  bounds_text(estimate.allowed_below(offer), estimate.total_weight())
}

// A range is rounded outward, so that it stays true.
fn bounds_text(bounds: Bounds, total: Int) -> Text {
  Bounds { least, most } = bounds
  if least == most { return percent_text(least, total) }
  "{100 * least / total}% to {(100 * most).ceil_div(total)}%"
}

// Only nothing is 0%, and only everything is 100%.
pub fn percent_text(part: Int, total: Int) -> Text {
  match (100 * part + total / 2) / total {
    0 if part > 0 => "<1%"
    100 if part < total => ">99%"
    percent => "{percent}%"
  }
}

// Says what the figures are, and what was left out of them.
pub fn basis_text(comparison: Comparison) -> Text {
  currency = if comparison.currency is :named(name) { " in {name}" } else { "" }
  hours = comparison.schedule.hours.text().without_trailing_zeros()
  weeks = comparison.schedule.weeks.text().without_trailing_zeros()
  distinct = comparison.rows.sum(row => row.ad_count()).with_noun("distinct ad", "distinct ads")
  "Yearly pay{currency} from {distinct}, at {hours} hours a week for {weeks} weeks. "
    + "Left out: {left_out_text(comparison)}."
}

fn left_out_text(comparison: Comparison) -> Text {
  repostings = comparison.repostings.with_noun("reposting", "repostings")
  without_pay = "{comparison.without_pay.with_noun("ad", "ads")} with no pay"
  unread = comparison.unread else return "{repostings} and {without_pay}"
  "{repostings}, {without_pay} and {unread.with_noun("ad", "ads")} with unread pay"
}

test "an estimate is rounded, but never to a figure that the ads rule out" {
  expect quantile_text(Quantile.estimated(97_951, 1, 99_000)) == "about 98,000"
  expect quantile_text(Quantile.estimated(97_951, 1, 97_990)) == "about 97,951"
  expect quantile_text(Quantile.estimated(97_949, 97_910, 99_000)) == "about 97,949"
  expect quantile_text(Quantile.estimated(97_951, 97_951, 97_951)) == "97,951"
}

test "a quantile is called undetermined exactly when it has no estimate" (quantile: Quantile) {
  expect (quantile_text(quantile) == "undetermined") == (quantile.estimate is none)
}

expect limits_text(Quantile.undetermined(none, 9000)) == "at most 9,000"

test "a range of percentages is rounded outward" {
  estimate = Estimate([
    pay.Range { low: 10, high: 10 },
    pay.Range { low: 20, high: none },
    pay.Range { low: 20, high: none },
    pay.Range { low: 20, high: none },
    pay.Range { low: 90, high: none },
    pay.Range { low: 90, high: none },
  ])

  expect standing_text(estimate, 50) == "16% to 67%"
}

expect [0, 1, 5, 994, 999, 1000].map(part => percent_text(part, 1000))
  == ["0%", "<1%", "1%", "99%", ">99%", "100%"]
