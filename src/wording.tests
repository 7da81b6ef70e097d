import ./helpers { Quotes, Step, at_least, exactly, figure_at, ranges_of }

// Returns the lowest and the highest percentage that a reader could take the text to mean.
fn meaning_of(text: Str) -> (F64, F64) {
  if text == "<1%" { return (0.0, 1.0) }
  if text == ">99%" { return (99.0, 100.0) }
  figures = text.replace("%", "").split_text(" to ").filter_map(figure => figure.to_float())
  (figures[0], figures[figures.size - 1])
}

test "the limits are what the offer beats if every job pays its most, or its least" (
  quotes: Quotes,
  step: Step,
) {
  offer = figure_at(step) + each(-1, 0, 1)
  ranges = ranges_of(quotes)
  fewest = ranges.map(range => range.high else pay.max_pay).count(salary => salary < offer)
  most = ranges.map(range => range.low else 1).count(salary => salary < offer)
  (low, high) = (100.0 * F64(fewest) / F64(ranges.size), 100.0 * F64(most) / F64(ranges.size))
  expect standing_limits_text(Estimate(ranges), offer)
    == if fewest == most { "{low.round()}%" } else { "{low.floor()}% to {high.ceil()}%" }
}

test "the estimate is never shown outside its limits" (quotes: Quotes, step: Step) {
  offer = figure_at(step) + each(-1, 0, 1, 4321)
  estimate = Estimate(ranges_of(quotes))
  (low, high) = meaning_of(standing_limits_text(estimate, offer))
  (least, most) = meaning_of(standing_text(estimate, offer))
  expect low <= least <= most <= high
}

test "one ad in hundreds keeps the limits from being 0% or 100%" {
  many = List.filled(300, exactly(50_000))
  expect standing_limits_text(Estimate(many + [exactly(40_000)]), 45_000) == "<1%"
  expect standing_limits_text(Estimate(many + [exactly(60_000)]), 55_000) == ">99%"
  expect standing_limits_text(Estimate(many + [at_least(40_000)]), 45_000) == "0% to 1%"
  expect standing_limits_text(Estimate(many + [at_least(40_000)]), 55_000) == "99% to 100%"
}
