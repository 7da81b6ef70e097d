import ./helpers { Quotes, at_least, at_most, between, exactly, ranges_of }
import ./pay { Range, max_pay }

fn median_for(ranges: List<Range>) -> Quantile { median_of(Estimate(ranges)) }

test "exact salaries have the ordinary median" {
  expect median_for([exactly(90_000), exactly(41_234), exactly(10_000)])
    == Quantile.estimated(41_234, 41_234, 41_234)
  expect median_for([exactly(50_000), exactly(50_200)]).estimate == 50_100
}

test "one range has its median near its middle" {
  median = median_for([between(80_000, 120_000)])
  expect median is Quantile { estimate: some(97_000..=99_000), .. }
  expect (median.at_least, median.at_most) == (80_000, 120_000)
}

test "the median is undetermined once half of the ads are open on one side" {
  closed = between(60_000, 70_000)
  expect median_for([closed, closed, at_least(50_000)]).estimate is not none
  expect median_for([closed, at_least(50_000)]) == Quantile.undetermined(50_000, none)
  expect median_for([closed, at_most(90_000)]) == Quantile.undetermined(none, 90_000)
  expect median_for([at_least(50_000), at_most(90_000)]) == Quantile.undetermined(none, none)
}

test "the median is undetermined if the ads split evenly across a gap" {
  expect median_for([between(50_000, 60_000), between(100_000, 120_000)])
    == Quantile.undetermined(50_000, 120_000)
  expect median_for([between(80_000, 100_000), between(100_000, 120_000)]).estimate
    is some(99_990..=100_010)
}

test "a gap leaves the median undetermined only if it's more than 1% wide" {
  expect median_for([exactly(50_000), exactly(50_500)]).estimate == 50_250
  expect median_for([exactly(50_000), exactly(50_501)]).estimate is none
  expect median_for([between(40_000, 50_000), between(50_500, 60_000)]).estimate == 50_250
  expect median_for([between(40_000, 50_000), between(50_501, 60_000)]).estimate is none
}

test "a gap doesn't matter unless the weight splits evenly across it, or nearly" {
  (low, wide, high) = (exactly(50_000), between(50_000, 90_000), exactly(90_000))
  expect median_for([low, high, high]).estimate == 90_000
  expect median_for([low, low, wide, wide, high]).estimate is not none
  expect median_for([low, wide, high]).estimate is none
}

test "a split is nearly even with 49% on one side, but not with 48%" {
  (count, is_undetermined) = each((48, false), (49, true))
  (below, above) = (exactly(40_000), exactly(160_000))

  // The wide ads follow the figure that they reach, and leave next to nothing in the gap.
  lower = List.filled(count, below) + List.filled(52 - count, between(60_000, 160_000))
  expect (median_for(lower + List.filled(48, above)).estimate is none) == is_undetermined

  upper = List.filled(count, above) + List.filled(52 - count, between(40_000, 120_000))
  expect (median_for(upper + List.filled(48, below)).estimate is none) == is_undetermined
}

test "a nearly even split counts only if it's more than 10% wide within the limits" {
  (ceiling, is_undetermined) = each((100_000, false), (110_000, false), (110_001, true))
  sides = List.filled(25, exactly(40_000)) + List.filled(25, exactly(200_000))
  median = median_for(sides + [between(100_000, ceiling)])
  expect (median.at_least, median.at_most) == (100_000, ceiling)
  expect (median.estimate is none) == is_undetermined
}

// Steps through every pay, so it's only for small figures.
fn lowest_pay_where(estimate: Estimate, holds: fn(F64) -> Bool) -> Int {
  for figure in 1..=1200 {
    percent = 100.0 * F64(estimate.weight_below(figure + 1).least) / F64(estimate.total_weight())
    if holds(percent) { return figure }
  }

  max_pay
}

test "the median agrees with a plain search for 49%, 50% and 51% of the weight" (quotes: Quotes) {
  estimate = Estimate(ranges_of(quotes).map(range => {
    Range { low: range.low.map(low => low / 100), high: range.high.map(high => high / 100) }
  }))

  median = median_of(estimate)
  (some(low), some(high)) = (median.at_least, median.at_most) else return
  lower = lowest_pay_where(estimate, percent => percent >= 49.0).clamp(low, high)
  higher = lowest_pay_where(estimate, percent => percent > 51.0).clamp(low, high)
  start = lowest_pay_where(estimate, percent => percent >= 50.0)
  end = lowest_pay_where(estimate, percent => percent > 50.0)
  if 100 * higher > 110 * lower or 100 * end > 101 * start {
    expect median.estimate is none
  } else {
    expect median.estimate == (start + end) / 2
  }
}

test "the limits are the middle floor and the middle ceiling" (quotes: Quotes) {
  ranges = ranges_of(quotes)
  floors = ranges.map(range => range.low else 0).sorted()
  ceilings = ranges.map(range => range.high else Int.max_value()).sorted()
  median = median_for(ranges)
  expect (median.at_least else 0) == floors[(ranges.size - 1) / 2]
  expect (median.at_most else Int.max_value()) == ceilings[ranges.size / 2]
}

test "an estimated median has no more than half of the weight on either side" (quotes: Quotes) {
  estimate = Estimate(ranges_of(quotes))
  figure = median_of(estimate).estimate else return
  expect 2 * estimate.weight_below(figure).most <= estimate.total_weight()
  expect 2 * estimate.weight_below(figure + 1).least >= estimate.total_weight()
}
