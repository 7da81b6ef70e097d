import ./helpers { Quotes, at_least, at_most, between, exactly, ranges_of }
import ./pay { Range, max_pay }

fn figures_for(ranges: List<Range>) -> (Pay?, Pay?) {
  Quartiles { lower, upper } = quartiles_of(Estimate(ranges))
  (lower.estimate, upper.estimate)
}

test "exact salaries have the lowest ones that reach a quarter and three quarters" {
  four: List<Range> = [exactly(70_000), exactly(40_000), exactly(60_000), exactly(50_000)]
  expect figures_for(four) == (40_000, 60_000)
  expect figures_for(four + [exactly(80_000)]) == (50_000, 70_000)
  expect figures_for([exactly(1), exactly(max_pay)]) == (1, max_pay)
  expect figures_for([exactly(39_560)]) == (39_560, 39_560)
}

test "a quartile that the ads leave open on a side is undetermined" {
  expect figures_for([each(at_least(70_000), at_most(70_000), at_least(max_pay))]) == (none, none)

  middle: List<Range> = [exactly(50_000), exactly(60_000)]
  expect figures_for(middle + [at_least(70_000)]) == (50_000, none)
  expect figures_for(middle + [at_most(40_000)]) == (none, 60_000)
}

test "exactly a quarter of open ads leaves the lower quartile undetermined, but not the upper" {
  ranges: List<Range> = [at_most(40_000), exactly(50_000), exactly(60_000), at_least(70_000)]
  expect figures_for(ranges) == (none, 60_000)
}

test "open ads leave a quartile undetermined, however far they follow the others" {
  ranges = List.filled(3, at_least(50_000)) + [between(50_000, each(60_000, 200_000))]
  expect quartiles_of(Estimate(ranges)).upper == Quantile.undetermined(50_000, none)
}

test "the limits are the quartiles of the floors and of the ceilings" (quotes: Quotes) {
  ranges = ranges_of(quotes)
  floors = ranges.map(range => range.low else 0).sorted()
  ceilings = ranges.map(range => range.high else Int.max_value()).sorted()
  Quartiles { lower, upper } = quartiles_of(Estimate(ranges))
  for (quartile, rank) in [
    (lower, ranges.size.ceil_div(4)),
    (upper, (3 * ranges.size).ceil_div(4)),
  ] {
    expect (quartile.at_least else 0) == floors[rank - 1]
    expect (quartile.at_most else Int.max_value()) == ceilings[rank - 1]
  }
}

// Steps through every pay, so it's only for small figures.
fn lowest_pay_with(estimate: Estimate, part: F64) -> Pay? {
  ad_count = F64(estimate.ranges.size)
  if F64(estimate.ranges.count(range => range.low is none)) >= part * ad_count { return none }
  if F64(estimate.ranges.count(range => range.high is none)) > (1.0 - part) * ad_count {
    return none
  }

  total = F64(estimate.total_weight())
  for figure in 1..=1200 {
    if F64(estimate.weight_below(figure + 1).least) >= part * total { return figure }
  }

  panic("a quartile that isn't open is within the ads' figures")
}

test "the quartiles agree with a plain search, unless the ads leave them open" (quotes: Quotes) {
  ranges = ranges_of(quotes).map(range => {
    Range { low: range.low.map(low => low / 100), high: range.high.map(high => high / 100) }
  })

  estimate = Estimate(ranges)
  expect figures_for(ranges) == (lowest_pay_with(estimate, 0.25), lowest_pay_with(estimate, 0.75))
}
