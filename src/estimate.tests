import random
import ./helpers { Quotes, Step, at_least, at_most, between, exactly, figure_at, ranges_of }

fn Estimate.percent_below(self, limit: Int) -> Int {
  (@weight_below(limit).least * 100 + @total_weight() / 2) / @total_weight()
}

test "a wide ad weighs the same as a narrow one" {
  estimate = Estimate([exactly(40_000), between(50_000, 900_000)])
  expect estimate.weight_below(40_000) == Bounds { least: 0, most: 0 }
  expect estimate.weight_below(50_000) == Bounds { least: ad_weight, most: ad_weight }
  expect estimate.weight_below(900_001) == Bounds { least: 2 * ad_weight, most: 2 * ad_weight }
}

test "a wide ad is drawn toward the pay that other ads agree on" {
  narrow = between(60_000, 70_000)
  estimate = Estimate([narrow, narrow, narrow, between(50_000, 200_000)])
  expect estimate.percent_below(80_000) >= 99  // Sharing just once would give about 83.
}

test "ranges that touch don't collapse onto the figure that they share" {
  estimate = Estimate([between(80_000, 100_000), between(100_000, 120_000)])
  expect estimate.percent_below(98_000) > 25
  expect estimate.percent_below(102_000) < 75
}

test "a floor's weight follows the ads above it, as in a Kaplan-Meier estimate" {
  estimate = Estimate([
    exactly(30_000),
    at_least(40_000),
    exactly(60_000),
    at_least(80_000),
    exactly(120_000),
    at_least(200_000),
  ])

  // Kaplan-Meier leaves 5/6, then 5/6 * 3/4, and then 5/6 * 3/4 * 1/2.
  expect estimate.percent_below(45_000) == 17
  expect (estimate.weight_below(90_000).least - 6 * ad_weight * 3 / 8).abs() < ad_weight / 1000
  expect estimate.upper_tail()?.limit == 120_000

  // The blur spills from the highest ceiling into the tail, so more than that stays open.
  expect (estimate.upper_tail()?.weight else 0) > 6 * ad_weight * 5 / 16
}

// README.md gives this example, to show how little of an ad with no ceiling may stay open.
test "a floor that follows closed ranges can keep only millionths of its weight open" {
  estimate = Estimate([between(60_000, 70_000), between(50_000, 200_000), at_least(50_000)])
  expect estimate.upper_tail() is some(Tail { weight: 1500..=2500, limit: 200_000 })
}

test "the tails hold all the weight that the highest and the lowest pay leave in doubt" (
  quotes: Quotes,
) {
  estimate = Estimate(ranges_of(quotes))
  open = estimate.total_weight() - estimate.weight_below(pay.max_pay).least
  expect (estimate.upper_tail()?.weight else 0) == open
  expect (estimate.lower_tail()?.weight else 0) == estimate.weight_below(1).most
}

test "floors alone are all left in the tail, and so are ceilings alone" {
  floors = Estimate([at_least(50_000), at_least(90_000)])
  expect floors.upper_tail() == Tail { weight: 2 * ad_weight, limit: 50_000 }
  expect floors.lower_tail() is none
  expect floors.weight_below(70_000) == Bounds { least: 0, most: ad_weight }
  expect floors.shape().weight_below(100.0) == 0.0

  ceilings = Estimate([at_most(50_000), at_most(90_000)])
  expect ceilings.lower_tail() == Tail { weight: 2 * ad_weight, limit: 90_000 }
  expect ceilings.upper_tail() is none
  expect ceilings.weight_below(70_000) == Bounds { least: ad_weight, most: 2 * ad_weight }
}

test "the smallest and the largest pay fit in one role" {
  estimate = Estimate([exactly(1), exactly(pay.max_pay), at_least(pay.max_pay), at_most(1)])
  expect estimate.percent_below(1000) == 50
}

test "it finds the distribution that the ranges were cut from" {
  // Pay is even from 60k to 120k, and each ad only says which 30k band it's in.
  var rng = random.new(7), ranges = List<Range>()
  for _ in 0..2000 {
    low = 60_000 + rng.below(60_000) - rng.below(30_000)
    ranges.push(between(low, low + 30_000))
  }

  // Spreading each ad evenly over its range would put 6% below 60k.
  estimate = Estimate(ranges)
  expect estimate.percent_below(60_000) <= 4
  for (limit, percent) in [(75_000, 25), (90_000, 50), (105_000, 75)] {
    expect (estimate.percent_below(limit) - percent).abs() <= 3
  }
}

test "the weight below any pay is what the ads allow" (quotes: Quotes, step: Step, is_past: Bool) {
  ranges = ranges_of(quotes)
  limit = figure_at(step) + if is_past { 1 } else { 0 }
  below = Estimate(ranges).weight_below(limit)
  surely = ranges.count(range => range.high is some(high) and high < limit)
  possibly = ranges.count(range => (range.low else 0) < limit)
  expect surely * ad_weight <= below.least <= below.most <= possibly * ad_weight
}

test "the shape and the tails add up to all the ads" (quotes: Quotes) {
  estimate = Estimate(ranges_of(quotes))
  tails = (estimate.lower_tail()?.weight else 0) + (estimate.upper_tail()?.weight else 0)
  expect estimate.shape().weight_below(100.0) == F64(quotes.size * ad_weight - tails)
}

test "the percentages and the ridge come from the same sharing" (quotes: Quotes) {
  estimate = Estimate(ranges_of(quotes))
  weights = estimate.guide.share_out(estimate.ranges)
  for at, edge in estimate.guide.edges {
    below = weights[..at + 1].sum()
    expect estimate.weight_below(edge) == Bounds { least: below, most: below }
  }
}

test "the order of the ads doesn't matter" (quotes: Quotes) {
  ranges = ranges_of(quotes)
  expect Estimate(ranges).guide == Estimate(ranges.reversed()).guide
}
