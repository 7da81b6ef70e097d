// The room is 10% below 100, 20% from 100 to 199, 60% from 200 to 299, and 10% from 300 up.
fn sample_guide() -> Guide {
  tenth = guide_scale / 10
  Guide([100, 200, 300], [tenth, 3 * tenth, 9 * tenth])
}

fn percents(range: Range) -> List<Int> {
  sample_guide().share_out([range]).map(weight => (weight * 100 + ad_weight / 2) / ad_weight)
}

test "an ad is shared in proportion to the guide, among the values that it allows" {
  expect percents(Range { low: 100, high: 299 }) == [0, 25, 75, 0]
  expect percents(Range { low: 150, high: 249 }) == [0, 25, 75, 0]
  expect percents(Range { low: 200, high: 200 }) == [0, 0, 100, 0]
  expect percents(Range { low: 200, high: none }) == [0, 0, 86, 14]
  expect percents(Range { low: 5000, high: none }) == [0, 0, 0, 100]
  expect percents(Range { low: none, high: 199 }) == [33, 67, 0, 0]
  expect percents(Range { low: none, high: 50 }) == [100, 0, 0, 0]
}

test "an ad keeps its weight where the guide expects nobody" {
  guide = Guide([100, 200, 300], [0, 0, guide_scale])
  expect guide.share_out([Range { low: 120, high: 130 }]) == [0, ad_weight, 0, 0]
}

test "no weight is lost, and none is negative" (guide: Guide, ranges: List<Range>) {
  weights = guide.share_out(ranges)
  expect weights.sum() == ranges.size * ad_weight
  expect weights.all(weight => weight >= 0)
}
