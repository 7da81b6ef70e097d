// A role's median: what its ads fix for certain, and the estimate between those limits.
import ./estimate { Estimate, weight_below_rises, weight_follows_ads, weight_is_definite }
import ./pay { Pay }
import ./quantile { Quantile, nth_ceiling, nth_floor }
import ./search { first_where }
import ./sharing { ad_weight }

// Half of the weight is at `from` or below, half is at `to` or above, and they're over 1% apart.
spec fn is_even_gap(estimate: Estimate, from: Pay, to: Pay) -> Bool {
  total = ad_weight * estimate.ranges.size
  100 * to > 101 * from
    and 2 * estimate.surely_below(from + 1) >= total
    and 2 * estimate.possibly_below(to) <= total
}

// At least 49% of the weight is at `from` or below, as much is at `to` or above, and they're over
// 10% apart.
spec fn is_nearly_even_gap(estimate: Estimate, from: Pay, to: Pay) -> Bool {
  total = ad_weight * estimate.ranges.size
  10 * to > 11 * from
    and 100 * estimate.surely_below(from + 1) >= 49 * total
    and 100 * estimate.possibly_below(to) <= 51 * total
}

spec fn has_nearly_even_gap(estimate: Estimate, low: Pay, high: Pay) -> Bool {
  any from: Pay, to: Pay {
    low <= from and to <= high and is_nearly_even_gap(estimate, from, to)
  }
}

// No more than half of the weight is below the figure, and no more than half is above it.
spec fn halves(estimate: Estimate, figure: Pay) -> Bool {
  2 * estimate.possibly_below(figure)
    <= ad_weight * estimate.ranges.size
    <= 2 * estimate.surely_below(figure + 1)
}

pub fn median_of(estimate: Estimate) -> Quantile {
  spec ranges = estimate.ranges

  // A limit is missing, and the median undetermined, when half of the ads are open on that side.
  claim (result.at_most is none) == (2 * ranges.count(range => range.high is none) >= ranges.size)
  claim (result.at_least is none) == (2 * ranges.count(range => range.low is none) >= ranges.size)

  // Each limit is one that more than half of the ads state.
  claim if result.at_least is some(figure) {
    2 * ranges.count(range => range.low is some(low) and low >= figure) > ranges.size
  }

  claim if result.at_most is some(figure) {
    2 * ranges.count(range => range.high is some(high) and high <= figure) > ranges.size
  }

  // The limits are as tight as the ads allow.
  claim if result.at_least is some(figure) {
    2 * ranges.count(range => range.low is some(low) and low > figure) <= ranges.size
  }

  claim if result.at_most is some(figure) {
    2 * ranges.count(range => range.high is some(high) and high < figure) <= ranges.size
  }

  // A median with both limits has an estimate unless there's an even gap, or a nearly even one
  // within those limits. The estimate is a median.
  claim if result.at_least is some(low) and result.at_most is some(high) {
    if has_nearly_even_gap(estimate, low, high) {
      result.estimate is none
    } else {
      (result.estimate is none) == any from: Pay, to: Pay { is_even_gap(estimate, from, to) }
    }
  }

  claim if result.estimate is some(figure) { halves(estimate, figure) }

  // However the weight was shared, no estimate is made up for two halves of the ads that are more
  // than 1% apart, and none is withheld if the ads fix the median to within 1%.
  claim every from: Pay, to: Pay {
    if 100 * to > 101 * from
        and 2 * ranges.count(range => range.high is some(high) and high <= from) >= ranges.size
        and 2 * ranges.count(range => range.low is some(low) and low >= to) >= ranges.size {
      result.estimate is none
    }
  }

  claim if result.at_least is some(low)
      and result.at_most is some(high)
      and 100 * high <= 101 * low {
    result.estimate is not none
  }

  // However the weight was shared, there's no estimate if 49% of the ads lie on each side of a gap
  // of over 10%, and the ads allow a median at both of its ends.
  claim if result.at_least is some(least) and result.at_most is some(most) {
    every from: Pay, to: Pay {
      if least <= from
          and to <= most
          and 10 * to > 11 * from
          and 100 * ranges.count(range => range.high is some(high) and high <= from)
            >= 49 * ranges.size
          and 100 * ranges.count(range => range.low is some(low) and low >= to)
            >= 49 * ranges.size {
        result.estimate is none
      }
    }
  }

  // With an even number of ads, any pay between the middle two is a median. So its floor is the
  // lower one's and its ceiling the higher one's, where a quartile takes both from the lower.
  ad_count = estimate.ranges.size
  at_least = nth_floor(estimate.ranges, (ad_count + 1) / 2)
  at_most = nth_ceiling(estimate.ranges, ad_count / 2 + 1)
  (some(low), some(high)) = (at_least, at_most) else return Quantile.undetermined(at_least, at_most)

  prove every from: Pay, to: Pay {
    if 100 * to > 101 * from
        and 2 * ranges.count(range => range.high is some(ceiling) and ceiling <= from)
          >= ranges.size
        and 2 * ranges.count(range => range.low is some(floor) and floor >= to) >= ranges.size {
      is_even_gap(estimate, from, to)
    }
  } by {
    weight_follows_ads(estimate, from + 1)
    weight_follows_ads(estimate, to)
  }

  proof weight_follows_ads(estimate, low)
  proof weight_follows_ads(estimate, high + 1)
  prove any range in ranges { range.low is some(floor) and floor <= low }
  prove any range in ranges { range.high is some(ceiling) and ceiling >= high }
  halfway = halfway_point(estimate, low, high)
  is_nearly_even = splits_nearly_evenly(estimate, low, high)
  if halfway is some(figure) and not is_nearly_even { return Quantile.estimated(figure, low, high) }
  Quantile.undetermined(low, high)
}

// Compares the pay that has 49% of the weight below it with the pay that has 51%. Searching only
// between the median's limits moves one that's outside them to the nearer limit.
fn splits_nearly_evenly(estimate: Estimate, low: Pay, high: Pay) -> Bool {
  claim result == has_nearly_even_gap(estimate, low, high)

  percent = estimate.total_weight() / 100
  reaches_49 =
    first_where(low, high, figure => estimate.weight_below(figure + 1).least >= 49 * percent)
  passes_51 =
    first_where(low, high, figure => estimate.weight_below(figure + 1).most > 51 * percent)

  // Any nearly even gap within the limits lies between these two figures.
  prove every from: Pay, to: Pay {
    if low <= from and to <= high and is_nearly_even_gap(estimate, from, to) {
      reaches_49 <= from and to <= passes_51
    }
  } by {
    if from < reaches_49 { weight_below_rises(estimate, from + 1, reaches_49) }
    if passes_51 < to { weight_below_rises(estimate, passes_51 + 1, to) }
  }

  10 * passes_51 > 11 * reaches_49
}

// Returns none if the weight splits evenly across a gap of more than 1%, since any pay in the gap
// is as good a median as any other.
fn halfway_point(estimate: Estimate, low: Pay, high: Pay) -> Pay? {
  spec total = ad_weight * estimate.ranges.size
  proved require 2 * estimate.possibly_below(low) < total < 2 * estimate.surely_below(high + 1)
  proved require any range in estimate.ranges { range.low is some(floor) and floor <= low }
  proved require any range in estimate.ranges { range.high is some(ceiling) and ceiling >= high }
  claim (result is none) == any from: Pay, to: Pay { is_even_gap(estimate, from, to) }
  claim if result is some(figure) { low <= figure <= high and halves(estimate, figure) }

  half = estimate.total_weight() / 2
  reaches_half = first_where(low, high, figure => estimate.weight_below(figure + 1).least >= half)
  passes_half =
    first_where(reaches_half, high, figure => { estimate.weight_below(figure + 1).least > half })

  // Any even gap lies between these two figures, and so does the median if there's none.
  proof weight_is_definite(estimate, reaches_half)
  prove 2 * estimate.possibly_below(reaches_half)
    < total
    <= 2 * estimate.surely_below(reaches_half + 1)
  prove 2 * estimate.possibly_below(passes_half)
    <= total
    < 2 * estimate.surely_below(passes_half + 1)
  prove every from: Pay, to: Pay {
    if is_even_gap(estimate, from, to) { reaches_half <= from and to <= passes_half }
  } by {
    if from < reaches_half { weight_below_rises(estimate, from + 1, reaches_half) }
    if passes_half < to { weight_below_rises(estimate, passes_half + 1, to) }
  }

  if passes_half - reaches_half > reaches_half / 100 { return none }
  spec middle = (reaches_half + passes_half) / 2
  proof weight_below_rises(estimate, reaches_half + 1, middle + 1)
  proof weight_below_rises(estimate, middle, passes_half)
  (reaches_half + passes_half) / 2
}
