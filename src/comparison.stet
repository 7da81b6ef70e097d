// Everything that's reported about the ads, before it's put into words or drawn.
import ./ads { Listing }
import ./currency { Currency }
import ./estimate { Estimate }
import ./median { median_of }
import ./pay { Pay, Schedule }
import ./quantile { Quantile }
import ./quartiles { Quartiles, quartiles_of }
import ./roles { Role, distinct_ads, is_same_name, ranges_for }

pub data Row {
  name: Text,
  estimate: Estimate,
  median: Quantile,
  quartiles: Quartiles?,  // Every row has these if they were asked for, and otherwise none does.
}

pub data Comparison {
  rows: List<Row>,
  offer: Pay?,
  repostings: Int,
  without_pay: Int,
  unread: Int?,  // This is none unless pay was worded.
  currency: Currency,
  schedule: Schedule,
}

pub fn compare(
  listing: Listing,
  schedule: Schedule,
  offer: Pay?,
  with_quartiles: Bool,
) -> Comparison {
  claim every at in 1..result.rows.size {
    result.rows[at - 1].median.rank() >= result.rows[at].median.rank()
  }

  // Each distinct ad is in its own role's row exactly once, and in no other.
  spec counted = distinct_ads(listing.ads)
  claim every ad in listing.ads {
    any row in result.rows { is_same_name(ad.role, row.name) }
  }

  claim every later in 0..result.rows.size, earlier in 0..later {
    not is_same_name(result.rows[earlier].name, result.rows[later].name)
  }

  claim every row in result.rows { row.estimate.ranges == ranges_for(counted, row.name) }
  claim result.rows.sum(row => row.estimate.ranges.size) + result.repostings == listing.ads.size

  // A row's median and quartiles are those of its own ads, and the offer is passed on as it came.
  claim every row in result.rows { row.median == median_of(row.estimate) }
  claim every row in result.rows {
    if with_quartiles { row.quartiles == quartiles_of(row.estimate) } else { row.quartiles is none }
  }

  claim result.offer == offer

  // The ads that were left out are counted as they were read.
  claim result.without_pay == listing.without_pay
  claim if listing.is_worded { result.unread == listing.unread_count() }

  distinct = roles.without_repostings(listing.ads)
  groups = roles.group(distinct)
  unsorted = groups.map(role => row_for(role, with_quartiles))
  prove every at, role in groups {
    unsorted[at].name == role.name and unsorted[at].estimate.ranges == role.ranges
  }

  prove every ad in distinct {
    any row in unsorted { is_same_name(ad.role, row.name) }
  }

  Comparison {
    rows: highest_first(unsorted),
    offer,
    repostings: listing.ads.size - distinct.size,
    without_pay: listing.without_pay,
    unread: if listing.is_worded { listing.unread_count() } else { none },
    currency: listing.currency,
    schedule,
  }
}

fn row_for(role: Role, with_quartiles: Bool) -> Row {
  claim result.name == role.name and result.estimate.ranges == role.ranges
  claim result.median == median_of(result.estimate)
  claim if with_quartiles {
    result.quartiles == quartiles_of(result.estimate)
  } else {
    result.quartiles is none
  }

  estimate = Estimate(role.ranges)
  quartiles: Quartiles? = if with_quartiles { quartiles_of(estimate) } else { none }
  Row { name: role.name, median: median_of(estimate), quartiles, estimate }
}

// Roles that tie stay in the order of their first ads.
fn highest_first(rows: [Row]) -> List<Row> {
  claim is_permutation(result, rows)
  claim every at in 1..result.size { result[at - 1].median.rank() >= result[at].median.rank() }

  rows.sorted_by(row => -row.median.rank())
}

pub fn Row.ad_count(self) -> Int { @estimate.ranges.size }

pub fn Comparison.has_quartiles(self) -> Bool { @rows.any(row => row.quartiles is not none) }
