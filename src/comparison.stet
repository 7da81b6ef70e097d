// Everything that's reported about the ads, before it's put into words or drawn.
import ./ads { Listing, ads_in }
import ./currency { Currency }
import ./estimate { Estimate }
import ./median { median_of }
import ./pay { Pay, Schedule }
import ./quantile { Quantile }
import ./quartiles { Quartiles, quartiles_of }
import ./roles { Role, distinct_ads, is_same_name, ranges_for }

pub data Row {
  name: Text,
  estimate: Estimate,
  median: Quantile,
  quartiles: Quartiles?,  // Every row has these if they were asked for, and otherwise none does.
}

pub data Comparison {
  rows: List<Row>,
  offer: Pay?,
  repostings: Int,
  without_pay: Int,
  unread: Int?,  // This is none unless pay was worded.
  currency: Currency,
  schedule: Schedule,
}

pub fn compare(
  listing: Listing,
  schedule: Schedule,
  offer: Pay?,
  with_quartiles: Bool,
) -> Comparison {
  claim every at in 1..result.rows.size {
    result.rows[at - 1].median.rank() >= result.rows[at].median.rank()
  }

  // Each distinct ad is in its own role's row exactly once, and in no other.
  spec paid = ads_in(listing.entries)
  spec counted = distinct_ads(paid)
  claim every ad in paid {
    any row in result.rows { is_same_name(ad.role, row.name) }
  }

  claim every later in 0..result.rows.size, earlier in 0..later {
    not is_same_name(result.rows[earlier].name, result.rows[later].name)
  }

  claim every row in result.rows { row.estimate.ranges == ranges_for(counted, row.name) }
  claim result.rows.sum(row => row.estimate.ranges.size) + result.repostings == paid.size

  // A row's median and quartiles are those of its own ads, and the offer is passed on as it came.
  claim every row in result.rows { row.median == median_of(row.estimate) }
  claim every row in result.rows {
    if with_quartiles { row.quartiles == quartiles_of(row.estimate) } else { row.quartiles is none }
  }

  claim result.offer == offer

  // The ads that were left out are counted as they were read.
  claim result.without_pay == listing.entries.count(entry => entry.outcome is :no_pay)
  claim if listing.is_worded { result.unread == listing.unread_count() }

  distinct = roles.without_repostings(listing.entries)
  groups = roles.group(distinct)
  unsorted = rows_for(groups, with_quartiles)
  prove every ad in distinct {
    any row in unsorted { is_same_name(ad.role, row.name) }
  }

  Comparison {
    rows: highest_first(unsorted),
    offer,
    repostings: listing.paid_count() - distinct.size,
    without_pay: listing.no_pay_count(),
    unread: if listing.is_worded { listing.unread_count() } else { none },
    currency: listing.currency,
    schedule,
  }
}

fn rows_for(groups: [Role], with_quartiles: Bool) -> List<Row> {
  claim result.size == groups.size
  claim every at, role in groups {
    result[at].name == role.name and result[at].estimate.ranges == role.ranges
  }

  claim every row in result { row.median == median_of(row.estimate) }
  claim every row in result {
    if with_quartiles { row.quartiles == quartiles_of(row.estimate) } else { row.quartiles is none }
  }

  var rows = List<Row>()
  for role in groups {
    estimate = Estimate(role.ranges)
    quartiles: Quartiles? = if with_quartiles { quartiles_of(estimate) } else { none }
    rows.push(Row { name: role.name, median: median_of(estimate), quartiles, estimate })
  }

  rows
}

// Roles that tie stay in the order of their first ads.
fn highest_first(rows: [Row]) -> List<Row> {
  claim is_permutation(result, rows)
  claim every at in 1..result.size { result[at - 1].median.rank() >= result[at].median.rank() }

  rows.sorted_by(row => -row.median.rank())
}

pub fn Row.ad_count(self) -> Int { @estimate.ranges.size }

pub fn Comparison.has_quartiles(self) -> Bool { @rows.any(row => row.quartiles is not none) }
