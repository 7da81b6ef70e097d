// Everything that's reported about the ads, before it's put into words or drawn.
import ./ads { Listing }
import ./estimate { Estimate }
import ./median { Median, median_of }
import ./pay { Pay, Schedule }
import ./roles { Role }

pub data Row { name: Text, estimate: Estimate, median: Median }

pub data Comparison {
  rows: List<Row>,
  offer: Pay?,
  repostings: Int,
  without_pay: Int,
  currency: Text,
  schedule: Schedule,
}

pub fn compare(listing: Listing, schedule: Schedule, offer: Pay?) -> Comparison {
  claim every at in 1..result.rows.size {
    result.rows[at - 1].median.rank() >= result.rows[at].median.rank()
  }

  distinct = roles.without_repostings(listing.ads)
  Comparison {
    rows: highest_first(roles.group(distinct).map(role => row_for(role))),
    offer,
    repostings: listing.ads.size - distinct.size,
    without_pay: listing.without_pay,
    currency: listing.currency,
    schedule,
  }
}

fn row_for(role: Role) -> Row {
  estimate = Estimate(role.ranges)
  Row { name: role.name, median: median_of(estimate), estimate }
}

// Roles that tie stay in the order of their first ads.
fn highest_first(rows: [Row]) -> List<Row> {
  claim is_permutation(result, rows)
  claim every at in 1..result.size { result[at - 1].median.rank() >= result[at].median.rank() }

  rows.sorted_by(row => -row.median.rank())
}

pub fn Row.ad_count(self) -> Int { @estimate.ranges.size }
