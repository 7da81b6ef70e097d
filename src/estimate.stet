// Estimates a role's pay distribution from its ads.
//
// Every ad is shared out by a guide, the result is blurred into the next guide, and that repeats
// until the weights settle. Without the blur this is Turnbull's estimate, which piles all weight on
// a few values: ads for 80k to 100k and 100k to 120k would both be put at exactly 100k.
import ./blur { Blur }
import ./pay { Pay, Range }
import ./sharing { Edge, Guide, Room, ad_weight, guide_scale }

// The weights have settled once a round moves less than one part in this many.
const settled_parts = 100_000

// Most roles settle in under 100 rounds. One with nearly all its ads open can creep on for longer.
const max_rounds = 1000

// `guide` is the one that the last round shared by, so nothing here is blurred.
pub type Estimate { pub readonly ranges: List<Range>, guide: Guide }
  claim not @ranges.is_empty()
  claim every range in @ranges { sharing.covers(@guide.edges, range) }
  claim every range in @ranges { reaches(@guide.edges, range) }
  claim ends_at_a_ceiling(@guide.edges, @ranges)
  claim @ranges.size * ad_weight <= Int.max_value()

// The edges start no higher than the ad's floor, and end above its ceiling.
spec fn reaches(edges: [Edge], range: Range) -> Bool {
  edges.size >= 1
    and (if range.low is some(low) { edges[0] <= low } else { true })
    and (if range.high is some(high) { high < edges[edges.size - 1] } else { true })
}

// The last cell ends at a ceiling that some ad states. If none states one, there are no cells.
spec fn ends_at_a_ceiling(edges: [Edge], ranges: [Range]) -> Bool {
  edges.size == 1
    or (edges.size > 1 and any range in ranges { range.high == edges[edges.size - 1] - 1 })
}

// The weight that the ads leave beyond some pay, with nothing to say how far.
pub data Tail { weight: Int, limit: Pay }

pub fn Estimate.new(take ranges: List<Range>) -> Estimate {
  require not ranges.is_empty()
  claim result.ranges == old ranges

  edges = edges_for(ranges)
  var guide = guide_from(edges, List.filled(edges.size + 1, 1))
  var weights = guide.share_out(ranges)
  for _ in 0..max_rounds {
    guide = guide_from(edges, weights)
    previous = replace(edit weights, guide.share_out(ranges))
    if weight_moved(previous, weights) < ranges.size * ad_weight / settled_parts { break }
  }

  Estimate { ranges, guide }
}

// Cuts the pay from the lowest floor to the highest ceiling into cells that are 1% wide. No ad says
// anything about how pay is spread outside that. If there's no such pay, there's only one edge.
fn edges_for(ranges: [Range]) -> List<Edge> {
  claim every range in ranges { sharing.covers(result, range) }
  claim every range in ranges { reaches(result, range) }
  claim ends_at_a_ceiling(result, ranges)

  lowest_floor = ranges.filter_map(range => range.low).min()
  highest_ceiling = ranges.filter_map(range => range.high).max()
  some(ceiling) = highest_ceiling else return [lowest_floor else panic("every ad has a limit")]

  var edges = List<Edge>(), edge: Int = lowest_floor else (ceiling + 1)
  while edge <= ceiling {
    edges.push(edge)
    edge += max(edge / 100, 1)
  }

  edges.push(ceiling + 1)
  edges
}

// `weights` is as `Guide.share_out` returns it. The tails have no position to blur, so they stay.
fn guide_from(edges: [Edge], weights: [Int]) -> Guide {
  claim result.edges == edges

  cells = blur_cells(edges, weights)
  total = F64(weights.sum())
  var room_below = List<Room>(), room: Room = 0
  for edge in edges {
    part = (F64(weights[0]) + cells.weight_below((F64(edge) - 0.5).ln())) / total

    // Float rounding can leave this just below the room before it, or just above the whole.
    room = (part * F64(guide_scale)).to_int_clamped(room, guide_scale)
    room_below.push(room)
  }

  Guide(copy edges, room_below)
}

fn blur_cells(edges: [Edge], weights: [Int]) -> Blur { Blur(edges, weights[1..edges.size]) }

fn weight_moved(before: [Int], after: [Int]) -> Int {
  var change = 0
  for at, weight in before { change += (after[at] - weight).abs() }
  change / 2
}

pub fn Estimate.total_weight(self) -> Int { @ranges.size * ad_weight }

// The weight that has a position, blurred for drawing. It leaves out the tails.
pub fn Estimate.shape(self) -> Blur { blur_cells(@guide.edges, @guide.share_out(@ranges)) }

// Returns none if every ad has a ceiling.
pub fn Estimate.upper_tail(self) -> Tail? {
  claim (result is none) == every range in @ranges { range.high is not none }
  claim if result is some(tail) { tail.weight > 0 }

  // The tail starts at a figure that an ad states, and no ceiling is above that.
  claim if result is some(tail) {
    (any range in @ranges { range.low == tail.limit or range.high == tail.limit })
      and every range in @ranges { (range.high else 0) <= tail.limit }
  }

  open = @ranges.filter(range => range.high is none)
  lowest_open = try open.filter_map(range => range.low).min()
  highest_ceiling = @ranges.filter_map(range => range.high).max() else lowest_open
  Tail {
    weight: @guide.share_out(open)[@guide.edges.size],
    limit: max(lowest_open, highest_ceiling),
  }
}

// Returns none if every ad has a floor.
pub fn Estimate.lower_tail(self) -> Tail? {
  claim (result is none) == every range in @ranges { range.low is not none }
  claim if result is some(tail) { tail.weight > 0 }

  // The tail ends at a figure that an ad states, and no floor is below that.
  claim if result is some(tail) {
    (any range in @ranges { range.low == tail.limit or range.high == tail.limit })
      and every range in @ranges { (range.low else pay.max_pay) >= tail.limit }
  }

  open = @ranges.filter(range => range.low is none)
  highest_open = try open.filter_map(range => range.high).max()
  lowest_floor = @ranges.filter_map(range => range.low).min() else highest_open
  Tail { weight: @guide.share_out(open)[0], limit: min(highest_open, lowest_floor) }
}

// The least and the most weight below some pay. Even the estimate needs both, since it doesn't say
// where in a tail pay lies.
pub data Bounds { least: Int, most: Int }

// Each ad adds its own share, once.
pub spec fn Estimate.surely_below(self, limit: Edge) -> Int {
  @ranges.sum(range => share_of(@guide, range, limit).least)
}

pub spec fn Estimate.possibly_below(self, limit: Edge) -> Int {
  @ranges.sum(range => share_of(@guide, range, limit).most)
}

spec fn share_of(guide: Guide, range: Range, limit: Edge) -> Bounds {
  share_below(guide, range, limit, guide.position(limit))
}

pub fn Estimate.weight_below(self, limit: Int) -> Bounds {
  claim never panics
  claim if 1 <= limit <= pay.max_pay + 1 {
    result.least == @surely_below(limit) and result.most == @possibly_below(limit)
  }

  // An ad that's wholly below the limit counts in full, and one that's wholly above counts nothing.
  claim result.least
    >= ad_weight * @ranges.count(range => range.high is some(high) and high < limit)
  claim result.most
    <= ad_weight * @ranges.count(range => not (range.low is some(low) and low >= limit))
  claim result.least <= result.most

  // No pay is so high that all of an ad with no ceiling is surely below it. This only promises one
  // unit of its weight, which is a billionth. See `no_ceiling_is_invented` for the rest.
  claim result.least <= ad_weight * @ranges.size - @ranges.count(range => range.high is none)

  // Nor is any pay so low that all of an ad with no floor is surely above it.
  claim result.most >= @ranges.count(range => range.low is none)

  position = @guide.position(limit)
  var least = 0, most = 0
  for done, range in @ranges {
    invariant 0 <= least <= most <= done * ad_weight

    share = share_below(@guide, range, limit, position)
    least += share.least
    most += share.most
  }

  Bounds { least, most }
}

fn share_below(guide: Guide, range: Range, limit: Int, position: Int) -> Bounds {
  if range.low is some(low) and limit <= low { return Bounds { least: 0, most: 0 } }
  if range.high is some(high) and high < limit {
    return Bounds { least: ad_weight, most: ad_weight }
  }

  weight = guide.stretch(range).weight_before(position)
  Bounds {
    least: if limit < guide.edges[0] { 0 } else { weight },
    most: if limit > guide.edges[guide.edges.size - 1] { ad_weight } else { weight },
  }
}

// The weight of the ads that an offer surely beats, and of those that it may beat.
pub fn Estimate.allowed_below(self, offer: Pay) -> Bounds {
  // The estimate is never outside these limits.
  claim result.least <= @weight_below(offer).least and @weight_below(offer).most <= result.most

  surely = @ranges.count(range => range.high is some(high) and high < offer)
  possibly = @ranges.count(range => range.low is none or range.low is some(low) and low < offer)
  Bounds { least: surely * ad_weight, most: possibly * ad_weight }
}

spec fn allows(range: Range, salary: Pay) -> Bool {
  (range.low else salary) <= salary <= (range.high else salary)
}

// Whatever each job really pays within its ad, the part that an offer beats is within the limits.
pub proof fn limits_hold(estimate: Estimate, offer: Pay, salaries: [Pay]) {
  require salaries.size == estimate.ranges.size
  require every at, range in estimate.ranges { allows(range, salaries[at]) }

  spec beaten = ad_weight * salaries.count(salary => salary < offer)
  claim estimate.allowed_below(offer).least <= beaten <= estimate.allowed_below(offer).most
}

// Higher pay never has less weight below it.
pub proof fn weight_below_rises(estimate: Estimate, lower: Edge, higher: Edge) {
  require lower <= higher
  claim estimate.surely_below(lower) <= estimate.surely_below(higher)
  claim estimate.possibly_below(lower) <= estimate.possibly_below(higher)

  spec guide = estimate.guide
  prove every range in estimate.ranges {
    share_of(guide, range, lower).least <= share_of(guide, range, higher).least
      and share_of(guide, range, lower).most <= share_of(guide, range, higher).most
  } by {
    sharing.weight_rises(guide, range, lower, higher)
  }
}

// The ads that are wholly below a limit count in full, and those wholly above it count nothing.
pub proof fn weight_follows_ads(estimate: Estimate, limit: Edge) {
  spec ranges = estimate.ranges
  claim ad_weight * ranges.count(range => range.high is some(high) and high < limit)
    <= estimate.surely_below(limit)
  claim estimate.surely_below(limit) <= estimate.possibly_below(limit)
  claim estimate.possibly_below(limit)
    <= ad_weight * (ranges.size - ranges.count(range => range.low is some(low) and low >= limit))
}

// The weight is only in doubt below every floor, or above every ceiling.
pub proof fn weight_is_definite(estimate: Estimate, limit: Edge) {
  require any range in estimate.ranges { range.low is some(low) and low <= limit }
  require any range in estimate.ranges { range.high is some(high) and limit <= high + 1 }
  claim estimate.surely_below(limit) == estimate.possibly_below(limit)
}

// Take any pay, `beyond`, that's above every ceiling that the ads state.
pub proof fn no_ceiling_is_invented(estimate: Estimate, beyond: Edge, higher: Edge) {
  spec ranges = estimate.ranges

  require every range in ranges { (range.high else 0) < beyond }
  require beyond <= higher

  // The weight that's still open there stays open, however high the pay goes.
  claim estimate.surely_below(higher) == estimate.surely_below(beyond)

  // That includes the whole of each ad whose floor is that high.
  claim estimate.surely_below(higher)
    <= ad_weight * (ranges.size - ranges.count(range => range.low is some(low) and low >= beyond))

  spec guide = estimate.guide
  prove every range in ranges {
    share_of(guide, range, higher).least == share_of(guide, range, beyond).least
  }
}
