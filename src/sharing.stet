// Shares one ad's weight among the values that it allows.
//
// A guide lays all pay along a ruler, and gives likelier pay more room. An ad covers a stretch of
// that ruler, and its weight is spread evenly over the stretch. Pay beyond the guide's edges has
// room at the ruler's two ends but no position there, so an open ad needs no stand-in limit.
import ./pay { Range }

// What every ad weighs. Weights are whole numbers so that sharing loses nothing to rounding.
pub const ad_weight = 1_000_000_000

// Cell i holds the pay from edges[i] up to, but not including, edges[i + 1].
pub type Edge = Int where 1 <= it <= pay.max_pay + 1

// This is a million times any pay, so that the room which every value gets is negligible.
pub const guide_scale = 1_000_000_000_000_000_000
pub type Room = Int where 0 <= it <= guide_scale

const ruler_length = guide_scale + pay.max_pay + 2

// room_below[i] is the room for all pay below edges[i], out of `guide_scale`.
pub type Guide { pub readonly edges: List<Edge>, room_below: List<Room> }
  where edges.size >= 1, room_below.size == edges.size, edges.is_sorted(), room_below.is_sorted()

pub fn Guide.new(take edges: List<Edge>, take room_below: List<Room>) -> Guide {
  Guide { edges, room_below }
}

// Returns where the pay below `limit` ends on the ruler. Every value between the edges gets one
// more unit of room, so that an ad's stretch is never empty, however unlikely its pay.
pub fn Guide.position(self, limit: Int) -> Int {
  claim 0 < result < ruler_length

  next = @edges.partition_point(edge => edge <= limit)
  if next == 0 { return @room_below[0] + @edges[0] }
  cell = next - 1
  if next == @edges.size { return @room_below[cell] + @edges[cell] }

  room_per_unit = (@room_below[next] - @room_below[cell]) / (@edges[next] - @edges[cell])
  @room_below[cell] + room_per_unit * (limit - @edges[cell]) + limit
}

// The part of the ruler that an ad covers.
pub data Stretch { start: Int, end: Int }

pub fn Guide.stretch(self, range: Range) -> Stretch {
  Stretch {
    start: if range.low is some(low) { @position(low) } else { 0 },
    end: if range.high is some(high) { @position(high + 1) } else { ruler_length },
  }
}

// Returns how much of the ad's weight lies before this position.
pub fn Stretch.weight_before(self, position: Int) -> Int {
  claim 0 <= result <= ad_weight
  claim if position < @end { result < ad_weight }
  claim if @start == 0 and position > 0 { result > 0 }

  if position <= @start { return 0 }
  if position >= @end { return ad_weight }
  weight = ad_weight.mul_div(position - @start, @end - @start, :floor) else never

  // Rounding down always leaves an ad with no ceiling something above. It mustn't leave one with no
  // floor nothing below.
  if @start == 0 { max(weight, 1) } else { weight }
}

// Shares out every ad. Returns the weight below the first edge, the weight in each cell, and the
// weight from the last edge up.
pub fn Guide.share_out(self, ranges: [Range]) -> List<Int> {
  claim result.size == @edges.size + 1
  claim result.sum() == ranges.size * ad_weight
  claim every at, edge in @edges {
    result[..at + 1].sum() == ranges.sum(range => @stretch(range).weight_before(@position(edge)))
  }

  claim result[@edges.size] >= ranges.count(range => range.high is none)

  stretches = ranges.map(range => @stretch(range))
  var weights = List<Int>(), shared = 0
  for done, edge in @edges {
    invariant weights.size == done and weights.sum() == shared
    invariant shared <= ranges.size * ad_weight - ranges.count(range => range.high is none)
    invariant every at in 0..done {
      weights[..at + 1].sum()
        == ranges.sum(range => @stretch(range).weight_before(@position(@edges[at])))
    }

    position = @position(edge)
    below = stretches.sum(stretch => stretch.weight_before(position))
    prove below == ranges.sum(range => @stretch(range).weight_before(position))
    weights.push(below - shared)
    shared = below
  }

  weights.push(ranges.size * ad_weight - shared)
  weights
}

// Higher pay is further along the ruler.
proof fn position_rises(guide: Guide, lower: Int, higher: Int) {
  require lower <= higher
  claim guide.position(lower) <= guide.position(higher)
  claim if guide.edges[0] <= lower < higher <= guide.edges[guide.edges.size - 1] {
    guide.position(lower) < guide.position(higher)
  }
}

// Moving up the pay scale never takes back any of an ad's weight.
pub proof fn weight_rises(guide: Guide, range: Range, lower: Int, higher: Int) {
  require lower <= higher
  claim guide.stretch(range).weight_before(guide.position(lower))
    <= guide.stretch(range).weight_before(guide.position(higher))

  position_rises(guide, lower, higher)
}

// A guide has a position for every value of a closed range. Open ones may run past its edges.
pub spec fn covers(edges: [Edge], range: Range) -> Bool {
  if range.low is some(low) and range.high is some(high) {
    edges.size >= 1 and edges[0] <= low and high < edges[edges.size - 1]
  } else {
    true
  }
}

// Whatever the guide, an ad puts all of its weight within its range.
pub proof fn weight_stays_in_range(guide: Guide, range: Range, limit: Int) {
  require covers(guide.edges, range)

  spec weight = guide.stretch(range).weight_before(guide.position(limit))
  claim if range.low is some(low) and limit <= low { weight == 0 }
  claim if range.high is some(high) and high < limit { weight == ad_weight }
  claim if range.high is none { weight < ad_weight }

  if range.low is some(low) and limit <= low { position_rises(guide, limit, low) }
  if range.high is some(high) and high < limit { position_rises(guide, high + 1, limit) }
  if range.low is some(low) and range.high is some(high) { position_rises(guide, low, high + 1) }
}
