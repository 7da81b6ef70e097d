// Chooses how far apart the ridges stand.
//
// Ridges go down the page, and each is painted in front of those above it. Each one stands as high
// as it can without covering what matters in the ones behind. Lengths are in tenths of a pixel, and
// y grows downward, so a ridge's outline is at its baseline minus its height.

// Every outline has a height in each of these columns, with straight lines between them.
pub const columns = 341

pub const max_height = 2400
pub type Height = Int where 0 <= it <= max_height
pub type Outline = [Height; columns]

// The room that a role's label needs.
pub const min_gap = 440

// How far a ridge stays below a peak or a marker behind it, so that the two outlines don't touch.
pub const clearance = 80

// A flat outline has no peak. If several columns tie for the highest, each of them is a peak.
pub spec fn is_peak(outline: Outline, column: Int) -> Bool {
  outline[column] > 0 and every other in 0..columns { outline[other] <= outline[column] }
}

spec fn must_show(outline: Outline, column: Int, marked: [Int]) -> Bool {
  is_peak(outline, column) or marked.has(column)
}

// Returns each ridge's baseline. Every ridge stays visible in the `marked` columns too.
pub fn baselines(outlines: [Outline], marked: [Int]) -> List<Int> {
  claim result.size == outlines.size
  claim every at in 1..result.size { result[at] >= result[at - 1] + min_gap }

  // No ridge hides another's highest peak, or its marker.
  claim every front in 0..result.size, back in 0..front, column in 0..columns {
    if must_show(outlines[back], column, marked) {
      result[front] - outlines[front][column] >= result[back] - outlines[back][column] + clearance
    }
  }

  var placed = List<Int>()
  var horizon = [0; columns]  // The next ridge may rise to this y in each column.
  for at, outline in outlines {
    invariant every back in 0..at, column in 0..columns {
      if must_show(outlines[back], column, marked) {
        horizon[column] >= placed[back] - outlines[back][column] + clearance
      }
    }

    baseline = highest_fit(outline, horizon, (placed.last() else 0) + min_gap)
    lower_horizon(edit horizon, outline, baseline, marked)
    placed.push(baseline)
  }

  placed
}

fn highest_fit(outline: Outline, horizon: [Int; columns], from: Int) -> Int {
  claim result >= from
  claim every column in 0..columns { result - outline[column] >= horizon[column] }

  var baseline = from
  for column in 0..columns { baseline = max(baseline, horizon[column] + outline[column]) }
  baseline
}

// A peak only reads as one if some of the hill shows. So wherever a ridge is within a fifth of its
// highest point, those in front stay below half of that height.
fn lower_horizon(edit horizon: [Int; columns], outline: Outline, baseline: Int, marked: [Int]) {
  claim every column in 0..columns { horizon[column] >= (old horizon)[column] }
  claim every column in 0..columns {
    if must_show(outline, column, marked) {
      horizon[column] >= baseline - outline[column] + clearance
    }
  }

  peak = outline.max() else never
  for column in 0..columns {
    height = outline[column]
    is_crown = peak > 0 and 5 * height >= 4 * peak
    if is_crown { horizon[column] = max(horizon[column], baseline - peak / 2) }
    if is_crown or marked.has(column) {
      horizon[column] = max(horizon[column], baseline - height + clearance)
    }
  }
}
