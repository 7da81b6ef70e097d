// Chooses how far apart the ridges stand.
//
// Ridges go down the page, and each is painted in front of those above it. Each one stands as high
// as it can without covering what matters in the ones behind. Lengths are in tenths of a pixel, and
// y grows downward, so a ridge's outline is at its baseline minus its height.

// Every outline has a height in each of these columns, with straight lines between them.
pub const columns = 341

pub const max_height = 2400
pub type Height = Int where 0 <= it <= max_height
pub type Outline = [Height; columns]

// The room that a role's label needs.
pub const min_gap = 440

// How far a ridge stays below a peak or a marker behind it, so that the two outlines don't touch.
pub const clearance = 80

// Returns each ridge's baseline. Every ridge stays visible in the `marked` columns too.
pub fn baselines(outlines: [Outline], marked: [Int]) -> List<Int> {
  var placed = List<Int>()
  var horizon = [0; columns]  // The next ridge may rise to this y in each column.
  for outline in outlines {
    baseline = highest_fit(outline, horizon, (placed.last() else 0) + min_gap)
    lower_horizon(edit horizon, outline, baseline, marked)
    placed.push(baseline)
  }

  placed
}

fn highest_fit(outline: Outline, horizon: [Int; columns], from: Int) -> Int {
  var baseline = from
  for column in 0..columns { baseline = max(baseline, horizon[column] + outline[column]) }
  baseline
}

// A peak only reads as one if some of the hill shows. So wherever a ridge is within a fifth of its
// highest point, those in front stay below half of that height.
fn lower_horizon(edit horizon: [Int; columns], outline: Outline, baseline: Int, marked: [Int]) {
  peak = outline.max() else never
  for column in 0..columns {
    height = outline[column]
    is_crown = peak > 0 and 5 * height >= 4 * peak
    if is_crown { horizon[column] = max(horizon[column], baseline - peak / 2) }
    if is_crown or marked.has(column) {
      horizon[column] = max(horizon[column], baseline - height + clearance)
    }
  }
}
