// Turns the estimates into ridges, and places them on one axis.
import ./axis { Axis }
import ./comparison { Comparison }
import ./estimate { Estimate }
import ./spacing { Outline, columns, is_peak }

pub const column_width = axis.width / F64(columns - 1)

// The height of a middling ridge, in tenths of a pixel.
const typical_height = 900.0

// There's an outline and a baseline for each of the comparison's rows.
pub type Layout {
  pub readonly axis: Axis,
  pub readonly outlines: List<Outline>,
  pub readonly baselines: List<Int>,
}
  claim @baselines.size == @outlines.size

  // The ridges go down the page in order, and none hides the highest peak of one behind it.
  claim every at in 1..@baselines.size { @baselines[at - 1] < @baselines[at] }
  claim every back in 0..@outlines.size, column in 0..columns {
    if is_peak(@outlines[back], column) { is_in_view(@outlines, @baselines, back, column) }
  }

// In this column, every ridge in front of `back` stays at least 8 pixels below it.
spec fn is_in_view(outlines: [Outline], baselines: [Int], back: Int, column: Int) -> Bool {
  if back < 0 or baselines.size != outlines.size or not (0 <= column < columns) { return false }
  every front in back + 1..outlines.size {
    baselines[front] - outlines[front][column] >= baselines[back] - outlines[back][column] + 80
  }
}

pub fn lay_out(comparison: Comparison) -> Layout {
  claim result.outlines.size == comparison.rows.size

  // Every ridge is in view in the columns on both sides of the offer, where it's marked.
  claim if comparison.offer is some(offer) {
    if column_before(result.axis.x_of(offer)) returns column {
      every back in 0..result.outlines.size {
        is_in_view(result.outlines, result.baselines, back, column)
          and is_in_view(result.outlines, result.baselines, back, column + 1)
      }
    }
  }

  pay_axis = axis_for(comparison)
  densities = comparison.rows.map(row => density(row.estimate, pay_axis))
  scale = scale_for(densities)
  outlines = densities.map(shares => outline_of(shares, scale))

  var marked = List<Int>()
  if comparison.offer is some(offer) {
    column = column_before(pay_axis.x_of(offer))
    marked = [column, column + 1]
  }

  Layout { axis: pay_axis, baselines: spacing.baselines(outlines, marked), outlines }
}

fn axis_for(comparison: Comparison) -> Axis {
  var figures = [comparison.offer].filter_map(offer => offer)
  for row in comparison.rows {
    figures.extend(row.estimate.ranges.filter_map(range => range.low))
    figures.extend(row.estimate.ranges.filter_map(range => range.high))
  }

  (some(lowest), some(highest)) = (figures.min(), figures.max()) else panic("there's an ad")
  Axis(lowest, highest)
}

// Returns the part of the role's weight that's in each column.
fn density(estimate: Estimate, pay_axis: Axis) -> List<F64> {
  shape = estimate.shape()
  List.filled_by(columns, column => {
    left = shape.weight_below(pay_axis.log_pay_at((F64(column) - 0.5) * column_width))
    right = shape.weight_below(pay_axis.log_pay_at((F64(column) + 0.5) * column_width))
    (right - left) / F64(estimate.total_weight())
  })
}

// All ridges share one scale, so that equal areas are equal parts of a role. A role that's wholly
// in its tails has no ridge, and no say in the scale.
fn scale_for(densities: [List<F64>]) -> F64 {
  peaks = densities.filter_map(shares => shares.max()).filter(peak => peak > 0.0).sorted()
  tallest = peaks.last() else return 0.0

  // A whole role can't peak lower than this, so a lower peak is a sliver that its tails left over.
  flattest = 1.0 / F64(columns)
  min(typical_height / max(peaks[peaks.size / 2], flattest), F64(spacing.max_height) / tallest)
}

fn outline_of(shares: [F64], scale: F64) -> Outline {
  var outline: Outline = [0; columns]
  for column, share in shares {
    outline[column] = (share * scale).round().to_int(0, spacing.max_height)
      else panic("the scale fits the tallest ridge")
  }

  outline
}

fn column_before(x: F64) -> Int {
  (x / column_width).floor().to_int(0, columns - 2) else panic("the axis holds every figure")
}

// Returns the height of the drawn outline at x, in pixels.
pub fn height_at(outline: Outline, x: F64) -> F64 {
  column = column_before(x)
  part = x / column_width - F64(column)
  (F64(outline[column]) * (1.0 - part) + F64(outline[column + 1]) * part) / 10.0
}

// Returns how far down the plot a row's baseline is, in pixels.
pub fn Layout.baseline_y(self, at: Int) -> F64 { F64(@baselines[at]) / 10.0 }

// Returns how far down the plot a row's outline is at x, in pixels.
pub fn Layout.outline_y(self, at: Int, x: F64) -> F64 {
  @baseline_y(at) - height_at(@outlines[at], x)
}
