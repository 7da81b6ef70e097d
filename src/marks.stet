// Where the offer's round marks stand, and what they cover.
import ./layout { Layout }
import ./pay { Pay }

pub const radius = 4.0

// This is the width that style.html gives `.offer-mark`, and marks.tests checks that they agree.
const stroke_width = 2.0

// Half of the stroke lies outside the circle.
const outer_radius = radius + stroke_width / 2.0

// The offer has a mark on each ridge's outline, and those go down the page with the rows.
pub data Marks { offer: Pay, x: F64, ys: List<F64> }

pub fn Marks.new(offer: Pay, plan: Layout) -> Marks {
  x = plan.axis.x_of(offer)
  Marks { offer, x, ys: List.filled_by(plan.outlines.size, at => plan.outline_y(at, x)) }
}

// Returns how much of an upright line the marks cover. Where two of them overlap, both count.
pub fn Marks.length_over(self, x: F64, top: F64, foot: F64) -> F64 {
  if (x - @x).abs() >= outer_radius { return 0.0 }
  reach = (outer_radius.powi(2) - (x - @x).powi(2)).sqrt()
  first = @ys.partition_point(y => y + reach <= top)
  last = @ys.partition_point(y => y - reach < foot)
  @ys[first..last].sum(y => min(y + reach, foot) - max(y - reach, top))
}
