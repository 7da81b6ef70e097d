// The lines of the medians and the quartiles, and whether anything hides them.
import ./comparison { Row }
import ./layout { Layout, height_at }
import ./marks { Marks }
import ./pay { Pay }
import ./quartiles { Quartiles }
import ./spacing

// A median or a quartile can lie where its ridge is flat, and still needs a line. This is less than
// the 8 pixels that are kept clear below a peak behind it.
const min_height = 6.0

// A line rises from its row's baseline. It's hidden if less than `min_height` of it is in view.
pub data Upright { kind: Kind, x: F64, height: F64, is_hidden: Bool }

pub type Kind = median | quartile

// `at` is the row's place in the layout. The median comes last, so that it's painted over a
// quartile at the same pay.
pub fn uprights_for(row: Row, plan: Layout, at: Int, marks: Marks?) -> List<Upright> {
  var figures = List<(Kind, Pay?)>()
  if row.quartiles is some(Quartiles { lower, upper }) {
    figures.extend([(:quartile, lower.estimate), (:quartile, upper.estimate)])
  }

  figures.push((:median, row.median.estimate))
  figures.filter_map(((kind, figure)) => {
    x = plan.axis.x_of(try figure)
    height = max(height_at(plan.outlines[at], x), min_height)
    Upright { kind, x, height, is_hidden: length_in_view(x, height, plan, at, marks) < min_height }
  })
}

// The ridges in front cover a line from its foot up, and the offer's marks cover parts of the rest.
fn length_in_view(x: F64, height: F64, plan: Layout, at: Int, marks: Marks?) -> F64 {
  top = plan.baseline_y(at) - height
  var above_ridges = height
  for front in at + 1..plan.outlines.size {
    if plan.baselines[front] - spacing.max_height > plan.baselines[at] { break }
    above_ridges = min(above_ridges, max(plan.outline_y(front, x) - top, 0.0))
  }

  above_ridges - (marks?.length_over(x, top, top + above_ridges) else 0.0)
}
