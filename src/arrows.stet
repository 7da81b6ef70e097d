// A tail is shown as an arrow that leaves the axis, since it has no last value to be drawn at.
import ./axis
import ./estimate { Estimate, Tail }
import ./wording

pub data Arrow { side: Side, tail: Tail, total_weight: Int }

pub table Side | axis_end: F64 | direction: F64 | anchor: Str | relation: Str {
  lower        | 0.0           | -1.0           | "start"     | "up to"
  upper        | axis.width    | 1.0            | "end"       | "from"
}

pub fn arrows_for(estimate: Estimate) -> List<Arrow> {
  var arrows = List<Arrow>()
  total_weight = estimate.total_weight()
  if estimate.lower_tail() is some(tail) { arrows.push(Arrow { side: :lower, tail, total_weight }) }
  if estimate.upper_tail() is some(tail) { arrows.push(Arrow { side: :upper, tail, total_weight }) }
  arrows
}

pub fn Arrow.label(self) -> Text {
  percent = wording.percent_text(@tail.weight, @total_weight)
  "{percent} {@side.relation} {@tail.limit.with_commas()}"
}

// Most roles have some open ad, so a slight tail is drawn faintly to let the large ones stand out.
pub fn Arrow.is_slight(self) -> Bool { @tail.weight < @total_weight / 20 }
