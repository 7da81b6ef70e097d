// Draws the comparison as SVG. Lengths are in pixels, measured from the plot's top left corner.
import markup
import unicode
import ./axis { Axis }
import ./comparison { Comparison, Row }
import ./estimate { Estimate, Tail }
import ./layout { Layout, column_width }
import ./marks { Marks }
import ./spacing { Outline, columns }
import ./uprights { Upright, uprights_for }
import ./wording

// This is copied into the picture, and so it has no comments. marks.stet relies on the width of the
// stroke of `.offer-mark`.
const style: Html = embed "style.html"

const margin = 32.0
const header_height = 124.0
const footer_height = 64.0  // Each line of the key adds to this.

// The distance from a line of text to a small one under it.
const line_height = 16.0

// An arrow runs at least this far past the axis.
const min_overhang = 84

// The space that's kept clear beyond an arrow's tip.
const tip_clearance = 24.0

// The column that says how much of each role the offer beats.
const standing_width = 84.0

// A longer name is cut short, and shown in full when the pointer is on its ridge.
const max_name_columns = 44

pub fn as_svg(comparison: Comparison, title: Str) -> Text {
  plan = layout.lay_out(comparison)
  bottom = plan.baseline_y(comparison.rows.size - 1)
  gutter = gutter_width(comparison.rows)
  left = margin + label_width(comparison.rows) + gutter
  right = gutter + margin + if comparison.offer is none { 0.0 } else { standing_width }
  width = px(max(left + axis.width + right, margin + header_width(comparison, title) + margin))
  key = key_lines(comparison)
  footer = footer_height + F64(key.size) * line_height
  height = px(header_height + bottom + footer)
  offer_marks = comparison.offer.map(figure => Marks(figure, plan))
  uprights = List.filled_by(comparison.rows.size, at => {
    uprights_for(comparison.rows[at], plan, at, offer_marks)
  })

  rows = List.filled_by(comparison.rows.size, at => {
    draw_row(comparison.rows[at], uprights[at], plan, at, gutter)
  })

  offer: Html = if offer_marks is some(placed) {
    draw_offer(placed, comparison.rows, plan, gutter)
  } else {
    ""
  }

  picture: Html = """
    <svg xmlns="http://www.w3.org/2000/svg" width="{width}" height="{height}" viewBox="0 0 {width} {height}">
    <title>{title}</title>
    {style}<rect width="100%" height="100%" fill="#fcfaf5"/>
    <text class="title" x="{margin}" y="46">{title}</text>
    <text x="{margin}" y="68">{wording.basis_text(comparison)}</text>
    <g transform="translate({px(left)} {header_height})">
    {draw_axis(plan.axis, bottom)}{rows}{offer}{draw_hidden_uprights(uprights, plan)}</g>
    {draw_key(header_height + bottom + 56.0, key)}</svg>

    """
  picture.xml()
}

fn px(length: F64) -> Text { length.to_fixed(1).without_trailing_zeros() }

fn draw_axis(pay_axis: Axis, bottom: F64) -> List<Html> {
  var parts = List<Html>()
  for tick in pay_axis.ticks() {
    (x, label) = (px(pay_axis.x_of(tick)), axis.tick_label(tick))
    parts.push("""
      <line class="grid" x1="{x}" x2="{x}" y1="-4" y2="{px(bottom + 8.0)}"/>
      <text x="{x}" y="-10" text-anchor="middle">{label}</text>
      <text x="{x}" y="{px(bottom + 24.0)}" text-anchor="middle">{label}</text>

      """)
  }

  parts
}

// A row's own y is 0 on its baseline.
fn draw_row(row: Row, uprights: [Upright], plan: Layout, at: Int, gutter: F64) -> Html {
  outline = plan.outlines[at]
  color = color_for(row, at, plan.outlines.size)
  """
    <g class="row" transform="translate(0 {px(plan.baseline_y(at))})"><title>{row.name}</title>
    <line class="baseline" x2="{axis.width}"/>
    {arrows_for(row.estimate).map(arrow => draw_arrow(arrow, plan.axis, gutter))}
    {draw_ridge(outline, color)}
    {uprights.map(upright => draw_upright(upright))}
    {draw_label(row, color, gutter)}</g>

    """
}

fn draw_ridge(outline: Outline, color: Str) -> Html {
  first = outline.find_where(height => height > 0) else return ""
  last = outline.find_last_where(height => height > 0) else first
  var points = List<Text>()
  for column in max(first - 1, 0)..=min(last + 1, columns - 1) {
    points.push("{px(F64(column) * column_width)},{px(F64(-outline[column]) / 10.0)}")
  }

  "<polygon class='ridge' fill='{color}' points='{points.join(" ")}'/>"
}

// Colors run from blue at the top to sand at the bottom. An undetermined median's ridge is gray.
fn color_for(row: Row, at: Int, row_count: Int) -> Text {
  if row.median.estimate is none { return "#dcdad4" }
  depth = (F64(at) + 0.5) / F64(row_count)
  "hsl({px(250.0 - 240.0 * depth)}, {px(26.0 + 56.0 * depth * depth)}%, {px(60.0 + 18.0 * depth)}%)"
}

// The median's solid line is styled in style.html, which goes whole into every picture. The other
// three lines carry their own style, so that they add nothing to a picture that doesn't draw them.
fn draw_upright(upright: Upright) -> Html {
  (x, top) = (px(upright.x), px(-upright.height))
  match upright.kind {
    :median => "<line class='median' x1='{x}' x2='{x}' y1='0' y2='{top}'/>"
    :quartile => "<line class='quartile' stroke='#1f2733' stroke-opacity='0.5' x1='{x}' x2='{x}' y1='0' y2='{top}'/>"
  }
}

// The spacing doesn't keep these lines in view, so a hidden one is dotted over everything else.
fn draw_hidden_uprights(uprights: [List<Upright>], plan: Layout) -> List<Html> {
  var parts = List<Html>()
  for at, in_row in uprights {
    for upright in in_row.filter(line => line.is_hidden) {
      parts.push(draw_dotted(upright, plan.baseline_y(at)))
    }
  }

  parts
}

fn draw_dotted(upright: Upright, baseline: F64) -> Html {
  path = "M{px(upright.x)},{px(baseline)}V{px(baseline - upright.height)}"
  match upright.kind {
    :median => "<path class='median-behind' stroke='#1f2733' stroke-width='2.5' stroke-dasharray='2.5 1.5' d='{path}'/>"
    :quartile => "<path class='quartile-behind' stroke='#1f2733' stroke-opacity='0.7' stroke-dasharray='1 2' d='{path}'/>"
  }
}

// A tail is an arrow that leaves the axis, since it has no last value to be drawn at.
data Arrow { side: Side, tail: Tail, total_weight: Int }

table Side | axis_end: F64 | direction: F64 | anchor: Str | relation: Str {
  lower    | 0.0           | -1.0           | "start"     | "up to"
  upper    | axis.width    | 1.0            | "end"       | "from"
}

fn arrows_for(estimate: Estimate) -> List<Arrow> {
  var arrows = List<Arrow>()
  total_weight = estimate.total_weight()
  if estimate.lower_tail() is some(tail) { arrows.push(Arrow { side: :lower, tail, total_weight }) }
  if estimate.upper_tail() is some(tail) { arrows.push(Arrow { side: :upper, tail, total_weight }) }
  arrows
}

fn Arrow.label(self) -> Text {
  percent = wording.percent_text(@tail.weight, @total_weight)
  "{percent} {@side.relation} {@tail.limit.with_commas()}"
}

fn draw_arrow(arrow: Arrow, pay_axis: Axis, gutter: F64) -> Html {
  Arrow { side, tail, total_weight } = arrow
  tip_x = side.axis_end + side.direction * (gutter - tip_clearance)
  (start, tip, back) = (px(pay_axis.x_of(tail.limit)), px(tip_x), px(tip_x - side.direction * 6.0))

  // Most roles have some open ad, so a slight tail is drawn faintly to let the large ones stand
  // out.
  kind = if tail.weight < total_weight / 20 { "slight" } else { "large" }
  """
    <path class="tail {kind}" d="M{start},-4V4M{start},0H{tip}M{back},-4L{tip},0L{back},4"/>
    <text class="small {kind}" x="{tip}" y="-8" text-anchor="{side.anchor}">{arrow.label()}</text>
    """
}

fn draw_label(row: Row, color: Str, gutter: F64) -> Html {
  kind = if row.median.estimate is none { "undetermined" } else { "determined" }
  """
    <rect x="{7.0 - gutter}" y="-26" width="7" height="30" rx="2" fill="{color}"/>
    <text x="{-gutter}" y="-14" text-anchor="end"><tspan class="name">{short_name(row)}</tspan> · {ad_count_text(row)}</text>
    <text class="{kind}" x="{-gutter}" y="2" text-anchor="end">{median_label(row)}</text>
    """
}

fn short_name(row: Row) -> Text { unicode.truncate(row.name, max_name_columns) }

fn ad_count_text(row: Row) -> Text { row.ad_count().with_noun("ad", "ads") }

fn median_label(row: Row) -> Text {
  label = "median {wording.quantile_text(row.median)}"
  if row.median.at_least == row.median.at_most { return label }
  "{label} ({wording.limits_text(row.median)})"
}

// The viewer chooses the font, so this allows a generous width for each character.
fn label_width(rows: [Row]) -> F64 {
  var widest = 0.0
  for row in rows {
    name =
      9.5 * F64(unicode.display_width(short_name(row))) + 6.5 * F64(ad_count_text(row).size + 3)
    widest = max(widest, max(name, 6.2 * F64(median_label(row).size)))
  }

  widest
}

fn header_width(comparison: Comparison, title: Str) -> F64 {
  title_width = 16.0 * F64(unicode.display_width(title))
  if comparison.unread is none { return title_width }

  // The count of unread ads can make the line under the title wider than the plot.
  max(title_width, 6.5 * F64(unicode.display_width(wording.basis_text(comparison))))
}

// The arrows run into a gutter on each side of the plot. It holds their labels, which a ridge could
// otherwise be painted over.
fn gutter_width(rows: [Row]) -> F64 {
  var widest = min_overhang
  for row in rows {
    for arrow in arrows_for(row.estimate) { widest = max(widest, 7 * arrow.label().size) }
  }

  F64(widest) + tip_clearance
}

// This is painted over all the ridges. Their spacing keeps each mark's own outline in view.
fn draw_offer(placed: Marks, rows: [Row], plan: Layout, gutter: F64) -> Html {
  Marks { offer, x, ys } = placed
  right = axis.width + gutter + standing_width
  var standings = List<Html>()
  for at, row in rows {
    baseline = plan.baseline_y(at)
    standings.push("""
      <circle class="offer-mark" fill="{color_for(row, at, rows.size)}" cx="{px(x)}" cy="{px(ys[at])}" r="{marks.radius}"/>
      <text class="offer" x="{right}" y="{px(baseline)}" text-anchor="end">{wording.standing_text(row.estimate, offer)}</text>
      <text class="small" x="{right}" y="{px(baseline + line_height)}" text-anchor="end">({wording.standing_limits_text(row.estimate, offer)})</text>

      """)
  }

  """
    <text class="offer" x="{px(x)}" y="-30" text-anchor="middle">Your offer: {offer.with_commas()}</text>
    <text class="offer" x="{right}" y="-30" text-anchor="end">It beats</text>
    <line class="offer-line" x1="{px(x)}" x2="{px(x)}" y1="-4" y2="{px(plan.baseline_y(rows.size - 1) + 8.0)}"/>
    {standings}
    """
}

fn key_lines(comparison: Comparison) -> List<Html> {
  median_mark = if comparison.has_quartiles() { "A dark upright line" } else { "An upright line" }
  var lines: List<Html> = [
    "Equal areas are equal parts of a role's ads, on a logarithmic scale. {median_mark} is an estimated median, and brackets give the medians that the ads allow.",
    "A median's line is heavily dotted if it would be hidden. An arrow holds the part that open-ended ads leave beyond a figure, with nothing to say how far.",
  ]

  if comparison.has_quartiles() {
    lines.push(
      "Lighter upright lines are the lower and upper quartiles, dotted if they would be hidden. One that the ads leave open on a side is undetermined, and has no line."
    )
  }

  if comparison.offer is not none {
    lines.push(
      "Under each \"It beats\" figure, brackets give how much of the role the ads allow your offer to beat, whatever each job really pays."
    )
  }

  lines
}

fn draw_key(y: F64, lines: [Html]) -> List<Html> {
  List.filled_by(lines.size, at => """
    <text class="small" x="{margin}" y="{px(y + F64(at) * line_height)}">{lines[at]}</text>

    """)
}
