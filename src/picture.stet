// Writes the comparison as SVG. Lengths are in pixels, measured from the plot's top left corner.
import markup
import ./arrows { Arrow, arrows_for }
import ./axis { Axis }
import ./captions
import ./comparison { Comparison, Row }
import ./layout { Layout, column_width }
import ./marks { Marks }
import ./page { Page, line_height, margin, plot_top }
import ./spacing { Outline, columns }
import ./uprights { Upright, uprights_for }
import ./wording

// This is copied into the picture, and so it has no comments. marks.stet relies on the width of the
// stroke of `.offer-mark`.
const style: Html = embed "style.html"

pub fn as_svg(comparison: Comparison, title: Str) -> Text {
  plan = layout.lay_out(comparison)
  frame = page.measure(comparison, plan, title)
  (width, height) = (px(frame.width), px(frame.height))
  picture: Html = """
    <svg xmlns="http://www.w3.org/2000/svg" width="{width}" height="{height}" viewBox="0 0 {width} {height}">
    <title>{title}</title>
    {style}<rect width="100%" height="100%" fill="#fcfaf5"/>
    <text class="title" x="{margin}" y="46">{title}</text>
    <text x="{margin}" y="68">{wording.basis_text(comparison)}</text>
    <g transform="translate({px(frame.plot_left)} {plot_top})">
    {draw_plot(comparison, plan, frame)}</g>
    {draw_key(captions.key_lines(comparison), frame)}</svg>

    """
  picture.xml()
}

fn px(length: F64) -> Text { length.to_fixed(1).without_trailing_zeros() }

// Each layer is painted over those before it.
fn draw_plot(comparison: Comparison, plan: Layout, frame: Page) -> List<Html> {
  rows = comparison.rows
  offer_marks = comparison.offer.map(offer => Marks(offer, plan))
  lines = List.filled_by(rows.size, at => uprights_for(rows[at], plan, at, offer_marks))

  var layers = draw_axis(plan.axis, frame.plot_height)
  for at, row in rows { layers.push(draw_row(row, lines[at], plan, at, frame)) }
  if offer_marks is some(placed) { layers.push(draw_offer(placed, rows, plan, frame)) }
  layers.append(draw_hidden_uprights(lines, plan))
  layers
}

fn draw_axis(pay_axis: Axis, bottom: F64) -> List<Html> {
  var parts = List<Html>()
  for tick in pay_axis.ticks() {
    (x, label) = (px(pay_axis.x_of(tick)), axis.tick_label(tick))
    parts.push("""
      <line class="grid" x1="{x}" x2="{x}" y1="-4" y2="{px(bottom + 8.0)}"/>
      <text x="{x}" y="-10" text-anchor="middle">{label}</text>
      <text x="{x}" y="{px(bottom + 24.0)}" text-anchor="middle">{label}</text>

      """)
  }

  parts
}

// A row's own y is 0 on its baseline.
fn draw_row(row: Row, lines: [Upright], plan: Layout, at: Int, frame: Page) -> Html {
  outline = plan.outlines[at]
  color = color_for(row, at, plan.outlines.size)
  """
    <g class="row" transform="translate(0 {px(plan.baseline_y(at))})"><title>{row.name}</title>
    <line class="baseline" x2="{axis.width}"/>
    {arrows_for(row.estimate).map(arrow => draw_arrow(arrow, plan.axis, frame))}
    {draw_ridge(outline, color)}
    {lines.map(line => draw_upright(line))}
    {draw_label(row, color, frame)}</g>

    """
}

fn draw_ridge(outline: Outline, color: Str) -> Html {
  first = outline.find_where(height => height > 0) else return ""
  last = outline.find_last_where(height => height > 0) else first
  var points = List<Text>()
  for column in max(first - 1, 0)..=min(last + 1, columns - 1) {
    points.push("{px(F64(column) * column_width)},{px(F64(-outline[column]) / 10.0)}")
  }

  "<polygon class='ridge' fill='{color}' points='{points.join(" ")}'/>"
}

// Colors run from blue at the top to sand at the bottom. An undetermined median's ridge is gray.
fn color_for(row: Row, at: Int, row_count: Int) -> Text {
  if row.median.estimate is none { return "#dcdad4" }
  depth = (F64(at) + 0.5) / F64(row_count)
  "hsl({px(250.0 - 240.0 * depth)}, {px(26.0 + 56.0 * depth * depth)}%, {px(60.0 + 18.0 * depth)}%)"
}

// The median's solid line is styled in style.html, which goes whole into every picture. The other
// three lines carry their own style, so that they add nothing to a picture that doesn't draw them.
fn draw_upright(upright: Upright) -> Html {
  (x, top) = (px(upright.x), px(-upright.height))
  match upright.kind {
    :median => "<line class='median' x1='{x}' x2='{x}' y1='0' y2='{top}'/>"
    :quartile => "<line class='quartile' stroke='#1f2733' stroke-opacity='0.5' x1='{x}' x2='{x}' y1='0' y2='{top}'/>"
  }
}

// The spacing doesn't keep these lines in view, so a hidden one is dotted over everything else.
fn draw_hidden_uprights(lines: [List<Upright>], plan: Layout) -> List<Html> {
  var parts = List<Html>()
  for at, in_row in lines {
    for upright in in_row.filter(line => line.is_hidden) {
      parts.push(draw_dotted(upright, plan.baseline_y(at)))
    }
  }

  parts
}

fn draw_dotted(upright: Upright, baseline: F64) -> Html {
  path = "M{px(upright.x)},{px(baseline)}V{px(baseline - upright.height)}"
  match upright.kind {
    :median => "<path class='median-behind' stroke='#1f2733' stroke-width='2.5' stroke-dasharray='2.5 1.5' d='{path}'/>"
    :quartile => "<path class='quartile-behind' stroke='#1f2733' stroke-opacity='0.7' stroke-dasharray='1 2' d='{path}'/>"
  }
}

fn draw_arrow(arrow: Arrow, pay_axis: Axis, frame: Page) -> Html {
  Arrow { side, tail, .. } = arrow
  tip_x = side.axis_end + side.direction * frame.overhang()
  (start, tip, back) = (px(pay_axis.x_of(tail.limit)), px(tip_x), px(tip_x - side.direction * 6.0))

  kind = if arrow.is_slight() { "slight" } else { "large" }
  """
    <path class="tail {kind}" d="M{start},-4V4M{start},0H{tip}M{back},-4L{tip},0L{back},4"/>
    <text class="small {kind}" x="{tip}" y="-8" text-anchor="{side.anchor}">{arrow.label()}</text>
    """
}

fn draw_label(row: Row, color: Str, frame: Page) -> Html {
  kind = if row.median.estimate is none { "undetermined" } else { "determined" }
  right = -frame.gutter
  """
    <rect x="{right + 7.0}" y="-26" width="7" height="30" rx="2" fill="{color}"/>
    <text x="{right}" y="-14" text-anchor="end"><tspan class="name">{captions.short_name(row)}</tspan> · {captions.ad_count(row)}</text>
    <text class="{kind}" x="{right}" y="2" text-anchor="end">{captions.median_label(row)}</text>
    """
}

// This is painted over all the ridges. Their spacing keeps each mark's own outline in view.
fn draw_offer(placed: Marks, rows: [Row], plan: Layout, frame: Page) -> Html {
  Marks { offer, x, ys } = placed
  right = frame.standings_end()
  var standings = List<Html>()
  for at, row in rows {
    baseline = plan.baseline_y(at)
    standings.push("""
      <circle class="offer-mark" fill="{color_for(row, at, rows.size)}" cx="{px(x)}" cy="{px(ys[at])}" r="{marks.radius}"/>
      <text class="offer" x="{right}" y="{px(baseline)}" text-anchor="end">{wording.standing_text(row.estimate, offer)}</text>
      <text class="small" x="{right}" y="{px(baseline + line_height)}" text-anchor="end">({wording.standing_limits_text(row.estimate, offer)})</text>

      """)
  }

  """
    <text class="offer" x="{px(x)}" y="-30" text-anchor="middle">Your offer: {offer.with_commas()}</text>
    <text class="offer" x="{right}" y="-30" text-anchor="end">It beats</text>
    <line class="offer-line" x1="{px(x)}" x2="{px(x)}" y1="-4" y2="{px(frame.plot_height + 8.0)}"/>
    {standings}
    """
}

fn draw_key(lines: [Html], frame: Page) -> List<Html> {
  List.filled_by(lines.size, at => """
    <text class="small" x="{margin}" y="{px(frame.key_y(at))}">{lines[at]}</text>

    """)
}
