// These tests read the SVG back, so that they check what a viewer would show.
import ./helpers {
  Quotes, Step, at_least, at_most, between, comparison_of, exactly, figure_at, ranges_of,
}
import ./pay { Pay, Range }

type Roles = List<Quotes> where 1 <= it.size <= 5

fn text_between(text: Str, start: Str, end: Str) -> Text? {
  (try text.cut_text(start).1).cut_text(end).0
}

fn number(text: Str?) -> F64 { text?.to_float() else panic("that's a number") }

data Drawn { source: Text, baseline: F64, points: List<(F64, F64)> }

// Returns the rows in the order that they're painted.
fn drawn_rows(svg: Str) -> List<Drawn> {
  svg.split_text("<g class=\"row\"").list()[1..].map(rest => {
    source = rest.cut_text("</g>").0
    pairs = text_between(source, "points='", "'") else ""
    Drawn {
      source,
      baseline: number(text_between(source, "translate(0 ", ")")),
      points: pairs.words().map(pair => (number(pair.cut(',').0), number(pair.cut(',').1))),
    }
  })
}

// Returns the y on the page of the ridge's outline, or of its baseline where it has none.
fn Drawn.top_at(self, x: F64) -> F64 {
  for at in 1..@points.size {
    ((x0, y0), (x1, y1)) = (@points[at - 1], @points[at])
    if x0 <= x <= x1 { return @baseline + y0 + (y1 - y0) * (x - x0) / (x1 - x0) }
  }

  @baseline
}

// Returns a number from each element that begins with `start`, whichever quotes it's in.
fn attributes(source: Str, start: Str, name: Str) -> List<F64> {
  source.replace("'", "\"")
    .split_text(start)
    .list()[1..]
    .map(element => { number(text_between(element.cut('>').0, " {name}=\"", "\"")) })
}

// The labeled grid lines are all that a reader has to tell what pay an x stands for.
data Tick { x: F64, figure: F64 }
data Ruler { ticks: List<Tick> }

fn Ruler.new(svg: Str) -> Ruler {
  ticks = svg.split_text("<line class=\"grid\"").list()[1..].map(rest => {
    x = text_between(rest, "x1=\"", "\"") else panic("a grid line has an x")
    label = text_between(rest, "<text x=\"{x}\" y=\"-10\" text-anchor=\"middle\">", "k<")
    Tick { x: number(x), figure: 1000.0 * number(label) }
  })

  Ruler { ticks }
}

// Goes by the first and the last tick. Each of the three coordinates is rounded to 0.1.
fn Ruler.puts(self, figure: F64, x: F64) -> Bool {
  (first, last) = (@ticks[0], @ticks[@ticks.size - 1])
  part = (figure / first.figure).ln() / (last.figure / first.figure).ln()
  rounding = 0.0501 * (1.0 + part.abs() + (1.0 - part).abs())
  (first.x + part * (last.x - first.x) - x).abs() <= rounding
}

// Returns what's written under "It beats" at the height of this row.
fn standing_beside(svg: Str, row: Drawn) -> Text? {
  text_between(svg, "y=\"{row.baseline}\" text-anchor=\"end\">", "<")
    ?.replace("&lt;", "<")
    .replace("&gt;", ">")
}

test "no ridge is painted over another's highest peak" (roles: Roles) {
  rows = drawn_rows(as_svg(comparison_of(roles.map(quotes => ranges_of(quotes))), ""))
  expect rows.size == roles.size
  for back, row in rows {
    top = row.points.map(point => point.1).min() else continue
    for (x, y) in row.points.filter(point => point.1 == top) {
      expect rows[back + 1..].all(front => front.top_at(x) > row.baseline + y + 7.9)
    }
  }
}

test "rows go down the page from the highest median, and only an estimate gets a line" {
  roles: List<List<Range>> = [[exactly(50_000)], [between(90_000, 110_000)], [at_least(70_000)]]
  [top, middle, bottom] = drawn_rows(as_svg(comparison_of(roles), "")) else panic("three rows")
  expect top.baseline < middle.baseline < bottom.baseline
  expect top.source.contains(">median about 99,500 (90,000 to 110,000)<")
  expect middle.source.contains(">median undetermined (at least 70,000)<")
  expect bottom.source.contains(">median 50,000<")
  expect [top, middle, bottom].map(row => row.source.contains("class='median'"))
    == [true, false, true]
}

test "names and titles can't add markup" {
  var compared = comparison_of([[exactly(50_000)]])
  compared.rows[0].name = "R&D <script>\u{1}"
  svg = as_svg(compared, "</title><script>")
  expect svg.contains("R&amp;D &lt;script&gt;\u{fffd}")
  expect not svg.contains("<script")
}

test "an open ad gets an arrow off the axis, and no ridge of its own" {
  svg = as_svg(comparison_of([[at_least(70_000)], [exactly(50_000)], [at_most(30_000)]]), "")
  [floor, closed, ceiling] = drawn_rows(svg) else panic("three rows")
  expect floor.points.is_empty() and floor.source.contains(">100% from 70,000<")
  expect ceiling.points.is_empty() and ceiling.source.contains(">100% up to 30,000<")
  expect number(text_between(floor.source, ",0H", "M")) > axis.width
  expect number(text_between(ceiling.source, ",0H", "M")) < 0.0
  expect not closed.source.contains("tail")
}

test "the offer is marked at one x, on a visible part of each ridge" (roles: Roles, step: Step) {
  offer = figure_at(step) + 4321
  compared = comparison_of(roles.map(quotes => ranges_of(quotes)), offer)
  svg = as_svg(compared, "")
  rows = drawn_rows(svg)
  marks = svg.split_text("<circle").list()[1..].map(mark => {
    (number(text_between(mark, "cx=\"", "\"")), number(text_between(mark, "cy=\"", "\"")))
  })

  expect marks.size == rows.size
  x = layout.lay_out(compared).axis.x_of(offer)
  for at, (mark_x, mark_y) in marks {
    // Coordinates are written to a tenth of a pixel.
    expect (mark_x - x).abs() < 0.051 and (mark_y - rows[at].top_at(x)).abs() < 0.051
    expect rows[at + 1..].all(front => front.top_at(x) > mark_y + 7.9)
  }
}

test "the offer's line and marks stand at its pay on the labeled axis" (roles: Roles, step: Step) {
  offer = figure_at(step) + 4321
  svg = as_svg(comparison_of(roles.map(quotes => ranges_of(quotes)), offer), "")
  ruler = Ruler(svg)
  expect ruler.ticks.all(tick => ruler.puts(tick.figure, tick.x))

  line = "<line class=\"offer-line\""
  places =
    attributes(svg, line, "x1") + attributes(svg, line, "x2") + attributes(svg, "<circle", "cx")
  expect places.size == 2 + roles.size and places.all(x => ruler.puts(F64(offer), x))
  expect svg.contains(">Your offer: {offer.with_commas()}<")
}

test "each role has its own figure for how much the offer beats" {
  roles: List<List<Range>> = [
    [exactly(40_000)],
    [exactly(50_000), exactly(95_000), exactly(110_000), exactly(120_000), exactly(130_000)],
    [at_least(70_000)],
    [exactly(200_000)],
  ]

  svg = as_svg(comparison_of(roles, offer: 100_000), "")
  expect drawn_rows(svg).map(row => standing_beside(svg, row) else "")
    == ["0%", "40%", "0% to 100%", "100%"]
  expect not as_svg(comparison_of(roles), "").contains("class=\"offer")
}

test "each row shows its own role's name, ads, median and standing" (roles: Roles, step: Step) {
  offer = figure_at(step) + 4321
  compared = comparison_of(roles.map(quotes => ranges_of(quotes)), offer)
  svg = as_svg(compared, "")
  for at, drawn in drawn_rows(svg) {
    row = compared.rows[at]
    role = row.name.trim_prefix("role ").to_int() else panic("the roles are numbered")
    expect drawn.source.contains(">{row.name}</tspan> · {roles[role].size} ad")
    expect drawn.source.contains(">median {wording.quantile_text(row.median)}")
    expect standing_beside(svg, drawn) == wording.standing_text(row.estimate, offer)
  }
}

test "each ridge is centered on its own role's pay" {
  roles: List<List<Range>> = [[exactly(45_000)], [exactly(180_000)], [exactly(70_000)]]
  svg = as_svg(comparison_of(roles), "")
  for at, row in drawn_rows(svg) {
    center = row.points.sum(((x, y)) => x * y) / row.points.sum(((_, y)) => y)
    expect Ruler(svg).puts([180_000.0, 70_000.0, 45_000.0][at], center)
  }
}

test "each arrow starts at the pay that its label gives" {
  ranges: List<Range> = [
    at_most(30_000),
    between(50_000, 60_000),
    at_least(90_000),
    at_least(95_000),
  ]
  svg = as_svg(comparison_of([ranges]), "")
  [_, lower, upper] = svg.split_text("<path").list() else panic("two arrows")
  expect lower.contains(">25% up to 30,000<") and upper.contains(">50% from 90,000<")
  expect Ruler(svg).puts(30_000.0, number(text_between(lower, "d=\"M", ",")))
  expect Ruler(svg).puts(90_000.0, number(text_between(upper, "d=\"M", ",")))
}

test "no offer is said to beat all of a role with an open ad, which has an arrow" (quotes: Quotes) {
  svg = as_svg(comparison_of([ranges_of(quotes)], offer: pay.max_pay), "")
  [row] = drawn_rows(svg) else panic("one row")
  is_open = quotes.any(quote => quote is :floor(_))
  standing = standing_beside(svg, row) else ""
  expect if is_open {
    standing.ends_with("% to 100%") and standing != "100% to 100%"
  } else {
    standing == "100%"
  }

  expect row.source.contains("% from ") == is_open
  expect row.source.contains("% up to ") == quotes.any(quote => quote is :ceiling(_))
}

test "the medians and the offer are painted over the ridges, and all is on the page" (
  roles: Roles,
) {
  svg = as_svg(comparison_of(roles.map(quotes => ranges_of(quotes)), offer: 85_000), "")
  rows = drawn_rows(svg)
  expect rows.all(row => not (row.source.cut_text("class='median'").1 else "").contains("<polygon"))
  expect not (svg.cut_text("class=\"offer").1 else "").contains("<polygon")

  lowest = rows[rows.size - 1].baseline
  expect attributes(svg, "<line class=\"offer-line\"", "y2")[0] > lowest
  expect rows.all(row => row.points.all(((_, y)) => row.baseline + y >= 0.0))

  origin = text_between(svg, "<g transform=\"translate(", ")") else panic("the plot has an origin")
  (left, top) = (number(origin.cut(' ').0), number(origin.cut(' ').1))
  expect top + lowest + 24.0 < attributes(svg, "<svg", "height")[0]
  expect attributes(svg, "<text class=\"offer\"", "x")
    .all(x => left + x < attributes(svg, "<svg", "width")[0])
}

test "the axis has the same labels above and below" {
  svg = as_svg(comparison_of([[between(30_000, 200_000)]]), "")
  for tick in svg.split_text("<line class=\"grid\"").list()[1..] {
    labels = tick.split_text("text-anchor=\"middle\">").list()[1..].map(rest => rest.cut('<').0)
    expect labels.size == 2 and labels[0] == labels[1]
    expect attributes(tick, "<text", "x")[0] == attributes(tick, "<text", "x")[1]
  }
}

test "an undetermined median and a large tail stand out" {
  slight = List.filled(20, exactly(50_000)) + [at_least(90_000)]
  [open, closed] =
    drawn_rows(as_svg(comparison_of([[at_least(70_000)], slight]), "")) else panic("two rows")
  expect open.source.contains("class=\"undetermined\"") and open.source.contains("tail large")
  expect closed.source.contains("class=\"determined\"") and closed.source.contains("tail slight")
}

test "a name is cut at 44 columns, and is whole in the ridge's title" {
  var compared = comparison_of([[exactly(50_000)]])
  name = "n".repeat(each(44, 45))
  compared.rows[0].name = name
  svg = as_svg(compared, "")
  label = text_between(svg, "<tspan class=\"name\">", "<") else ""
  expect label.char_count() == 44 and (label == name) == (name.size == 44)
  expect svg.contains("<title>{name}</title>")
}

test "an ad with no floor keeps a tail, however little of it the other ads leave there" {
  ranges: List<Range> = [between(30_000, 180_000), at_most(190_000), between(80_000, 190_000)]
  svg = as_svg(comparison_of([ranges], offer: 20_000), "")
  expect svg.contains(">&lt;1% up to 30,000<")
  expect standing_beside(svg, drawn_rows(svg)[0]) == "0% to 1%"
}

// Ordinary text in a bold sans-serif font is about this wide.
fn text_width(text: Str, font_size: F64) -> F64 { 0.55 * font_size * F64(text.char_count()) }

test "a long label on an arrow stays out of the plot, where a ridge would cover it" {
  ranges: List<Range> = [between(390_000_000, 400_000_000), at_least(390_000_000)]
  svg = as_svg(comparison_of([ranges, [exactly(50_000_000)]]), "")
  label = "43% from 400,000,000"
  expect svg.contains(">{label}<")
  expect attributes(svg, "<text class=\"small large\"", "x")[0] - text_width(label, 11.0)
    >= axis.width
}

test "a long title isn't cut off" {
  title =
    "What the job ads for warehouse, software and hospital roles paid in Greater Jakarta in 2026"
  svg = as_svg(comparison_of([[exactly(50_000)]]), title)
  expect margin + text_width(title, 24.0) <= attributes(svg, "<svg", "width")[0]
}

type Magnitude = Int where 0 <= it <= 6

test "every arrow's label and the title have room, however long they are" (
  roles: Roles,
  magnitude: Magnitude,
  title_size: u8,
) {
  factor = Int(10).pow(magnitude)
  scaled = roles.map(quotes => ranges_of(quotes).map(range => {
    Range { low: range.low.map(low => low * factor), high: range.high.map(high => high * factor) }
  }))

  title = "n".repeat(title_size)
  svg = as_svg(comparison_of(scaled, offer: 85_000 * factor), title)
  page_width = attributes(svg, "<svg", "width")[0]
  left = number(text_between(svg, "<g transform=\"translate(", " "))
  expect margin + text_width(title, 24.0) <= page_width

  // A label lies between the plot and the role's swatch on the left, or its standing on the right.
  for row in drawn_rows(svg) {
    swatch_end = attributes(row.source, "<rect", "x")[0] + 7.0
    standing_end = attributes(svg, "<text class=\"offer\"", "x")[1]
    standing_start = standing_end - text_width(standing_beside(svg, row) else "", 13.0)
    expect left + standing_end < page_width
    for element in row.source.split_text("<text class=\"small").list()[1..] {
      x = number(text_between(element, "x=\"", "\""))
      label = (text_between(element, ">", "<") else "").replace("&lt;", "<").replace("&gt;", ">")
      expect if label.contains("up to") {
        swatch_end < x and x + text_width(label, 11.0) <= 0.0
      } else {
        axis.width <= x - text_width(label, 11.0) and x < standing_start
      }
    }
  }
}

test "a name that's written from right to left can't reorder the count beside it" {
  var compared = comparison_of([[exactly(50_000)]])
  compared.rows[0].name = "מהנדס"
  svg = as_svg(compared, "")
  expect svg.contains("<tspan class=\"name\">מהנדס</tspan> · 1 ad")
  expect (text_between(svg, ".name \{", "}") else "").contains("unicode-bidi: isolate")
}

// A piece of text, and the part of the page that it covers.
data Label { text: Text, left: F64, right: F64, top: F64, bottom: F64 }

fn Label.overlaps(self, other: Label) -> Bool {
  @left < other.right and other.left < @right and @top < other.bottom and other.top < @bottom
}

// Returns each text in `source`, which is drawn with its origin at this point on the page.
fn labels_in(source: Str, origin_x: F64, origin_y: F64) -> List<Label> {
  source.split_text("<text").list()[1..].map(element => {
    tag = element.cut('>').0
    text = (text_between(element, ">", "<") else "").replace("&lt;", "<").replace("&gt;", ">")
    size = if tag.contains("small") { 11.0 } else { 13.0 }
    width = text_width(text, size)
    part_before = if tag.contains("end") { 1.0 } else if tag.contains("middle") { 0.5 } else { 0.0 }
    left = origin_x + number(text_between(tag, " x=\"", "\"")) - part_before * width
    y = origin_y + number(text_between(tag, " y=\"", "\""))
    Label { text, left, right: left + width, top: y - size, bottom: y + size / 4.0 }
  })
}

// Checks that each role's limits are under its own figure, and that they and the key are in clear
// view.
fn check_limits(compared: Comparison, offer: Pay) {
  svg = as_svg(compared, "")
  origin = text_between(svg, "<g transform=\"translate(", ")") else panic("the plot has an origin")
  (left, top) = (number(origin.cut(' ').0), number(origin.cut(' ').1))
  offer_layer = text_between(svg, "<line class=\"offer-line\"", "</g>") else ""
  standings = labels_in(offer_layer, left, top)
  key = labels_in(svg.split_text("</g>").list().last() else "", 0.0, 0.0)
  expect standings.size == 2 * compared.rows.size
  expect key.size == 3 and key[2].text.starts_with("Under each \"It beats\" figure, brackets give")

  var labels = standings + key + labels_in(text_between(svg, origin, "<g ") else "", left, top)
  for at, drawn in drawn_rows(svg) {
    labels.extend(labels_in(drawn.source, left, top + drawn.baseline))
    (figure, limits) = (standings[2 * at], standings[2 * at + 1])
    expect limits.text == "({wording.standing_limits_text(compared.rows[at].estimate, offer)})"
    expect (limits.right - figure.right).abs() < 0.01 and 0.0 <= limits.top - figure.bottom < 4.0

    // The ridges end with the axis, and the arrows beyond it.
    expect limits.left
      > left + axis.width + page.measure(compared, layout.lay_out(compared), "").overhang()
  }

  for label in standings + key {
    expect labels.count(other => other.overlaps(label)) == 1  // That's the label itself.
    expect 0.0 < label.left and label.right < attributes(svg, "<svg", "width")[0]
    expect label.bottom < attributes(svg, "<svg", "height")[0]
  }
}

test "the limits stand under each figure, and overlap nothing" (roles: Roles, step: Step) {
  offer = figure_at(step) + 4321
  check_limits(comparison_of(roles.map(quotes => ranges_of(quotes)), offer), offer)
}

test "the longest limits fit between the closest rows" {
  longest = List.filled(30, at_most(50_000)) + [at_least(60_000)]  // These make no ridge.
  compared = comparison_of([longest, longest, longest], offer: 100_000)
  svg = as_svg(compared, "")
  rows = drawn_rows(svg)
  expect (10.0 * (rows[2].baseline - rows[1].baseline)).round() == F64(spacing.min_gap)
  expect svg.count(">(96% to 100%)<") == 3
  check_limits(compared, 100_000)
}

test "without an offer, neither the rows nor the key mention one" {
  svg = as_svg(comparison_of([[between(50_000, 90_000)]]), "")
  expect not svg.contains("beats") and not svg.contains("%)<")
}

test "the count of what was left out isn't cut off, however large it is" {
  var compared = comparison_of([[exactly(50_000)]])
  count = each(0, 1_000_000)
  compared.currency = :named("GBP")
  compared.repostings = count
  compared.without_pay = count
  compared.unread = count
  svg = as_svg(compared, "")
  basis = text_between(svg, "y=\"68\">", "<") else ""
  expect basis.ends_with(" with unread pay.")
  expect margin + text_width(basis, 12.0) <= attributes(svg, "<svg", "width")[0]
}

test "the key explains the quartiles only if they're drawn, and fits on the page" {
  offer: Pay? = each(none, 60_000)
  expect not as_svg(comparison_of([[exactly(50_000)]], offer), "").contains("quartile")

  svg = as_svg(comparison_of([[exactly(50_000)]], offer, with_quartiles: true), "")
  key = labels_in(svg.split_text("</g>").list().last() else "", 0.0, 0.0)
  expect key[0].text.contains("A dark upright line is an estimated median")
  expect key[2].text.starts_with("Lighter upright lines are the lower and upper quartiles")
  expect key[2].text.ends_with("the ads leave open on a side is undetermined, and has no line.")
  for label in key {
    expect key.count(other => other.overlaps(label)) == 1
    expect label.right < attributes(svg, "<svg", "width")[0]
    expect label.bottom < attributes(svg, "<svg", "height")[0]
  }
}
