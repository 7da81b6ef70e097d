// These tests read the SVG back, so that they check what a viewer would show.
import ./helpers {
  Quotes, Step, at_least, at_most, between, comparison_of, exactly, figure_at, ranges_of,
}
import ./pay { Pay, Range }

type Roles = List<Quotes> where 1 <= it.size <= 5

fn text_between(text: Str, start: Str, end: Str) -> Text? {
  (try text.cut_text(start).1).cut_text(end).0
}

fn number(text: Str?) -> F64 { text?.to_float() else panic("that's a number") }

data Drawn { source: Text, baseline: F64, points: List<(F64, F64)> }

// Returns the rows in the order that they're painted.
fn drawn_rows(svg: Str) -> List<Drawn> {
  svg.split_text("<g class=\"row\"").list()[1..].map(rest => {
    source = rest.cut_text("</g>").0
    pairs = text_between(source, "points='", "'") else ""
    Drawn {
      source,
      baseline: number(text_between(source, "translate(0 ", ")")),
      points: pairs.words().map(pair => (number(pair.cut(',').0), number(pair.cut(',').1))),
    }
  })
}

// Returns the y on the page of the ridge's outline, or of its baseline where it has none.
fn Drawn.top_at(self, x: F64) -> F64 {
  for at in 1..@points.size {
    ((x0, y0), (x1, y1)) = (@points[at - 1], @points[at])
    if x0 <= x <= x1 { return @baseline + y0 + (y1 - y0) * (x - x0) / (x1 - x0) }
  }

  @baseline
}

// Returns a number from each element that begins with `start`, whichever quotes it's in.
fn attributes(source: Str, start: Str, name: Str) -> List<F64> {
  source.replace("'", "\"")
    .split_text(start)
    .list()[1..]
    .map(element => { number(text_between(element.cut('>').0, " {name}=\"", "\"")) })
}

// The labeled grid lines are all that a reader has to tell what pay an x stands for.
data Tick { x: F64, figure: F64 }
data Ruler { ticks: List<Tick> }

fn Ruler.new(svg: Str) -> Ruler {
  ticks = svg.split_text("<line class=\"grid\"").list()[1..].map(rest => {
    x = text_between(rest, "x1=\"", "\"") else panic("a grid line has an x")
    label = text_between(rest, "<text x=\"{x}\" y=\"-10\" text-anchor=\"middle\">", "k<")
    Tick { x: number(x), figure: 1000.0 * number(label) }
  })

  Ruler { ticks }
}

// Goes by the first and the last tick. Each of the three coordinates is rounded to 0.1.
fn Ruler.puts(self, figure: F64, x: F64) -> Bool {
  (first, last) = (@ticks[0], @ticks[@ticks.size - 1])
  part = (figure / first.figure).ln() / (last.figure / first.figure).ln()
  rounding = 0.0501 * (1.0 + part.abs() + (1.0 - part).abs())
  (first.x + part * (last.x - first.x) - x).abs() <= rounding
}

// Returns what's written under "It beats" at the height of this row.
fn standing_beside(svg: Str, row: Drawn) -> Text? {
  text_between(svg, "y=\"{row.baseline}\" text-anchor=\"end\">", "<")
    ?.replace("&lt;", "<")
    .replace("&gt;", ">")
}

test "no ridge is painted over another's highest peak" (roles: Roles) {
  rows = drawn_rows(as_svg(comparison_of(roles.map(quotes => ranges_of(quotes))), ""))
  expect rows.size == roles.size
  for back, row in rows {
    top = row.points.map(point => point.1).min() else continue
    for (x, y) in row.points.filter(point => point.1 == top) {
      expect rows[back + 1..].all(front => front.top_at(x) > row.baseline + y + 7.9)
    }
  }
}

test "rows go down the page from the highest median, and only an estimate gets a line" {
  roles: List<List<Range>> = [[exactly(50_000)], [between(90_000, 110_000)], [at_least(70_000)]]
  [top, middle, bottom] = drawn_rows(as_svg(comparison_of(roles), "")) else panic("three rows")
  expect top.baseline < middle.baseline < bottom.baseline
  expect top.source.contains(">median about 99,500 (90,000 to 110,000)<")
  expect middle.source.contains(">median undetermined (at least 70,000)<")
  expect bottom.source.contains(">median 50,000<")
  expect [top, middle, bottom].map(row => row.source.contains("class='median'"))
    == [true, false, true]
}

test "names and titles can't add markup" {
  var compared = comparison_of([[exactly(50_000)]])
  compared.rows[0].name = "R&D <script>\u{1}"
  svg = as_svg(compared, "</title><script>")
  expect svg.contains("R&amp;D &lt;script&gt;\u{fffd}")
  expect not svg.contains("<script")
}

test "an open ad gets an arrow off the axis, and no ridge of its own" {
  svg = as_svg(comparison_of([[at_least(70_000)], [exactly(50_000)], [at_most(30_000)]]), "")
  [floor, closed, ceiling] = drawn_rows(svg) else panic("three rows")
  expect floor.points.is_empty() and floor.source.contains(">100% from 70,000<")
  expect ceiling.points.is_empty() and ceiling.source.contains(">100% up to 30,000<")
  expect number(text_between(floor.source, ",0H", "M")) > axis.width
  expect number(text_between(ceiling.source, ",0H", "M")) < 0.0
  expect not closed.source.contains("tail")
}

test "the offer is marked at one x, on a visible part of each ridge" (roles: Roles, step: Step) {
  offer = figure_at(step) + 4321
  compared = comparison_of(roles.map(quotes => ranges_of(quotes)), offer)
  svg = as_svg(compared, "")
  rows = drawn_rows(svg)
  marks = svg.split_text("<circle").list()[1..].map(mark => {
    (number(text_between(mark, "cx=\"", "\"")), number(text_between(mark, "cy=\"", "\"")))
  })

  expect marks.size == rows.size
  x = layout.lay_out(compared).axis.x_of(offer)
  for at, (mark_x, mark_y) in marks {
    // Coordinates are written to a tenth of a pixel.
    expect (mark_x - x).abs() < 0.051 and (mark_y - rows[at].top_at(x)).abs() < 0.051
    expect rows[at + 1..].all(front => front.top_at(x) > mark_y + 7.9)
  }
}

test "the offer's line and marks stand at its pay on the labeled axis" (roles: Roles, step: Step) {
  offer = figure_at(step) + 4321
  svg = as_svg(comparison_of(roles.map(quotes => ranges_of(quotes)), offer), "")
  ruler = Ruler(svg)
  expect ruler.ticks.all(tick => ruler.puts(tick.figure, tick.x))

  line = "<line class=\"offer-line\""
  places =
    attributes(svg, line, "x1") + attributes(svg, line, "x2") + attributes(svg, "<circle", "cx")
  expect places.size == 2 + roles.size and places.all(x => ruler.puts(F64(offer), x))
  expect svg.contains(">Your offer: {offer.with_commas()}<")
}

test "each role has its own figure for how much the offer beats" {
  roles: List<List<Range>> = [
    [exactly(40_000)],
    [exactly(50_000), exactly(95_000), exactly(110_000), exactly(120_000), exactly(130_000)],
    [at_least(70_000)],
    [exactly(200_000)],
  ]

  svg = as_svg(comparison_of(roles, offer: 100_000), "")
  expect drawn_rows(svg).map(row => standing_beside(svg, row) else "")
    == ["0%", "40%", "0% to 100%", "100%"]
  expect not as_svg(comparison_of(roles), "").contains("class=\"offer")
}

test "each row shows its own role's name, ads, median and standing" (roles: Roles, step: Step) {
  offer = figure_at(step) + 4321
  compared = comparison_of(roles.map(quotes => ranges_of(quotes)), offer)
  svg = as_svg(compared, "")
  for at, drawn in drawn_rows(svg) {
    row = compared.rows[at]
    role = row.name.trim_prefix("role ").to_int() else panic("the roles are numbered")
    expect drawn.source.contains(">{row.name}</tspan> · {roles[role].size} ad")
    expect drawn.source.contains(">median {wording.quantile_text(row.median)}")
    expect standing_beside(svg, drawn) == wording.standing_text(row.estimate, offer)
  }
}

test "each ridge is centered on its own role's pay" {
  roles: List<List<Range>> = [[exactly(45_000)], [exactly(180_000)], [exactly(70_000)]]
  svg = as_svg(comparison_of(roles), "")
  for at, row in drawn_rows(svg) {
    center = row.points.sum(((x, y)) => x * y) / row.points.sum(((_, y)) => y)
    expect Ruler(svg).puts([180_000.0, 70_000.0, 45_000.0][at], center)
  }
}

test "each arrow starts at the pay that its label gives" {
  ranges: List<Range> = [
    at_most(30_000),
    between(50_000, 60_000),
    at_least(90_000),
    at_least(95_000),
  ]
  svg = as_svg(comparison_of([ranges]), "")
  [_, lower, upper] = svg.split_text("<path").list() else panic("two arrows")
  expect lower.contains(">25% up to 30,000<") and upper.contains(">50% from 90,000<")
  expect Ruler(svg).puts(30_000.0, number(text_between(lower, "d=\"M", ",")))
  expect Ruler(svg).puts(90_000.0, number(text_between(upper, "d=\"M", ",")))
}

test "no offer is said to beat all of a role with an open ad, which has an arrow" (quotes: Quotes) {
  svg = as_svg(comparison_of([ranges_of(quotes)], offer: pay.max_pay), "")
  [row] = drawn_rows(svg) else panic("one row")
  is_open = quotes.any(quote => quote is :floor(_))
  standing = standing_beside(svg, row) else ""
  expect if is_open {
    standing.ends_with("% to 100%") and standing != "100% to 100%"
  } else {
    standing == "100%"
  }

  expect row.source.contains("% from ") == is_open
  expect row.source.contains("% up to ") == quotes.any(quote => quote is :ceiling(_))
}

test "the medians and the offer are painted over the ridges" (roles: Roles) {
  svg = as_svg(comparison_of(roles.map(quotes => ranges_of(quotes)), offer: 85_000), "")
  rows = drawn_rows(svg)
  expect rows.all(row => not (row.source.cut_text("class='median'").1 else "").contains("<polygon"))
  expect not (svg.cut_text("class=\"offer").1 else "").contains("<polygon")
}

test "the axis has the same labels above and below" {
  svg = as_svg(comparison_of([[between(30_000, 200_000)]]), "")
  for tick in svg.split_text("<line class=\"grid\"").list()[1..] {
    labels = tick.split_text("text-anchor=\"middle\">").list()[1..].map(rest => rest.cut('<').0)
    expect labels.size == 2 and labels[0] == labels[1]
    expect attributes(tick, "<text", "x")[0] == attributes(tick, "<text", "x")[1]
  }
}

test "an undetermined median and a large tail stand out" {
  slight = List.filled(20, exactly(50_000)) + [at_least(90_000)]
  [open, closed] =
    drawn_rows(as_svg(comparison_of([[at_least(70_000)], slight]), "")) else panic("two rows")
  expect open.source.contains("class=\"undetermined\"") and open.source.contains("tail large")
  expect closed.source.contains("class=\"determined\"") and closed.source.contains("tail slight")
}

test "a name is cut at 44 columns, and is whole in the ridge's title" {
  var compared = comparison_of([[exactly(50_000)]])
  name = "n".repeat(each(44, 45))
  compared.rows[0].name = name
  svg = as_svg(compared, "")
  label = text_between(svg, "<tspan class=\"name\">", "<") else ""
  expect label.char_count() == 44 and (label == name) == (name.size == 44)
  expect svg.contains("<title>{name}</title>")
}

test "an ad with no floor keeps a tail, however little of it the other ads leave there" {
  ranges: List<Range> = [between(30_000, 180_000), at_most(190_000), between(80_000, 190_000)]
  svg = as_svg(comparison_of([ranges], offer: 20_000), "")
  expect svg.contains(">&lt;1% up to 30,000<")
  expect standing_beside(svg, drawn_rows(svg)[0]) == "0% to 1%"
}

test "a name that's written from right to left can't reorder the count beside it" {
  var compared = comparison_of([[exactly(50_000)]])
  compared.rows[0].name = "מהנדס"
  svg = as_svg(compared, "")
  expect svg.contains("<tspan class=\"name\">מהנדס</tspan> · 1 ad")
  expect (text_between(svg, ".name \{", "}") else "").contains("unicode-bidi: isolate")
}

test "without an offer, neither the rows nor the key mention one" {
  svg = as_svg(comparison_of([[between(50_000, 90_000)]]), "")
  expect not svg.contains("beats") and not svg.contains("%)<")
}
