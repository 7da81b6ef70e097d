// These tests read the SVG back, so that they check what a viewer would show.
import ./helpers {
  Quotes, Step, at_least, at_most, between, comparison_of, exactly, figure_at, ranges_of,
}
import ./pay { Range }

type Roles = List<Quotes> where 1 <= it.size <= 5

fn text_between(text: Str, start: Str, end: Str) -> Text? {
  (try text.cut_text(start).1).cut_text(end).0
}

fn number(text: Str?) -> F64 { text?.to_float() else panic("that's a number") }

data Drawn { source: Text, baseline: F64, points: List<(F64, F64)> }

// Returns the rows in the order that they're painted.
fn drawn_rows(svg: Str) -> List<Drawn> {
  svg.split_text("<g class=\"row\"").list()[1..].map(rest => {
    source = rest.cut_text("</g>").0
    pairs = text_between(source, "points='", "'") else ""
    Drawn {
      source,
      baseline: number(text_between(source, "translate(0 ", ")")),
      points: pairs.words().map(pair => (number(pair.cut(',').0), number(pair.cut(',').1))),
    }
  })
}

// Returns the y on the page of the ridge's outline, or of its baseline where it has none.
fn Drawn.top_at(self, x: F64) -> F64 {
  for at in 1..@points.size {
    ((x0, y0), (x1, y1)) = (@points[at - 1], @points[at])
    if x0 <= x <= x1 { return @baseline + y0 + (y1 - y0) * (x - x0) / (x1 - x0) }
  }

  @baseline
}

test "no ridge is painted over another's highest peak" (roles: Roles) {
  rows = drawn_rows(as_svg(comparison_of(roles.map(quotes => ranges_of(quotes))), ""))
  expect rows.size == roles.size
  for back, row in rows {
    top = row.points.map(point => point.1).min() else continue
    for (x, y) in row.points.filter(point => point.1 == top) {
      expect rows[back + 1..].all(front => front.top_at(x) > row.baseline + y + 7.9)
    }
  }
}

test "rows go down the page from the highest median, and only an estimate gets a line" {
  roles: List<List<Range>> = [[exactly(50_000)], [between(90_000, 110_000)], [at_least(70_000)]]
  [top, middle, bottom] = drawn_rows(as_svg(comparison_of(roles), "")) else panic("three rows")
  expect top.baseline < middle.baseline < bottom.baseline
  expect top.source.contains(">median about 99,500 (90,000 to 110,000)<")
  expect middle.source.contains(">median undetermined (at least 70,000)<")
  expect bottom.source.contains(">median 50,000<")
  expect [top, middle, bottom].map(row => row.source.contains("class='median'"))
    == [true, false, true]
}

test "names and titles can't add markup" {
  var compared = comparison_of([[exactly(50_000)]])
  compared.rows[0].name = "R&D <script>\u{1}"
  svg = as_svg(compared, "</title><script>")
  expect svg.contains("R&amp;D &lt;script&gt;\u{fffd}")
  expect not svg.contains("<script")
}

test "an open ad gets an arrow off the axis, and no ridge of its own" {
  svg = as_svg(comparison_of([[at_least(70_000)], [exactly(50_000)], [at_most(30_000)]]), "")
  [floor, closed, ceiling] = drawn_rows(svg) else panic("three rows")
  expect floor.points.is_empty() and floor.source.contains(">100% from 70,000<")
  expect ceiling.points.is_empty() and ceiling.source.contains(">100% up to 30,000<")
  expect number(text_between(floor.source, ",0H", "M")) > axis.width
  expect number(text_between(ceiling.source, ",0H", "M")) < 0.0
  expect not closed.source.contains("tail")
}

test "the offer is marked at one x, on a visible part of each ridge" (roles: Roles, step: Step) {
  offer = figure_at(step) + 4321
  compared = comparison_of(roles.map(quotes => ranges_of(quotes)), offer)
  svg = as_svg(compared, "")
  rows = drawn_rows(svg)
  marks = svg.split_text("<circle").list()[1..].map(mark => {
    (number(text_between(mark, "cx=\"", "\"")), number(text_between(mark, "cy=\"", "\"")))
  })

  expect marks.size == rows.size
  x = layout.lay_out(compared).axis.x_of(offer)
  for at, (mark_x, mark_y) in marks {
    // Coordinates are written to a tenth of a pixel.
    expect (mark_x - x).abs() < 0.051 and (mark_y - rows[at].top_at(x)).abs() < 0.051
    expect rows[at + 1..].all(front => front.top_at(x) > mark_y + 7.9)
  }
}
