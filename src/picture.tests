// What the picture shows. uprights.tests has its lines, and page.tests has whether it all fits.
import ./helpers {
  Quotes, Roles, Step, at_least, at_most, between, comparison_of, exactly, offer_at,
  quoted_comparison,
}
import ./pay { Range }
import ./viewer { Picture, only, select, text_between, view }

fn view_role_called(name: Str, title: Str = "") -> Picture {
  var compared = comparison_of([[exactly(50_000)]])
  compared.rows[0].name = name
  view(compared, title)
}

// The axis and the ridges

test "the axis has the same labels above and below" {
  for tick in view(comparison_of([[between(30_000, 200_000)]])).ticks {
    expect tick.above.text == tick.below.text and tick.above.number("x") == tick.below.number("x")
  }
}

test "rows go down the page from the highest median, and only an estimate gets a line" {
  roles: List<List<Range>> = [[exactly(50_000)], [between(90_000, 110_000)], [at_least(70_000)]]
  [top, middle, bottom] = view(comparison_of(roles)).rows else panic("three rows")
  expect top.baseline < middle.baseline < bottom.baseline
  expect top.source.contains(">median about 99,500 (90,000 to 110,000)<")
  expect middle.source.contains(">median undetermined (at least 70,000)<")
  expect bottom.source.contains(">median 50,000<")
  expect [top, middle, bottom].map(row => row.lines_of("median").size) == [1, 0, 1]
}

test "each ridge is centered on its own role's pay" {
  svg = view(comparison_of([[exactly(45_000)], [exactly(180_000)], [exactly(70_000)]]))
  for at, row in svg.rows {
    center = row.points.sum(point => point.x * point.y) / row.points.sum(point => point.y)
    expect svg.puts([180_000.0, 70_000.0, 45_000.0][at], center)
  }
}

test "no ridge is painted over another's highest peak" (roles: Roles) {
  rows = view(quoted_comparison(roles)).rows
  expect rows.size == roles.size
  for back, row in rows {
    top = row.points.map(point => point.y).min() else continue
    for peak in row.points.filter(point => point.y == top) {
      expect rows[back + 1..].all(front => front.top_at(peak.x) > row.baseline + top + 7.9)
    }
  }
}

test "the medians and the offer are painted over the ridges" (roles: Roles) {
  svg = view(quoted_comparison(roles, offer: 85_000))
  for row in svg.rows {
    expect not (row.source.cut_text("class='median'").1 else "").contains("<polygon")
  }

  expect not (svg.source.cut_text("class=\"offer").1 else "").contains("<polygon")
}

// The rows' labels

test "each row shows its own role's name, ads, median and standing" (roles: Roles, step: Step) {
  offer = offer_at(step)
  compared = quoted_comparison(roles, offer)
  svg = view(compared)
  for at, drawn in svg.rows {
    row = compared.rows[at]
    role = row.name.trim_prefix("role ").to_int() else panic("the roles are numbered")
    expect drawn.source.contains(">{row.name}</tspan> · {roles[role].size} ad")
    expect drawn.source.contains(">median {wording.quantile_text(row.median)}")
    expect svg.standing_beside(drawn).text == wording.standing_text(row.estimate, offer)
  }
}

test "an undetermined median and a large tail stand out" {
  slight = List.filled(20, exactly(50_000)) + [at_least(90_000)]
  [open, closed] = view(comparison_of([[at_least(70_000)], slight])).rows else panic("two rows")
  expect open.source.contains("class=\"undetermined\"") and open.source.contains("tail large")
  expect closed.source.contains("class=\"determined\"") and closed.source.contains("tail slight")
}

test "names and titles can't add markup" {
  svg = view_role_called("R&D <script>\u{1}", title: "</title><script>")
  expect svg.source.contains("R&amp;D &lt;script&gt;\u{fffd}")
  expect not svg.source.contains("<script")
}

test "a name is cut at 44 columns, and is whole in the ridge's title" {
  name = "n".repeat(each(44, 45))
  elements = view_role_called(name).rows[0].elements
  label = only(elements, ".name").text
  expect label.char_count() == 44 and (label == name) == (name.size == 44)
  expect only(elements, "title").text == name
}

test "a name that's written from right to left can't reorder the count beside it" {
  svg = view_role_called("מהנדס")
  expect svg.source.contains("<tspan class=\"name\">מהנדס</tspan> · 1 ad")
  expect (text_between(svg.source, ".name \{", "}") else "").contains("unicode-bidi: isolate")
}

// Arrows

test "an open ad gets an arrow off the axis, and no ridge of its own" {
  svg = view(comparison_of([[at_least(70_000)], [exactly(50_000)], [at_most(30_000)]]))
  [floor, closed, ceiling] = svg.rows else panic("three rows")
  expect floor.points.is_empty() and ceiling.points.is_empty()
  ([upper], [lower]) = (floor.arrows(), ceiling.arrows()) else panic("one arrow each")
  expect upper.label == "100% from 70,000" and upper.tip > axis.width
  expect lower.label == "100% up to 30,000" and lower.tip < 0.0
  expect not closed.source.contains("tail")
}

test "each arrow starts at the pay that its label gives" {
  ranges: List<Range> = [
    at_most(30_000),
    between(50_000, 60_000),
    at_least(90_000),
    at_least(95_000),
  ]
  svg = view(comparison_of([ranges]))
  [lower, upper] = svg.rows[0].arrows() else panic("two arrows")
  expect lower.label == "25% up to 30,000" and svg.puts(30_000.0, lower.start)
  expect upper.label == "50% from 90,000" and svg.puts(90_000.0, upper.start)
  expect select(svg.overlay, "path").is_empty()
}

test "an ad with no floor keeps a tail, however little of it the other ads leave there" {
  ranges: List<Range> = [between(30_000, 180_000), at_most(190_000), between(80_000, 190_000)]
  svg = view(comparison_of([ranges], offer: 20_000))
  expect svg.source.contains(">&lt;1% up to 30,000<")
  expect svg.standing_beside(svg.rows[0]).text == "0% to 1%"
}

// The offer

test "the offer is marked at one x, on a visible part of each ridge" (roles: Roles, step: Step) {
  compared = quoted_comparison(roles, offer_at(step))
  svg = view(compared)
  expect svg.marks().size == svg.rows.size
  x = layout.lay_out(compared).axis.x_of(offer_at(step))
  for at, mark in svg.marks() {
    // Coordinates are written to a tenth of a pixel.
    expect (mark.x - x).abs() < 0.051 and (mark.y - svg.rows[at].top_at(x)).abs() < 0.051
    expect svg.rows[at + 1..].all(front => front.top_at(x) > mark.y + 7.9)
  }
}

test "the offer's line and marks stand at its pay on the labeled axis" (roles: Roles, step: Step) {
  offer = offer_at(step)
  svg = view(quoted_comparison(roles, offer))
  expect svg.ticks.all(tick => svg.puts(tick.figure, tick.x))

  line = only(svg.overlay, ".offer-line")
  places = svg.marks().map(mark => mark.x) + [line.number("x1"), line.number("x2")]
  expect places.size == 2 + roles.size and places.all(x => svg.puts(F64(offer), x))
  expect svg.source.contains(">Your offer: {offer.with_commas()}<")
}

test "each role has its own figure for how much the offer beats" {
  roles: List<List<Range>> = [
    [exactly(40_000)],
    [exactly(50_000), exactly(95_000), exactly(110_000), exactly(120_000), exactly(130_000)],
    [at_least(70_000)],
    [exactly(200_000)],
  ]

  svg = view(comparison_of(roles, offer: 100_000))
  expect svg.rows.map(row => svg.standing_beside(row).text) == ["0%", "40%", "0% to 100%", "100%"]
  expect not view(comparison_of(roles)).source.contains("class=\"offer")
}

test "no offer is said to beat all of a role with an open ad, which has an arrow" (quotes: Quotes) {
  svg = view(quoted_comparison([quotes], offer: pay.max_pay))
  [row] = svg.rows else panic("one row")
  is_open = quotes.any(quote => quote is :floor(_))
  standing = svg.standing_beside(row).text
  expect if is_open {
    standing.ends_with("% to 100%") and standing != "100% to 100%"
  } else {
    standing == "100%"
  }

  expect row.source.contains("% from ") == is_open
  expect row.source.contains("% up to ") == quotes.any(quote => quote is :ceiling(_))
}

test "without an offer, neither the rows nor the key mention one" {
  source = view(comparison_of([[between(50_000, 90_000)]])).source
  expect not source.contains("beats") and not source.contains("%)<")
}
