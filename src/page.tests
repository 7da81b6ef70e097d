// Whether everything in the picture has room.
import ./helpers {
  Roles, Step, at_least, at_most, between, comparison_of, exactly, offer_at, quoted_comparison,
  ranges_of,
}
import ./pay { Pay, Range }
import ./spacing
import ./viewer { Element, Picture, only, select, text_width, view }

// Checks that these texts are on the page, and overlap no text in the plot or the key.
fn check_in_the_clear(svg: Picture, texts: [Element]) {
  others = svg.standings()
    + svg.key
    + svg.ticks.flat_map(tick => [tick.above, tick.below])
    + svg.rows.flat_map(row => select(row.elements, "text"))
  taken = others.map(other => other.area())
  for area in texts.map(text => text.area()) {
    expect taken.count(other => other.overlaps(area)) == 1  // That's the text itself.
    expect 0.0 < area.left and area.right < svg.width and area.bottom < svg.height
  }
}

// Checks that each role's limits are under its own figure, and that they and the key are in clear
// view.
fn check_limits(compared: Comparison, offer: Pay) {
  svg = view(compared)
  standings = svg.standings()
  expect standings.size == 2 * compared.rows.size
  expect svg.key.size == 3
  expect svg.key[2].text.starts_with("Under each \"It beats\" figure, brackets give")

  // The ridges end with the axis, and the arrows beyond it.
  arrows_end = svg.origin.x + axis.width + gutter_width(compared.rows) - tip_clearance
  for at, row in compared.rows {
    expect standings[2 * at + 1].text == "({wording.standing_limits_text(row.estimate, offer)})"
    (figure, limits) = (standings[2 * at].area(), standings[2 * at + 1].area())
    expect (limits.right - figure.right).abs() < 0.01 and 0.0 <= limits.top - figure.bottom < 4.0
    expect limits.left > arrows_end
  }

  check_in_the_clear(svg, standings + svg.key)
}

// The header

test "a long title isn't cut off" {
  title =
    "What the job ads for warehouse, software and hospital roles paid in Greater Jakarta in 2026"
  expect margin + text_width(title, 24.0) <= view(comparison_of([[exactly(50_000)]]), title).width
}

test "the count of what was left out isn't cut off, however large it is" {
  var compared = comparison_of([[exactly(50_000)]])
  count = each(0, 1_000_000)
  compared.currency = :named("GBP")
  compared.repostings = count
  compared.without_pay = count
  compared.unread = count
  svg = view(compared)
  [_, basis] = select(svg.header, "text") else panic("the title has a line under it")
  expect basis.number("y") == 68.0 and basis.text.ends_with(" with unread pay.")
  expect margin + text_width(basis.text, 12.0) <= svg.width
}

// The plot

test "the ridges, the axis and the offer are all on the page" (roles: Roles) {
  svg = view(quoted_comparison(roles, offer: 85_000))
  lowest = svg.rows[svg.rows.size - 1].baseline
  expect svg.rows.all(row => row.points.all(point => row.baseline + point.y >= 0.0))
  expect svg.origin.y + lowest + 24.0 < svg.height
  expect only(svg.overlay, ".offer-line").number("y2") > lowest
  expect select(svg.overlay, ".offer").all(text => svg.origin.x + text.number("x") < svg.width)
}

test "a long label on an arrow stays out of the plot, where a ridge would cover it" {
  ranges: List<Range> = [between(390_000_000, 400_000_000), at_least(390_000_000)]
  svg = view(comparison_of([ranges, [exactly(50_000_000)]]))
  label = only(svg.rows[0].elements, ".small")
  expect label.text == "43% from 400,000,000" and label.has_class("large")
  expect label.number("x") - text_width(label.text, 11.0) >= axis.width
}

type Magnitude = Int where 0 <= it <= 6

test "every arrow's label and the title have room, however long they are" (
  roles: Roles,
  magnitude: Magnitude,
  title_size: u8,
) {
  factor = Int(10).pow(magnitude)
  scaled = roles.map(quotes => ranges_of(quotes).map(range => {
    Range { low: range.low.map(low => low * factor), high: range.high.map(high => high * factor) }
  }))

  title = "n".repeat(title_size)
  svg = view(comparison_of(scaled, offer: 85_000 * factor), title)
  expect margin + text_width(title, 24.0) <= svg.width

  // A label lies between the plot and the role's swatch on the left, or its standing on the right.
  standing_end = select(svg.overlay, ".offer")[1].number("x")
  expect svg.origin.x + standing_end < svg.width
  for row in svg.rows {
    swatch_end = only(row.elements, "rect").number("x") + 7.0
    standing_start = standing_end - text_width(svg.standing_beside(row).text, 13.0)
    for label in select(row.elements, ".small") {
      (x, width) = (label.number("x"), text_width(label.text, 11.0))
      expect if label.text.contains("up to") {
        swatch_end < x and x + width <= 0.0
      } else {
        axis.width <= x - width and x < standing_start
      }
    }
  }
}

// What the offer beats, and the key

test "the limits stand under each figure, and overlap nothing" (roles: Roles, step: Step) {
  check_limits(quoted_comparison(roles, offer_at(step)), offer_at(step))
}

test "the longest limits fit between the closest rows" {
  longest = List.filled(30, at_most(50_000)) + [at_least(60_000)]  // These make no ridge.
  compared = comparison_of([longest, longest, longest], offer: 100_000)
  svg = view(compared)
  expect (10.0 * (svg.rows[2].baseline - svg.rows[1].baseline)).round() == F64(spacing.min_gap)
  expect svg.standings().count(limits => limits.text == "(96% to 100%)") == 3
  check_limits(compared, 100_000)
}

test "the key explains the quartiles only if they're drawn, and fits on the page" {
  offer: Pay? = each(none, 60_000)
  expect not view(comparison_of([[exactly(50_000)]], offer)).source.contains("quartile")

  svg = view(comparison_of([[exactly(50_000)]], offer, with_quartiles: true))
  expect svg.key[0].text.contains("A dark upright line is an estimated median")
  expect svg.key[2].text.starts_with("Lighter upright lines are the lower and upper quartiles")
  expect svg.key[2].text.ends_with("the ads leave open on a side is undetermined, and has no line.")
  check_in_the_clear(svg, svg.key)
}
