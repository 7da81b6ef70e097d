// The lines of the medians and the quartiles, as the picture shows them.
import ./helpers {
  Roles, Step, at_least, between, comparison_of, exactly, figure_at, quoted_comparison,
}
import ./pay { Range }
import ./summary
import ./viewer { DrawnRow, Line, Picture, only, select, text_between, view }
import ./wording

// A line's true x is within 0.05 of the one that's written.
fn true_places(line: Line) -> List<F64> { [line.x - 0.05, line.x + 0.05] }

// Checks that each figure has a line at its pay, which reaches the ridge and is at least 6 tall.
fn check_lines(svg: Picture, row: DrawnRow, kind: Str, figures: [Pay?]) {
  estimates = figures.filter_map(figure => figure)
  lines = row.lines_of(kind)
  expect lines.size == estimates.size
  for at, line in lines {
    expect svg.puts(F64(estimates[at]), line.x)
    tops = true_places(line).map(x => min(row.top_at(x), row.baseline - 6.0)).sorted()
    expect tops[0] - 0.1 <= line.top <= tops[1] + 0.1
  }
}

// For each of the line's true places, returns the y from which the rows in front cover it.
fn covered_from(line: Line, in_front: [DrawnRow]) -> List<F64> {
  true_places(line)
    .map(x => min(in_front.map(row => row.top_at(x)).min() else line.foot, line.foot))
}

// The first role's ridge stands in front of the second's, and covers its median of about 90,100.
fn roles_with_a_covered_median() -> List<List<Range>> {
  [
    [between(80_000, 90_000)],
    [
      between(100_000, 110_000),
      between(80_000, 100_000),
      between(65_000, 85_000),
      between(110_000, 140_000),
      between(65_000, 75_000),
    ],
  ]
}

// Returns the axis, the rows and the offer, without the quartiles' lines.
fn plot_without_quartiles(svg: Picture) -> Text {
  plot = text_between(svg.source, "<g transform", "<{svg.key[0].tag}") else panic("a plot")
  kept = plot.split('<').filter(element => not element.contains("class='quartile"))
  kept.join("<").replace("\n", "")
}

// Where the lines stand

test "a median's line stands at its pay, from the baseline up to the ridge" (roles: Roles) {
  compared = quoted_comparison(roles)
  svg = view(compared)
  for at, row in svg.rows {
    check_lines(svg, row, "median", [compared.rows[at].median.estimate])
    expect row.source.contains("#dcdad4") == row.lines_of("median").is_empty()
  }
}

test "each quartile in the table has a line at its pay, up to the ridge" (roles: Roles) {
  compared = quoted_comparison(roles, with_quartiles: true)
  svg = view(compared)
  table_lines = summary.as_table(compared).lines().map(line => line.words().list().join(" "))
  for at, row in svg.rows {
    Quartiles { lower, upper } = quartiles.quartiles_of(compared.rows[at].estimate)
    expect table_lines[at + 1].ends_with(
      " {wording.quantile_text(lower)} {wording.quantile_text(upper)}"
    )
    check_lines(svg, row, "quartile", [lower.estimate, upper.estimate])
  }
}

test "a median has a line even where its ridge is flat, which isn't dotted if it's in the clear" {
  sides = List.filled(100, exactly(40_000)) + List.filled(100, exactly(400_000))
  svg = view(comparison_of([sides + [exactly(100_000)]]))
  [row] = svg.rows else panic("one row")
  [line] = row.lines else panic("one line")
  expect row.top_at(line.x) > row.baseline - 6.0
  expect (line.foot - line.top - 6.0).abs() < 0.01 and not svg.is_dotted(line)
}

test "a quartile has a line even where its ridge is flat, and none if it's undetermined" {
  flat: List<Range> = [exactly(40_000), exactly(40_000), between(20_000, 200_000), exactly(400_000)]
  svg = view(comparison_of([flat, [at_least(30_000)]], with_quartiles: true))
  [closed, open] = svg.rows else panic("two rows")
  [_, upper] = closed.lines_of("quartile") else panic("two quartiles")
  expect closed.top_at(upper.x) == closed.baseline and upper.top == closed.baseline - 6.0
  expect open.lines_of("quartile").is_empty()
}

test "the quartiles change nothing else in the plot" (roles: Roles, step: Step?) {
  offer = step.map(at => figure_at(at))
  expect plot_without_quartiles(view(quoted_comparison(roles, offer, with_quartiles: true)))
    == plot_without_quartiles(view(quoted_comparison(roles, offer)))
}

// What hides them

test "every median's and quartile's line is in view, or else is dotted over the ridges" (
  roles: Roles,
) {
  svg = view(quoted_comparison(roles, with_quartiles: each(false, true)))
  for at, row in svg.rows {
    for line in row.lines {
      expect line.foot - line.top > 5.99
      in_view = covered_from(line, svg.rows[at + 1..]).map(y => y - line.top)
      expect in_view.any(length => if svg.is_dotted(line) { length < 6.1 } else { length > 5.9 })
    }
  }
}

type Nudge = Int where -600 <= it <= 600

test "an offer beside a median or a quartile leaves every line in view, or else dotted" (
  roles: Roles,
  choice: u8,
  nudge: Nudge,
) {
  figures = quoted_comparison(roles).rows.flat_map(row => {
    Quartiles { lower, upper } = quartiles.quartiles_of(row.estimate)
    [row.median.estimate, lower.estimate, upper.estimate].filter_map(figure => figure)
  })

  if figures.is_empty() { return }
  offer = figures[Int(choice) % figures.size] + nudge
  svg = view(quoted_comparison(roles, offer, with_quartiles: true))
  centers = svg.marks()
  for at, row in svg.rows {
    for line in row.lines.filter(line => not svg.is_dotted(line)) {
      // Counts the tenths of a pixel that show. A mark's radius is 5 with its stroke, and it and
      // the line are each within 0.05 of where they're written.
      end = covered_from(line, svg.rows[at + 1..]).max() else panic("it has two places")
      aside = (line.x - centers[0].x).abs() + 0.1
      var tenths = 0, y = line.top + 0.05
      while y < end {
        if centers.all(center => aside.powi(2) + (y - center.y).powi(2) > 25.0) { tenths += 1 }
        y += 0.1
      }

      expect tenths >= 58
    }
  }
}

test "a median behind a taller ridge is dotted, and the one in front isn't" {
  compared = comparison_of(roles_with_a_covered_median(), with_quartiles: each(false, true))
  svg = view(compared)
  median = compared.rows[0].median.estimate else panic("the median has an estimate")
  [line] = svg.dotted_lines("median") else panic("one dotted median")
  expect svg.puts(F64(median), line.x) and line.foot == svg.rows[0].baseline
  expect line.foot - line.top >= 6.0
}

test "a quartile behind a taller ridge is dotted, and the others aren't" {
  wide: List<Range> = [exactly(50_000)] + List.filled(3, exactly(100_000))
  svg = view(comparison_of([wide, [exactly(50_000)]], with_quartiles: true))
  [line] = svg.dotted_lines("quartile") else panic("one dotted line")
  expect svg.puts(50_000.0, line.x) and line.foot == svg.rows[0].baseline
}

test "a median under the offer's marks is dotted over them, and one that's clear of them isn't" {
  roles = roles_with_a_covered_median()
  expect view(comparison_of(roles, offer: 90_000)).dotted_lines("median").size == 1
  expect view(comparison_of(roles[..1], offer: 84_900)).dotted_lines("median").is_empty()
}

// How they look

test "a dotted median is heavier than a dotted quartile, and the key explains it" {
  wide: List<Range> = [exactly(50_000)] + List.filled(3, exactly(70_000))
  roles = roles_with_a_covered_median() + [wide, [exactly(50_000)]]
  expect view(comparison_of(roles)).key[1].text.starts_with("A median's line is heavily dotted if ")

  overlay = view(comparison_of(roles, with_quartiles: true)).overlay
  (median, quartile) =
    (select(overlay, ".median-behind")[0], select(overlay, ".quartile-behind")[0])
  expect median.number("stroke-width") == 2.5 and not median.tag.contains("opacity")
  expect quartile.number("stroke-opacity") == 0.7 and not quartile.tag.contains("width")
}

test "a quartile's line is lighter than the median's, and is painted between it and the ridge" {
  svg = view(comparison_of([[between(50_000, 90_000)]], with_quartiles: true))
  between_them = text_between(svg.source, "<polygon", "<line class='median'") else ""
  expect between_them.count("stroke='#1f2733' stroke-opacity='0.5'") == 2
  expect only(svg.header, "style").text.contains(".median \{ stroke: #1f2733; stroke-width: 1.5 }")
}
