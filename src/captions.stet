// The words of the picture's row labels and key. Those that the table shares are in wording.stet.
import markup
import unicode
import ./comparison { Comparison, Row }
import ./wording

// A longer name is cut short, and shown in full when the pointer is on its ridge.
const max_name_columns = 44

pub fn short_name(row: Row) -> Text { unicode.truncate(row.name, max_name_columns) }

pub fn ad_count(row: Row) -> Text { row.ad_count().with_noun("ad", "ads") }

pub fn median_label(row: Row) -> Text {
  label = "median {wording.quantile_text(row.median)}"
  if row.median.at_least == row.median.at_most { return label }
  "{label} ({wording.limits_text(row.median)})"
}

pub fn key_lines(comparison: Comparison) -> List<Html> {
  median_mark = if comparison.has_quartiles() { "A dark upright line" } else { "An upright line" }
  var lines: List<Html> = [
    "Equal areas are equal parts of a role's ads, on a logarithmic scale. {median_mark} is an estimated median, and brackets give the medians that the ads allow.",
    "A median's line is heavily dotted if it would be hidden. An arrow holds the part that open-ended ads leave beyond a figure, with nothing to say how far.",
  ]

  if comparison.has_quartiles() {
    lines.push(
      "Lighter upright lines are the lower and upper quartiles, dotted if they would be hidden. One that the ads leave open on a side is undetermined, and has no line."
    )
  }

  if comparison.offer is not none {
    lines.push(
      "Under each \"It beats\" figure, brackets give how much of the role the ads allow your offer to beat, whatever each job really pays."
    )
  }

  lines
}
