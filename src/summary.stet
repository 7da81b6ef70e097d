// The comparison as a table of text.
import printf
import unicode
import ./comparison { Comparison, Row }
import ./pay { Pay }
import ./wording

pub fn as_table(comparison: Comparison) -> Text {
  lines = [headings(comparison.offer)] + comparison.rows.map(row => cells(row, comparison.offer))
  basis = printf.replace_control_chars(wording.basis_text(comparison))
  "{unicode.format_table(lines, [:left, :right, :right, :left, :right, :left])}\n{basis}\n"
}

fn headings(offer: Pay?) -> List<Text> {
  var line: List<Text> = ["Role", "Ads", "Median", "The ads allow a median of"]
  if offer is some(figure) {
    line.push("{figure.with_commas()} beats")
    line.push("The ads allow it to beat")
  }

  line
}

fn cells(row: Row, offer: Pay?) -> List<Text> {
  var line: List<Text> = [
    row.name,
    row.ad_count().with_commas(),
    wording.median_text(row.median),
    wording.limits_text(row.median),
  ]

  if offer is some(figure) {
    line.push(wording.standing_text(row.estimate, figure))
    line.push(wording.standing_limits_text(row.estimate, figure))
  }

  line
}
