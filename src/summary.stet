// The comparison as a table of text.
import printf
import unicode
import ./comparison { Comparison, Row }
import ./pay { Pay }
import ./quartiles { quartiles_of }
import ./wording

pub fn as_table(comparison: Comparison, with_quartiles: Bool) -> Text {
  lines = [headings(comparison.offer, with_quartiles)]
    + comparison.rows.map(row => cells(row, comparison.offer, with_quartiles))
  basis = printf.replace_control_chars(wording.basis_text(comparison))
  "{unicode.format_table(lines, alignments(with_quartiles))}\n{basis}\n"
}

// The last two are for the offer's columns, if there are any.
fn alignments(with_quartiles: Bool) -> List<unicode.Align> {
  var columns: List<unicode.Align> = [:left, :right, :right, :left]
  if with_quartiles { columns.extend([:right, :right]) }
  columns + [:right, :left]
}

fn headings(offer: Pay?, with_quartiles: Bool) -> List<Text> {
  var line: List<Text> = ["Role", "Ads", "Median", "The ads allow a median of"]
  if with_quartiles {
    line.push("Lower quartile")
    line.push("Upper quartile")
  }

  if offer is some(figure) {
    line.push("{figure.with_commas()} beats")
    line.push("The ads allow it to beat")
  }

  line
}

fn cells(row: Row, offer: Pay?, with_quartiles: Bool) -> List<Text> {
  var line: List<Text> = [
    row.name,
    row.ad_count().with_commas(),
    wording.quantile_text(row.median),
    wording.limits_text(row.median),
  ]

  if with_quartiles {
    found = quartiles_of(row.estimate)
    line.push(wording.quantile_text(found.lower))
    line.push(wording.quantile_text(found.upper))
  }

  if offer is some(figure) {
    line.push(wording.standing_text(row.estimate, figure))
    line.push(wording.standing_limits_text(row.estimate, figure))
  }

  line
}
