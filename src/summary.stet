// The comparison as a table of text.
import printf
import unicode
import ./comparison { Comparison }
import ./wording { limits_text, quantile_text, standing_limits_text, standing_text }

// `cells` has one for each role.
data Column { heading: Text, align: unicode.Align, cells: List<Text> }

fn Column.new(take heading: Text, align: unicode.Align, take cells: List<Text>) -> Column {
  Column { heading, align, cells }
}

pub fn as_table(comparison: Comparison) -> Text {
  columns = columns_for(comparison)
  lines = [columns.map(column => column.heading)]
    + List.filled_by(comparison.rows.size, at => columns.map(column => column.cells[at]))
  basis = printf.replace_control_chars(wording.basis_text(comparison))
  "{unicode.format_table(lines, columns.map(column => column.align))}\n{basis}\n"
}

fn columns_for(comparison: Comparison) -> List<Column> {
  rows = comparison.rows
  var columns: List<Column> = [
    Column("Role", :left, rows.map(row => row.name)),
    Column("Ads", :right, rows.map(row => row.ad_count().with_commas())),
    Column("Median", :right, rows.map(row => quantile_text(row.median))),
    Column("The ads allow a median of", :left, rows.map(row => limits_text(row.median))),
  ]

  if comparison.has_quartiles() {
    pairs = rows.filter_map(row => row.quartiles)
    columns.append([
      Column("Lower quartile", :right, pairs.map(pair => quantile_text(pair.lower))),
      Column("Upper quartile", :right, pairs.map(pair => quantile_text(pair.upper))),
    ])
  }

  if comparison.offer is some(offer) {
    standings = rows.map(row => standing_text(row.estimate, offer))
    limits = rows.map(row => standing_limits_text(row.estimate, offer))
    columns.append([
      Column("{offer.with_commas()} beats", :right, standings),
      Column("The ads allow it to beat", :left, limits),
    ])
  }

  columns
}
