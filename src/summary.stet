// The comparison as a table of text.
import printf
import unicode
import ./comparison { Comparison }
import ./wording

pub fn as_table(comparison: Comparison) -> Text {
  var lines: List<List<Text>> = [["Role", "Ads", "Median", "The ads allow a median of"]]
  for row in comparison.rows {
    lines.push([
      row.name,
      row.ad_count().with_commas(),
      wording.median_text(row.median),
      wording.limits_text(row.median),
    ])
  }

  basis = printf.replace_control_chars(wording.basis_text(comparison))
  "{unicode.format_table(lines, [:left, :right, :right])}\n{basis}\n"
}
