import ./helpers { Quotes, Roles, comparison_of, quoted_comparison, ranges_of }
import ./pay { Pay, Range }

// Cells are two or more spaces apart.
fn cells_in(line: Str) -> List<Text> {
  line.split_text("  ").map(cell => "{cell.trim()}").filter(cell => not cell.is_empty())
}

test "the quartiles add two columns, and change no other cell" (roles: Roles, offer: Pay?) {
  without = as_table(quoted_comparison(roles, offer)).lines().map(line => cells_in(line))
  var lines = as_table(quoted_comparison(roles, offer, with_quartiles: true))
    .lines()
    .map(line => cells_in(line))
  for edit line in lines[..roles.size + 1] { line.remove_range(4, 6) }
  expect lines == without
}

// Figures this close round to the same three digits, or to ones that the ads rule out.
test "as they're shown, the quartiles are in order around the median" (quotes: Quotes, shift: u8) {
  start = each(9_800, 99_800) + Int(shift)
  ranges = ranges_of(quotes).map(range => Range {
    low: range.low.map(low => start + low / 700),
    high: range.high.map(high => start + high / 700),
  })

  row = cells_in(as_table(comparison_of([ranges], with_quartiles: true)).lines()[1])
  shown = [row[4], row[2], row[5]].filter(cell => cell != "undetermined").map(cell => {
    cell.trim_prefix("about ").replace(",", "").to_int() else panic("that's a figure")
  })

  expect shown.is_sorted()
}
