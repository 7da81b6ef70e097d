// How each ad's worded pay was read, as a table of text.
import unicode
import ./ads { Listing }
import ./roles
import ./wording

pub fn as_table(listing: Listing) -> Text {
  originals = roles.first_postings(listing.ads)
  var rows: List<List<Text>> = [["Line", "Read as", "Text"]]
  var paid_lines = List<Int>()  // The line of each of `listing.ads` so far.
  for entry in listing.entries {
    read_as: Text = match entry.reading {
      :paid(range, _) => match originals[paid_lines.size] {
        some(first) => "reposting of line {paid_lines[first]}"
        none => wording.range_text(range.low, range.high)
      }
      :no_pay => "no pay"
      :unread(_) => "unread"
    }

    if entry.reading is :paid(_, _) { paid_lines.push(entry.line) }
    rows.push(["{entry.line}", read_as, entry.text])
  }

  unicode.format_table(rows, [:right, :left, :left])
}
