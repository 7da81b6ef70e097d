// How each ad's worded pay was read, as a table of text.
import unicode
import ./ads { Listing }
import ./roles
import ./wording

pub fn as_table(listing: Listing) -> Text {
  originals = roles.first_postings(listing.entries)
  var rows: List<List<Text>> = [["Line", "Read as", "Text"]]
  for at, entry in listing.entries {
    read_as: Text = match entry.outcome {
      :paid(ad) => match originals[at] {
        some(first) => "reposting of line {listing.entries[first].line}"
        none => wording.range_text(ad.range.low, ad.range.high)
      }
      :no_pay => "no pay"
      :unread(_) => "unread"
    }

    rows.push(["{entry.line}", read_as, entry.text])
  }

  unicode.format_table(rows, [:right, :left, :left])
}
