// Reads job ads from CSV.
import csv
import unicode
import ./currency { Currency }
import ./pay { Pay, Range, Refusal, Schedule, WrittenAmount }
import ./reading { Reading }
import ./spelling

pub data Ad { role: Text, employer: Text, location: Text, range: Range }

pub data Listing {
  ads: List<Ad> = [],
  without_pay: Int = 0,  // How many rows gave no figure, and so aren't in `ads`.
  currency: Currency = :unstated,
  is_worded: Bool = false,    // Whether pay came from a column of text.
  entries: List<Entry> = [],  // If so, every row in order. The paid ones are those in `ads`.
}

pub data Entry { line: Int, text: Text, reading: Reading }

pub fn Listing.unread_count(self) -> Int { @entries.count(entry => entry.reading is :unread(_)) }

pub data Invalid { line: Int, problem: Problem }

pub type Problem =
  | missing_column(Text)
  | headings_again
  | no_role
  | refused(Refusal)
  | not_a_period(Text)
  | min_above_max
  | mixed_currencies(Currency, Currency)

pub fn Problem.message(self) -> Text {
  match self {
    :missing_column(name) => "there's no column called \"{name}\""
    :headings_again => "this row is a second line of headings, with both \"role\" and \"employer\""
    :no_role => "the role is blank"
    :refused(refusal) => refusal.message()
    :not_a_period(text) => "per must be hour, day, week, month or year, but is \"{text}\""
    :min_above_max => "min is above max"
    :mixed_currencies(earlier, found) =>
      "this ad is in {found.label()}, but earlier ones are in {earlier.label()}"
  }
}

fn required_columns(pay_heading: Text?) -> List<Text> {
  heading = pay_heading else return ["role", "employer", "min", "max", "per"]
  ["role", "employer", heading]
}

const optional_columns: List<Text> = ["per", "location", "currency"]

data Row { line: Int, headings: [Text], cells: [Text] }

// Each entry is an ad that's used, or is counted as having no pay or unread pay.
spec fn is_accounted_for(listing: Listing) -> Bool {
  listing.ads.size == listing.entries.count(entry => entry.reading is :paid(_, _))
    and listing.without_pay == listing.entries.count(entry => entry.reading is :no_pay)
    and listing.ads.size
        + listing.without_pay
        + listing.entries.count(entry => entry.reading is :unread(_))
      == listing.entries.size
}

// With a `pay_column`, pay is read from its text in place of `min` and `max`.
pub fn read(text: Str, schedule: Schedule, pay_column: Text? = none) -> Listing {
  claim if succeeds { result.is_worded == (pay_column is not none) }
  claim if succeeds and result.is_worded { is_accounted_for(result) }

  pay_heading = pay_column.map(name => as_heading(name))
  var reader = csv.reader(text, ',')
  headings = read_headings(edit reader, required_columns(pay_heading))
  var listing = Listing { is_worded: pay_heading is not none }
  while reader.next() {
    // This comes first, since a file that's joined on may have another number of columns.
    if has_heading(reader.row, "role") and has_heading(reader.row, "employer") {
      fail Invalid { line: reader.line, problem: :headings_again }
    }

    if reader.row.size != headings.size {
      fail csv.ParseError { line: reader.line, kind: :wrong_cell_count }
    }

    // Spreadsheets export their empty rows as a line of commas.
    if reader.row.all(text_in_cell => spelling.visible(text_in_cell).is_empty()) { continue }
    row = Row { line: reader.line, headings, cells: reader.row }
    listing.add_row(row, pay_heading, schedule) catch problem {
      fail Invalid { line: row.line, problem }
    }
  }

  listing
}

fn as_heading(name: Str) -> Text { unicode.lower(spelling.visible(name)) }

// Every cell of the file comes here, and tidying a column of long descriptions would be slow.
fn has_heading(cells: [Text], name: Str) -> Bool {
  cells.any(text => not has_other_letter(text, name) and as_heading(text) == name)
}

fn has_other_letter(text: Str, name: Str) -> Bool {
  text.chars.any(
    char => unicode.is_letter(char)
      and not unicode.is_default_ignorable(char)
      and not name.chars.has(unicode.lower_char(char))
  )
}

// Columns that aren't used may share a name, which `csv.named_reader` would refuse.
fn read_headings(edit reader: csv.Reader, required: List<Text>) -> List<Text> {
  _ = reader.next()
  headings = reader.row.map(heading => as_heading(heading))
  for name in required + optional_columns {
    if headings.count(heading => heading == name) > 1 {
      fail csv.ParseError { line: reader.line, kind: :duplicate_column }
    }
  }

  for name in required {
    if not headings.has(name) {
      fail Invalid { line: reader.line, problem: :missing_column(name) }
    }
  }

  headings
}

fn Listing.add_row(edit self, row: Row, pay_heading: Text?, schedule: Schedule) {
  claim @is_worded == old @is_worded
  claim if succeeds and pay_heading is not none and is_accounted_for(old self) {
    is_accounted_for(self) and @entries.size == (old @entries).size + 1
  }

  if cell(row, "role").is_empty() { fail Problem.no_role }
  match pay_heading {
    some(heading) => @add_worded(row, cell(row, heading), schedule)
    none => @add_split(row, schedule)
  }
}

fn Listing.add_split(edit self, row: Row, schedule: Schedule) {
  (low, high) = (
    read_limit(row, "min", schedule),
    read_limit(row, "max", schedule),
  ) catch Refusal(refusal) {
    fail Problem.refused(refusal)
  }

  if low is none and high is none {
    @without_pay += 1
    return
  }

  if low is some(floor) and high is some(ceiling) and floor > ceiling { fail Problem.min_above_max }
  @note_currency(currency.from_name(cell(row, "currency")))
  @ads.push(ad_for(row, Range { low, high }))
}

fn Listing.add_worded(edit self, row: Row, text: Str, schedule: Schedule) {
  per = cell(row, "per")
  meaning = reading.read(text, per, cell(row, "currency"), schedule) catch reading.NotAPeriod(_) {
    fail Problem.not_a_period(per)
  }

  match meaning {
    :paid(range, own_currency) => {
      @note_currency(own_currency)
      @ads.push(ad_for(row, range))
    }
    :no_pay => @without_pay += 1
    :unread(_) => {}
  }

  @entries.push(Entry { line: row.line, text, reading: meaning })
}

fn ad_for(row: Row, range: Range) -> Ad {
  // The role is shown, and some scripts need unseen joiners to be spelled right.
  role = spelling.single_spaced(as_written(row, "role"))
  Ad { role, employer: cell(row, "employer"), location: cell(row, "location"), range }
}

fn Listing.note_currency(edit self, found: Currency) {
  @currency =
    currency.in_common(@currency, found) else fail Problem.mixed_currencies(@currency, found)
}

fn cell(row: Row, column: Str) -> Text { spelling.visible(as_written(row, column)) }

// An optional column that's missing is blank.
fn as_written(row: Row, column: Str) -> Str { row.cells[row.headings.find(column) else return ""] }

// A cell that sets no limit needs no period, so `per` isn't checked for it.
fn read_limit(row: Row, column: Str, schedule: Schedule) -> Pay? {
  text = cell(row, column)
  if text.is_empty() { return none }
  written = WrittenAmount(text)
  if written.is_no_limit() { return none }

  per = cell(row, "per")
  period = pay.read_period(per) else fail Problem.not_a_period(per)
  schedule.yearly_limit(written, period)
}
