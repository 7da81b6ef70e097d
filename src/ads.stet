// Reads job ads from CSV.
import csv
import unicode
import ./currency { Currency }
import ./pay { Pay, Range, Refusal, Schedule, WrittenAmount }
import ./reading { Reading, Reason }
import ./spelling

pub data Ad { role: Text, employer: Text, location: Text, range: Range }

pub data Listing {
  entries: List<Entry> = [],  // One for each row that isn't blank, in the file's order.
  currency: Currency = :unstated,
  is_worded: Bool = false,  // Only worded pay can be unread, so only then is that count reported.
}

// `text` is the row's worded pay, and is blank if its pay is in `min` and `max`.
pub data Entry { line: Int, text: Text, outcome: Outcome }

pub type Outcome = paid(Ad) | no_pay | unread(Reason)

pub fn Listing.paid_count(self) -> Int { @entries.count(entry => entry.outcome is :paid(_)) }

pub fn Listing.no_pay_count(self) -> Int { @entries.count(entry => entry.outcome is :no_pay) }

pub fn Listing.unread_count(self) -> Int { @entries.count(entry => entry.outcome is :unread(_)) }

// The ads that have pay, in order.
pub spec fn ads_in(entries: [Entry]) -> [Ad] {
  claim result.size == entries.count(entry => entry.outcome is :paid(_))

  // Each entry is an ad that's used, or is counted as having no pay or unread pay.
  claim result.size
      + entries.count(entry => entry.outcome is :no_pay)
      + entries.count(entry => entry.outcome is :unread(_))
    == entries.size

  last = entries.last() else return []
  earlier = ads_in(entries[..entries.size - 1])
  if last.outcome is :paid(ad) { earlier + [ad] } else { earlier }
}

pub data Invalid { line: Int, problem: Problem }

pub type Problem =
  | missing_column(Text)
  | headings_again
  | no_role
  | refused(Refusal)
  | not_a_period(Text)
  | min_above_max
  | mixed_currencies(Currency, Currency)

pub fn Problem.message(self) -> Text {
  match self {
    :missing_column(name) => "there's no column called \"{name}\""
    :headings_again => "this row is a second line of headings, with both \"role\" and \"employer\""
    :no_role => "the role is blank"
    :refused(refusal) => refusal.message()
    :not_a_period(text) => "per must be hour, day, week, month or year, but is \"{text}\""
    :min_above_max => "min is above max"
    :mixed_currencies(earlier, found) =>
      "this ad is in {found.label()}, but earlier ones are in {earlier.label()}"
  }
}

fn required_columns(pay_heading: Text?) -> List<Text> {
  heading = pay_heading else return ["role", "employer", "min", "max", "per"]
  ["role", "employer", heading]
}

const optional_columns: List<Text> = ["per", "location", "currency"]

data Row { line: Int, headings: [Text], cells: [Text] }

// With a `pay_column`, pay is read from its text in place of `min` and `max`.
pub fn read(text: Str, schedule: Schedule, pay_column: Text? = none) -> Listing {
  claim if succeeds { result.is_worded == (pay_column is not none) }
  claim if succeeds and not result.is_worded { result.unread_count() == 0 }

  pay_heading = pay_column.map(name => as_heading(name))
  var reader = csv.reader(text, ',')
  headings = read_headings(edit reader, required_columns(pay_heading))
  var listing = Listing { is_worded: pay_heading is not none }
  while reader.next() {
    // This comes first, since a file that's joined on may have another number of columns.
    if has_heading(reader.row, "role") and has_heading(reader.row, "employer") {
      fail Invalid { line: reader.line, problem: :headings_again }
    }

    if reader.row.size != headings.size {
      fail csv.ParseError { line: reader.line, kind: :wrong_cell_count }
    }

    // Spreadsheets export their empty rows as a line of commas.
    if reader.row.all(text_in_cell => spelling.visible(text_in_cell).is_empty()) { continue }
    row = Row { line: reader.line, headings, cells: reader.row }
    listing.add_row(row, pay_heading, schedule) catch problem {
      fail Invalid { line: row.line, problem }
    }
  }

  listing
}

fn as_heading(name: Str) -> Text { unicode.lower(spelling.visible(name)) }

// Every cell of the file comes here, and tidying a column of long descriptions would be slow.
fn has_heading(cells: [Text], name: Str) -> Bool {
  cells.any(text => not has_other_letter(text, name) and as_heading(text) == name)
}

fn has_other_letter(text: Str, name: Str) -> Bool {
  text.chars.any(
    char => unicode.is_letter(char)
      and not unicode.is_default_ignorable(char)
      and not name.chars.has(unicode.lower_char(char))
  )
}

// Columns that aren't used may share a name, which `csv.named_reader` would refuse.
fn read_headings(edit reader: csv.Reader, required: List<Text>) -> List<Text> {
  _ = reader.next()
  headings = reader.row.map(heading => as_heading(heading))
  for name in required + optional_columns {
    if headings.count(heading => heading == name) > 1 {
      fail csv.ParseError { line: reader.line, kind: :duplicate_column }
    }
  }

  for name in required {
    if not headings.has(name) {
      fail Invalid { line: reader.line, problem: :missing_column(name) }
    }
  }

  headings
}

fn Listing.add_row(edit self, row: Row, pay_heading: Text?, schedule: Schedule) {
  claim @is_worded == old @is_worded
  claim if succeeds { @entries.size == (old @entries).size + 1 }
  claim if succeeds and pay_heading is none { @unread_count() == (old self).unread_count() }

  if cell(row, "role").is_empty() { fail Problem.no_role }
  text = pay_heading.map(heading => cell(row, heading))
  meaning = match text {
    some(words) => read_worded_pay(row, words, schedule)
    none => read_split_pay(row, schedule) catch Refusal(refusal) { fail Problem.refused(refusal) }
  }

  outcome: Outcome = match meaning {
    :paid(range, own_currency) => {
      @note_currency(own_currency)
      :paid(ad_for(row, range))
    }
    :no_pay => :no_pay
    :unread(reason) => :unread(reason)
  }

  @entries.push(Entry { line: row.line, text: text else "", outcome })
}

fn read_worded_pay(row: Row, text: Str, schedule: Schedule) -> Reading {
  per = cell(row, "per")
  reading.read(text, per, cell(row, "currency"), schedule) catch reading.NotAPeriod(_) {
    fail Problem.not_a_period(per)
  }
}

fn read_split_pay(row: Row, schedule: Schedule) -> Reading {
  low = read_limit(row, "min", schedule)
  high = read_limit(row, "max", schedule)
  if low is none and high is none { return :no_pay }
  if low is some(floor) and high is some(ceiling) and floor > ceiling { fail Problem.min_above_max }
  :paid(Range { low, high }, currency.from_name(cell(row, "currency")))
}

fn ad_for(row: Row, range: Range) -> Ad {
  // The role is shown, and some scripts need unseen joiners to be spelled right.
  role = spelling.single_spaced(as_written(row, "role"))
  Ad { role, employer: cell(row, "employer"), location: cell(row, "location"), range }
}

fn Listing.note_currency(edit self, found: Currency) {
  @currency =
    currency.in_common(@currency, found) else fail Problem.mixed_currencies(@currency, found)
}

fn cell(row: Row, column: Str) -> Text { spelling.visible(as_written(row, column)) }

// An optional column that's missing is blank.
fn as_written(row: Row, column: Str) -> Str { row.cells[row.headings.find(column) else return ""] }

// A cell that sets no limit needs no period, so `per` isn't checked for it.
fn read_limit(row: Row, column: Str, schedule: Schedule) -> Pay? {
  text = cell(row, column)
  if text.is_empty() { return none }
  written = WrittenAmount(text)
  if written.is_no_limit() { return none }

  per = cell(row, "per")
  period = pay.read_period(per) else fail Problem.not_a_period(per)
  schedule.yearly_limit(written, period)
}
