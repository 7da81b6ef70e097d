// Reads job ads from CSV.
import csv
import unicode
import ./pay { Pay, Period, Range, Schedule }

pub data Ad { role: Text, employer: Text, location: Text, range: Range }

pub data Listing {
  ads: List<Ad> = [],
  without_pay: Int = 0,  // How many rows gave no figure, and so aren't in `ads`.
  currency: Text = "",
}

pub data Invalid { line: Int, problem: Problem }

pub type Problem =
  | missing_column(Text)
  | no_role
  | not_an_amount(Text)
  | not_a_period(Text)
  | out_of_range(Text)
  | min_above_max
  | mixed_currencies(Text, Text)

pub fn Problem.message(self) -> Text {
  match self {
    :missing_column(name) => "there's no column called \"{name}\""
    :no_role => "the role is blank"
    :not_an_amount(text) => "expected an amount such as 42.50, 85000 or 85k, but got \"{text}\""
    :not_a_period(text) => "per must be hour, day, week, month or year, but is \"{text}\""
    :out_of_range(text) => "\"{text}\" isn't from 1 to {pay.max_pay.with_commas()} a year"
    :min_above_max => "min is above max"
    :mixed_currencies(earlier, found) => "this ad is in {found}, but earlier ones are in {earlier}"
  }
}

pub fn read(text: Str, schedule: Schedule) -> Listing {
  var reader = csv.named_reader(text, ',')
  reader.rename_columns(name => name.trim().lower_ascii())
  for name in ["role", "employer", "min", "max", "per"] {
    if not reader.names.has(name) { fail Invalid { line: 1, problem: :missing_column(name) } }
  }

  var listing = Listing {}
  while reader.next() {
    // Spreadsheets export their empty rows as a line of commas.
    if reader.row.all(text_in_cell => text_in_cell.is_blank()) { continue }
    listing.add_row(reader, schedule) catch problem { fail Invalid { line: reader.line, problem } }
  }

  listing
}

fn Listing.add_row(edit self, row: csv.Reader, schedule: Schedule) {
  role = cell(row, "role")
  if role.is_empty() { fail Problem.no_role }

  low = read_limit(row, "min", schedule)
  high = read_limit(row, "max", schedule)
  if low is none and high is none {
    @without_pay += 1
    return
  }

  if low is some(floor) and high is some(ceiling) and floor > ceiling { fail Problem.min_above_max }
  @note_currency(unicode.upper(cell(row, "currency")))
  (employer, location) = (cell(row, "employer"), cell(row, "location"))
  @ads.push(Ad { role, employer, location, range: Range { low, high } })
}

fn Listing.note_currency(edit self, currency: Str) {
  if currency.is_empty() or currency == @currency { return }
  if not @currency.is_empty() { fail Problem.mixed_currencies(@currency, currency) }
  @currency = currency
}

// Returns the cell on one line with single spaces. An optional column that's missing is blank.
fn cell(row: csv.Reader, column: Str) -> Text { unicode.words(row.get(column) else "").join(" ") }

// Returns none for a blank, and for the 0 that job boards export in place of one.
fn read_limit(row: csv.Reader, column: Str, schedule: Schedule) -> Pay? {
  text = cell(row, column)
  if text.is_empty() { return none }
  amount = pay.read_amount(text) else fail Problem.not_an_amount(text)
  if amount == 0 { return none }

  per = cell(row, "per")
  period = pay.read_period(per) else fail Problem.not_a_period(per)
  yearly = schedule.yearly(amount, period) else fail Problem.out_of_range(text)
  yearly
}
