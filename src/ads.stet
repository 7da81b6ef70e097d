// Reads job ads from CSV.
import csv
import ./currency { Currency }
import ./pay { Pay, Period, Range, Schedule }
import ./spelling

pub data Ad { role: Text, employer: Text, location: Text, range: Range }

pub data Listing {
  ads: List<Ad> = [],
  without_pay: Int = 0,  // How many rows gave no figure, and so aren't in `ads`.
  currency: Currency = :unstated,
}

pub data Invalid { line: Int, problem: Problem }

pub type Problem =
  | missing_column(Text)
  | no_role
  | refused(pay.Refusal)
  | not_a_period(Text)
  | min_above_max
  | mixed_currencies(Currency, Currency)

pub fn Problem.message(self) -> Text {
  match self {
    :missing_column(name) => "there's no column called \"{name}\""
    :no_role => "the role is blank"
    :refused(refusal) => refusal.message()
    :not_a_period(text) => "per must be hour, day, week, month or year, but is \"{text}\""
    :min_above_max => "min is above max"
    :mixed_currencies(earlier, found) =>
      "this ad is in {found.label()}, but earlier ones are in {earlier.label()}"
  }
}

const required_columns: List<Text> = ["role", "employer", "min", "max", "per"]
const optional_columns: List<Text> = ["location", "currency"]

data Row { headings: [Text], cells: [Text] }

pub fn read(text: Str, schedule: Schedule) -> Listing {
  var reader = csv.reader(text, ',')
  headings = read_headings(edit reader)
  var listing = Listing {}
  while reader.next() {
    if reader.row.size != headings.size {
      fail csv.ParseError { line: reader.line, kind: :wrong_cell_count }
    }

    // Spreadsheets export their empty rows as a line of commas.
    if reader.row.all(text_in_cell => spelling.visible(text_in_cell).is_empty()) { continue }
    row = Row { headings, cells: reader.row }
    listing.add_row(row, schedule) catch problem { fail Invalid { line: reader.line, problem } }
  }

  listing
}

// Columns that aren't used may share a name, which `csv.named_reader` would refuse.
fn read_headings(edit reader: csv.Reader) -> List<Text> {
  _ = reader.next()
  headings = reader.row.map(heading => spelling.visible(heading).lower_ascii())
  for name in required_columns + optional_columns {
    if headings.count(heading => heading == name) > 1 {
      fail csv.ParseError { line: reader.line, kind: :duplicate_column }
    }
  }

  for name in required_columns {
    if not headings.has(name) {
      fail Invalid { line: reader.line, problem: :missing_column(name) }
    }
  }

  headings
}

fn Listing.add_row(edit self, row: Row, schedule: Schedule) {
  if cell(row, "role").is_empty() { fail Problem.no_role }

  // The role is shown, and some scripts need unseen joiners to be spelled right.
  role = spelling.single_spaced(as_written(row, "role"))

  low = read_limit(row, "min", schedule)
  high = read_limit(row, "max", schedule)
  if low is none and high is none {
    @without_pay += 1
    return
  }

  if low is some(floor) and high is some(ceiling) and floor > ceiling { fail Problem.min_above_max }
  @note_currency(currency.from_name(cell(row, "currency")))
  (employer, location) = (cell(row, "employer"), cell(row, "location"))
  @ads.push(Ad { role, employer, location, range: Range { low, high } })
}

fn Listing.note_currency(edit self, found: Currency) {
  @currency =
    currency.in_common(@currency, found) else fail Problem.mixed_currencies(@currency, found)
}

fn cell(row: Row, column: Str) -> Text { spelling.visible(as_written(row, column)) }

// An optional column that's missing is blank.
fn as_written(row: Row, column: Str) -> Str { row.cells[row.headings.find(column) else return ""] }

// Returns none for a blank, and for the 0 that job boards export in place of one.
fn read_limit(row: Row, column: Str, schedule: Schedule) -> Pay? {
  text = cell(row, column)
  if text.is_empty() { return none }
  amount = pay.read_amount(text) else fail Problem.refused(:not_an_amount(text))
  if amount == 0 { return none }

  per = cell(row, "per")
  period = pay.read_period(per) else fail Problem.not_a_period(per)
  pay.refuse_if_ambiguous(text, period) catch e { fail Problem.refused(:ambiguous(e)) }
  yearly = schedule.yearly(amount, period) else fail Problem.refused(:out_of_range(text))
  yearly
}
