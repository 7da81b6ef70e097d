// What an ad says about pay, and how that becomes a yearly figure.

// This is far above any salary in any currency, and keeps the estimate's arithmetic in an Int.
pub const max_pay = 1_000_000_000_000

// A year's pay, in whole units of the ads' currency.
pub type Pay = Int where 1 <= it <= max_pay

// A figure as it's quoted, for any period.
pub type Amount = TenThousandths where 0 <= it <= 1_000_000_000_000
pub type TenThousandths = Decimal(4)

pub type Hundredths = Decimal(2)
pub type Hours = Hundredths where 0 < it <= 168, "must be above 0 and at most 168"
pub type Weeks = Hundredths where 0 < it <= 53, "must be above 0 and at most 53"

// The paid hours in a week, and the paid weeks in a year.
pub data Schedule { hours: Hours = 40, weeks: Weeks = 52 }

const days_per_week = 5

pub table Period | adjective: Str {
  hour           | "hourly"
  day            | "daily"
  week           | "weekly"
  month          | "monthly"
  year           | "yearly"
}

// The yearly pay that an ad allows, including both ends. A missing end is no limit.
pub data Range { low: Pay?, high: Pay? } where is_range(low, high)

fn is_range(low: Pay?, high: Pay?) -> Bool {
  match (low, high) {
    (some(floor), some(ceiling)) => floor <= ceiling
    (none, none) => false
    else => true
  }
}

pub fn read_period(text: Str) -> Period? {
  word = text.trim().lower_ascii()
  if word == "annual" { return :year }
  Period.from_name(word) else Period.all.first_where(period => period.adjective == word)
}

// Reads a figure such as 42.50, 85000, 85,000 or 85k.
pub fn read_amount(text: Str) -> Amount? {
  written = text.trim().lower_ascii()
  number = written.trim_suffix("k")
  (whole, fraction) = number.cut('.')
  if not is_grouped_digits(whole) { return none }
  if fraction is some(digits) and not is_digits(digits) { return none }

  exponent = if written.ends_with("k") { "e3" } else { "" }
  Amount.of(try TenThousandths.read("{number.replace(",", "")}{exponent}"))
}

fn is_digits(text: Str) -> Bool {
  not text.is_empty() and text.bytes.all(byte => byte.is_digit())
}

// A comma has to mark thousands, so that 42,50 isn't taken for 4250.
fn is_grouped_digits(text: Str) -> Bool {
  groups = text.split(',').list()
  groups.all(group => is_digits(group))
    and (groups.size == 1 or groups[0].size <= 3)
    and groups[1..].all(group => group.size == 3)
}

// An amount such as 85.000, whose point marks thousands in much of Europe and decimals elsewhere.
pub data Ambiguous { amount: Text }

pub fn Ambiguous.message(self) -> Text {
  "\"{@amount}\" is ambiguous: write {@amount.replace(".", "")} if its point marks thousands, "
    + "or {@amount}0 if it marks decimals"
}

// Why an ad's amount can't be used, whether it's in a column of its own or in worded pay.
pub type Refusal = not_an_amount(Text) | ambiguous(Ambiguous) | out_of_range(Text)

pub fn Refusal.message(self) -> Text {
  match self {
    :not_an_amount(text) => "expected an amount such as 42.50, 85000 or 85k, but got \"{text}\""
    :ambiguous(amount) => amount.message()
    :out_of_range(text) => "\"{text}\" isn't from 1 to {max_pay.with_commas()} a year"
  }
}

// Hourly rates such as 15.125 really do have three decimals, so they're let through.
fn refuse_if_ambiguous(text: Str, period: Period) {
  amount = text.trim()
  (whole, some(fraction)) = amount.cut('.') else return
  may_mark_thousands = is_digits(whole)
    and whole.size <= 3
    and not whole.starts_with("0")
    and is_digits(fraction)
    and fraction.size == 3
  if may_mark_thousands and period != :hour { fail Ambiguous { amount } }
}

// Returns how many times the period is paid in a year, in ten-thousandths.
fn Schedule.times_paid(self, period: Period) -> Int {
  match period {
    :hour => @hours.units * @weeks.units
    :day => days_per_week * 100 * @weeks.units
    :week => 100 * @weeks.units
    :month => 12 * 10_000
    :year => 10_000
  }
}

// A year's pay before rounding, in hundred-millionths. An amount's units are ten-thousandths, and
// those of hours and weeks are hundredths.
spec fn exact_yearly(schedule: Schedule, amount: Amount, period: Period) -> Int {
  match period {
    :hour => amount.units * schedule.hours.units * schedule.weeks.units
    :day => amount.units * 5 * schedule.weeks.units * 100
    :week => amount.units * schedule.weeks.units * 100
    :month => amount.units * 12 * 10_000
    :year => amount.units * 10_000
  }
}

// Rounds to the nearest whole unit. Returns none if that's zero or above `max_pay`.
pub fn Schedule.yearly(self, amount: Amount, period: Period) -> Pay? {
  spec rounded = (exact_yearly(self, amount, period) + 50_000_000) / 100_000_000
  claim if 1 <= rounded <= max_pay { result == rounded } else { result is none }

  Pay.of(try amount.units.mul_div(@times_paid(period), 10_000 * 10_000, :half_up))
}

// One of an ad's amounts. Its text is kept, since the period decides whether that's ambiguous.
pub data WrittenAmount { text: Text, amount: Amount }

pub fn WrittenAmount.new(text: Str) -> WrittenAmount {
  amount = read_amount(text) else fail Refusal.not_an_amount(text)
  WrittenAmount { text, amount }
}

// Job boards export 0 in place of a blank.
pub fn WrittenAmount.is_no_limit(self) -> Bool { @amount == 0 }

// Returns the yearly limit that an ad's amount sets, if it sets one.
pub fn Schedule.yearly_limit(self, written: WrittenAmount, period: Period) -> Pay? {
  if written.is_no_limit() { return none }
  refuse_if_ambiguous(written.text, period) catch e { fail Refusal.ambiguous(e) }
  yearly = @yearly(written.amount, period) else fail Refusal.out_of_range(written.text)
  yearly
}

// Reads an offer such as 95k or 48/hour as yearly pay.
pub fn Schedule.read_offer(self, text: Str) -> Pay? {
  (amount, per) = text.cut('/')
  period = try read_period(per else "year")
  refuse_if_ambiguous(amount, period)
  @yearly(try read_amount(amount), period)
}
