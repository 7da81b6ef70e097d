// Decides what an ad's worded pay means as yearly limits, or why it's left unread.
import unicode
import ./currency { Currency }
import ./pay { Pay, Period, Range, Refusal, Schedule, WrittenAmount }
import ./phrase { Phrase }

// A lower figure with no period is likely to be for a shorter one than a year.
const least_guessed_yearly = 15_000

// Lower yearly pay is likely to be a figure that was cut short, as in "80-100,000".
const least_plausible = 1000

// In the currencies that the text can name, higher yearly pay is likely to be a slip.
const most_plausible = 5_000_000

pub type Reading = paid(range: Range, currency: Currency) | no_pay | unread(Reason)

pub type Reason =
  | misfit(phrase.Misfit)
  | refused(Refusal)
  | reversed
  | no_period
  | implausible(Pay)
  | two_currencies(Currency, Currency)

pub fn Reason.message(self) -> Text {
  match self {
    :misfit(misfit) => misfit.message()
    :refused(refusal) => refusal.message()
    :reversed => "the first figure is above the second"
    :no_period => "it has no period, and a limit under {least_guessed_yearly.with_commas()} "
      + "isn't taken to be yearly"
    :implausible(limit) => "{limit.with_commas()} a year isn't from "
      + "{least_plausible.with_commas()} to {most_plausible.with_commas()}"
    :two_currencies(first, second) => "it's in both {first.label()} and {second.label()}"
  }
}

// This is a mistake in the row, and not in its text.
pub data NotAPeriod {}

spec fn has_own_limits(range: Range, parts: Phrase, per: Str, schedule: Schedule) -> Bool {
  period = parts.period else pay.read_period(per) else Period.year
  last = parts.second else parts.first
  low = pay.read_amount(with_shared_k(parts.first, last)) else return false
  high = pay.read_amount(last) else return false
  (parts.form == :ceiling or range.low == schedule.yearly(low, period))
    and (parts.form == :floor or range.high == schedule.yearly(high, period))
}

// `per` and `currency_cell` are the row's own cells, which may be blank.
pub fn read(text: Str, per: Str, currency_cell: Str, schedule: Schedule) -> Reading {
  // Open-ended wording never gains a limit.
  claim if succeeds and result is :paid(range, _) {
    if phrase.read(text) returns parts {
      (parts.form != :floor or range.high is none) and (parts.form != :ceiling or range.low is none)
    }
  }

  // Every other limit is its own figure, converted as it would be in `min` or `max`.
  claim if succeeds and result is :paid(range, _) {
    if phrase.read(text) returns parts { has_own_limits(range, parts, per, schedule) }
  }

  // However it's worded, pay that's read has no limit under 1,000 a year.
  claim if succeeds and result is :paid(range, _) {
    (range.low is none or range.low is some(low) and low >= 1000)
      and (range.high is none or range.high is some(high) and high >= 1000)
  }

  if not text.chars.any(char => unicode.is_digit(char)) { return :no_pay }
  parts = phrase.read(text) catch misfit { return :unread(:misfit(misfit)) }
  limits = range_of(parts, per, schedule) catch e {
    match e {
      Reason(reason) => return :unread(reason)
      Refusal(refusal) => return :unread(:refused(refusal))
      NotAPeriod(mistake) => fail mistake
    }
  }

  range = limits else return :no_pay
  common = one_currency(parts.currencies + [currency_cell]) catch reason { return :unread(reason) }
  :paid(range, common)
}

// Returns the currency that all of one ad's signs and names stand for.
fn one_currency(spellings: [Text]) -> Currency {
  var common = Currency.unstated
  for text in spellings {
    found = currency.from_sign_or_name(text)
    common = currency.in_common(common, found) else fail Reason.two_currencies(common, found)
  }

  common
}

// Returns none if the figures leave no limit.
fn range_of(parts: Phrase, per: Str, schedule: Schedule) -> Range? {
  last_text = parts.second else parts.first
  (first, last) = (WrittenAmount(with_shared_k(parts.first, last_text)), WrittenAmount(last_text))
  if first.is_no_limit() and last.is_no_limit() { return none }
  if first.amount > last.amount and not last.is_no_limit() { fail Reason.reversed }

  stated = parts.period else read_per(per)
  period = stated else :year
  (from, to) = (schedule.yearly_limit(first, period), schedule.yearly_limit(last, period))
  low = if parts.form == :ceiling { none } else { from }
  high = if parts.form == :floor { none } else { to }
  if low is none and high is none { return none }

  for end in [low, high] {
    limit = end else continue
    if stated is none and limit < least_guessed_yearly { fail Reason.no_period }
    if limit < least_plausible or (limit > most_plausible and not parts.currencies.is_empty()) {
      fail Reason.implausible(limit)
    }
  }

  Range { low, high }
}

fn read_per(per: Str) -> Period? {
  if per.is_empty() { return none }
  period = pay.read_period(per) else fail NotAPeriod {}
  period
}

// The 80 of "80-100k" is 80k.
fn with_shared_k(first: Str, last: Str) -> Text {
  if first.ends_with("k") or not last.ends_with("k") { return first }
  if pay.read_amount(first) is some(amount) and amount < 1000 { "{first}k" } else { first }
}
