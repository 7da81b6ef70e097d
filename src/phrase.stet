// Takes worded pay, such as "$80,000 - $100,000 a year", apart. It's read whole or not at all.
import ./pay { Period }

pub type Form = exact | range | floor | ceiling

// The amounts are still text, since what's a valid one depends on the period.
pub data Phrase {
  form: Form,
  first: Text,
  second: Text?,
  period: Period?,
  currencies: List<Text>,  // Each sign and code, in lower case.
}

pub type Misfit = unexpected(Text) | unfinished | unknown_form | periods_differ

pub fn Misfit.message(self) -> Text {
  match self {
    :unexpected(rest) => "didn't expect \"{rest}\""
    :unfinished => "it ends where a figure should be"
    :unknown_form => "it isn't worded as an exact figure, a range, a floor or a ceiling"
    :periods_differ => "the first figure has a period that the second doesn't"
  }
}

type Opening = bare | from | between | at_least | up_to

table form_of(opening: Opening, has_second: Bool, has_plus: Bool) -> Form? {
  :bare                      | false | false => :exact
  :bare                      | false | true  => :floor
  :bare or :from or :between | true  | false => :range
  :bare or :from or :between | true  | true  => :floor
  :from or :at_least         | false | _     => :floor
  :up_to                     | false | false => :ceiling
  _                          | _     | _     => none
}

const signs: List<Text> = ["$", "£", "€"]
const codes: List<Text> = ["usd", "cad", "aud", "nzd", "gbp", "eur"]
const range_links: List<Text> = ["-", "–", "—", "to"]
const perks: List<Text> = ["benefits", "bonus", "commission", "equity", "tips"]
const amount_chars = ascii_set("0123456789,.")

// In these two lists, a word comes before any that it begins with.
const period_leads: List<Text> = ["an", "a", "per", "/"]

const period_nouns: List<(Text, Period)> = [
  ("hour", :hour),
  ("hr", :hour),
  ("day", :day),
  ("week", :week),
  ("wk", :week),
  ("month", :month),
  ("mo", :month),
  ("year", :year),
  ("yr", :year),
  ("annum", :year),
]

spec fn digits_in(text: Str) -> Int { text.bytes.count(byte => '0' <= byte <= '9') }

pub fn read(text: Str) -> Phrase {
  // No figure is skipped: every digit of the text is in one of the amounts.
  claim if succeeds {
    digits_in(text) == digits_in(result.first) + digits_in(result.second else "")
  }

  lowered = text.lower_ascii()
  var reader = Reader { text, rest: lowered }
  opening = reader.eat_opening()
  first = reader.eat_figure()

  // A period here is the first figure's own only if a second figure follows it.
  after_first = copy reader
  first_period = reader.eat_period()
  has_second = if opening == :between { reader.eat("and") } else { reader.eat_any(range_links) }
  second: Text? = if has_second { reader.eat_figure() } else { none }
  if not has_second { reader = after_first }

  var has_plus = reader.eat_open_end()
  period = reader.eat_period()
  if not has_plus { has_plus = reader.eat_open_end() }
  while reader.eat_extra() {}
  if not reader.rest.trim_start().is_empty() { fail reader.misfit() }

  if first_period is not none and first_period != period { fail Misfit.periods_differ }
  form = form_of(opening, has_second, has_plus) else fail Misfit.unknown_form
  Phrase { form, first, second, period, currencies: reader.currencies }
}

// `rest` is the end of `text`, in lower case. A method that finds nothing leaves it as it was.
type Reader { text: Str, rest: Str, currencies: List<Text> = [] }

fn Reader.misfit(self) -> Misfit {
  unread = @text.last_bytes(@rest.trim_start().size)
  if unread.is_empty() { :unfinished } else { :unexpected(unread) }
}

fn Reader.eat(edit self, word: Str) -> Bool {
  claim if digits_in(word) == 0 { digits_in(@rest) == digits_in(old @rest) }
  claim result or @rest == old @rest

  @rest = @rest.trim_start().strip_prefix(word) else return false
  true
}

fn Reader.eat_any(edit self, words: [Text]) -> Bool {
  claim if words.all(word => digits_in(word) == 0) { digits_in(@rest) == digits_in(old @rest) }

  for word in words {
    if @eat(word) { return true }
  }

  false
}

fn Reader.eat_both(edit self, word: Str, next: Str) -> Bool {
  start = @rest
  if @eat(word) and @eat(next) { return true }
  @rest = start
  false
}

fn Reader.eat_opening(edit self) -> Opening {
  claim digits_in(@rest) == digits_in(old @rest)

  if @eat("from") { return :from }
  if @eat("between") { return :between }
  if @eat_both("starting", "at") or @eat_both("at", "least") { return :at_least }
  if @eat_both("up", "to") { :up_to } else { :bare }
}

// Returns the figure's amount, and notes its sign and its code.
fn Reader.eat_figure(edit self) -> Text {
  claim if succeeds { digits_in(result) + digits_in(@rest) == digits_in(old @rest) }

  var has_sign = false, has_code = false
  @eat_currencies(edit has_sign, edit has_code)

  start = @rest.trim_start()
  number_end = start.bytes.skip(0, amount_chars)
  if number_end == 0 { fail @misfit() }
  end = if start[number_end..].starts_with("k") { number_end + 1 } else { number_end }
  @rest = start[end..]

  @eat_currencies(edit has_sign, edit has_code)
  start[..end]
}

// A figure has at most one sign and one code, in either order.
fn Reader.eat_currencies(edit self, edit has_sign: Bool, edit has_code: Bool) {
  claim digits_in(@rest) == digits_in(old @rest)

  if not has_sign { has_sign = @eat_currency(signs) }
  if not has_code { has_code = @eat_currency(codes) }
  if not has_sign { has_sign = @eat_currency(signs) }
}

fn Reader.eat_currency(edit self, names: [Text]) -> Bool {
  claim if names.all(name => digits_in(name) == 0) { digits_in(@rest) == digits_in(old @rest) }

  for name in names {
    if @eat(name) {
      @currencies.push(name)
      return true
    }
  }

  false
}

fn Reader.eat_period(edit self) -> Period? {
  claim digits_in(@rest) == digits_in(old @rest)

  if @eat("annually") { return :year }
  for period in Period.all {
    if @eat(period.adjective) { return period }
  }

  start = @rest
  if @eat_any(period_leads) {
    for (noun, period) in period_nouns {
      if @eat(noun) { return period }
    }
  }

  @rest = start
  none
}

// The + of "60k+" leaves the pay open, and that of "60k + bonus" doesn't.
fn Reader.eat_open_end(edit self) -> Bool {
  claim digits_in(@rest) == digits_in(old @rest)

  start = @rest
  begins_extra = @eat_extra()
  @rest = start
  not begins_extra and @eat("+")
}

fn Reader.eat_extra(edit self) -> Bool {
  claim digits_in(@rest) == digits_in(old @rest)

  start = @rest
  if @eat("doe") or ((@eat("+") or @eat("plus")) and @eat_any(perks)) { return true }
  @rest = start
  false
}
