import ./helpers { at_least, at_most, between, exactly }

fn reading_of(text: Str, per: Str = "") -> Reading { read(text, per, "", Schedule {}) }

fn range_in(text: Str, per: Str = "") -> Range? {
  if reading_of(text, per) is :paid(range, _) { range } else { none }
}

test "a first figure under 1,000 shares the second's k, unless it has its own" {
  expect range_in("80-100k") == between(80_000, 100_000)
  expect range_in("999.9-1,000K") == between(999_900, 1_000_000)
  expect range_in("85.500-90k") == between(85_500, 90_000)
  expect range_in("1,000-2k a week") == between(52_000, 104_000)
  expect range_in("0.5k-2k a week") == between(26_000, 104_000)
  expect reading_of("500-2k a week") == :unread(:reversed)
  expect reading_of("80k-100") == :unread(:reversed)
}

test "a zero is no limit" {
  expect range_in("0-50k") == at_most(50_000)
  expect range_in("$50k - $0") == at_least(50_000)
  expect reading_of(each("0", "$0.000 - $0 a year", "up to 0", "0+", "0-50k+")) == :no_pay
}

test "only text with no digit at all is taken to give no pay" {
  expect reading_of(each("", "Competitive", "DOE", "$ per hour")) == :no_pay
  expect reading_of(each("Grade 7", "８０k", "٨٠", "0 to start")) is :unread(:misfit(_))
}

test "the text's period comes first, then the row's, and then a year" {
  expect range_in("20k a year", per: each("", "month", "fortnight")) == exactly(20_000)
  expect range_in("20k", per: "Monthly") == exactly(240_000)
  expect range_in("2,000", per: "year") == exactly(2000)
  expect range_in("20k") == exactly(20_000)
  expect reading_of("20k", per: "fortnight") fails NotAPeriod {}
  expect reading_of(each("0", "None"), per: "fortnight") == :no_pay
}

test "pay is only guessed to be yearly if no limit is under 15,000" {
  expect range_in(each("15,000", "14,999.50")) == exactly(15_000)
  expect reading_of(each("14,999", "14,999-50,000", "up to 14,999", "0-30", "14k+"))
    == :unread(:no_period)
}

test "a sign or a code holds the limits to between 1,000 and 5,000,000 a year" {
  currency = each("$", "€", "gbp")
  expect range_in("1,000 - {currency}5,000,000 a year") == between(1000, 5_000_000)
  expect reading_of("999 - {currency}2,000 a year") == :unread(:implausible(999))
  expect reading_of("{currency}20k - 5,000,001") == :unread(:implausible(5_000_001))
  expect reading_of("up to {currency}52,000", per: "hour") == :unread(:implausible(108_160_000))
  expect range_in("{currency}20k - 9,000k+") == at_least(20_000)
}

test "with no sign or code, only the bound of 1,000 a year holds" {
  expect range_in("1,000 - 5,000,001 a year") == between(1000, 5_000_001)
  expect range_in("999.50 a year") == exactly(1000)
  expect reading_of("999 - 5,000,001 a year") == :unread(:implausible(999))
  expect reading_of("20", per: "year") == :unread(:implausible(20))
  expect reading_of("80-100,000 a month") == :unread(:implausible(960))
}

test "an ad with pay is unread if its signs, its codes and its currency cell disagree" {
  (usd, gbp) = (Currency.named("USD"), Currency.named("GBP"))
  (text, cell, first, second) = each(
    ("$60k - £70k", "", Currency.dollars, gbp),
    ("$60k - £70k+", "GBP", Currency.dollars, gbp),
    ("$0 - £70k", "", Currency.dollars, gbp),
    ("£60k", "usd", gbp, usd),
    ("£60k", "$", gbp, Currency.dollars),
    ("$60k", "MXN", Currency.dollars, Currency.named("MXN")),
    ("$60k USD", "CAD", usd, Currency.named("CAD")),
  )
  expect read(text, "", cell, Schedule {}) == :unread(:two_currencies(first, second))
}

test "signs, codes and a cell that agree give the most exact currency" {
  (text, cell) = each(("$60k", "cad"), ("$60k - 60k CAD", ""), ("CAD 60k", "$"), ("60k", "CAD"))
  expect read(text, "", cell, Schedule {}) == :paid(exactly(60_000), :named("CAD"))
}

test "an ad with no limits has no pay, even if its currencies disagree" {
  expect read(each("$0 GBP", "£0 - €50k+", "£ DOE"), "", "USD", Schedule {}) == :no_pay
}

test "an amount that's refused in a column is unread, even where it isn't a limit" {
  amount = each("85.000", "42,50", "1.", "1.2.3", "20.00005", "0.4", "2,000,000,000,000")
  for text in [amount, "up to {amount}", "{amount} - 0", "0 - {amount}+"] {
    expect reading_of("{text} a year") is :unread(:refused(_))
  }
}

test "a point that may mark thousands is read only in hourly pay" {
  expect range_in("15.125/hr") == exactly(31_460)
  expect range_in("15.125", per: "hour") == exactly(31_460)
  expect reading_of("15.125", per: each("", "day")) is :unread(:refused(:ambiguous(_)))
}

test "a first figure above the second is unread, however slightly" {
  expect reading_of(each("90k-70k", "90k-70k+", "20,000.2-20,000.1")) == :unread(:reversed)
  expect range_in("70k-70k") == exactly(70_000)
}

test "damaged text is read or left unread, and never panics" (position: u8, stray: Char?) {
  var chars = "From £1,000.50 GBP/wk – £2k+ per week + bonus DOE".char_list()
  index = Int(position) % chars.size
  if stray is some(char) { chars[index] = char } else { chars.truncate(index) }
  expect reading_of(chars.map(char => "{char}").join("")) succeeds
}
