fn yearly(amount: Str, period: Str, schedule: Schedule = Schedule {}) -> Int? {
  try schedule.yearly(try read_amount(amount), try read_period(period))
}

test "each period converts to a year of 52 weeks of 40 hours" {
  expect yearly("42.50", "hour") == 88_400
  expect yearly("400", "day") == 104_000
  expect yearly("1,000", "Weekly") == 52_000
  expect yearly("5k", "month") == 60_000
  expect yearly(" 92.5K ", "annual") == 92_500
}

test "a period can be named by its adjective" {
  expect ["hourly", "daily", "weekly", "monthly", "yearly"].map(word => yearly("1", word) else 0)
    == [2080, 260, 52, 12, 1]
}

test "the schedule changes hourly, daily and weekly pay, and nothing else" {
  schedule = Schedule { hours: 37.5, weeks: 46 }
  expect yearly("20", "hour", schedule) == 34_500
  expect yearly("400", "day", schedule) == 92_000
  expect yearly("1000", "week", schedule) == 46_000
  expect yearly("5000", "month", schedule) == 60_000
  expect yearly("5000", "year", schedule) == 5000
}

test "yearly pay is rounded to a whole unit, and has to be in range" {
  expect yearly("100.49", "year") == 100
  expect yearly("100.5", "year") == 101
  expect yearly("0.49", "year") is none
  expect yearly("1,000,000,000,000", "year") == max_pay
  expect yearly("1,000,000,000,000", "hour") is none
}

test "a figure that could be misread is refused" {
  text = each("", "k", "42,50", "1234,567", "-5", "1e3", "$50", "5kk", "1.", "1.2.3", "80-90")
  expect read_amount(text) is none
}

test "an amount has at most four decimals" {
  expect yearly("10.0005", "hour") == 20_801
  expect read_amount("10.00005") is none
}

test "a whole figure reads back, with or without commas" (pay: Pay) {
  expect yearly("{pay}", "year") == pay
  expect yearly(pay.with_commas(), "year") == pay
}

test "an offer is yearly unless it names a period" {
  schedule = Schedule { hours: 30 }
  expect schedule.read_offer("95k") == 95_000
  expect schedule.read_offer("50/hour") == 78_000
  expect schedule.read_offer(each("", "0", "50/", "/hour", "50/shift")) is none
}
