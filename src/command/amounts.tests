// How amounts are read, in the ads and in the offer.
import server/scenarios { CommandResult, run_command }
import ../main { ambiguous, basis, header, refusal, with_tool }
import ../pay

type Place = min_column | max_column | offer

// Gives the amount in one of the places where pay can be written.
fn run_with_amount(amount: Str, per: pay.Period, place: Place) -> CommandResult {
  match place {
    :min_column => run_command("--table", input: "{header}Cook,,\" {amount} \",,{per.name}\n")
    :max_column => run_command("--table", input: "{header}Cook,,,\"{amount}\",{per.adjective}\n")
    :offer => run_command("ads.csv --table --offer {amount}/{per.name}")
  }
}

fn Place.refusal(self, message: Str) -> CommandResult {
  if self == :offer { refusal(2, "--offer: {message}") } else { refusal(1, "line 2: {message}") }
}

type Thousands = Int where 1000 <= it <= 9_999_999

test "an ad for 85.000 a year is refused, and not read as eighty-five" with scenarios {
  with_tool(() => {
    yearly = "{header}Analyst,Alder,85.000,95.000,year\nAnalyst,Birch,70.000,90.000,year\n"
    expect run_command("--table --offer 100k", input: yearly)
      == refusal(1, "line 2: {ambiguous("85.000", "85000", "85.0000")}")

    monthly = "{header}Cook,Alder,15.125,18,hour\nCook,Birch,,3.500,month\n"
    expect run_command("--table", input: monthly)
      == refusal(1, "line 3: {ambiguous("3.500", "3500", "3.5000")}")
  })
}

test "an offer of 95.000 is refused, and not read as ninety-five" with scenarios {
  with_tool(() => {
    expect run_command("--table --offer 95.000", input: "{header}Analyst,Alder,90k,90k,year\n")
      == refusal(2, "--offer: {ambiguous("95.000", "95000", "95.0000")}")
  })
}

test "other amounts with three decimals are still read, in the ads and the offer" with scenarios {
  input = """
    role,employer,min,max,per
    Cook,Alder,15.125,15.125,hour
    Analyst,Birch,85.125k,85.125k,year
    Nurse,Cedar,85000.000,0.000,year
    Teacher,Dune,4200.50,4200.50,month
    """
  with_tool(() => {
    expect run_command("--table --offer 20.125/hour", input: input).stdout == """
      Role     Ads        Median  The ads allow a median of  41,860 beats  The ads allow it to beat
      Analyst    1        85,125  exactly 85,125                       0%  0%
      Nurse      1  undetermined  at least 85,000                      0%  0%
      Teacher    1        50,406  exactly 50,406                       0%  0%
      Cook       1        31,460  exactly 31,460                     100%  100%

      {basis(4)}

      """
  })
}

test "any pay with points for thousands is refused, unless it's hourly" (
  figure: Thousands,
  per: pay.Period,
  place: Place,
) with scenarios {
  if per == :hour { return }
  with_tool(() => {
    result = run_with_amount(figure.with_commas().replace(",", "."), per, place)
    expect result.exit_code == if place == :offer { 2 } else { 1 }
    expect result.stdout.is_empty()
    expect run_with_amount("{figure}", per, place).exit_code == 0
  })
}

test "an amount of any shape is read as it's written, or refused if it has two meanings"
    with scenarios {
  (per, times) = each(
    (pay.Period.hour, 2080),
    (pay.Period.day, 260),
    (pay.Period.week, 52),
    (pay.Period.month, 12),
    (pay.Period.year, 1),
  )
  place = each(Place.all)
  with_tool(() => {
    for whole in ["0", "085", "8", "85", "850", "8500", "1,085"] {
      for fraction in ["", ".5", ".75", ".625", ".6250"] {
        for (suffix, scale) in [("", 1.0), ("k", 1000.0)] {
          amount = "{whole}{fraction}{suffix}"
          if amount is "0" | "0k" { continue }  // That's no limit, and has a test of its own.

          result = run_with_amount(amount, per, place)
          if per != :hour and amount is "8.625" | "85.625" | "850.625" {
            expect result == place.refusal(ambiguous(amount, "{whole}625", "{whole}.6250"))
            continue
          }

          // Each fraction is in eighths, so a float holds it exactly.
          value = "{whole.replace(",", "")}{fraction}".to_float() else panic("that's a number")
          rounded = (value * scale * F64(times)).round().to_int() else panic("that fits")
          yearly = rounded.with_commas()
          expect result.stdout.contains(match place {
            :min_column => " at least {yearly}\n"
            :max_column => " at most {yearly}\n"
            :offer => " {yearly} beats"
          })
        }
      }
    }
  })
}
