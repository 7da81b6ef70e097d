// These tests run the real main on a simulated machine. This file has the helpers that they share,
// and the tests of input, output and exit codes. command/ has a file for each other subject.
import server/scenarios { CommandResult, read_file, run_command, write_file }

pub const header = "role,employer,min,max,per\n"

const sample = """
  role,employer,min,max,per
  Cook,Inn,20,20,hour
  Nurse,Mercy,80k,100k,year
  nurse,MERCY,80000,100000,year
  Nurse,Hope,,,
  Pilot,Air,150k,,year
  """

pub fn with_tool(scene: fn()) {
  scenarios.run(main, autostart: false, files: [("ads.csv", sample)], scene)
}

pub fn refusal(exit_code: u8, message: Str) -> CommandResult {
  CommandResult { exit_code, stderr: "ridgelines: {message}\n" }
}

// The sentence under the table and the picture's title. Two tests spell it out in full.
pub fn basis(
  distinct: Int,
  repostings: Int = 0,
  no_pay: Int = 0,
  unread: Int? = none,
  currency: Str = "",
  schedule: Str = "40 hours a week for 52 weeks",
) -> Text {
  pay = if currency.is_empty() { "Yearly pay" } else { "Yearly pay in {currency}" }
  var left_out: List<Text> = [
    repostings.with_noun("reposting", "repostings"),
    no_pay.with_noun("ad with no pay", "ads with no pay"),
  ]

  if unread is some(count) {
    left_out.push("{count.with_noun("ad", "ads")} with unread pay")
  }

  last = left_out.size - 1
  "{pay} from {distinct.with_noun("distinct ad", "distinct ads")}, at {schedule}. "
    + "Left out: {left_out[..last].join(", ")} and {left_out[last]}."
}

pub fn ambiguous(amount: Str, thousands: Str, decimals: Str) -> Text {
  "\"{amount}\" is ambiguous: write {thousands} if its point marks thousands, "
    + "or {decimals} if it marks decimals"
}

// A zero-width space, a soft hyphen, a left-to-right mark, a word joiner and a byte-order mark.
pub const unseen_marks: List<Text> = ["\u{200b}", "\u{ad}", "\u{200e}", "\u{2060}", "\u{feff}"]

pub type MarkIndex = Int where 0 <= it < 5

test "ads come from a file or from standard input" with scenarios {
  with_tool(() => {
    from_file = run_command("ads.csv")
    expect from_file.exit_code == 0
    expect run_command("", input: sample) == from_file
    expect run_command("-", input: sample) == from_file
  })
}

test "mistakes in the ads exit with 1, and mistakes in the command with 2" with scenarios {
  with_tool(() => {
    expect run_command("", input: "{header}a,b,2,1,year\n")
      == refusal(1, "line 2: min is above max")
    expect run_command("", input: header) == refusal(1, "no ad gives any pay")
    expect run_command("", input: "") == refusal(1, "line 1: there's no column called \"role\"")
    expect run_command("", input: "{header}a,b\n").exit_code == 1
    expect run_command("x") == refusal(2, "\"x\": no such file or folder")
    expect run_command("ads.csv --hours 0").exit_code == 2
    expect run_command("ads.csv --weeks 54").exit_code == 2
  })
}

test "ads that aren't in UTF-8 are refused" with scenarios {
  with_tool(() => {
    write_file("latin.csv", concat([header, "Caf", [0xe9], ",Inn,1,2,year\n"]))
    expect run_command("latin.csv") == refusal(1, "the ads aren't in UTF-8")
  })
}

test "the table names the currency, and passes on no control characters" with scenarios {
  with_tool(() => {
    input = "role,employer,min,max,per,currency\nCo\u{1b}ok,Inn,5,5,year,e\u{1b}ur\n"
    report = run_command("--table", input: input).stdout
    expect report.contains("Co\u{fffd}ok") and report.contains("Yearly pay in E\u{fffd}UR from")
  })
}

test "the table lists the roles from the highest median down" with scenarios {
  with_tool(() => {
    expect run_command("ads.csv --table").stdout == """
      Role   Ads        Median  The ads allow a median of
      Pilot    1  undetermined  at least 150,000
      Nurse    1  about 89,400  80,000 to 100,000
      Cook     1        41,600  exactly 41,600

      Yearly pay from 3 distinct ads, at 40 hours a week for 52 weeks. Left out: 1 reposting and 1 ad with no pay.

      """
    expect run_command("ads.csv --table --hours 37.5 --weeks 48").stdout.contains("exactly 36,000")
  })
}

test "roles that tie keep the file's order, and one with no limits comes last" with scenarios {
  input =
    "{header}Any,,90k,,year\nAny,,,95k,year\nB,,5,5,year\nC,,5,,year\nA,,5,5,year\nTop,,6,6,year\n"
  with_tool(() => {
    expect run_command("--table", input: input).stdout.starts_with("""
      Role  Ads        Median  The ads allow a median of
      Top     1             6  exactly 6
      B       1             5  exactly 5
      C       1  undetermined  at least 5
      A       1             5  exactly 5
      Any     2  undetermined  any pay
      """)
  })
}

test "an offer is compared with each role, and never said to beat an open ad" with scenarios {
  with_tool(() => {
    expect run_command("ads.csv --table --offer 100/hour").stdout.starts_with("""
      Role   Ads        Median  The ads allow a median of  208,000 beats  The ads allow it to beat
      Pilot    1  undetermined  at least 150,000              0% to 100%  0% to 100%
      Nurse    1  about 89,400  80,000 to 100,000                   100%  100%
      Cook     1        41,600  exactly 41,600                      100%  100%
      """)
    expect run_command("ads.csv --table --offer 89.4k").stdout
      .lines()[2]
      .ends_with(" 50%  0% to 100%")
    expect run_command("ads.csv --table --offer 20/hour").stdout.lines()[3].ends_with(" 0%  0%")
    expect run_command("ads.csv --offer lots")
      == refusal(2, "--offer must be pay such as 95k or 48/hour, but is \"lots\"")
  })
}

test "the offer is converted by the same hours and weeks as the ads" with scenarios {
  (amount, per, yearly) = each(
    ("20", "hour", "36,000"),
    ("200", "day", "48,000"),
    ("900", "week", "43,200"),
    ("5k", "month", "60,000"),
    ("70k", "year", "70,000"),
  )
  with_tool(() => {
    command = "--hours 37.5 --weeks 48 --offer {amount}/{per}"
    input = "{header}Cook,Inn,{amount},{amount},{per}\n"
    report = run_command("{command} --table", input: input).stdout
    expect report.contains(" {yearly} beats  ") and report.contains(" exactly {yearly} ")
    expect report.contains(" at 37.5 hours a week for 48 weeks.")

    svg = run_command(command, input: input).stdout
    expect svg.contains(">Your offer: {yearly}<") and svg.contains(">median {yearly}<")
  })
}

test "the picture is printed or saved, but never over the ads" with scenarios {
  with_tool(() => {
    printed = run_command("ads.csv --title Wages").stdout
    expect printed.starts_with("<svg ") and printed.contains("<title>Wages</title>")
    expect run_command("ads.csv --title Wages -o pay.svg") == CommandResult {}
    expect read_file("pay.svg") == printed
    expect run_command("ads.csv -o ./ads.csv") == refusal(2, "--out would overwrite the ads")
    expect read_file("ads.csv") == sample
    expect run_command("ads.csv -o missing/pay.svg").exit_code == 3
  })
}

test "however the ads come, any file can be saved to but one that holds them" with scenarios {
  source = each("ads.csv", "-", "")
  format = each("", "--table")
  had = each(sample, sample.replace("Cook", "Chef"), header, "")
  with_tool(() => {
    write_file("out", had)
    result = run_command("{source} {format} -o out", input: sample)
    if had == sample {
      expect result == refusal(2, "--out would overwrite the ads") and read_file("out") == sample
    } else {
      expect result == CommandResult {}
      expect read_file("out") == run_command("ads.csv {format}").stdout
    }
  })
}

test "a nearly even split is undetermined, and is ordered by its limits" with scenarios {
  input = header
    + "Analyst,,40k,50k,year\n".repeat(10)
    + "Analyst,,150k,160k,year\n".repeat(9)
    + "Analyst,,50k,200k,year\n"
    + "Chef,,50k,50k,year\nChef,,100k,100k,year\nChef,,50k,100k,year\n"
    + "Nurse,,70k,70k,year\n"
    + "Pilot,,50k,50k,year\nPilot,,170k,190k,year\nPilot,,30k,,year\n"
  with_tool(() => {
    expect run_command("--table", input: input).stdout == """
      Role     Ads        Median  The ads allow a median of
      Pilot      3  undetermined  50,000 to 190,000
      Analyst   20  undetermined  40,000 to 160,000
      Chef       3  undetermined  50,000 to 100,000
      Nurse      1        70,000  exactly 70,000

      {basis(27)}

      """

    svg = run_command("", input: input).stdout
    expect svg.contains(">median undetermined (40,000 to 160,000)<")
    expect svg.count("class='median'") == 1 and svg.count("fill='#dcdad4'") == 3
  })
}

test "a wide ad or a median that the ads fix keeps its figure, and an even gap gets none"
    with scenarios {
  input = header
    + "Analyst,,40k,40k,year\n".repeat(25)
    + "Analyst,,80k,80k,year\n"
    + "Analyst,,160k,160k,year\n".repeat(25)
    + "Chef,,50k,200k,year\nNurse,,60k,60k,year\nNurse,,62k,62k,year\n"
  with_tool(() => {
    expect run_command("--table", input: input).stdout == """
      Role     Ads         Median  The ads allow a median of
      Chef       1  about 100,000  50,000 to 200,000
      Analyst   51         80,000  exactly 80,000
      Nurse      2   undetermined  60,000 to 62,000

      {basis(54)}

      """
  })
}

test "an offer that's estimated to beat nearly all has its limits beside it" with scenarios {
  input = """
    role,employer,min,max,per
    Sales,,60k,70k,year
    Sales,,60k,70k,year
    Sales,,50k,,year
    Sales,,50k,,year
    Sales,,50k,,year
    Sales,,50k,,year
    Sales,,50k,200k,year
    """
  with_tool(() => {
    expect run_command("--table --offer 100k", input: input).stdout == """
      Role   Ads        Median  The ads allow a median of  100,000 beats  The ads allow it to beat
      Sales    7  undetermined  at least 50,000                     >99%  28% to 100%

      {basis(7)}

      """
  })
}

test "the limits count distinct ads, and only pay that's strictly below the offer" with scenarios {
  input = """
    role,employer,min,max,per
    Analyst,Alder,60k,60k,year
    Analyst,Alder,60000,60000,year
    Analyst,Birch,83200,83200,year
    Analyst,Cedar,100k,100k,year
    Chef,Alder,40,40,hour
    Nurse,Alder,83200,,year
    Driver,Alder,,83199,year
    Teacher,Alder,,83200,year
    Pilot,Alder,50k,50k,year
    Pilot,Birch,83199,,year
    Pilot,Cedar,120k,120k,year
    """
  with_tool(() => {
    expect run_command("--table --offer 40/hour", input: input).stdout == """
      Role     Ads         Median  The ads allow a median of  83,200 beats  The ads allow it to beat
      Pilot      3  about 120,000  83,199 to 120,000                   33%  33% to 67%
      Analyst    3         83,200  exactly 83,200                      33%  33%
      Chef       1         83,200  exactly 83,200                       0%  0%
      Nurse      1   undetermined  at least 83,200                      0%  0%
      Teacher    1   undetermined  at most 83,200               0% to 100%  0% to 100%
      Driver     1   undetermined  at most 83,199                     100%  100%

      {basis(10, repostings: 1)}

      """
  })
}

test "the table gives the quartiles, even of a role whose median is undetermined" with scenarios {
  input = """
    role,employer,min,max,per
    Nurse,,110k,110k,year
    Nurse,,70k,70k,year
    Nurse,,90k,90k,year
    Nurse,,80k,80k,year
    Nurse,,100k,100k,year
    Cook,,40k,40k,year
    Cook,,50k,50k,year
    Cook,,60k,60k,year
    Cook,,70k,70k,year
    Baker,,39560,39560,year
    """
  stdout = """
    Role   Ads        Median  The ads allow a median of  Lower quartile  Upper quartile
    Nurse    5        90,000  exactly 90,000                     80,000         100,000
    Cook     4  undetermined  50,000 to 60,000                   40,000          60,000
    Baker    1        39,560  exactly 39,560                     39,560          39,560

    {basis(10)}

    """
  with_tool(() => {
    expect run_command("--table --quartiles", input: input) == CommandResult { stdout }
  })
}

test "quartiles follow the hours and weeks, and come before the offer's columns" with scenarios {
  input = """
    role,employer,min,max,per
    Driver,Alder,20,20,hour
    Driver,Birch,24,24,hour
    driver,BIRCH,43200,43200,year
    Driver,Cedar,4500,4500,month
    Driver,Dune,,,
    """
  stdout = """
    Role    Ads  Median  The ads allow a median of  Lower quartile  Upper quartile  45,000 beats  The ads allow it to beat
    Driver    3  43,200  exactly 43,200                     36,000          54,000           67%  67%

    {basis(3, repostings: 1, no_pay: 1, schedule: "37.5 hours a week for 48 weeks")}

    """
  with_tool(() => {
    expect run_command("--table --quartiles --hours 37.5 --weeks 48 --offer 25/hour", input: input)
      == CommandResult { stdout }
  })
}

test "a quartile is rounded, but never to a figure that the ads rule out" with scenarios {
  input = """
    role,employer,min,max,per
    Analyst,Alder,59990,60020,year
    Analyst,Birch,74980,75010,year
    Analyst,Cedar,89990,90030,year
    Clerk,Alder,61210,61212,year
    """
  stdout = """
    Role     Ads        Median  The ads allow a median of  Lower quartile  Upper quartile
    Analyst    3  about 75,000  74,980 to 75,010             about 60,000    about 90,000
    Clerk      1  about 61,211  61,210 to 61,212             about 61,210    about 61,212

    {basis(4)}

    """
  with_tool(() => {
    expect run_command("--table --quartiles", input: input) == CommandResult { stdout }
  })
}

test "a quartile stands alone if the ads allow no other, even beside ranges" with scenarios {
  input = """
    role,employer,min,max,per
    Teacher,,50k,50k,year
    Teacher,,50k,50k,year
    Teacher,,50k,50k,year
    Teacher,,80k,80k,year
    Welder,,30k,30k,year
    Welder,,45k,45k,year
    Welder,,46k,46k,year
    Welder,,47k,47k,year
    Welder,,47k,47k,year
    Welder,,48k,48k,year
    Welder,,49k,49k,year
    Welder,,95k,95k,year
    Fitter,,30k,40k,year
    Fitter,,41k,41k,year
    Fitter,,42k,42k,year
    Fitter,,43k,43k,year
    Fitter,,44k,70k,year
    """
  stdout = """
    Role     Ads  Median  The ads allow a median of  Lower quartile  Upper quartile
    Teacher    4  50,000  exactly 50,000                     50,000          50,000
    Welder     8  47,000  exactly 47,000                     45,000          48,000
    Fitter     5  42,000  exactly 42,000                     41,000          43,000

    {basis(17)}

    """
  with_tool(() => {
    write_file("ads.csv", input)
    expect run_command("ads.csv --table --quartiles") == CommandResult { stdout }
  })
}

test "worded pay has quartiles too" with scenarios {
  input = """
    role,employer,salary
    Analyst,Alder,£25/hr
    Analyst,Birch,£40k + benefits
    Analyst,Cedar,"£5,000 per month"
    Analyst,Dune,$80k - £90k
    Analyst,Elm,Competitive
    """
  stdout = """
    Role     Ads  Median  The ads allow a median of  Lower quartile  Upper quartile  55,000 beats  The ads allow it to beat
    Analyst    3  52,000  exactly 52,000                     40,000          60,000           67%  67%

    {basis(3, no_pay: 1, unread: 1, currency: "GBP")}

    """
  with_tool(() => {
    result = run_command("--pay salary --table --quartiles --offer 55k", input: input)
    expect result.stdout == stdout
    expect result.exit_code == 0 and result.stderr.contains("line 5")
  })
}

test "no quartile gives an open ad a limit" with scenarios {
  input = "{header}Pilot,,150k,,year\nCook,,40k,40k,year\nCook,,50k,,year\nTemp,,,30k,year\n"
  with_tool(() => {
    expect run_command("--table --quartiles", input: input).stdout.starts_with("""
      Role   Ads        Median  The ads allow a median of  Lower quartile  Upper quartile
      Pilot    1  undetermined  at least 150,000             undetermined    undetermined
      Cook     2  undetermined  at least 40,000                    40,000    undetermined
      Temp     1  undetermined  at most 30,000               undetermined    undetermined
      """)
  })
}

test "the picture marks the quartiles of the roles that have them" with scenarios {
  with_tool(() => {
    expect run_command("ads.csv --quartiles").stdout.count("<line class='quartile'") == 4
    expect not run_command("ads.csv").stdout.contains("quartile")
  })
}

test "a mistyped ad doesn't give the ads with no ceiling one in the quartiles" with scenarios {
  input = """
    role,employer,min,max,per
    Nurse,,50k,60k,year
    Nurse,,52k,62k,year
    Nurse,,55k,65k,year
    Nurse,,54k,64k,year
    Nurse,,70k,,year
    Nurse,,75k,,year
    Nurse,,50000,60000,hour
    """
  stdout = """
    Role   Ads        Median  The ads allow a median of  Lower quartile  Upper quartile
    Nurse    7  about 61,100  55,000 to 65,000             about 57,100    undetermined

    {basis(7)}

    """
  with_tool(() => {
    expect run_command("--table --quartiles", input: input) == CommandResult { stdout }
    expect run_command("--quartiles", input: input).stdout.count("<line class='quartile'") == 1
  })
}

test "a quartile is undetermined from the ad that leaves it open, and not before" with scenarios {
  input = header
    + "Analyst,,40k,40k,year\nAnalyst,,50k,50k,year\nAnalyst,,60k,60k,year\nAnalyst,,30k,,year\n"
    + "Baker,,31k,31k,year\nBaker,,41k,41k,year\nBaker,,45k,45k,year\nBaker,,,60k,year\n"
    + "Clerk,,33k,33k,year\nClerk,,43k,43k,year\nClerk,,53k,53k,year\nClerk,,63k,63k,year\n"
    + "Clerk,,,20k,year\n"
    + "Driver,,90k,90k,year\n"
    + "Driver,,80k,,year\n".repeat(3)
    + "Editor,,120k,120k,year\n"
    + "Editor,,100k,,year\n".repeat(4)
    + "Fitter,,20k,20k,year\n"
    + "Fitter,,,25k,year\n".repeat(3)
  stdout = """
    Role     Ads        Median  The ads allow a median of  Lower quartile  Upper quartile
    Editor     5  undetermined  at least 100,000             undetermined    undetermined
    Driver     4  undetermined  at least 80,000              about 90,000    undetermined
    Analyst    4  about 50,000  40,000 to 60,000             about 40,000    about 60,000
    Clerk      5        43,000  exactly 43,000                     33,000          53,000
    Baker      4  about 41,000  31,000 to 45,000             undetermined    about 45,000
    Fitter     4  undetermined  at most 25,000               undetermined    undetermined

    {basis(26)}

    """
  with_tool(() => {
    expect run_command("--table --quartiles", input: input) == CommandResult { stdout }
  })
}
