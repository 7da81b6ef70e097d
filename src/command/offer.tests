// What an offer beats, and the limits on that.
import server/scenarios { run_command }
import ../main { basis, header, refusal, with_tool }

test "an offer is compared with each role, and never said to beat an open ad" with scenarios {
  with_tool(() => {
    expect run_command("ads.csv --table --offer 100/hour").stdout.starts_with("""
      Role   Ads        Median  The ads allow a median of  208,000 beats  The ads allow it to beat
      Pilot    1  undetermined  at least 150,000              0% to 100%  0% to 100%
      Nurse    1  about 89,400  80,000 to 100,000                   100%  100%
      Cook     1        41,600  exactly 41,600                      100%  100%
      """)
    expect run_command("ads.csv --table --offer 89.4k").stdout
      .lines()[2]
      .ends_with(" 50%  0% to 100%")
    expect run_command("ads.csv --table --offer 20/hour").stdout.lines()[3].ends_with(" 0%  0%")
    expect run_command("ads.csv --offer lots")
      == refusal(2, "--offer must be pay such as 95k or 48/hour, but is \"lots\"")
  })
}

test "the offer is converted by the same hours and weeks as the ads" with scenarios {
  (amount, per, yearly) = each(
    ("20", "hour", "36,000"),
    ("200", "day", "48,000"),
    ("900", "week", "43,200"),
    ("5k", "month", "60,000"),
    ("70k", "year", "70,000"),
  )
  with_tool(() => {
    command = "--hours 37.5 --weeks 48 --offer {amount}/{per}"
    input = "{header}Cook,Inn,{amount},{amount},{per}\n"
    report = run_command("{command} --table", input: input).stdout
    expect report.contains(" {yearly} beats  ") and report.contains(" exactly {yearly} ")
    expect report.contains(" at 37.5 hours a week for 48 weeks.")

    svg = run_command(command, input: input).stdout
    expect svg.contains(">Your offer: {yearly}<") and svg.contains(">median {yearly}<")
  })
}

test "an offer that's estimated to beat nearly all has its limits beside it" with scenarios {
  input = """
    role,employer,min,max,per
    Sales,,60k,70k,year
    Sales,,60k,70k,year
    Sales,,50k,,year
    Sales,,50k,,year
    Sales,,50k,,year
    Sales,,50k,,year
    Sales,,50k,200k,year
    """
  with_tool(() => {
    expect run_command("--table --offer 100k", input: input).stdout == """
      Role   Ads        Median  The ads allow a median of  100,000 beats  The ads allow it to beat
      Sales    7  undetermined  at least 50,000                     >99%  28% to 100%

      {basis(7)}

      """
  })
}

test "the limits count distinct ads, and only pay that's strictly below the offer" with scenarios {
  input = """
    role,employer,min,max,per
    Analyst,Alder,60k,60k,year
    Analyst,Alder,60000,60000,year
    Analyst,Birch,83200,83200,year
    Analyst,Cedar,100k,100k,year
    Chef,Alder,40,40,hour
    Nurse,Alder,83200,,year
    Driver,Alder,,83199,year
    Teacher,Alder,,83200,year
    Pilot,Alder,50k,50k,year
    Pilot,Birch,83199,,year
    Pilot,Cedar,120k,120k,year
    """
  with_tool(() => {
    expect run_command("--table --offer 40/hour", input: input).stdout == """
      Role     Ads         Median  The ads allow a median of  83,200 beats  The ads allow it to beat
      Pilot      3  about 120,000  83,199 to 120,000                   33%  33% to 67%
      Analyst    3         83,200  exactly 83,200                      33%  33%
      Chef       1         83,200  exactly 83,200                       0%  0%
      Nurse      1   undetermined  at least 83,200                      0%  0%
      Teacher    1   undetermined  at most 83,200               0% to 100%  0% to 100%
      Driver     1   undetermined  at most 83,199                     100%  100%

      {basis(10, repostings: 1)}

      """
  })
}
