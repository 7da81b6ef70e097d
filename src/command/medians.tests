// The medians in the table, and the order of the roles.
import server/scenarios { CommandResult, run_command }
import ../main { basis, header, with_tool }

test "the table lists the roles from the highest median down" with scenarios {
  with_tool(() => {
    expect run_command("ads.csv --table").stdout == """
      Role   Ads        Median  The ads allow a median of
      Pilot    1  undetermined  at least 150,000
      Nurse    1  about 89,400  80,000 to 100,000
      Cook     1        41,600  exactly 41,600

      Yearly pay from 3 distinct ads, at 40 hours a week for 52 weeks. Left out: 1 reposting and 1 ad with no pay.

      """
    expect run_command("ads.csv --table --hours 37.5 --weeks 48").stdout.contains("exactly 36,000")
  })
}

test "roles that tie keep the file's order, and one with no limits comes last" with scenarios {
  input =
    "{header}Any,,90k,,year\nAny,,,95k,year\nB,,5,5,year\nC,,5,,year\nA,,5,5,year\nTop,,6,6,year\n"
  with_tool(() => {
    expect run_command("--table", input: input).stdout.starts_with("""
      Role  Ads        Median  The ads allow a median of
      Top     1             6  exactly 6
      B       1             5  exactly 5
      C       1  undetermined  at least 5
      A       1             5  exactly 5
      Any     2  undetermined  any pay
      """)
  })
}

test "a nearly even split is undetermined, and is ordered by its limits" with scenarios {
  input = header
    + "Analyst,,40k,50k,year\n".repeat(10)
    + "Analyst,,150k,160k,year\n".repeat(9)
    + "Analyst,,50k,200k,year\n"
    + "Chef,,50k,50k,year\nChef,,100k,100k,year\nChef,,50k,100k,year\n"
    + "Nurse,,70k,70k,year\n"
    + "Pilot,,50k,50k,year\nPilot,,170k,190k,year\nPilot,,30k,,year\n"
  with_tool(() => {
    expect run_command("--table", input: input).stdout == """
      Role     Ads        Median  The ads allow a median of
      Pilot      3  undetermined  50,000 to 190,000
      Analyst   20  undetermined  40,000 to 160,000
      Chef       3  undetermined  50,000 to 100,000
      Nurse      1        70,000  exactly 70,000

      {basis(27)}

      """

    svg = run_command("", input: input).stdout
    expect svg.contains(">median undetermined (40,000 to 160,000)<")
    expect svg.count("class='median'") == 1 and svg.count("fill='#dcdad4'") == 3
  })
}

test "a wide ad or a median that the ads fix keeps its figure, and an even gap gets none"
    with scenarios {
  input = header
    + "Analyst,,40k,40k,year\n".repeat(25)
    + "Analyst,,80k,80k,year\n"
    + "Analyst,,160k,160k,year\n".repeat(25)
    + "Chef,,50k,200k,year\nNurse,,60k,60k,year\nNurse,,62k,62k,year\n"
  with_tool(() => {
    expect run_command("--table", input: input).stdout == """
      Role     Ads         Median  The ads allow a median of
      Chef       1  about 100,000  50,000 to 200,000
      Analyst   51         80,000  exactly 80,000
      Nurse      2   undetermined  60,000 to 62,000

      {basis(54)}

      """
  })
}

test "an undetermined median is ordered among the others by its limits" with scenarios {
  input = """
    role,employer,min,max,per
    Any,,90k,,year
    Any,,,95k,year
    Temp,,1,,year
    Welder,,200,200,day
    Split,,40k,40k,year
    Split,,56k,56k,year
    Driver,,1000,,weekly
    Baker,,4000,4000,month
    Pilot,,,48001,annual
    """
  stdout = """
    Role    Ads        Median  The ads allow a median of
    Pilot     1  undetermined  at most 48,001
    Welder    1        48,000  exactly 48,000
    Split     2  undetermined  40,000 to 56,000
    Driver    1  undetermined  at least 48,000
    Baker     1        48,000  exactly 48,000
    Temp      1  undetermined  at least 1
    Any       2  undetermined  any pay

    {basis(9, schedule: "40 hours a week for 48 weeks")}

    """
  with_tool(() => {
    expect run_command("--table --weeks 48", input: input) == CommandResult { stdout }
  })
}

// README.md warns of this, with these figures.
test "one exact ad can pull many wide ones to itself" with scenarios {
  input = header
    + "Wide,,60k,150k,year\n".repeat(10)
    + "Pulled,,60k,150k,year\n".repeat(10)
    + "Pulled,,65k,65k,year\n"
  stdout = """
    Role    Ads        Median  The ads allow a median of
    Wide     10  about 94,900  60,000 to 150,000
    Pulled   11  about 69,500  60,000 to 150,000

    {basis(21)}

    """
  with_tool(() => {
    expect run_command("--table", input: input) == CommandResult { stdout }
  })
}
