// What --quartiles adds.
import server/scenarios { CommandResult, run_command, write_file }
import ../main { basis, header, with_tool }

test "the table gives the quartiles, even of a role whose median is undetermined" with scenarios {
  input = """
    role,employer,min,max,per
    Nurse,,110k,110k,year
    Nurse,,70k,70k,year
    Nurse,,90k,90k,year
    Nurse,,80k,80k,year
    Nurse,,100k,100k,year
    Cook,,40k,40k,year
    Cook,,50k,50k,year
    Cook,,60k,60k,year
    Cook,,70k,70k,year
    Baker,,39560,39560,year
    """
  stdout = """
    Role   Ads        Median  The ads allow a median of  Lower quartile  Upper quartile
    Nurse    5        90,000  exactly 90,000                     80,000         100,000
    Cook     4  undetermined  50,000 to 60,000                   40,000          60,000
    Baker    1        39,560  exactly 39,560                     39,560          39,560

    {basis(10)}

    """
  with_tool(() => {
    expect run_command("--table --quartiles", input: input) == CommandResult { stdout }
  })
}

test "quartiles follow the hours and weeks, and come before the offer's columns" with scenarios {
  input = """
    role,employer,min,max,per
    Driver,Alder,20,20,hour
    Driver,Birch,24,24,hour
    driver,BIRCH,43200,43200,year
    Driver,Cedar,4500,4500,month
    Driver,Dune,,,
    """
  stdout = """
    Role    Ads  Median  The ads allow a median of  Lower quartile  Upper quartile  45,000 beats  The ads allow it to beat
    Driver    3  43,200  exactly 43,200                     36,000          54,000           67%  67%

    {basis(3, repostings: 1, no_pay: 1, schedule: "37.5 hours a week for 48 weeks")}

    """
  with_tool(() => {
    expect run_command("--table --quartiles --hours 37.5 --weeks 48 --offer 25/hour", input: input)
      == CommandResult { stdout }
  })
}

test "worded pay has quartiles too" with scenarios {
  input = """
    role,employer,salary
    Analyst,Alder,£25/hr
    Analyst,Birch,£40k + benefits
    Analyst,Cedar,"£5,000 per month"
    Analyst,Dune,$80k - £90k
    Analyst,Elm,Competitive
    """
  stdout = """
    Role     Ads  Median  The ads allow a median of  Lower quartile  Upper quartile  55,000 beats  The ads allow it to beat
    Analyst    3  52,000  exactly 52,000                     40,000          60,000           67%  67%

    {basis(3, no_pay: 1, unread: 1, currency: "GBP")}

    """
  with_tool(() => {
    result = run_command("--pay salary --table --quartiles --offer 55k", input: input)
    expect result.stdout == stdout
    expect result.exit_code == 0 and result.stderr.contains("line 5")
  })
}

test "a quartile is rounded, but never to a figure that the ads rule out" with scenarios {
  input = """
    role,employer,min,max,per
    Analyst,Alder,59990,60020,year
    Analyst,Birch,74980,75010,year
    Analyst,Cedar,89990,90030,year
    Clerk,Alder,61210,61212,year
    """
  stdout = """
    Role     Ads        Median  The ads allow a median of  Lower quartile  Upper quartile
    Analyst    3  about 75,000  74,980 to 75,010             about 60,000    about 90,000
    Clerk      1  about 61,211  61,210 to 61,212             about 61,210    about 61,212

    {basis(4)}

    """
  with_tool(() => {
    expect run_command("--table --quartiles", input: input) == CommandResult { stdout }
  })
}

test "a quartile stands alone if the ads allow no other, even beside ranges" with scenarios {
  input = """
    role,employer,min,max,per
    Teacher,,50k,50k,year
    Teacher,,50k,50k,year
    Teacher,,50k,50k,year
    Teacher,,80k,80k,year
    Welder,,30k,30k,year
    Welder,,45k,45k,year
    Welder,,46k,46k,year
    Welder,,47k,47k,year
    Welder,,47k,47k,year
    Welder,,48k,48k,year
    Welder,,49k,49k,year
    Welder,,95k,95k,year
    Fitter,,30k,40k,year
    Fitter,,41k,41k,year
    Fitter,,42k,42k,year
    Fitter,,43k,43k,year
    Fitter,,44k,70k,year
    """
  stdout = """
    Role     Ads  Median  The ads allow a median of  Lower quartile  Upper quartile
    Teacher    4  50,000  exactly 50,000                     50,000          50,000
    Welder     8  47,000  exactly 47,000                     45,000          48,000
    Fitter     5  42,000  exactly 42,000                     41,000          43,000

    {basis(17)}

    """
  with_tool(() => {
    write_file("ads.csv", input)
    expect run_command("ads.csv --table --quartiles") == CommandResult { stdout }
  })
}

test "no quartile gives an open ad a limit" with scenarios {
  input = "{header}Pilot,,150k,,year\nCook,,40k,40k,year\nCook,,50k,,year\nTemp,,,30k,year\n"
  with_tool(() => {
    expect run_command("--table --quartiles", input: input).stdout.starts_with("""
      Role   Ads        Median  The ads allow a median of  Lower quartile  Upper quartile
      Pilot    1  undetermined  at least 150,000             undetermined    undetermined
      Cook     2  undetermined  at least 40,000                    40,000    undetermined
      Temp     1  undetermined  at most 30,000               undetermined    undetermined
      """)
  })
}

test "a quartile is undetermined from the ad that leaves it open, and not before" with scenarios {
  input = header
    + "Analyst,,40k,40k,year\nAnalyst,,50k,50k,year\nAnalyst,,60k,60k,year\nAnalyst,,30k,,year\n"
    + "Baker,,31k,31k,year\nBaker,,41k,41k,year\nBaker,,45k,45k,year\nBaker,,,60k,year\n"
    + "Clerk,,33k,33k,year\nClerk,,43k,43k,year\nClerk,,53k,53k,year\nClerk,,63k,63k,year\n"
    + "Clerk,,,20k,year\n"
    + "Driver,,90k,90k,year\n"
    + "Driver,,80k,,year\n".repeat(3)
    + "Editor,,120k,120k,year\n"
    + "Editor,,100k,,year\n".repeat(4)
    + "Fitter,,20k,20k,year\n"
    + "Fitter,,,25k,year\n".repeat(3)
  stdout = """
    Role     Ads        Median  The ads allow a median of  Lower quartile  Upper quartile
    Editor     5  undetermined  at least 100,000             undetermined    undetermined
    Driver     4  undetermined  at least 80,000              about 90,000    undetermined
    Analyst    4  about 50,000  40,000 to 60,000             about 40,000    about 60,000
    Clerk      5        43,000  exactly 43,000                     33,000          53,000
    Baker      4  about 41,000  31,000 to 45,000             undetermined    about 45,000
    Fitter     4  undetermined  at most 25,000               undetermined    undetermined

    {basis(26)}

    """
  with_tool(() => {
    expect run_command("--table --quartiles", input: input) == CommandResult { stdout }
  })
}

test "a mistyped ad doesn't give the ads with no ceiling one in the quartiles" with scenarios {
  input = """
    role,employer,min,max,per
    Nurse,,50k,60k,year
    Nurse,,52k,62k,year
    Nurse,,55k,65k,year
    Nurse,,54k,64k,year
    Nurse,,70k,,year
    Nurse,,75k,,year
    Nurse,,50000,60000,hour
    """
  stdout = """
    Role   Ads        Median  The ads allow a median of  Lower quartile  Upper quartile
    Nurse    7  about 61,100  55,000 to 65,000             about 57,100    undetermined

    {basis(7)}

    """
  with_tool(() => {
    expect run_command("--table --quartiles", input: input) == CommandResult { stdout }
    expect run_command("--quartiles", input: input).stdout.count("<line class='quartile'") == 1
  })
}

test "the picture marks the quartiles of the roles that have them" with scenarios {
  with_tool(() => {
    expect run_command("ads.csv --quartiles").stdout.count("<line class='quartile'") == 4
    expect not run_command("ads.csv").stdout.contains("quartile")
  })
}
