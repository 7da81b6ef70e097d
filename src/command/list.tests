// How each wording of pay is read, as --list shows it.
import server/scenarios { CommandResult, read_file, run_command, write_file }
import ../main { ambiguous, refusal, with_tool }

test "the list shows how each form and period was read" with scenarios {
  input = """
    role,employer,salary
    Analyst,,"$80,000 - $100,000 a year"
    Analyst,,$80K/yr – $95K/yr
    Analyst,,From $20 to $27.50 an hour
    Analyst,,"Between USD 4,000 and USD 5,000 monthly"
    Analyst,,Up to $25/hr
    Analyst,,Starting at $300 per day
    Analyst,,"at least 1,500 / wk"
    Analyst,,"FROM $70,000 USD PER ANNUM"
    Analyst,,$15.125 hourly
    Analyst,,Competitive
    """
  with_tool(() => {
    result = run_command("--pay salary --list", input: input)
    expect result.stdout == """
      Line  Read as            Text
         2  80,000 to 100,000  $80,000 - $100,000 a year
         3  80,000 to 95,000   $80K/yr – $95K/yr
         4  41,600 to 57,200   From $20 to $27.50 an hour
         5  48,000 to 60,000   Between USD 4,000 and USD 5,000 monthly
         6  at most 52,000     Up to $25/hr
         7  at least 78,000    Starting at $300 per day
         8  at least 78,000    at least 1,500 / wk
         9  at least 70,000    FROM $70,000 USD PER ANNUM
        10  exactly 31,460     $15.125 hourly
        11  no pay             Competitive

      """
    expect result.exit_code == 0 and result.stderr.is_empty()
  })
}

test "the list shows shared k's, open ends, extras and zeros" with scenarios {
  input = """
    role,employer,salary
    Analyst,,£80-100k
    Analyst,,£80k - £100k+
    Analyst,,£60k+
    Analyst,,£60k + bonus
    Analyst,,£60k+ plus equity + benefits DOE
    Analyst,,£25+/hr
    Analyst,,£25/hr+
    Analyst,,"£0 - £50,000"
    Analyst,,£0
    Analyst,,"£15,000"
    Analyst,,"£1,000 - £5,000,000 a year"
    Analyst,,"9,000,000 a year"
    """
  with_tool(() => {
    result = run_command("--pay salary --list", input: input)
    expect result.stdout == """
      Line  Read as             Text
         2  80,000 to 100,000   £80-100k
         3  at least 80,000     £80k - £100k+
         4  at least 60,000     £60k+
         5  exactly 60,000      £60k + bonus
         6  at least 60,000     £60k+ plus equity + benefits DOE
         7  at least 52,000     £25+/hr
         8  at least 52,000     £25/hr+
         9  at most 50,000      £0 - £50,000
        10  no pay              £0
        11  exactly 15,000      £15,000
        12  1,000 to 5,000,000  £1,000 - £5,000,000 a year
        13  exactly 9,000,000   9,000,000 a year

      """
    expect result.exit_code == 0 and result.stderr.is_empty()
  })
}

test "a floor may also end in a plus, but a ceiling may not" with scenarios {
  input = """
    role,employer,salary
    Cook,,From $60k+
    Cook,,Starting at $20+/hr
    Cook,,At least $25/hr+ plus tips
    Cook,,From $60k + bonus
    Cook,,Up to $60k+
    """
  with_tool(() => {
    result = run_command("--pay salary --list", input: input)
    expect result.stdout == """
      Line  Read as          Text
         2  at least 60,000  From $60k+
         3  at least 41,600  Starting at $20+/hr
         4  at least 52,000  At least $25/hr+ plus tips
         5  at least 60,000  From $60k + bonus
         6  unread           Up to $60k+

      """
    expect result.exit_code == 0 and result.stderr.contains("line 6")
  })
}

test "a short first figure leaves worded pay unread, even with no sign" with scenarios {
  input = """
    role,employer,salary,per
    Nurse,,"80-100,000 a year",
    Nurse,,"80-100,000+ a year",
    Nurse,,"20-25,000",year
    Nurse,,"Up to 999 a year",
    Nurse,,"1,000 a year",
    Nurse,,"80-100k",
    Nurse,,"0-100,000 a year",
    Nurse,,"20-25",hour
    Nurse,,"90-100,000 a month",
    Nurse,,"9,000,000 a year",
    """
  stdout = """
    Line  Read as             Text
       2  unread              80-100,000 a year
       3  unread              80-100,000+ a year
       4  unread              20-25,000
       5  unread              Up to 999 a year
       6  exactly 1,000       1,000 a year
       7  80,000 to 100,000   80-100k
       8  at most 100,000     0-100,000 a year
       9  41,600 to 52,000    20-25
      10  1,080 to 1,200,000  90-100,000 a month
      11  exactly 9,000,000   9,000,000 a year

    """
  stderr = """
    ridgelines: line 2: "80-100,000 a year" is unread: 80 a year isn't from 1,000 to 5,000,000
    ridgelines: line 3: "80-100,000+ a year" is unread: 80 a year isn't from 1,000 to 5,000,000
    ridgelines: line 4: "20-25,000" is unread: 20 a year isn't from 1,000 to 5,000,000
    ridgelines: line 5: "Up to 999 a year" is unread: 999 a year isn't from 1,000 to 5,000,000

    """
  with_tool(() => {
    expect run_command("--pay salary --list", input: input) == CommandResult { stdout, stderr }
  })
}

test "the list is written even if no ad has pay, and each unread one has its reason"
    with scenarios {
  input = """
    role,employer,salary
    Analyst,,"$14,999"
    Analyst,,$25 - $30
    Analyst,,$120k OTE
    Analyst,,$60k + $20k bonus
    Analyst,,"$2,400 biweekly"
    Analyst,,"$25/hr - $70,000/yr"
    Analyst,,85.000 € a year
    Analyst,,$90k - $70k
    Analyst,,"$52,000 an hour"
    Analyst,,$18 a year
    Analyst,,Up to $100k+
    """
  with_tool(() => {
    result = run_command("--pay salary --list", input: input)
    expect result.stdout == """
      Line  Read as  Text
         2  unread   $14,999
         3  unread   $25 - $30
         4  unread   $120k OTE
         5  unread   $60k + $20k bonus
         6  unread   $2,400 biweekly
         7  unread   $25/hr - $70,000/yr
         8  unread   85.000 € a year
         9  unread   $90k - $70k
        10  unread   $52,000 an hour
        11  unread   $18 a year
        12  unread   Up to $100k+

      """
    expect result.exit_code == 0
    expect result.stderr.replace("ridgelines: ", "") == """
      line 2: "$14,999" is unread: it has no period, and a limit under 15,000 isn't taken to be yearly
      line 3: "$25 - $30" is unread: it has no period, and a limit under 15,000 isn't taken to be yearly
      line 4: "$120k OTE" is unread: didn't expect "OTE"
      line 5: "$60k + $20k bonus" is unread: didn't expect "$20k bonus"
      line 6: "$2,400 biweekly" is unread: didn't expect "biweekly"
      line 7: "$25/hr - $70,000/yr" is unread: the first figure has a period that the second doesn't
      line 8: "85.000 € a year" is unread: {ambiguous("85.000", "85000", "85.0000")}
      line 9: "$90k - $70k" is unread: the first figure is above the second
      line 10: "$52,000 an hour" is unread: 108,160,000 a year isn't from 1,000 to 5,000,000
      line 11: "$18 a year" is unread: 18 a year isn't from 1,000 to 5,000,000
      line 12: "Up to $100k+" is unread: it isn't worded as an exact figure, a range, a floor or a ceiling

      """
  })
}

test "one ad in two currencies is unread, and the run goes on" with scenarios {
  input = """
    role,employer,salary,currency
    Cook,,£50k,USD
    Cook,,$50k GBP,
    Cook,,40k EUR - 50k USD,
    Cook,,$45k,CAD
    Cook,,Competitive,EUR
    """
  stdout = """
    Line  Read as         Text
       2  unread          £50k
       3  unread          $50k GBP
       4  unread          40k EUR - 50k USD
       5  exactly 45,000  $45k
       6  no pay          Competitive

    """
  stderr = """
    ridgelines: line 2: "£50k" is unread: it's in both GBP and USD
    ridgelines: line 3: "$50k GBP" is unread: it's in both $ and GBP
    ridgelines: line 4: "40k EUR - 50k USD" is unread: it's in both EUR and USD

    """
  with_tool(() => {
    expect run_command("--pay salary --list", input: input) == CommandResult { stdout, stderr }
  })
}

test "the list names a reposting's first posting, however its pay is worded" with scenarios {
  input = """
    Role,Employer,Pay Range,per,min
    Nurse,Alder,$40 - $50 an hour,,n/a
    ,,,,
    nurse,ALDER,"$78,000 to $97,500",,
    Nurse,Birch,40-50,hourly,
    Nurse,Alder,"$6,500-$8,125/mo",year,
    Nurse,Alder,$40 - $50+ an hour,,
    Nurse,Cedar,"$20,000",month,
    """
  with_tool(() => {
    result = run_command("--pay 'pay range' --list --hours 37.5", input: input)
    expect result.stdout == """
      Line  Read as              Text
         2  78,000 to 97,500     $40 - $50 an hour
         4  reposting of line 2  $78,000 to $97,500
         5  78,000 to 97,500     40-50
         6  reposting of line 2  $6,500-$8,125/mo
         7  at least 78,000      $40 - $50+ an hour
         8  exactly 240,000      $20,000

      """
    expect result.exit_code == 0 and result.stderr.is_empty()
  })
}

test "the list is saved like the picture, and never over the ads" with scenarios {
  input = "role,employer,salary\nCook,,\nCook,,\"No\n\u{1b}ne\"\nCook,,20k\n"
  with_tool(() => {
    write_file("worded.csv", input)
    expect run_command("worded.csv --pay salary --list -o list.txt") == CommandResult {}
    expect read_file("list.txt") == """
      Line  Read as         Text
         2  no pay
         3  no pay          No \u{fffd}ne
         5  exactly 20,000  20k

      """
    expect run_command("worded.csv --pay salary --list -o worded.csv")
      == refusal(2, "--out would overwrite the ads")
    expect read_file("worded.csv") == input
  })
}

test "--list needs --pay, and can't go with --table or --quartiles" with scenarios {
  input = "role,employer,salary\nCook,Alder,$20 an hour\n"
  options = each("--list", "--pay salary --list --table", "--pay salary --list --quartiles")
  with_tool(() => {
    result = run_command(options, input: input)
    expect result.exit_code == 2 and result.stdout.is_empty() and result.stderr.contains("--list")
  })
}
