// These tests run the real main on a simulated machine.
import server/scenarios { CommandResult, read_file, run_command }

const header = "role,employer,min,max,per\n"

const sample = """
  role,employer,min,max,per
  Cook,Inn,20,20,hour
  Nurse,Mercy,80k,100k,year
  nurse,MERCY,80000,100000,year
  Nurse,Hope,,,
  Pilot,Air,150k,,year
  """

fn with_tool(scene: fn()) {
  scenarios.run(main, autostart: false, files: [("ads.csv", sample)], scene)
}

fn refusal(exit_code: u8, message: Str) -> CommandResult {
  CommandResult { exit_code, stderr: "ridgelines: {message}\n" }
}

test "ads come from a file or from standard input" with scenarios {
  with_tool(() => {
    from_file = run_command("ads.csv")
    expect from_file.exit_code == 0
    expect run_command("", input: sample) == from_file
    expect run_command("-", input: sample) == from_file
  })
}

test "mistakes in the ads exit with 1, and mistakes in the command with 2" with scenarios {
  with_tool(() => {
    expect run_command("", input: "{header}a,b,2,1,year\n")
      == refusal(1, "line 2: min is above max")
    expect run_command("", input: header) == refusal(1, "no ad gives any pay")
    expect run_command("", input: "") == refusal(1, "line 1: there's no column called \"role\"")
    expect run_command("", input: "{header}a,b\n").exit_code == 1
    expect run_command("x") == refusal(2, "\"x\": no such file or folder")
    expect run_command("ads.csv --hours 0").exit_code == 2
    expect run_command("ads.csv --weeks 54").exit_code == 2
  })
}

test "the table lists the roles from the highest median down" with scenarios {
  with_tool(() => {
    expect run_command("ads.csv --table").stdout == """
      Role   Ads        Median  The ads allow a median of
      Pilot    1  undetermined  at least 150,000
      Nurse    1  about 89,400  80,000 to 100,000
      Cook     1        41,600  exactly 41,600

      Yearly pay from 3 distinct ads, at 40 hours a week for 52 weeks. Left out: 1 reposting and 1 ad with no pay.

      """
    expect run_command("ads.csv --table --hours 37.5 --weeks 48").stdout.contains("exactly 36,000")
  })
}

test "an offer is compared with each role, and never said to beat an open ad" with scenarios {
  with_tool(() => {
    expect run_command("ads.csv --table --offer 100/hour").stdout.starts_with("""
      Role   Ads        Median  The ads allow a median of  208,000 beats
      Pilot    1  undetermined  at least 150,000              0% to 100%
      Nurse    1  about 89,400  80,000 to 100,000                   100%
      Cook     1        41,600  exactly 41,600                      100%
      """)
    expect run_command("ads.csv --table --offer 89.4k").stdout.lines()[2].ends_with(" 50%")
    expect run_command("ads.csv --table --offer 20/hour").stdout.lines()[3].ends_with(" 0%")
    expect run_command("ads.csv --offer lots")
      == refusal(2, "--offer must be pay such as 95k or 48/hour, but is \"lots\"")
  })
}

test "the offer is converted by the same hours and weeks as the ads" with scenarios {
  (amount, per, yearly) = each(
    ("20", "hour", "36,000"),
    ("200", "day", "48,000"),
    ("900", "week", "43,200"),
    ("5k", "month", "60,000"),
    ("70k", "year", "70,000"),
  )
  with_tool(() => {
    command = "--hours 37.5 --weeks 48 --offer {amount}/{per}"
    input = "{header}Cook,Inn,{amount},{amount},{per}\n"
    report = run_command("{command} --table", input: input).stdout
    expect report.contains(" {yearly} beats\n") and report.contains(" exactly {yearly} ")
    expect report.contains(" at 37.5 hours a week for 48 weeks.")

    svg = run_command(command, input: input).stdout
    expect svg.contains(">Your offer: {yearly}<") and svg.contains(">median {yearly}<")
  })
}

test "the picture is printed or saved, but never over the ads" with scenarios {
  with_tool(() => {
    printed = run_command("ads.csv --title Wages").stdout
    expect printed.starts_with("<svg ") and printed.contains("<title>Wages</title>")
    expect run_command("ads.csv --title Wages -o pay.svg") == CommandResult {}
    expect read_file("pay.svg") == printed
    expect run_command("ads.csv -o ./ads.csv") == refusal(2, "--out would overwrite the ads")
    expect read_file("ads.csv") == sample
    expect run_command("ads.csv -o missing/pay.svg").exit_code == 3
  })
}
