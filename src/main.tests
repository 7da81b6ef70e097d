// These tests run the real main on a simulated machine. This file has the helpers that they share,
// and the tests of input, output and exit codes. command/ has a file for each other subject.
import server/scenarios { CommandResult, read_file, run_command, write_file }

pub const header = "role,employer,min,max,per\n"

const sample = """
  role,employer,min,max,per
  Cook,Inn,20,20,hour
  Nurse,Mercy,80k,100k,year
  nurse,MERCY,80000,100000,year
  Nurse,Hope,,,
  Pilot,Air,150k,,year
  """

pub fn with_tool(scene: fn()) {
  scenarios.run(main, autostart: false, files: [("ads.csv", sample)], scene)
}

pub fn refusal(exit_code: u8, message: Str) -> CommandResult {
  CommandResult { exit_code, stderr: "ridgelines: {message}\n" }
}

// The sentence under the table and the picture's title. Two tests spell it out in full.
pub fn basis(
  distinct: Int,
  repostings: Int = 0,
  no_pay: Int = 0,
  unread: Int? = none,
  currency: Str = "",
  schedule: Str = "40 hours a week for 52 weeks",
) -> Text {
  pay = if currency.is_empty() { "Yearly pay" } else { "Yearly pay in {currency}" }
  var left_out: List<Text> = [
    repostings.with_noun("reposting", "repostings"),
    no_pay.with_noun("ad with no pay", "ads with no pay"),
  ]

  if unread is some(count) {
    left_out.push("{count.with_noun("ad", "ads")} with unread pay")
  }

  last = left_out.size - 1
  "{pay} from {distinct.with_noun("distinct ad", "distinct ads")}, at {schedule}. "
    + "Left out: {left_out[..last].join(", ")} and {left_out[last]}."
}

pub fn ambiguous(amount: Str, thousands: Str, decimals: Str) -> Text {
  "\"{amount}\" is ambiguous: write {thousands} if its point marks thousands, "
    + "or {decimals} if it marks decimals"
}

// A zero-width space, a soft hyphen, a left-to-right mark, a word joiner and a byte-order mark.
pub const unseen_marks: List<Text> = ["\u{200b}", "\u{ad}", "\u{200e}", "\u{2060}", "\u{feff}"]

pub type MarkIndex = Int where 0 <= it < 5

test "ads come from a file or from standard input" with scenarios {
  with_tool(() => {
    from_file = run_command("ads.csv")
    expect from_file.exit_code == 0
    expect run_command("", input: sample) == from_file
    expect run_command("-", input: sample) == from_file
  })
}

test "mistakes in the ads exit with 1, and mistakes in the command with 2" with scenarios {
  with_tool(() => {
    expect run_command("", input: "{header}a,b,2,1,year\n")
      == refusal(1, "line 2: min is above max")
    expect run_command(
      "--table",
      input: "{header}Cook,Alder,20,25,hour\n,,,,\nCook,Birch,30,20,hour\n",
    ) == refusal(1, "line 4: min is above max")
    expect run_command("", input: header) == refusal(1, "no ad gives any pay")
    expect run_command("", input: "") == refusal(1, "line 1: there's no column called \"role\"")
    expect run_command("", input: "{header}a,b\n").exit_code == 1
    expect run_command("x") == refusal(2, "\"x\": no such file or folder")
    expect run_command("ads.csv --hours 0").exit_code == 2
    expect run_command("ads.csv --weeks 54").exit_code == 2
  })
}

test "ads that aren't in UTF-8 are refused" with scenarios {
  with_tool(() => {
    write_file("latin.csv", concat([header, "Caf", [0xe9], ",Inn,1,2,year\n"]))
    expect run_command("latin.csv") == refusal(1, "the ads aren't in UTF-8")
  })
}

test "the table names the currency, and passes on no control characters" with scenarios {
  with_tool(() => {
    input = "role,employer,min,max,per,currency\nCo\u{1b}ok,Inn,5,5,year,e\u{1b}ur\n"
    report = run_command("--table", input: input).stdout
    expect report.contains("Co\u{fffd}ok") and report.contains("Yearly pay in E\u{fffd}UR from")
  })
}

test "the picture is printed or saved, but never over the ads" with scenarios {
  with_tool(() => {
    printed = run_command("ads.csv --title Wages").stdout
    expect printed.starts_with("<svg ") and printed.contains("<title>Wages</title>")
    expect run_command("ads.csv --title Wages -o pay.svg") == CommandResult {}
    expect read_file("pay.svg") == printed
    expect run_command("ads.csv -o ./ads.csv") == refusal(2, "--out would overwrite the ads")
    expect read_file("ads.csv") == sample
    expect run_command("ads.csv -o missing/pay.svg").exit_code == 3
  })
}

test "however the ads come, any file can be saved to but one that holds them" with scenarios {
  source = each("ads.csv", "-", "")
  format = each("", "--table")
  had = each(sample, sample.replace("Cook", "Chef"), header, "")
  with_tool(() => {
    write_file("out", had)
    result = run_command("{source} {format} -o out", input: sample)
    if had == sample {
      expect result == refusal(2, "--out would overwrite the ads") and read_file("out") == sample
    } else {
      expect result == CommandResult {}
      expect read_file("out") == run_command("ads.csv {format}").stdout
    }
  })
}
