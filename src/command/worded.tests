// The table and the picture for worded pay.
import server/scenarios { CommandResult, run_command }
import ../main { basis, refusal, with_tool }
import ../postings { Name }

// X and Y stand for the two figures, and P for the period.
table Wording  | text: Str                | min: Str | max: Str {
  exact        | "XP"                     | "X"      | "X"
  with_bonus   | "$XP + bonus"            | "X"      | "X"
  dashed       | "$XP – $YP"              | "X"      | "Y"
  from_to      | "From X to Y USDP DOE"   | "X"      | "Y"
  between      | "between $X and $YP"     | "X"      | "Y"
  open_range   | "X-Y+P plus tips"        | "X"      | ""
  open_figure  | "XP+ + equity"           | "X"      | ""
  starting     | "Starting at $XP"        | "X"      | ""
  zero_ceiling | "X - 0P"                 | "X"      | ""
  ceiling      | "Up TO Y$P + commission" | ""       | "Y"
  zero_floor   | "$0 - $YP"               | ""       | "Y"
  vague        | "Competitive"            | ""       | ""
  unread       | "$XP OTE"                | ""       | ""
}

table Rate | x: Str     | y: Str   | words: Str  | per: Str {
  hourly   | "25"       | "37.125" | "/hr"       | "hour"
  daily    | "200"      | "410.50" | " a day"    | "day"
  weekly   | "1,000"    | "1.5k"   | " weekly"   | "week"
  monthly  | "4000"     | "6,500"  | " per mo"   | "month"
  yearly   | "52k"      | "78,000" | " annually" | "year"
  guessed  | "48,000.4" | "120K"   | ""          | "year"
}

type RoleName = Name where it != :blank
data WordedAd { role: RoleName, employer: Name, wording: Wording, rate: Rate, uses_per: Bool }
type WordedAds = List<WordedAd> where it.size <= 12

fn WordedAd.fill(self, pattern: Str) -> Text {
  period = if @uses_per { "" } else { @rate.words }
  pattern.replace("X", @rate.x).replace("Y", @rate.y).replace("P", period)
}

fn WordedAd.line(self) -> Text {
  per = if @uses_per { @rate.per } else { "" }
  "{@role.text},{@employer.text},\"{@fill(@wording.text)}\",{per},USD\n"
}

fn WordedAd.line_split_by_hand(self) -> Text {
  limits = "\"{@fill(@wording.min)}\",\"{@fill(@wording.max)}\""
  "{@role.text},{@employer.text},{limits},{@rate.per},USD\n"
}

// Cuts the sentence on what was left out, which is all that --pay changes.
fn without_counts(output: Str) -> Text {
  (before, some(counts)) = output.cut_text("Left out: ") else panic("the output has the counts")
  "{before}{counts.cut('.').1 else ""}"
}

test "worded pay is compared, and an unread ad is named and counted" with scenarios {
  input = """
    role,employer,salary
    Analyst,Alder,"£52,000 a year"
    Analyst,Alder,£25/hr
    Analyst,Birch,£40k + benefits
    Analyst,Cedar,"£5,000 per month"
    Sales,Alder,£60-80k+
    Sales,Birch,"From £70,000"
    Sales,Cedar,$150k OTE
    Cook,Dune,Competitive
    Cook,Elm,
    Cook,Fir,Up to £15 an hour
    """
  sentence = "Yearly pay in GBP from 6 distinct ads, at 40 hours a week for 52 weeks. "
    + "Left out: 1 reposting, 2 ads with no pay and 1 ad with unread pay."
  stderr = "ridgelines: line 8: \"$150k OTE\" is unread: didn't expect \"OTE\"\n"
  with_tool(() => {
    stdout = """
      Role     Ads        Median  The ads allow a median of  55,000 beats  The ads allow it to beat
      Sales      2  undetermined  at least 60,000                      0%  0%
      Analyst    3        52,000  exactly 52,000                      67%  67%
      Cook       1  undetermined  at most 31,200                     100%  100%

      {sentence}

      """
    expect run_command("--pay salary --table --offer 55k", input: input)
      == CommandResult { stdout, stderr }

    drawn = run_command("--pay salary", input: input)
    expect drawn.stdout.contains(">{sentence}<") and drawn.stderr == stderr
  })
}

test "a bare $ names no currency, and unread ads are counted even if there are none"
    with scenarios {
  input = "role,employer,salary\nCook,Alder,$20 an hour\nNurse,Birch,$90k\n"
  with_tool(() => {
    expect run_command("--pay salary --table", input: input).stdout == """
      Role   Ads  Median  The ads allow a median of
      Nurse    1  90,000  exactly 90,000
      Cook     1  41,600  exactly 41,600

      {basis(2, unread: 0)}

      """
  })
}

test "two ads in different currencies stop a run on worded pay" with scenarios {
  input = "role,employer,salary,currency\nCook,Alder,$20 an hour,\nCook,Birch,$45k,CAD\nCook,Cedar,€40k,\n"
  with_tool(() => {
    expect run_command("--pay salary --table", input: input)
      == refusal(1, "line 4: this ad is in EUR, but earlier ones are in CAD")
  })
}

test "unread ads are named even if no ad has pay, with no control characters" with scenarios {
  with_tool(() => {
    result = run_command("--pay salary", input: "role,employer,salary\nCook,,9\u{1b}\nCook,,\n")
    expect result.exit_code == 1 and result.stdout.is_empty()
    [unread, stop] = result.stderr.lines() else panic("two lines")
    expect unread.starts_with("ridgelines: line 2: \"9") and not unread.contains("\u{1b}")
    expect stop == "ridgelines: no ad gives any pay"
  })
}

test "worded ads give what their limits would, and each is used or left out once" (
  postings: WordedAds,
) with scenarios {
  readable = postings.filter(ad => ad.wording != :unread)
  unread = postings.size - readable.size
  worded = "role,employer,salary,per,currency\n" + postings.map(ad => ad.line()).join("")
  split =
    "role,employer,min,max,per,currency\n" + readable.map(ad => ad.line_split_by_hand()).join("")
  with_tool(() => {
    listed = run_command("--pay salary --list", input: worded)
    rows = listed.stdout.lines()[1..]
    expect rows.size == postings.size and listed.stderr.lines().size == unread
    for at, ad in postings {
      expect rows[at].trim_start().starts_with("{at + 2}  ")
      expect listed.stderr.contains(" line {at + 2}: ") == (ad.wording == :unread)
    }

    if readable.all(ad => ad.wording == :vague) { return }
    repostings = rows.count(row => row.contains("reposting of line"))
    without_pay = postings.count(ad => ad.wording == :vague)
    used = postings.size - repostings - without_pay - unread
    for format in ["--table", ""] {
      options = "--hours 37.5 --weeks 48 --offer 60k {format}"
      result = run_command("--pay salary {options}", input: worded)
      expect result.stderr == listed.stderr
      expect without_counts(result.stdout)
        == without_counts(run_command(options, input: split).stdout)
    }

    report = run_command("--pay salary --table", input: worded).stdout
    expect report.ends_with("{basis(used, repostings, without_pay, unread, currency: "USD")}\n")
  })
}
