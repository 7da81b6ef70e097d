// Which spellings are the same name, and so which ads count.
import server/scenarios { CommandResult, run_command }
import ../main { MarkIndex, basis, header, refusal, unseen_marks, with_tool }
import ../postings { Posting, counted_among }

type Postings = List<Posting> where it.size <= 12

// A role can't be blank, so each one begins with the same word.
fn Posting.role_cell(self) -> Text { "Cook {@role.text}" }

fn Posting.line(self) -> Text {
  "{@role_cell()},{@employer.text},{@location.text},{@wage.cells}\n"
}

// Has a reposting, two like ads with no employer, two locations, an empty row and an ad with no
// pay.
const full_sample = """
  role,employer,location,min,max,per,currency
  Line cook,Inn,Oslo,20,,hour,NOK
  Line cook,Inn,Oslo,20,,hour,NOK
  Line cook,Inn,Bergen,20,,hour,NOK
  Nurse,,,80k,100k,year,
  Nurse,,,80k,100k,year,NOK
  ,,,,,,
  Nurse,Hope,,,,,
  """

type Stray = inside(at: u8, mark: MarkIndex) | padding(cell: u8)

test "every line of the file is counted once, for its role or as left out" (postings: Postings)
    with scenarios {
  input = "role,employer,location,min,max,per\n" + postings.map(posting => posting.line()).join("")
  counted = counted_among(postings)
  unstated = postings.count(posting => not posting.has_pay())
  repostings = postings.size - unstated - counted.size
  by_role = counted.group_by(posting => posting.role.meaning).values()
  with_tool(() => {
    result = run_command("--table", input: input)
    if counted.is_empty() {
      expect result == refusal(1, "no ad gives any pay")
      return
    }

    lines = result.stdout.lines().map(line => line.words().list().join(" "))
    expect lines.size == by_role.size + 3
    for own in by_role {
      name = own[0].role_cell().words().list().join(" ")
      wages = own.map(posting => posting.wage.yearly).sorted()
      (low, high) = (wages[(own.size - 1) / 2].with_commas(), wages[own.size / 2].with_commas())
      median = if low == high { "{low} exactly {low}" } else { "undetermined {low} to {high}" }
      expect lines.has("{name} {own.size} {median}")
    }

    expect result.stdout.ends_with("{basis(counted.size, repostings, no_pay: unstated)}\n")
  })
}

test "a Turkish name in capitals is the same employer, and the same role" with scenarios {
  input = """
    role,employer,min,max,per
    Mühendis,Arçelik,900k,900k,year
    Mühendis,ARÇELİK,900k,900k,year
    Mühendis,Vestel,600k,600k,year
    Mühendis,Beko,700k,700k,year
    Satış,Beko,400k,400k,year
    SATIŞ,Vestel,400k,400k,year
    """
  stdout = """
    Role      Ads   Median  The ads allow a median of
    Mühendis    3  700,000  exactly 700,000
    Satış       2  400,000  exactly 400,000

    {basis(5, repostings: 1)}

    """
  with_tool(() => {
    expect run_command("--table", input: input) == CommandResult { stdout }
  })
}

test "the dot on an i doesn't tell two ads apart, and another accent does" with scenarios {
  input = """
    role,employer,location,salary
    Aşçı,Şen,İzmir,500k
    AŞÇI,ŞEN,IZMIR,500k
    aşçi,şen,izmir,500k
    Aşçı,Sen,İzmir,500k
    Cook,Employer,Ankara,500k
    Role,Şen,Ankara,500k
    """
  stdout = """
    Line  Read as              Text
       2  exactly 500,000      500k
       3  reposting of line 2  500k
       4  reposting of line 2  500k
       5  exactly 500,000      500k
       6  exactly 500,000      500k
       7  exactly 500,000      500k

    """
  with_tool(() => {
    expect run_command("--pay salary --list", input: input) == CommandResult { stdout }
  })
}

// README.md warns of these.
test "punctuation tells names apart, and a stand-in for an employer is a name" with scenarios {
  input = """
    role,employer,location,min,max,per
    Cook,Wendy's,Austin,30k,30k,year
    Cook,Wendy’s,Austin,30k,30k,year
    Cook,Wendy's,Dallas,30k,30k,year
    Cook,Wendy's,austin,2500,2500,month
    Clerk,Confidential,,40k,40k,year
    Clerk,Confidential,,40k,40k,year
    Clerk,,,40k,40k,year
    Clerk,,,40k,40k,year
    UX/UI,Alder,,90k,90k,year
    UX / UI,Alder,,90k,90k,year
    """
  stdout = """
    Role     Ads  Median  The ads allow a median of
    UX/UI      1  90,000  exactly 90,000
    UX / UI    1  90,000  exactly 90,000
    Clerk      3  40,000  exactly 40,000
    Cook       3  30,000  exactly 30,000

    {basis(8, repostings: 2)}

    """
  with_tool(() => {
    expect run_command("--table", input: input) == CommandResult { stdout }
  })
}

test "an employer that's only a zero-width space is blank" with scenarios {
  with_tool(() => {
    input = "{header}Cook,\u{200b},5,5,year\nCook,\u{200b},5,5,year\n"
    expect run_command("--table", input: input).stdout.contains(" from 2 distinct ads")
  })
}

test "a zero-width space doesn't make a reposting into another role" with scenarios {
  with_tool(() => {
    input = "{header}Cook,Inn,5,5,year\nCook\u{200b},Inn,5,5,year\n"
    expect run_command("--table", input: input).stdout.contains(" from 1 distinct ad,")
  })
}

test "a role keeps the unseen characters that its spelling needs" with scenarios {
  programmer = "برنامه\u{200c}نویس"
  with_tool(() => {
    expect run_command("", input: "{header}{programmer},,5,5,year\n").stdout.contains(programmer)
  })
}

test "characters that can't be seen change nothing, wherever they are" (strays: List<Stray>)
    with scenarios {
  var input = full_sample.char_list().map(char => "{char}")
  cell_ends = List.filled_by(input.size, at => at).filter(at => input[at] is "," | "\n")
  for stray in strays {
    match stray {
      :inside(at, mark) => input[Int(at) % input.size].insert(0, unseen_marks[mark])
      :padding(cell) => input[cell_ends[Int(cell) % cell_ends.size]].insert(0, "\u{a0}")
    }
  }

  with_tool(() => {
    // A role is shown as it's spelled, and a mark may count toward its column's width.
    var report = run_command("--table", input: input.join("")).stdout
    for mark in unseen_marks { report = report.replace(mark, "") }
    expected = run_command("--table", input: full_sample).stdout
    expect expected.contains(" in NOK from 4 distinct ads")
    expect report.words().list() == expected.words().list()
  })
}
