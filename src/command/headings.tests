// The line of headings, and a second one where two files were joined.
import server/scenarios { run_command }
import ../main { MarkIndex, header, refusal, unseen_marks, with_tool }

const headings_again = "this row is a second line of headings, with both \"role\" and \"employer\""

type HeadingStyle = plain | shouted | padded | quoted | marked(MarkIndex)

fn HeadingStyle.spell(self, name: Str) -> Text {
  match self {
    :plain => name
    :shouted => name.upper_ascii()
    :padded => " {name}\u{a0}"
    :quoted => "\"{name}\""
    :marked(mark) => "{unseen_marks[mark]}{name[..1]}{unseen_marks[mark]}{name[1..]}"
  }
}

type OtherColumn = salary | min | max | per | location | url
type OtherColumns = List<OtherColumn> where it.size <= 6

// The first line of another file of ads, which may have any number of columns, in any order.
data Headings { others: OtherColumns, role: (u8, HeadingStyle), employer: (u8, HeadingStyle) }

fn Headings.line(self) -> Text {
  var cells: List<Text> = @others.map(column => "{column.name}")
  for (name, (place, style)) in [("role", @role), ("employer", @employer)] {
    cells.insert(Int(place) % (cells.size + 1), style.spell(name))
  }

  cells.join(",")
}

test "a no-break space in a heading doesn't let two currencies through" with scenarios {
  with_tool(() => {
    input = "role,employer,min,max,per,currency\u{a0}\na,,5,5,year,USD\na,,700,700,year,JPY\n"
    expect run_command("", input: input)
      == refusal(1, "line 3: this ad is in JPY, but earlier ones are in USD")
  })
}

test "joined files stop a run on worded pay at the second line of headings" with scenarios {
  reordered = """
    role,employer,salary
    Nurse,Alder,80k
    role,salary,employer
    Nurse,90k,Birch
    Nurse,95k,Cedar
    """
  respelled = """
    role,employer,salary
    Nurse,Alder,80k
    Nurse,Birch,90k
    \u{feff}Role,EMPLOYER,Pay
    Nurse,Cedar,95k
    """
  with_tool(() => {
    expect run_command("--pay salary --table", input: reordered)
      == refusal(1, "line 3: {headings_again}")
    expect run_command("--pay salary --list", input: respelled)
      == refusal(1, "line 4: {headings_again}")
  })
}

test "a line of headings is never an ad, whatever its columns and spelling" (headings: Headings)
    with scenarios {
  (options, first_file) = each(
    ("--pay salary --list", "role,employer,salary\nCook,Inn,9k OTE\n"),
    ("--pay salary", "salary,employer,role,per\n20,Inn,Cook,hour\n"),
    ("--table", "{header}Cook,Inn,20,20,hour\n"),
  )
  with_tool(() => {
    expect run_command(options, input: "{first_file}{headings.line()}\n")
      == refusal(1, "line 3: {headings_again}")
  })
}

test "a row that doesn't have both headings as whole cells is an ad" with scenarios {
  names = each("Role,Role", "Cook,Employer", "Role model,Employer", "\"role,employer\",Inn")
  with_tool(() => {
    expect run_command("--pay salary --table", input: "role,employer,salary\n{names},50k\n").stdout
      .contains(" from 1 distinct ad,")
  })
}
