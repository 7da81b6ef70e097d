const header = "role,employer,min,max,per,currency\n"

fn read_rows(rows: Str) -> Listing { read(header + rows, Schedule {}) }

fn Listing.ads(self) -> List<Ad> {
  @entries.filter_map(entry => if entry.outcome is :paid(ad) { ad } else { none })
}

test "ranges, floors, ceilings and exact figures become yearly ranges" {
  listing = read_rows("a,,80k,100k,year,\na,,40,,hour,\na,,,5000,month,\na,,9,9,year,\n")
  expect listing.ads().map(ad => ad.range) == [
    Range { low: 80_000, high: 100_000 },
    Range { low: 83_200, high: none },
    Range { low: none, high: 60_000 },
    Range { low: 9, high: 9 },
  ]
}

test "a zero is no limit, and an ad with no limits is counted and left out" {
  listing = read_rows("a,,50k,0,year,\na,,0,0,year,\na,,,,,\n,,,,,\n")
  expect listing.ads().map(ad => ad.range) == [Range { low: 50_000, high: none }]
  expect listing.no_pay_count() == 2
}

test "a blank currency is taken to match" {
  listing = read_rows("a,,1,2,year,\na,,1,2,year,eur\na,,1,2,year,\na,,1,2,year,EUR\n")
  expect listing.ads().size == 4 and listing.currency == :named("EUR")
}

test "columns are found by name, and cells are tidied" {
  text = "\u{feff}Per, Max ,MIN,url,Location,Employer,Role\r\nyear,2,1,x, Oslo,\"A, B\",\"Line\n cook\"\r\n"
  range = Range { low: 1, high: 2 }
  expect read(text, Schedule {}).ads()
    == [Ad { role: "Line cook", employer: "A, B", location: "Oslo", range }]
}

test "a mistake is refused with its line" {
  (row, problem) = each(
    (" ,x,1,2,year,", Problem.no_role),
    ("a,x,lots,2,year,", Problem.refused(:not_an_amount("lots"))),
    ("a,x,1,2,,", Problem.not_a_period("")),
    ("a,x,0.1,2,year,", Problem.refused(:out_of_range("0.1"))),
    ("a,x,3,2,year,", Problem.min_above_max),
    ("a,x,1,2,year,eur", Problem.mixed_currencies(:named("USD"), :named("EUR"))),
  )
  _ = read_rows("a,x,1,2,year,usd\n{row}\n") catch Invalid(invalid) {
    expect invalid == Invalid { line: 3, problem }
    return
  }

  expect false
}

expect read("role,employer,min,max\n", Schedule {}) fails Invalid {
  line: 1,
  problem: :missing_column("per"),
}

test "damaged input is read or refused, and never panics" (position: u16, new_byte: u8?) {
  var input = copy "{header}\"a b\",x,\"1,000\",2.5k,week,usd\nb,,,7,hour,\n".bytes
  index = Int(position) % input.size
  if new_byte is some(byte) { input[index] = byte } else { input.truncate(index) }
  _ = read(input.utf8_lossy(), Schedule {}) catch _ { return }
}

test "columns that aren't used may share a name" {
  listing = read("id,role,employer,id,min,max,per\n1,a,b,2,5,6,year\n", Schedule {})
  expect listing.ads().map(ad => ad.range) == [Range { low: 5, high: 6 }]
}

type Place = Int where 0 <= it <= 7
type OtherHeading = Int where 0 <= it <= 4

test "other columns change nothing, wherever they are" (others: List<(Place, OtherHeading)>) {
  var headings: List<Text> = ["role", "employer", "location", "min", "max", "per", "currency"]
  var cells: List<Text> = ["Cook", "Inn", "Oslo", "5", "6", "year", "NOK"]
  for (place, other) in others {
    headings.insert(place, ["id", "ID", "", " ", "max hours"][other])
    cells.insert(place, "9")
  }

  ad = Ad { role: "Cook", employer: "Inn", location: "Oslo", range: Range { low: 5, high: 6 } }
  expect read("{headings.join(",")}\n{cells.join(",")}\n", Schedule {}) == Listing {
    entries: [Entry { line: 2, text: "", outcome: :paid(ad) }],
    currency: :named("NOK"),
  }
}

test "a column that's used may not be repeated" {
  name = each("role", "employer", "location", "min", "max", "per", "currency")
  text = "role,employer,location,min,max,per,currency,{name.upper_ascii()}\na,b,c,5,6,year,d,5\n"
  expect read(text, Schedule {}) fails csv.ParseError { line: 1, kind: :duplicate_column }
}

test "a row has to have a cell for each column" {
  row = each("a,x,1,2,year", "a,x,1,2,year,,", "a,x,1,000,2,year,usd")
  expect read_rows("{row}\n") fails csv.ParseError { line: 2, kind: :wrong_cell_count }
}

fn read_worded(text: Str, column: Str = "salary") -> Listing { read(text, Schedule {}, column) }

test "the column of text is found like any other, and min and max are then ignored" {
  text = "role,employer,min,MIN, Pay\u{a0} \u{200b}ANNONCÉ\na,b,n/a,1,\" 60k\u{200b}\n+\"\n"
  listing = read_worded(text, each("pay annoncé", " PAY  ANNONCÉ"))
  expect listing.ads().map(ad => ad.range) == [Range { low: 60_000, high: none }]
  expect listing.entries.map(entry => (entry.line, entry.text)) == [(2, "60k +")]
}

test "the column of text is required, and neither it nor per may be repeated" {
  expect read_worded(header) fails Invalid { line: 1, problem: :missing_column("salary") }
  expect read_worded("role,employer,salary,per,{each("Salary", "per")}\n") fails csv.ParseError {
    line: 1,
    kind: :duplicate_column,
  }
}

const worded_header = "role,employer,salary,per,currency\n"

test "beside worded pay, other mistakes are still refused with their line" {
  gbp = Currency.named("GBP")
  (row, problem) = each(
    (",x,60k OTE,,", Problem.no_role),
    ("a,x,60k,fortnight,", Problem.not_a_period("fortnight")),
    ("a,x,£60k,,", Problem.mixed_currencies(:dollars, gbp)),
    ("a,x,60k,,gbp", Problem.mixed_currencies(:dollars, gbp)),
  )
  _ = read_worded("{worded_header}a,x,$50k,,\n{row}\n") catch Invalid(invalid) {
    expect invalid == Invalid { line: 3, problem }
    return
  }

  expect false
}

test "only the ads that are read set the currency, by their text or their column" {
  (rows, expected) = each(
    ("a,,$50k,,\na,,50k,,$\n", Currency.dollars),
    ("a,,$50k,,\na,,CAD 50k,,\na,,$50k,,\n", Currency.named("CAD")),
    ("a,,£50k,,£\na,,50k,,gbp\n", Currency.named("GBP")),
    ("a,,€50k,,\na,,£50k OTE,,USD\na,,£5,,\na,,$0,,NOK\n", Currency.named("EUR")),
    ("a,,$60k - £70k,,\na,,€50k,,\na,,£60k,,usd\n", Currency.named("EUR")),
  )
  expect read_worded(worded_header + rows).currency == expected
}
