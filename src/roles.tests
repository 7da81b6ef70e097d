// Each case has a spelling, and a number that's the same for spellings of the same name.
table Name | text: Str | meaning: Int {
  blank    | ""        | 0
  cafe     | "Café"    | 1
  shouted  | "CAFÉ"    | 1
  other    | "Mill"    | 2
}

data Posting { role: Name, employer: Name, location: Name, is_floor: Bool }

fn Posting.ad(self) -> Ad {
  range = Range { low: 10, high: if @is_floor { none } else { 20 } }
  Ad { role: @role.text, employer: @employer.text, location: @location.text, range }
}

fn Posting.entry(self) -> Entry { Entry { line: 2, text: "", outcome: :paid(@ad()) } }

fn Posting.repeats(self, earlier: Posting) -> Bool {
  @employer != :blank
    and @role.meaning == earlier.role.meaning
    and @employer.meaning == earlier.employer.meaning
    and @location.meaning == earlier.location.meaning
    and @is_floor == earlier.is_floor
}

test "exactly the ads that repeat an earlier one are removed" (postings: List<Posting>) {
  var expected = List<Ad>()
  for at, posting in postings {
    if not postings[..at].any(earlier => posting.repeats(earlier)) { expected.push(posting.ad()) }
  }

  expect without_repostings(postings.map(posting => posting.entry())) == expected
}

test "a reposting points to the first ad that it repeats" (postings: List<Posting>) {
  expected = List.filled_by(postings.size, at => {
    postings[..at].find_where(earlier => postings[at].repeats(earlier))
  })

  expect first_postings(postings.map(posting => posting.entry())) == expected
}

test "every ad goes to its own role, however that's spelled" (postings: List<Posting>) {
  var expected = List<Role>()
  for at, first in postings {
    meaning = first.role.meaning
    if postings[..at].any(earlier => earlier.role.meaning == meaning) { continue }
    same_role = postings.filter(posting => posting.role.meaning == meaning)
    ranges = same_role.map(posting => posting.ad().range)
    expected.push(Role { name: first.role.text, ranges })
  }

  expect group(postings.map(posting => posting.ad())) == expected
}
