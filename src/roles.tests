import ./postings { Posting, counted_among }

// Here the higher wage is a floor, so that two ads can differ in their ceiling alone.
fn Posting.ad(self) -> Ad {
  Ad {
    role: @role.text.trim(),
    employer: @employer.text.trim(),
    location: @location.text.trim(),
    range: Range { low: 10, high: if @wage == :higher { none } else { 20 } },
  }
}

fn Posting.entry(self) -> Entry {
  Entry { line: 2, text: "", outcome: if @has_pay() { :paid(@ad()) } else { :no_pay } }
}

test "exactly the ads that repeat an earlier one are removed" (postings: List<Posting>) {
  expect without_repostings(postings.map(posting => posting.entry()))
    == counted_among(postings).map(posting => posting.ad())
}

test "a reposting points to the first ad that it repeats" (postings: List<Posting>) {
  expected = List.filled_by(postings.size, at => {
    postings[..at].find_where(earlier => postings[at].repeats(earlier))
  })

  expect first_postings(postings.map(posting => posting.entry())) == expected
}

test "every ad goes to its own role, however that's spelled" (postings: List<Posting>) {
  var expected = List<Role>()
  for at, first in postings {
    meaning = first.role.meaning
    if postings[..at].any(earlier => earlier.role.meaning == meaning) { continue }
    same_role = postings.filter(posting => posting.role.meaning == meaning)
    ranges = same_role.map(posting => posting.ad().range)
    expected.push(Role { name: first.role.text.trim(), ranges })
  }

  expect group(postings.map(posting => posting.ad())) == expected
}
