// Generated ads with few enough names and wages that they often repeat, and a plain model of when
// one is a reposting.

// Each case has a spelling, and a number that's the same for spellings of the same name.
pub table Name | text: Str   | meaning: Int {
  blank        | " "         | 0
  mill         | "Old Mill"  | 1
  shouted_mill | "OLD  MILL" | 1
  cafe         | "Café"      | 2
  shouted_cafe | "CAFÉ"      | 2
}

// The cells are `min`, `max` and `per`. The first two are the same pay.
pub table Wage | cells: Str        | yearly: Int {
  hourly       | "25,25,hour"      | 52_000
  salary       | "52k,52k,year"    | 52_000
  higher       | "5000,5000,month" | 60_000
  unstated     | "0,,year"         | 0
}

pub data Posting { role: Name, employer: Name, location: Name, wage: Wage }

pub fn Posting.has_pay(self) -> Bool { @wage != :unstated }

pub fn Posting.repeats(self, earlier: Posting) -> Bool {
  @has_pay()
    and @employer != :blank
    and @role.meaning == earlier.role.meaning
    and @employer.meaning == earlier.employer.meaning
    and @location.meaning == earlier.location.meaning
    and @wage.yearly == earlier.wage.yearly
}

// Returns those that have pay and repeat no earlier one.
pub fn counted_among(all_postings: [Posting]) -> List<Posting> {
  var counted = List<Posting>()
  for at, posting in all_postings {
    is_reposting = all_postings[..at].any(earlier => posting.repeats(earlier))
    if posting.has_pay() and not is_reposting { counted.push(posting) }
  }

  counted
}
