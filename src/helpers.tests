import ./ads { Ad, Entry, Listing }
import ./comparison { Comparison }
import ./pay { Pay, Range, Schedule }

pub fn between(low: Pay, high: Pay) -> Range { Range { low, high } }
pub fn exactly(figure: Pay) -> Range { Range { low: figure, high: figure } }
pub fn at_least(low: Pay) -> Range { Range { low, high: none } }
pub fn at_most(high: Pay) -> Range { Range { low: none, high } }

// Generated ads use a few round figures, as real ones do, so that they often tie and overlap.
pub type Step = Int where 0 <= it <= 6
pub type Quote = closed(Step, Step) | floor(Step) | ceiling(Step)
pub type Quotes = List<Quote> where 1 <= it.size <= 12
pub type Roles = List<Quotes> where 1 <= it.size <= 5

pub fn figure_at(step: Step) -> Pay { 60_000 + 10_000 * step }

// This offer ties with no generated ad.
pub fn offer_at(step: Step) -> Pay { figure_at(step) + 4321 }

pub fn ranges_of(quotes: [Quote]) -> List<Range> {
  quotes.map(quote => match quote {
    :closed(a, b) => between(figure_at(min(a, b)), figure_at(max(a, b)))
    :floor(step) => at_least(figure_at(step))
    :ceiling(step) => at_most(figure_at(step))
  })
}

// Compares roles that are called "role 0", "role 1" and so on.
pub fn comparison_of(
  roles: [List<Range>],
  offer: Pay? = none,
  with_quartiles: Bool = false,
) -> Comparison {
  var listing = Listing {}
  for number, ranges in roles {
    for range in ranges {
      ad = Ad { role: "role {number}", employer: "", location: "", range }
      listing.entries.push(Entry { line: listing.entries.size + 2, text: "", outcome: :paid(ad) })
    }
  }

  comparison.compare(listing, Schedule {}, offer, with_quartiles)
}

// The same, for generated roles.
pub fn quoted_comparison(
  roles: [Quotes],
  offer: Pay? = none,
  with_quartiles: Bool = false,
) -> Comparison {
  comparison_of(roles.map(quotes => ranges_of(quotes)), offer, with_quartiles)
}
