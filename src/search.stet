// Searches the whole pay scale without stepping through it.
import ./pay { Pay }

// Finds where a test turns from false to true, by halving. Returns `to` if it's false until then.
pub fn first_where(from: Pay, to: Pay, holds: fn(Pay) -> Bool) -> Pay {
  require from <= to
  claim from <= result <= to
  claim result == from or not holds(result - 1)
  claim result == to or holds(result)

  var low = from, high = to
  while low < high {
    middle = (low + high) / 2
    if holds(middle) { high = middle } else { low = middle + 1 }
  }

  low
}
