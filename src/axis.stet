// The pay axis. It's logarithmic, so that a 10% raise is the same distance everywhere.
import ./blur
import ./pay { Pay }

pub const width = 680.0

// A blurred ridge reaches past its ads' figures, and needs room to come down to its baseline.
const padding = blur.reach + 0.02

const min_tick_distance = 46.0

// The first two digits of a tick, from the roundest to the least round.
const tick_digits = [
  10, 20, 50, 30, 40, 15, 60, 80, 70, 90, 25, 12, 35, 45, 11, 13, 14, 16, 18, 55, 65, 75, 85, 95,
]

// The logarithms of the pay at the two ends.
pub type Axis { left: F64, right: F64 }

pub fn Axis.new(lowest: Pay, highest: Pay) -> Axis {
  Axis { left: F64(lowest).ln() - padding, right: F64(highest).ln() + padding }
}

// Returns the distance from the left end, in pixels.
pub fn Axis.x_of(self, figure: Int) -> F64 { (F64(figure).ln() - @left) / (@right - @left) * width }

pub fn Axis.log_pay_at(self, x: F64) -> F64 { @left + x / width * (@right - @left) }

// Picks the roundest figures whose labels fit.
pub fn Axis.ticks(self) -> List<Int> {
  var chosen = List<Int>()
  for digits in tick_digits {
    for exponent in 0..=12 {
      tenths = digits * Int(10).pow(exponent)
      if tenths % 10 != 0 { continue }
      x = @x_of(tenths / 10)
      has_room = chosen.all(tick => (@x_of(tick) - x).abs() >= min_tick_distance)
      if 0.0 <= x <= width and has_room { chosen.push(tenths / 10) }
    }
  }

  chosen.sorted()
}

pub fn tick_label(tick: Int) -> Text {
  for (exponent, suffix) in [(12, "T"), (9, "B"), (6, "M"), (3, "k")] {
    unit = Int(10).pow(exponent)
    if tick >= unit { return "{F64(tick) / F64(unit)}{suffix}" }
  }

  "{tick}"
}

test "ticks are round figures" {
  expect Axis(30_000, 200_000).ticks().map(tick => tick_label(tick)).join(" ")
    == "30k 40k 50k 60k 80k 100k 120k 150k 200k"
  expect [950, 1500, 2_500_000].map(tick => tick_label(tick)) == ["950", "1.5k", "2.5M"]
}

test "every axis has a tick, and holds its figures" (a: Pay, b: Pay) {
  axis = Axis(min(a, b), max(a, b))
  expect not axis.ticks().is_empty()
  expect 0.0 < axis.x_of(a) < width
  expect (axis.log_pay_at(axis.x_of(a)) - F64(a).ln()).abs() < 1e-9
}
