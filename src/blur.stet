// Spreads weights over nearby pay. Distances are logarithms, so "nearby" is a percentage.

// A weight spreads this far each way, which gives it a standard deviation of 5%.
pub const reach = 0.15

pub type Blur {
  centers: List<F64>,  // The logarithm of each cell's middle, in rising order.
  totals: List<F64>,   // totals[i] is the weight of the first i cells.
}

pub fn Blur.new(edges: [Int], weights: [Int]) -> Blur {
  require edges.size == weights.size + 1

  var centers = List<F64>(), totals: List<F64> = [0.0], total = 0
  for cell, weight in weights {
    centers.push((F64(edges[cell] + edges[cell + 1] - 1) / 2.0).ln())
    total += weight
    totals.push(F64(total))
  }

  Blur { centers, totals }
}

// Returns the blurred weight below a pay, which is given as its logarithm.
pub fn Blur.weight_below(self, log_pay: F64) -> F64 {
  first = @centers.partition_point(center => center <= log_pay - reach)
  last = @centers.partition_point(center => center < log_pay + reach)
  var weight = @totals[first]
  for cell in first..last {
    weight += (@totals[cell + 1] - @totals[cell]) * part_below((log_pay - @centers[cell]) / reach)
  }

  weight
}

// The integral of the triweight kernel, a bell that runs from -1 to 1.
fn part_below(offset: F64) -> F64 {
  square = offset * offset
  0.5 + offset * (35.0 - square * (35.0 - square * (21.0 - square * 5.0))) / 32.0
}

test "a weight is spread evenly to both sides, and no further than the reach" {
  blur = Blur([1000, 1001], [64])
  center = F64(1000).ln()
  expect blur.weight_below(center - 0.151) == 0.0
  expect blur.weight_below(center) == 32.0
  expect blur.weight_below(center + 0.151) == 64.0
  expect (blur.weight_below(center + 0.075) - 59.484375).abs() < 1e-9
}
