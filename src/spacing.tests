type Column = Int where 0 <= it < columns

// A triangle that's 41 columns wide.
fn hill(center: Column, peak: Height) -> Outline {
  var outline: Outline = [0; columns]
  for column in 0..columns {
    outline[column] = peak * max(20 - (column - center).abs(), 0) / 20
  }

  outline
}

test "ridges that are out of each other's way are as close as their labels allow" {
  expect baselines([hill(200, 1000), hill(100, 1000)], []) == [1000, 1000 + min_gap]
}

test "a taller ridge in front is moved further down" {
  expect baselines([hill(100, 1000), hill(100, 1000)], []) == [1000, 1500]
  expect baselines([hill(100, 1000), hill(100, 2000)], []) == [1000, 2500]
}

test "a ridge also clears the peaks beyond its neighbor's" {
  expect baselines([hill(100, 400), hill(300, 400), hill(100, 2400)], []) == [440, 880, 2640]
}

test "a marker at the foot of a ridge stays visible" {
  expect baselines([hill(200, 1000), hill(100, 1000)], [100]) == [1000, 2000 + clearance]
}

test "no peak is covered, and no ridge leaves the page" (hills: List<(Column, Height)>) {
  placed = baselines(hills.map(((center, peak)) => hill(center, peak)), [])
  for back, (center, peak) in hills {
    expect placed[back] >= peak
    if peak == 0 { continue }
    for front in back + 1..hills.size {
      expect placed[front] - hill(hills[front].0, hills[front].1)[center] > placed[back] - peak
    }
  }
}
