import ./helpers { at_least, at_most, between, comparison_of, exactly }
import ./pay { Pay }

fn area(outline: Outline) -> Int { outline.sum(height => Int(height)) }

test "ridges have equal areas, apart from what's in their tails" {
  wide = between(200_000, 400_000)
  half_open = [exactly(30_000), at_least(90_000)]
  outlines = lay_out(comparison_of([[wide, wide, wide], [exactly(100_000)], half_open])).outlines
  expect (area(outlines[0]) - area(outlines[1])).abs() < area(outlines[0]) / 200
  expect (area(outlines[0]) - 2 * area(outlines[2])).abs() < area(outlines[0]) / 200
}

test "an exact salary peaks at its place on the axis" {
  layout = lay_out(comparison_of([[exactly(70_000)]], offer: 20_000))
  expect (height_at(layout.outlines[0], layout.axis.x_of(70_000)) - 90.0).abs() < 0.2
  expect height_at(layout.outlines[0], layout.axis.x_of(59_000)) == 0.0
}

test "floors alone make no ridge" {
  layout = lay_out(comparison_of([[at_least(50_000), at_least(90_000)]]))
  expect area(layout.outlines[0]) == 0
}

test "any salaries and any offer can be laid out" (a: Pay, b: Pay, offer: Pay) {
  layout = lay_out(comparison_of([[exactly(a)], [exactly(b)]], offer))
  expect layout.outlines.all(outline => area(outline) > 0)
  _ = height_at(layout.outlines[0], layout.axis.x_of(offer))
}

test "a sliver of weight isn't blown up into a full ridge" {
  layout = lay_out(comparison_of([[at_least(90_000), at_most(90_000)]]))
  expect layout.outlines[0].all(height => height < 50)
}
