const style: Str = embed "style.html"

test "a mark's stroke is as wide as style.html draws it" {
  rule = style.lines().first_where(line => line.starts_with(".offer-mark ")) else panic("a rule")
  expect rule.contains("stroke-width: {stroke_width} ")
}
