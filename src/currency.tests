fn shared_by(a: Str, b: Str) -> Currency? { in_common(from_sign_or_name(a), from_sign_or_name(b)) }

test "two currencies match in either order, or not at all" {
  (a, b, expected) = each(
    ("", "", "no currency"),
    ("", "$", "$"),
    ("", "nok", "NOK"),
    ("$", "$", "$"),
    ("$", "usd", "USD"),
    ("$", "CAD", "CAD"),
    ("$", "aud", "AUD"),
    ("$", "nzd", "NZD"),
    ("£", "gbp", "GBP"),
    ("€", "eur", "EUR"),
    ("$", "£", "mixed"),
    ("$", "EUR", "mixed"),
    ("$", "MXN", "mixed"),
    ("£", "€", "mixed"),
    ("usd", "cad", "mixed"),
  )
  expect (shared_by(a, b)?.label() else "mixed") == expected
  expect shared_by(b, a) == shared_by(a, b)
}

test "a sign that's taken as a name matches only itself" {
  expect in_common(from_name("$"), from_name("usd")) is none
  expect in_common(from_name("$"), from_name("$")) == :named("$")
}
