fn plain(form: Form, first: Str, second: Text? = none) -> Phrase {
  Phrase { form, first, second, period: none, currencies: [] }
}

test "each form is read, whatever its case, its spaces and its extras" {
  (text, expected) = each(
    ("60k", plain(:exact, "60k")),
    ("60k - 80k", plain(:range, "60k", "80k")),
    ("60k – 80k", plain(:range, "60k", "80k")),
    ("60k — 80k", plain(:range, "60k", "80k")),
    ("60 to 80,000.5", plain(:range, "60", "80,000.5")),
    ("from 60k - 80k", plain(:range, "60k", "80k")),
    ("from 60k to 80k", plain(:range, "60k", "80k")),
    ("between 60k and 80k", plain(:range, "60k", "80k")),
    ("from 60k", plain(:floor, "60k")),
    ("starting at 60k", plain(:floor, "60k")),
    ("at least 60k", plain(:floor, "60k")),
    ("60k +", plain(:floor, "60k")),
    ("from 60k +", plain(:floor, "60k")),
    ("starting at 60k +", plain(:floor, "60k")),
    ("at least 60k +", plain(:floor, "60k")),
    ("60k - 80k +", plain(:floor, "60k", "80k")),
    ("from 60k to 80k +", plain(:floor, "60k", "80k")),
    ("between 60k and 80k +", plain(:floor, "60k", "80k")),
    ("up to 60k", plain(:ceiling, "60k")),
  )
  for extras in ["", " doe", " + bonus", " plus tips doe + equity plus benefits + commission"] {
    for space in ["", " ", "  "] {
      spaced = " {text}{extras} ".replace(" ", space)
      expect read(spaced) == expected and read(spaced.upper_ascii()) == expected
    }
  }
}

test "a period is named by a noun or stands alone, before or after a plus" {
  (nouns, adjectives, period) = each(
    ("hour hr", "hourly", Period.hour),
    ("day", "daily", Period.day),
    ("week wk", "weekly", Period.week),
    ("month mo", "monthly", Period.month),
    ("year yr annum", "yearly annually", Period.year),
  )
  var spellings = List<Text>()
  for adjective in adjectives.words() { spellings.push(adjective) }
  for lead in ["a ", "an ", "per ", "per", "/", "/ "] {
    for noun in nouns.words() { spellings.push("{lead}{noun}") }
  }

  for per in spellings {
    expect read("5 {per} + tips") == Phrase { ..plain(:exact, "5"), period }
    expect read("5+{per}") == Phrase { ..plain(:floor, "5"), period }
    expect read("5{per}+") == Phrase { ..plain(:floor, "5"), period }
    expect read("5-6 {per}") == Phrase { ..plain(:range, "5", "6"), period }
    expect read("between 5 {per} and 6 {adjectives.cut(' ').0}")
      == Phrase { ..plain(:range, "5", "6"), period }
  }
}

test "a figure may have a sign and a code, each before or after it" {
  (sign, code) = (each("$", "£", "€"), each("usd", "cad", "aud", "nzd", "gbp", "eur"))
  for shape in ["S C 5", "C S 5", "S 5 C", "C 5 S", "5 S C", "5 C S"] {
    figure = shape.replace("S", sign).replace("C", code)
    currencies = read("up to {figure} a day").currencies
    expect currencies == [sign, code] or currencies == [code, sign]
    expect read("{figure} - {figure}".replace(" ", "")).currencies.size == 4
  }
}

test "text that doesn't fit says where it went wrong" {
  (text, misfit) = each(
    ("$120k OTE", Misfit.unexpected("OTE")),
    ("About 60k", Misfit.unexpected("About 60k")),
    ("60k approx", Misfit.unexpected("approx")),
    ("60k euros", Misfit.unexpected("os")),
    ("$60k + $20k bonus", Misfit.unexpected("$20k bonus")),
    ("60k + bonus and tips", Misfit.unexpected("and tips")),
    ("60k DOE a year", Misfit.unexpected("a year")),
    ("60k bonus", Misfit.unexpected("bonus")),
    ("60k plus", Misfit.unexpected("plus")),
    ("60 k", Misfit.unexpected("k")),
    ("60 000", Misfit.unexpected("000")),
    ("-60k", Misfit.unexpected("-60k")),
    ("$$60k", Misfit.unexpected("$60k")),
    ("USD 60k USD", Misfit.unexpected("USD")),
    ("60k a year USD", Misfit.unexpected("USD")),
    ("60k year", Misfit.unexpected("year")),
    ("60k per yearly", Misfit.unexpected("ly")),
    ("60k a year hourly", Misfit.unexpected("hourly")),
    ("25+/hr+", Misfit.unexpected("+")),
    ("60k+ - 80k", Misfit.unexpected("- 80k")),
    ("60k - 70k - 80k", Misfit.unexpected("- 80k")),
    ("60k and 80k", Misfit.unexpected("and 80k")),
    ("between 60k - 80k", Misfit.unexpected("- 80k")),
    ("60k - $", Misfit.unfinished),
    ("between 60k", Misfit.unknown_form),
    ("up to 60k+", Misfit.unknown_form),
    ("up to 60k - 80k", Misfit.unknown_form),
    ("at least 60k - 80k+", Misfit.unknown_form),
    ("starting at 60k - 80k", Misfit.unknown_form),
    ("25/hr - 70k/yr", Misfit.periods_differ),
    ("25/hr - 30", Misfit.periods_differ),
  )
  _ = read(text) catch found {
    expect found == misfit
    return
  }

  expect false
}

test "an unknown word or a spare figure is never skipped, wherever it is" {
  text = each(
    "between usd $ 60k a year and 80k $ usd + per year + bonus doe plus tips",
    "from £ 20 hourly to £ 30 / hr +",
    "starting at 60k eur annually",
    "up to € 60k + equity",
  )
  expect read(text) succeeds
  words = text.words().map(word => "{word}")
  for at in 0..=words.size {
    for stray in ["ote", "5", "5k", "x", "(", "%", ",", "５"] {
      expect read((words[..at] + [stray] + words[at..]).join(" ")) fails Misfit(_)
    }
  }
}
