// Each letter has its spellings: in both cases, and with an accent as one character or two.
table Letter   | spellings: Str {
  i            | "i I İ ı i\u{307} I\u{307}"
  i_circumflex | "î Î i\u{302} I\u{302} ı\u{302}"
  i_dot_below  | "ị Ị i\u{323} İ\u{323} ı\u{323}"
  s            | "s S"
  s_cedilla    | "ş Ş s\u{327}"
  z            | "z Z"
  z_dot        | "ż Ż z\u{307}"
}

data Written { letter: Letter, first_way: u8, second_way: u8 }

fn Letter.spell(self, way: u8) -> Text {
  ways = @spellings.words().list()
  ways[Int(way) % ways.size]
}

test "a name is the same however each of its letters is written" (name: List<Written>) {
  first = name.map(written => written.letter.spell(written.first_way)).join("")
  second = name.map(written => written.letter.spell(written.second_way)).join("")
  expect name_key(first) == name_key(second)
}

test "names that differ in a letter or another accent are different" (before: Letter, way: u8) {
  keys = Letter.all.map(letter => name_key(before.spell(way) + letter.spell(way)))
  expect Set.of(keys).size == keys.size
}

test "every character is the same name as its capital and its lower case" {
  for code in 0..0x20000 {
    char = Char.of(u32(code)) else continue
    for other in [unicode.upper_char(char), unicode.lower_char(char)] {
      if other != char { expect name_key("{char}") == name_key("{other}") }
    }
  }
}

test "no ASCII character is one that can't be seen" {
  for byte in u8(0)..=127 { expect not unicode.is_default_ignorable(Char(byte)) }
}
