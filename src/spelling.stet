// Text as a reader sees it. What's copied from a web page often has odd spaces and unseen marks.
import unicode

// Returns the text on one line with single spaces.
pub fn single_spaced(text: Str) -> Text { unicode.words(text).join(" ") }

// Also leaves out the characters that can't be seen, such as zero-width spaces and soft hyphens.
pub fn visible(text: Str) -> Text {
  if text.bytes.is_ascii() { return single_spaced(text) }  // None of those is in ASCII.

  var kept = ""
  for char in text.chars {
    if not unicode.is_default_ignorable(char) { kept.push_char(char) }
  }

  single_spaced(kept)
}

const dot_above = '\u{307}'

// Two spellings of one name have the same key. Turkish pairs İ with i and I with ı, where other
// languages pair I with i, so all four count as one letter.
pub fn name_key(name: Str) -> Text {
  folded = unicode.name_key(visible(name))
  if folded.bytes.is_ascii() { return folded }

  // Decomposed, İ is an i and a dot, which may have other accents between them.
  var key = "", is_on_i = false
  for char in unicode.nfd(folded).replace("ı", "i").chars {
    if unicode.category(char) != :nonspacing_mark { is_on_i = char == 'i' }
    if not (is_on_i and char == dot_above) { key.push_char(char) }
  }

  key
}
