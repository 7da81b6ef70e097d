// Text as a reader sees it. What's copied from a web page often has odd spaces and unseen marks.
import unicode

// Returns the text on one line with single spaces.
pub fn single_spaced(text: Str) -> Text { unicode.words(text).join(" ") }

// Also leaves out the characters that can't be seen, such as zero-width spaces and soft hyphens.
pub fn visible(text: Str) -> Text {
  var kept = ""
  for char in text.chars {
    if not unicode.is_default_ignorable(char) { kept.push_char(char) }
  }

  single_spaced(kept)
}

// Two spellings of one name have the same key.
pub fn name_key(name: Str) -> Text { unicode.name_key(visible(name)) }
