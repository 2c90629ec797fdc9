// Reduces text to its words, so that typing can be compared with a printed line.
import unicode

const apostrophes = "'’‘ʼ`"
const spoken_marks = "%&#@"  // Unicode calls these punctuation, but they stand for words.

// Returns the words in lower case, with one space after each. Punctuation separates words, except
// that an apostrophe is left out.
pub fn of(text: Str) -> Text {
  var wording = ""
  for c in unicode.name_key(text).chars {
    if is_ignored(c) { continue }
    if is_separator(c) { end_word(edit wording) } else { wording.push_char(c) }
  }

  end_word(edit wording)
  wording
}

fn end_word(edit wording: Text) {
  if not wording.is_empty() and not wording.ends_with(" ") { wording.add(" ") }
}

fn is_ignored(c: Char) -> Bool {
  apostrophes.chars.any(mark => mark == c) or unicode.is_default_ignorable(c)
}

fn is_separator(c: Char) -> Bool {
  is_punctuation = unicode.category(c).label.starts_with("P")
  c.is_space() or (is_punctuation and not spoken_marks.chars.any(mark => mark == c))
}
