// Reduces text to its words, so that typing can be compared with a printed line.
import unicode

const apostrophes = "'’‘ʼ`"
const spoken_marks = "%&#@"  // Unicode calls these punctuation, but they stand for words.

const quotation_marks =
  "\"'«»‹›‘’‚‛“”„\u{201f}⹂「」『』\u{301d}\u{301e}\u{301f}﹁﹂﹃﹄\u{ff02}＇｢｣"

// Returns the words in lower case, with one space after each. Punctuation separates words, except
// that an apostrophe is left out.
pub fn of(text: Str) -> Text {
  // The last space is what stops a whole word from matching the start of a longer one.
  claim result.is_empty() or result.ends_with(" ")

  // A look may ask this of thousands of lone marks.
  if text.chars.all(c => is_separator(c) or is_ignored(c)) { return "" }

  // What's ignored goes first, or it could keep an accent from joining its letter.
  var visible = "", wording = ""
  for c in text.chars {
    if not is_ignored(c) { visible.push_char(c) }
  }

  for c in unicode.name_key(visible).chars {
    if is_ignored(c) { continue }  // The key of "ŉ" has an apostrophe.
    if is_separator(c) { end_word(edit wording) } else { wording.push_char(c) }
  }

  end_word(edit wording)
  wording
}

// Unicode counts one apostrophe and a few invisible characters as letters, but this doesn't.
pub fn is_letter(c: Char) -> Bool { unicode.is_letter(c) and not is_ignored(c) }

// A dash is often typed as two hyphens, and a quotation mark as two apostrophes.
pub fn is_dash_or_quote(word: Str) -> Bool {
  1 <= word.char_count() <= 2 and word.chars.all(c => {
    unicode.category(c).label == "Pd" or quotation_marks.chars.any(mark => mark == c)
  })
}

fn end_word(edit wording: Text) {
  if not wording.is_empty() and not wording.ends_with(" ") { wording.add(" ") }
}

fn is_ignored(c: Char) -> Bool {
  apostrophes.chars.any(mark => mark == c) or unicode.is_default_ignorable(c)
}

fn is_separator(c: Char) -> Bool {
  is_punctuation = unicode.category(c).label.starts_with("P")
  c.is_space() or (is_punctuation and not spoken_marks.chars.any(mark => mark == c))
}
