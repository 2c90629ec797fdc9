// Finds where sentences and clauses end, and where to break text that's too wide for one caption.
import unicode
import ./terms { Width }

const sentence_marks: List<Text> = [".", "!", "?", "…"]
const clause_marks: List<Text> = [",", ";", ":", ".", "!", "?", "—", "–", " -"]
const left_quotes_and_brackets = "\"'([‘“«"
const right_quotes_and_brackets = "\"')]’”»"

// Every letter but "i" may be an initial.
const abbreviation_list = """
  mr. mrs. ms. dr. st. rev. fr. sr.
  a. b. c. d. e. f. g. h. j. k. l. m. n. o. p. q. r. s. t. u. v. w. x. y. z.
  a.m. p.m. pp. vv. ch.
  gen. deut. ps. prov. isa. jer. matt. rom. cor. gal. eph. phil. col. thess. heb.
  """
const abbreviations: Set<Text> = Set.of(abbreviation_list.words().map(word => copy word))

// Returns the size in bytes of the first row of some text, whose words have one space between them.
pub fn first_row_size(text: Str, width: Width) -> Size {
  claim result <= text.size and unicode.display_width(text[..result]) <= width
  claim result > 0 or text.is_empty() or text.starts_with(" ")

  if fits(text, width) { return text.size }

  var best: Size? = none, best_merit = 0
  for at, byte in text.bytes {
    if byte != ' ' { continue }
    if not fits(text[..at], width) { break }
    merit = merit_of_break(text[..at], text[at + 1..], width)
    if merit >= best_merit {
      best = at
      best_merit = merit
    }
  }

  best else size_of_word_part(text, width)
}

pub fn ends_sentence(text: Str) -> Bool { ends_in(text, sentence_marks) }

// Looks past quotes and brackets. An abbreviation's full stop doesn't count.
fn ends_in(text: Str, marks: [Text]) -> Bool {
  (bare, _) =
    unicode.split_suffix_where(text, c => right_quotes_and_brackets.chars.any(mark => mark == c))
  if not marks.any(mark => bare.ends_with(mark)) { return false }

  (_, last_word) = unicode.split_suffix_where(bare, c => c != ' ')
  (_, unquoted) = unicode.split_prefix_where(
    last_word,
    c => left_quotes_and_brackets.chars.any(mark => mark == c),
  )
  not abbreviations.has(unquoted.lower_ascii())
}

fn fits(text: Str, width: Width) -> Bool { unicode.display_width(text) <= width }

// The end of a clause is the best place to break, and next is any place that leaves no stub.
fn merit_of_break(row: Str, rest: Str, width: Width) -> Int {
  if is_stub(row, width) { return 0 }
  if ends_in(row, clause_marks) { return 2 }
  if is_stub(rest, width) { 0 } else { 1 }
}

fn is_stub(text: Str, width: Width) -> Bool { unicode.display_width(text) < width / 3 }

// Returns how much of an overlong word fits. A letter keeps its accents, and an emoji its parts,
// unless that one grapheme is itself too wide.
fn size_of_word_part(text: Str, width: Width) -> Size {
  var size = 0
  for grapheme in unicode.graphemes(text) {
    if not fits(text[..size + grapheme.size], width) { break }
    size += grapheme.size
  }

  if size > 0 { return size }

  for c in text.chars {
    invariant size <= text.size and text[size..] == _rest

    if not fits(text[..size + c.utf8_size()], width) { break }
    size += c.utf8_size()
  }

  if size == 0 { panic("no one character is wider than a row") }
  size
}
