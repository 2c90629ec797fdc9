import sim

expect of("  “Holy, HOLY — holy!” ") == "holy holy holy "
expect of("O’er ever-rolling heav'n") == "oer ever rolling heavn "
expect of("Noe\u{308}l") == of("NOËL")
expect of("Noe\u{ad}\u{308}l") == of("Noël")
expect of("ŉ") == of("'n")
expect of("3:16, $5, 10%") == "3 16 $5 10% "
expect of("* * *") == ""

// ## Text whose wording is known

// Each has a wording of its own, however it's spelled.
table Glyph   | reduced: Str | spellings: Str {
  e           | "e"          | "e E"
  e_acute     | "é"          | "é É e\u{301} E\u{301}"
  e_grave     | "è"          | "è È e\u{300}"
  double_s    | "ss"         | "ss SS ß"
  sigma       | "σ"          | "σ ς Σ"
  hangul      | "한"         | "한 \u{1112}\u{1161}\u{11ab}"
  kanji       | "主"         | "主"
  devanagari  | "की"         | "की"
  digit       | "3"          | "3"
  dollar      | "$"          | "$"
  plus        | "+"          | "+"
  percent     | "%"          | "%"
  ampersand   | "&"          | "&"
  number_sign | "#"          | "#"
  at_sign     | "@"          | "@"
}

type Glyphs = List<Glyph> where 1 <= it.size <= 5

fn draw_some(chars: Str, at_least: Size) -> Text {
  List.filled_by(at_least + Sim.below(3), _ => "{sim.one_of(chars.char_list())}").join("")
}

test "a wording keeps the letters and the breaks between words, and nothing else" (
  words: List<Glyphs>,
) {
  breaks = " \t\n\u{a0}\u{3000}.,;:!?-–—…\"“”«»()[]/*_¿、。"
  unseen = "'’‘ʼ`\u{ad}\u{200d}\u{feff}"
  var text = draw_some(breaks, at_least: 0), expected = ""
  for word in words {
    for glyph in word {
      text.add(sim.one_of(glyph.spellings.words().list()))
      text.add(draw_some(unseen, at_least: 0))
      expected.add(glyph.reduced)
    }

    text.add(draw_some(breaks, at_least: 1) + draw_some(unseen, at_least: 0))
    expected.add(" ")
  }

  expect of(text) == expected
}

// ## Any text

// Typing is reduced a word at a time, and a prepared line all at once.
test "reducing each word is the same as reducing them together" (words: List<Text>) {
  expect words.map(word => of(word)).join("") == of(words.join(" "))
}

test "a wording is the same in lower case, and however its accents are encoded" (text: Text) {
  for other in [unicode.lower(text), unicode.nfc(text), unicode.nfd(text)] {
    expect of(other) == of(text)
  }
}

test "an apostrophe or an invisible character changes nothing, wherever it is" (
  before: Text,
  after: Text,
) {
  parts = "aeEnıİΐŉ \u{301}\u{308}\u{323}\u{345}\u{1112}\u{1161}"
  start = before + draw_some(parts, at_least: 0)
  end = draw_some(parts, at_least: 0) + after
  expect of(start + draw_some("'ʼ\u{ad}\u{200d}", at_least: 1) + end) == of(start + end)
}

test "no visible letter, mark, number or symbol is lost" {
  for code in 0..0x2_0000 {
    c = Char.of(u32(code)) else continue
    is_apostrophe = c is '`' | '\u{1fef}' | 'ʼ'
    if is_apostrophe or unicode.is_default_ignorable(c) { continue }
    if unicode.category(c).label[0] is not 'L' | 'M' | 'N' | 'S' { continue }

    reduced = of("1{c}2")
    expect reduced != "12 " and reduced.count(" ") == 1
  }
}
