// Reads the CAPTION lines among those that a Client got.

pub data CaptionLine { number: Int, at_ms: Int, source: Text, text: Text }

// Returns none for any other kind of line.
pub fn CaptionLine.parse(line: Str) -> CaptionLine? {
  fields = line.split(' ').list()
  ["CAPTION", number, at_ms, source, ..] = fields else {
    expect not line.starts_with("CAPTION")
    return none
  }

  caption = CaptionLine {
    number: number.to_int() else panic("a caption's number is a number"),
    at_ms: at_ms.to_int() else panic("a caption's time is a number"),
    source,
    text: fields[4..].join(" "),
  }

  expect caption.line() == line
  caption
}

pub fn CaptionLine.line(self) -> Text { "CAPTION {@number} {@at_ms} {@source} {@text}" }

pub fn CaptionLine.letter_count(self) -> Int { @text.size - @text.count(" ") }

pub fn captions_in(lines: [Text]) -> List<CaptionLine> {
  lines.filter_map(line => CaptionLine.parse(line))
}

pub fn captioned_words(lines: [Text]) -> List<Text> {
  captions_in(lines).flat_map(caption => caption.text.words().map(word => word.lower_ascii()))
}
