// Accounts for every word of a service, by the rules in NOTES.md. It keeps its own text box and
// does its own matching, and mustn't call the code that it checks.
import ./book { Place }
import ./draft { Key, KeyTime }
import ./pacer { Caption }
import ./terms { Terms }

// What the captioner did at one moment. The audit takes neither count on trust.
pub data Look {
  at: Duration,
  caption: Caption?,
  captioned: Size,    // how many words it now says are captioned
  line_start: Size?,  // the first word that it says a prepared line stands for
}

data BoxWord { text: Text = "", gap: Text = "", changed_at: Duration = 0s, shown_as: Text? = none }

data OpenLine { text: Text, first_word: Size }

pub type Audit {
  terms: Terms,
  pieces: List<Text>,
  words: List<BoxWord> = [],
  accounted: Size = 0,     // how many of the words, from the first
  line: OpenLine? = none,  // the substituted line that the typist may be going on with
  place: Place? = none,    // the source of the latest passage
  owed: Text = "",         // the rest of that passage
}

pub fn Audit.new(terms: Terms, take pieces: List<Text>) -> Audit { Audit { terms, pieces } }

// ## The text box

pub fn Audit.press(edit self, key: Key, time: KeyTime) {
  match key {
    :enter => @add_gap("\n")
    :character(' ') => @add_gap(" ")
    :character(c) => {
      goes_on = @words.last() is some(last) and last.gap == "" and last.text.size < 200
      if not goes_on { @words.push(BoxWord {}) }
      @words[@words.size - 1].text.push_char(c)
      @note_change(time)
    }
    :backspace => {
      if @words.is_empty() or @words[@words.size - 1].gap.pop() is not none { return }
      _ = @words[@words.size - 1].text.pop()
      @note_change(time)
      @words.retain(word => word.text != "")
    }
  }
}

fn Audit.add_gap(edit self, gap: Str) {
  if edit @words.last() is some(word) { word.gap.add(gap) }
}

// The last word has to be accounted for again.
fn Audit.note_change(edit self, time: KeyTime) {
  index = @words.size - 1
  @words[index].changed_at = time.received
  @accounted = min(@accounted, index)
  if @line?.first_word == index { @line = none }
}

// ## The words

pub fn Audit.check(edit self, look: Look) {
  first = @passage_start(look)
  expect @accounted <= first <= look.captioned
  for index in @accounted..first {
    expect has_only_new_stops(@words[index]) or @line_says(index, look.at)
  }

  for edit word in @words[@accounted..look.captioned] {
    expect look.at - word.changed_at >= @terms.wait
    word.shown_as = word.text
  }

  @accounted = look.captioned
  caption = look.caption else return
  if @owed == "" { @begin_passage(caption, first) }
  expect caption.at == look.at and caption.place == @place
  expect caption.text != "" and @owed.starts_with(caption.text)
  @owed = copy @owed[caption.text.size..].trim_start()
}

// `text` is what the typist was left with.
pub fn Audit.check_end(self, text: Str) {
  expect @words.map(word => word.text + word.gap).join("") == text.trim_start()
  expect @accounted == @words.size and @owed == ""
}

// The words before this one were passed over with no caption of their own.
fn Audit.passage_start(self, look: Look) -> Int {
  caption = look.caption else return look.captioned
  if @owed != "" { return look.captioned }
  if caption.place is none { return look.captioned - caption.text.words().count() }
  look.line_start else panic("a prepared line stands for no words")
}

fn Audit.begin_passage(edit self, caption: Caption, first_word: Size) {
  typed = @words[first_word..@accounted]
  @place = caption.place
  place = caption.place else {
    @line = none
    @owed = typed.map(word => word.text).join(" ")
    return
  }

  text = copy @pieces[place.piece - 1].lines()[place.line - 1]
  for other in @pieces.join("\n").lines() {
    expect starts(other, typed, caption.at) == (plain_words(other) == plain_words(text))
  }

  @line = OpenLine { text, first_word }
  @owed = text
}

fn has_only_new_stops(word: BoxWord) -> Bool {
  word.shown_as is some(shown) and shown.trim_end_chars(".") == word.text.trim_end_chars(".")
}

fn Audit.line_says(self, index: Size, now: Duration) -> Bool {
  @line is some(line) and starts(line.text, @words[line.first_word..=index], now)
}

// Whether these are the line's first words, one for one, with no Enter between them.
fn starts(line: Str, typed: [BoxWord], now: Duration) -> Bool {
  words = typed.flat_map(word => plain_words(word.text))
  printed = plain_words(line)
  if words.is_empty() or words.size > printed.size { return false }
  if typed[..typed.size - 1].any(word => word.gap.has('\n')) { return false }

  last = words.size - 1
  is_part = is_cut_short(typed[typed.size - 1], now) and printed[last].starts_with(words[last])
  words[..last] == printed[..last] and (words[last] == printed[last] or is_part)
}

fn is_cut_short(word: BoxWord, now: Duration) -> Bool {
  is_left = word.gap.starts_with("\n") or (word.gap == "" and now - word.changed_at >= 2s)
  is_left and not marks.has(word.text[word.text.size - 1])
}

// This is all the punctuation that an audited service has.
const marks = ascii_set(" ,.!-")

fn plain_words(text: Str) -> List<Text> {
  text.split_in(marks).filter(word => word != "").map(word => word.lower_ascii())
}
