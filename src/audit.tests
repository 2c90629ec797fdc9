// Accounts for every word and every delay of a service, by the rules in NOTES.md. It keeps its own
// text box and does its own matching, and mustn't call the code that it checks.
import ./book { Place }
import ./draft { Key, KeyTime }
import ./pacer { Caption, Lag }
import ./terms { Terms }

// What the captioner did at one moment. The audit takes neither count on trust.
pub data Look {
  at: Duration,
  caption: Caption?,
  captioned: Size,    // how many words it now says are captioned
  line_start: Size?,  // the first word that it says a prepared line stands for
}

data BoxWord {
  text: Text = "",
  gap: Text = "",
  typed_at: Duration,
  changed_at: Duration = 0s,
  shown_as: Text? = none,
  is_scrap: Bool = false,  // It was shown only as the start of a line's longer word.
  is_after_pause: Bool,
}

data OpenLine { text: Text, first_word: Size }

pub type Audit {
  terms: Terms,
  pieces: List<Text>,
  words: List<BoxWord> = [],
  last_stamp: Duration = 0s,
  pauses: Set<(Int, Text)> = Set(),  // how many words came before each, and the last of them
  accounted: Size = 0,               // how many of the words, from the first
  line: OpenLine? = none,            // the substituted line that the typist may be going on with
  place: Place? = none,              // the source of the latest passage
  owed: Text = "",                   // the rest of that passage
  as_typed: List<BoxWord> = [],      // its words, unless it's a prepared line
  row_delay: Duration = 0s,
  was_behind: Bool = false,
}

pub fn Audit.new(terms: Terms, take pieces: List<Text>) -> Audit { Audit { terms, pieces } }

// ## The text box

pub fn Audit.press(edit self, key: Key, time: KeyTime) {
  if time.typed - replace(edit @last_stamp, time.typed) >= 1500ms and @words.last() is some(last) {
    @pauses.add((@words.size, without_stops(last.text)))
  }

  match key {
    :enter => @add_gap("\n")
    :character(' ') => {
      if @words.last() is some(last) and last.is_scrap and last.gap == "" {
        @retype(last.text, time)
      }

      @add_gap(" ")
    }
    :character(c) => {
      goes_on = @words.last() is some(last) and last.gap == "" and last.text.size < 200
      if not goes_on {
        @words.push(BoxWord { typed_at: time.typed, is_after_pause: @is_at_pause() })
      }

      @retype("{@words[@words.size - 1].text}{c}", time)
    }
    :backspace => {
      edit last = @words.last() else return
      if last.gap.pop() is not none {
        if last.gap == "" { last.changed_at = time.received }
        return
      }

      text = copy @words[@words.size - 1].text
      @retype(text.first_bytes(text.size - 1), time)
      @words.retain(word => word.text != "")
    }
  }
}

// Whether a word that's begun now follows a pause.
fn Audit.is_at_pause(self) -> Bool {
  last = @words.last() else return true
  bare = without_stops(last.text)
  @pauses.has((@words.size, bare))
    or (last.is_after_pause and (bare == "" or last.text is "-" | "--"))
}

fn without_stops(text: Str) -> Text { text.trim_end_chars(".") }

fn Audit.add_gap(edit self, gap: Str) {
  if edit @words.last() is some(word) { word.gap.add(gap) }
}

// The last word has to be accounted for again.
fn Audit.retype(edit self, text: Str, time: KeyTime) {
  index = @words.size - 1
  @words[index].changed_at = time.received
  was_shown = is_shown(@words[index])
  if replace(edit @words[index].is_scrap, false) { @words[index].shown_as = none }
  @words[index].text = text
  if was_shown and not is_shown(@words[index]) { @words[index].typed_at = time.typed }
  @accounted = min(@accounted, index)
  if @line?.first_word == index and not is_shown(@words[index]) { @line = none }
}

// ## The words

pub fn Audit.check(edit self, look: Look) {
  first = @passage_start(look)
  expect @accounted <= first <= look.captioned
  for index in @accounted..first {
    if is_shown(@words[index]) { continue }
    expect @line_says(index, look.at)
    @mark_if_scrap(index)
  }

  for edit word in @words[@accounted..look.captioned] {
    expect look.at - word.changed_at >= @terms.wait
    word.shown_as = word.text
  }

  @accounted = look.captioned
  caption = look.caption else return @check_still_screen(look.at)
  if @owed == "" { @begin_passage(caption, first) }
  expect caption.at == look.at and caption.place == @place
  expect caption.text != "" and @owed.starts_with(caption.text)
  @check_lag(caption)
  @owed = copy @owed[caption.text.size..].trim_start()
}

// `text` is what the typist was left with.
pub fn Audit.check_end(self, text: Str) {
  expect @words.map(word => word.text + word.gap).join("") == text.trim_start()
  expect @accounted == @words.size and @owed == ""
  expect @words.all(word => not word.is_scrap or may_go_on(word))
}

// The words before this one were passed over with no caption of their own.
fn Audit.passage_start(self, look: Look) -> Int {
  caption = look.caption else return look.captioned
  if @owed != "" { return look.captioned }
  if caption.place is none { return look.captioned - caption.text.words().count() }
  look.line_start else panic("a prepared line stands for no words")
}

fn Audit.begin_passage(edit self, caption: Caption, first_word: Size) {
  typed = @words[first_word..@accounted]
  @place = caption.place
  place = caption.place else {
    @line = none
    @as_typed = copy typed
    @owed = typed.map(word => word.text).join(" ")
    return
  }

  text = copy @pieces[place.piece - 1].lines()[place.line - 1]
  for other in @pieces.join("\n").lines() {
    expect starts(other, typed, caption.at) == (plain_words(other) == plain_words(text))
  }

  @line = OpenLine { text, first_word }
  @mark_if_scrap(@accounted - 1)
  @as_typed = []
  @owed = text
}

fn Audit.mark_if_scrap(edit self, index: Size) {
  line = @line else panic("only a line can stand for a word")
  typed = @words[line.first_word..=index].flat_map(word => plain_words(word.text))
  @words[index].is_scrap = plain_words(line.text)[..typed.size] != typed
}

// Whether a word was accounted for as it now stands, but for any full stops at its end.
fn is_shown(word: BoxWord) -> Bool {
  word.shown_as is some(shown) and shown.trim_end_chars(".") == word.text.trim_end_chars(".")
}

fn Audit.line_says(self, index: Size, now: Duration) -> Bool {
  @line is some(line) and starts(line.text, @words[line.first_word..=index], now)
}

// Whether these are the line's first words, one for one, with no Enter between them.
fn starts(line: Str, typed: [BoxWord], now: Duration) -> Bool {
  words = typed.flat_map(word => plain_words(word.text))
  printed = plain_words(line)
  if words.is_empty() or words.size > printed.size { return false }
  if typed[..typed.size - 1].any(word => word.gap.has('\n')) { return false }

  last = words.size - 1
  is_part = is_cut_short(typed[typed.size - 1], now) and printed[last].starts_with(words[last])
  words[..last] == printed[..last] and (words[last] == printed[last] or is_part)
}

fn is_cut_short(word: BoxWord, now: Duration) -> Bool {
  may_go_on(word) and (word.gap != "" or now - word.changed_at >= 2s)
}

// A pause before it, or a space or a mark after it, shows that a word is whole.
fn may_go_on(word: BoxWord) -> Bool {
  not word.is_after_pause and not word.gap.starts_with(" ") and not ends_in_mark(word)
}

fn ends_in_mark(word: BoxWord) -> Bool { marks.has(word.text[word.text.size - 1]) }

// This is all the punctuation that an audited service has.
const marks = ascii_set(" ,.!-")

fn plain_words(text: Str) -> List<Text> {
  text.split_in(marks).filter(word => word != "").map(word => word.lower_ascii())
}

// ## A still screen

// The reader is ready, and gets nothing. Only one particular line may keep a word waiting for long.
fn Audit.check_still_screen(self, now: Duration) {
  waiting = @words[@accounted..]
  first = waiting.first() else return
  if now - first.changed_at < @terms.wait + 8s or @line_says(@accounted, now) { return }

  expect List.filled_by(waiting.size, last => @count_lines_begun_by(waiting[..=last])).has(1)
}

// Counts distinct lines. A word with nothing after it may yet become any that it starts.
fn Audit.count_lines_begun_by(self, typed: [BoxWord]) -> Int {
  last = typed[typed.size - 1]
  is_open = may_go_on(last) or (last.gap == "" and not ends_in_mark(last))
  start = typed.flat_map(word => plain_words(word.text)).join(" ") + if is_open { "" } else { " " }
  lines = @pieces.join("\n").lines().map(line => plain_words(line).join(" ") + " ")
  Set.of(lines.filter(line => line.starts_with(start))).size
}

// ## The delay

fn Audit.check_lag(edit self, caption: Caption) {
  ages = (@as_typed + @words_that_line_owes()).map(word => caption.at - word.typed_at)
  @row_delay = ages.max() else @row_delay
  var delay = @row_delay
  next_word = @words[@accounted..].first_where(word => not is_shown(word))
  if next_word is some(next) { delay = max(delay, caption.at - next.typed_at) }

  is_behind = delay > @terms.wait + 10s
  due: Lag = if is_behind { :behind(delay) } else if @was_behind { :caught_up } else { :on_time }
  expect caption.lag == due
  @was_behind = is_behind
}

// The typed words that have a letter in what's left of the substituted line.
fn Audit.words_that_line_owes(self) -> List<BoxWord> {
  line = @line else return []
  var spare = letter_count(line.text) - letter_count(@owed), owed = List<BoxWord>()
  for word in @words[line.first_word..] {
    if not is_shown(word) { break }
    spare -= letter_count(word.text)
    if spare < 0 { owed.push(word) }
  }

  owed
}

fn letter_count(text: Str) -> Int { plain_words(text).sum(word => word.size) }
