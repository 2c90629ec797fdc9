// One service: keys go in, and captions come out. It's given the time, and never reads a clock.
import unicode
import ./book { Book }
import ./draft { Draft, Key, KeyTime, Word }
import ./pacer { Caption, Pacer }
import ./position { Position }
import ./recognizer { Verdict }
import ./terms { Terms }
import ./typing { Typing }

// How often to look at words that are waiting. The captions depend only on the keys and their
// times, and not on when they're asked for.
const look_interval = 100ms

// A substituted line, which stands for the draft's captioned words from `first_word` on.
data Substitution { line_index: Size, first_word: Size }

// Words stay in the draft until the reader is ready for them. So a backlog can still be corrected,
// and the pacer never holds more than one passage.
pub type Captioner {
  book: Book = Book(),
  position: Position = Position(),
  current: Substitution? = none,  // none if the latest captioned words were shown as typed
  draft: Draft,
  pacer: Pacer,
  passage_typed_at: Duration? = none,  // none if the pacer's passage is a prepared line
  row_delay: Duration = 0s,            // A row that wasn't typed keeps the last one's.
  pub readonly next_look: Duration? = none,
}
  // It goes on looking for as long as anything is left to caption.
  claim if @next_look is none { @draft.waiting().is_empty() and @pacer.is_empty() }
  // A passage has a time just if it's shown as typed.
  claim @pacer.is_empty() or (@passage_typed_at is none) == (@pacer.place is not none)
  claim @passage_typed_at is none or @current is none
  // It keeps that time until its last row has gone.
  claim every method {
    (old @pacer).is_empty() or @passage_typed_at == old @passage_typed_at
  }
  // The current line and its words exist.
  claim if @current is some(current) {
    current.line_index < @book.lines.size and current.first_word <= @draft.captioned
  }

pub fn Captioner.new(terms: Terms) -> Captioner {
  Captioner { draft: Draft(), pacer: Pacer(terms) }
}

pub fn Captioner.begin_piece(edit self) { @book.begin_piece() }

// Returns false if no piece has been begun.
pub fn Captioner.add_line(edit self, printed: Str) -> Bool { @book.add_line(printed) }

// Take the captions that are due by `time.received` first.
pub fn Captioner.press(edit self, key: Key, time: KeyTime) {
  @draft.press(key, time)
  if @current is some(current) and @draft.shown_count() <= current.first_word {
    @current = none
    @position.stop_following()
  }

  if @next_look is none { @next_look = look_after(time.received, @draft, @pacer) }
}

// Returns the next caption, if it's due by `now`.
pub fn Captioner.next_caption(edit self, now: Duration) -> Caption? {
  claim @pacer.terms == old @pacer.terms
  claim if result is none { @pacer.released_count == old @pacer.released_count }
  claim if result is some(caption) {
    unicode.display_width(caption.text) <= @pacer.terms.width
      and old @pacer.free_at <= caption.at <= now
      and caption.number == old @pacer.released_count + 1
  }

  // Every row of typed text reports its own words' delay, or the next word's if that's longer.
  claim if result is some(caption) and caption.place is none {
    @passage_typed_at is some(typed_at)
      and @reports(caption, max(caption.at - typed_at, @next_word_delay(caption.at)))
  }

  // No caption hides that the next word has been kept waiting.
  claim if result is some(caption) and @draft.waiting().first() is some(word) {
    if not word.is_already_shown() and caption.at - word.typed_at > @pacer.terms.wait + 10s {
      caption.lag is :behind(reported) and reported >= caption.at - word.typed_at
    }
  }

  while @next_look is some(at) and at <= now {
    invariant @pacer.terms == old @pacer.terms and @pacer.free_at == old @pacer.free_at

    // Words settle in order, so until the first has, matching them would be wasted work.
    if not @draft.waiting().is_empty() and @typing(at).is_settled(0) {
      @skip_word_already_shown()
      is_clear = @skip_rest_of_line(at)
      if is_clear and @pacer.is_empty() { @load_passage(at) }
    }

    if @row_typed_at() is some(typed_at) { @row_delay = at - typed_at }
    caption = @pacer.release(at, max(@row_delay, @next_word_delay(at)))
    @next_look = look_after(at, @draft, @pacer)
    if caption is not none { return caption }
  }

  none
}

spec fn Captioner.reports(self, caption: Caption, delay: Duration) -> Bool {
  is_long = delay > @pacer.terms.wait + 10s
  if caption.lag is :behind(reported) { is_long and reported == delay } else { not is_long }
}

// No typed word is waiting, and nor is any row of the last passage.
pub spec fn Captioner.has_captioned_everything(self) -> Bool {
  @draft.captioned == @draft.words.size and @pacer.unsent == ""
}

// When the typing began that the pacer has yet to show. It's none if the rest of a prepared line
// hasn't been typed.
fn Captioner.row_typed_at(self) -> Duration? {
  if @pacer.is_empty() { return none }
  current = @current else return @passage_typed_at

  line = @book.lines[current.line_index]
  shown = line.text.trim_suffix(@pacer.unsent)
  covered = @draft.words[current.first_word..@draft.shown_count()]
  first_typed_at(recognizer.words_after(shown, covered))
}

// How long ago the next word that needs a caption was begun.
fn Captioner.next_word_delay(self, now: Duration) -> Duration {
  claim result == 0s
    or any word in @draft.waiting().first_items(2) { result == now - word.typed_at }
  claim if @draft.waiting().first() is some(word) and not word.is_already_shown() {
    result == now - word.typed_at
  }

  if @draft.words.get(@draft.shown_count()) is some(word) { now - word.typed_at } else { 0s }
}

// Stamps may come out of order, so the earliest word needn't be the first.
fn first_typed_at(words: [Word]) -> Duration? { words.min_by(word => word.typed_at)?.typed_at }

fn look_after(now: Duration, draft: Draft, pacer: Pacer) -> Duration? {
  is_idle = pacer.is_empty() and draft.waiting().is_empty()
  if is_idle { none } else { max(now + look_interval, pacer.free_at) }
}

// A typist who stops at the end of a word often comes back just to end the sentence.
fn Captioner.skip_word_already_shown(edit self) {
  claim @draft.words == old @draft.words
  claim every index in old @draft.captioned..@draft.captioned {
    @draft.words[index].is_already_shown()
  }

  word = @draft.waiting().first() else return
  if word.is_already_shown() { @draft.mark_captioned(1) }
}

// Passes over the words that the current line has already said. Returns false if it's too soon to
// tell whether the first waiting word is another.
fn Captioner.skip_rest_of_line(edit self, now: Duration) -> Bool {
  claim @draft.words == old @draft.words and @current == old @current
  claim @draft.captioned == old @draft.captioned or @line_says_all_it_covers()

  current = @current else return true

  // Until another line can come, the typing may still turn away from it.
  next_from: Position? = if @pacer.is_empty() { @position } else { none }
  loop {
    covered = @draft.words[current.first_word..@draft.captioned]
    match recognizer.recognize_rest(@book, current.line_index, covered, @typing(now), next_from) {
      :matched(found) => {
        @draft.mark_captioned(found.word_count)
        @note_if_cut_short(current)
      }
      :undecided => return false
      :no_match => return true
    }
  }
}

fn Captioner.note_if_cut_short(edit self, current: Substitution) {
  proved require @current == current

  covered = @draft.words[current.first_word..@draft.captioned]
  if recognizer.is_cut_short(@book.lines[current.line_index], covered) { @draft.mark_cut_short() }
}

spec fn Captioner.line_says_all_it_covers(self) -> Bool {
  @current is some(current)
    and current.first_word <= @draft.captioned
    and current.line_index < @book.lines.size
    and @book.lines[current.line_index].wording.starts_with(
      recognizer.wording_of(@draft.words[current.first_word..@draft.captioned])
    )
}

// Gives the pacer a prepared line or a row of typed words, if either is ready.
fn Captioner.load_passage(edit self, now: Duration) {
  proved require @pacer.is_empty()

  claim @draft.words == old @draft.words
  claim @pacer_holds(old @draft.waiting(), @draft.captioned - old @draft.captioned)

  // A typed passage's time is that of its earliest word.
  claim if @draft.captioned > old @draft.captioned and @passage_typed_at is some(typed_at) {
    words = @draft.words[old @draft.captioned..@draft.captioned]
    words.all(word => typed_at <= word.typed_at) and words.any(word => typed_at == word.typed_at)
  }

  match @recognize(now) {
    :matched(found) => {
      line = @book.lines[found.line_index]
      @pacer.load(line.text, line.place)
      @passage_typed_at = none
      @position = Position.at(line.place)
      current = Substitution { line_index: found.line_index, first_word: @draft.captioned }
      @current = current
      @draft.mark_captioned(found.word_count)
      @note_if_cut_short(current)
    }
    :no_match => {
      count = @typing(now).next_row_count()
      if count == 0 { return }
      @current = none
      @position.pass_typed_row(@draft.waiting()[..count])
      @passage_typed_at = first_typed_at(@draft.waiting()[..count])
      @pacer.load(@draft.waiting()[..count].map(word => word.text).join(" "))
      @draft.mark_captioned(count)
    }
    :undecided => {}
  }
}

// The pacer has the first `count` words, either just as typed or as the only line that they start.
spec fn Captioner.pacer_holds(self, words: [Word], count: Int) -> Bool {
  if count == 0 { return @pacer.is_empty() }
  if count < 0 or count > words.size { return false }
  current = @current else return @pacer.unsent == words[..count].map(word => word.text).join(" ")
  recognizer.is_only_line_for(@book, words, count, current.line_index)
    and @pacer.unsent == @book.lines[current.line_index].text
}

// A line is only looked for where a phrase begins, so that a sermon can quote one in passing.
fn Captioner.recognize(self, now: Duration) -> Verdict {
  typing = @typing(now)
  if not @position.is_following and not typing.begins_phrase() { return :no_match }
  recognizer.recognize(@book, typing, @position)
}

fn Captioner.typing(self, now: Duration) -> Typing {
  Typing { draft: @draft, terms: @pacer.terms, now }
}
