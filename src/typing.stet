// Judges the waiting words at one moment: which have settled, and where their phrases end.
import unicode
import ./draft { Draft, Word, pause }
import ./rows
import ./terms { Terms }
import ./wording

const unfinished_wait = 2s    // The extra wait for typing that seems to have stopped partway.
const backspace_wait = 500ms  // After a backspace, another may be coming for an earlier word.
const max_fill_time = 6s      // How long a settled word waits for others to fill its row.
const max_tie_time = 8s       // How long it waits to learn which of several lines it begins.

// This many dashes or quotation marks may stand alone before the typing of a line.
pub const max_opening_marks = 2

// Its methods take an index into the waiting words, after any that are skipped.
pub data Typing { draft: read Draft, terms: Terms, now: Duration, skipped: Size = 0 }
  where skipped <= draft.waiting().size

pub fn Typing.words(self) -> [Word] { @draft.waiting()[@skipped..] }

// Whether a word has been left alone for long enough to be captioned.
pub fn Typing.is_settled(self, index: Size) -> Bool {
  require index < @words().size
  claim if result { @now - @words()[index].changed_at >= @terms.wait }

  if @is_abandoned(index) { return true }
  is_erasing = @draft.last_backspace_at is some(at) and @now - at < backspace_wait
  @age(index) >= @terms.wait and @is_finished(index) and not is_erasing
}

// Whether a word has been left for so long that there's no use waiting for more.
pub fn Typing.is_abandoned(self, index: Size) -> Bool {
  require index < @words().size

  @age(index) >= @terms.wait + unfinished_wait
}

// Whether the first word, skipped or not, has waited too long for a choice between lines.
pub fn Typing.is_out_of_time_for_tie(self) -> Bool {
  @draft.waiting().first() is some(word) and @now - word.changed_at >= @terms.wait + max_tie_time
}

// It looks past opening marks, which are captioned by themselves if the next key is held up.
pub fn Typing.begins_phrase(self) -> Bool {
  earlier = @draft.words[..@draft.captioned + @skipped]
  for word in reverse earlier.last_items(max_opening_marks + 1) {
    if is_phrase_end(word) { return true }
    if not wording.is_dash_or_quote(word.text) { return false }
  }

  earlier.size <= max_opening_marks
}

// How many of the first words are dashes or quotation marks that lead straight into another word.
pub fn Typing.opening_mark_count(self) -> Size {
  for index, word in @words() {
    is_leading = index < min(max_opening_marks, @words().size - 1) and not is_phrase_end(word)
    if not (is_leading and wording.is_dash_or_quote(word.text)) { return index }
  }

  0
}

pub fn Typing.ends_phrase(self, index: Size) -> Bool {
  require index < @words().size

  is_pausing = index == @words().size - 1 and @now - @draft.last_key.received >= pause
  is_pausing or is_phrase_end(@words()[index])
}

// Returns how many words make the next row of typed text, or 0 if it's better to wait.
pub fn Typing.next_row_count(self) -> Size {
  claim result <= @words().size
  claim every index in 0..result { @is_settled(index) }

  if @words().is_empty() { return 0 }
  is_overdue = @age(0) >= @terms.wait + max_fill_time
  (phrase, is_complete) = @first_phrase()
  if not is_complete and not is_overdue { return 0 }

  row = phrase[..rows.first_row_size(phrase, @terms.width)]
  count = space_count(row) + 1
  for index in 0..count {
    if not @is_settled(index) {
      return if is_overdue { index } else { 0 }
    }
  }

  count
}

// Returns the start of the waiting text, and whether there's enough of it to choose a break. That
// takes a whole phrase, or a third more than a row, which shows whether a break would leave a stub.
fn Typing.first_phrase(self) -> (Text, Bool) {
  claim @words().is_empty() or space_count(result.0) < @words().size

  var phrase = ""
  for index, word in @words() {
    invariant space_count(phrase) == max(index - 1, 0)

    if index > 0 { phrase.add(" ") }
    phrase.add(word.text)
    is_long = unicode.display_width(phrase) > @terms.width + @terms.width / 3
    if is_long or @ends_phrase(index) { return (phrase, true) }
  }

  (phrase, false)
}

fn Typing.age(self, index: Size) -> Duration {
  require index < @words().size

  @now - @words()[index].changed_at
}

fn Typing.is_finished(self, index: Size) -> Bool {
  require index < @words().size

  word = @words()[index]
  index < @words().size - 1 or not word.gap.is_empty() or word.ends_sentence()
}

fn space_count(text: Str) -> Int { text.bytes.count(byte => byte == ' ') }

fn is_phrase_end(word: Word) -> Bool {
  word.has_enter() or word.is_before_pause or word.ends_sentence()
}
