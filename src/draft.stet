// The typist's text as it stands, in words, and how much of it has been captioned.
import xxh
import ./rows
import ./wording

// A silence this long between keys is a pause in the speech.
pub const pause = 1.5s

// A longer run without a space goes on as a new word, so that the start of it can be captioned.
const max_word_size = 200

const stops = ascii_set(".,;:!?")

pub type Key = character(Char) | enter | backspace

// The network may hold a key up, so it has two times, both on the keystrokes' clock. Pauses and
// delays go by when it was typed. The wait for a correction starts when it's received.
pub data KeyTime { typed: Duration, received: Duration }

// What every look asks of a word's text. It's kept once the next word is begun, unless the word is
// short. Those are quick to work out, and may be too many to keep it for.
data Summary { wording: Text, ends_sentence: Bool }

const max_short_word = 3  // in characters

pub type Word {
  pub readonly text: Text = "",
  pub readonly gap: Text = "",  // the spaces and newlines after it, which each take a backspace
  pub readonly typed_at: Duration,  // its first key, or the one that made it need another caption
  pub readonly changed_at: Duration,  // when the latest key that changed it was received
  pub readonly is_after_pause: Bool,  // It's the first word, or a pause parts it from the last.
  pub readonly is_before_pause: Bool = false,
  captioned_as: Text? = none,  // what it said when it was captioned, if it's been changed since
  summary: Box<Summary>? = none,
}
  claim if @summary is some(kept) {
    kept.wording == wording.of(@text) and kept.ends_sentence == rows.ends_sentence(@text)
  }

pub fn Word.wording(self) -> Text { @summary?.wording else wording.of(@text) }

pub fn Word.ends_sentence(self) -> Bool { @summary?.ends_sentence else rows.ends_sentence(@text) }

pub fn Word.has_enter(self) -> Bool { @gap.has('\n') }

// Whether a word was captioned, and has since changed by no more than a stop or a comma at its end.
pub fn Word.is_already_shown(self) -> Bool {
  @captioned_as is some(shown) and shown.trim_end_chars(stops) == @text.trim_end_chars(stops)
}

// Whether the word after this one follows a pause. A stop, a dash or a quotation mark that stands
// alone doesn't use one up.
pub fn Word.leaves_pause(self) -> Bool {
  if @is_before_pause { return true }
  @is_after_pause and (@text.trim_end_chars(stops).is_empty() or wording.is_dash_or_quote(@text))
}

// Stands for a word's place and its text, give or take its stops. A typist may pause at every key,
// so the texts themselves would take too much memory.
fn Word.fingerprint(self, index: Size) -> u64 { xxh.xxh64(@text.trim_end_chars(stops), u64(index)) }

pub type Draft {
  pub readonly words: List<Word> = [],
  pub readonly captioned: Size = 0,  // how many of the words, from the first
  pub readonly last_key: KeyTime = KeyTime { typed: 0s, received: 0s },
  pub readonly last_backspace_at: Duration? = none,
  cut_short: Set<Int> = Set(),  // the captioned words that were taken for the start of a longer one
  paused_at: Set<u64> = Set(),  // the fingerprints of words that were changed after a pause
} where captioned <= words.size
  claim every word in @words { not word.text.has(' ') }

pub fn Draft.new() -> Draft { Draft {} }

pub fn Draft.waiting(self) -> [Word] { @words[@captioned..] }

// How many words need no further caption. One that has only gained a stop waits, but needs none.
pub fn Draft.shown_count(self) -> Size {
  is_next_shown = @waiting().first() is some(word) and word.is_already_shown()
  if is_next_shown { @captioned + 1 } else { @captioned }
}

pub fn Draft.mark_captioned(edit self, count: Size) {
  proved require count <= @waiting().size

  @captioned += count
}

// The latest captioned word was only shown as part of a longer one. So it needs a caption of its
// own if a space or a stop shows that it was whole.
pub fn Draft.mark_cut_short(edit self) { @cut_short.add(@captioned - 1) }

pub fn Draft.press(edit self, key: Key, time: KeyTime) {
  // No key passes a word off as captioned. One that's changed afterward is waiting again.
  claim @captioned <= old @captioned
  claim every index in 0..@captioned { @words[index].text == (old @words)[index].text }

  // A word's time is its first key's stamp, and no key changes it while the word needs a caption.
  claim every index, word in @words {
    if (old @words).get(index) is some(before) {
      word.typed_at == before.typed_at or index < old @captioned or before.is_already_shown()
    } else {
      word.typed_at == time.typed
    }
  }

  // A word whose first key follows a pause is marked, and stays so however it's corrected.
  claim every index, word in @words {
    if (old @words).get(index) is some(before) {
      word.is_after_pause == before.is_after_pause
    } else {
      word.is_after_pause or time.typed - old @last_key.typed < 1.5s
    }
  }

  if time.typed - @last_key.typed >= pause and edit @words.last() is some(word) {
    word.is_before_pause = true
  }

  @last_key = time
  match key {
    :enter => @add_gap('\n', time)
    :character(c) if c.is_space() or c.is_unsafe_to_print() => @add_gap(' ', time)
    :character(c) => @add_character(c, time)
    :backspace => @erase(time)
  }
}

fn Draft.add_gap(edit self, byte: Ascii, time: KeyTime) {
  index = @words.size - 1
  if index < 0 { return }
  if byte == ' ' and @words[index].gap.is_empty() and @cut_short.has(index) {
    @reopen_last_word(time)
  }

  @words[index].gap.push(byte)
}

fn Draft.add_character(edit self, c: Char, time: KeyTime) {
  proved require c != ' '

  if not (@words.last() is some(last) and last.gap.is_empty() and last.text.size < max_word_size) {
    is_after_pause = @words.last()?.leaves_pause() else true
    if edit @words.last() is some(word) and word.text.char_count() > max_short_word {
      word.summary =
        Box.of(Summary { wording: word.wording(), ends_sentence: word.ends_sentence() })
    }

    @words.push(Word { typed_at: time.typed, changed_at: time.received, is_after_pause })
  }

  @change_last_word(time, added: c)
}

fn Draft.erase(edit self, time: KeyTime) {
  @last_backspace_at = time.received
  edit last = @words.last() else return
  if last.gap.pop() is not none {
    // The typist has come back to this word, and may be about to change it.
    if last.gap.is_empty() { last.changed_at = time.received }
    return
  }

  @change_last_word(time, added: none)
  index = @words.size - 1
  if @words[index].text.is_empty() { @words.truncate(index) }
}

// Adds a character to the last word, or with none, erases one.
fn Draft.change_last_word(edit self, time: KeyTime, added: Char?) {
  require not @words.is_empty()
  proved require added != ' '

  @reopen_last_word(time)
  index = @words.size - 1
  edit word = @words[index]
  if word.is_before_pause { @paused_at.add(word.fingerprint(index)) }
  was_shown = word.is_already_shown()
  word.summary = none
  if added is some(c) { word.text.push_char(c) } else { _ = word.text.pop() }
  if was_shown and not word.is_already_shown() { word.typed_at = time.typed }
  word.is_before_pause = @paused_at.has(word.fingerprint(index))
}

// Makes the last word wait afresh, even if it's been captioned.
fn Draft.reopen_last_word(edit self, time: KeyTime) {
  require not @words.is_empty()

  index = @words.size - 1
  edit word = @words[index]
  word.changed_at = time.received
  if index >= @captioned { return }

  @captioned = index
  if @cut_short.swap_remove(index) {
    word.captioned_as = none
    word.typed_at = time.typed
  } else {
    word.captioned_as = word.text
  }
}
