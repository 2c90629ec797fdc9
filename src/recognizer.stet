// Decides whether the waiting words clearly begin a prepared line, or go on with one.
import unicode
import ./book { Book, Line }
import ./draft { Word }
import ./position { Position }
import ./typing { Typing }
import ./wording

// After a pause, the typist may have begun something new that only starts as the line goes on. This
// many words rule that out, as they would make even an unexpected line clear.
const words_to_outlast_pause = 4

// The first `word_count` waiting words stand for the book's line at `line_index`.
pub data Match { line_index: Size, word_count: Size }

pub type Verdict = matched(Match) | undecided | no_match

// A tentative match stands if the typing goes on to agree with its line. A firm one has reached the
// end of a phrase or of its line, so it stands even if the typing then turns away.
type Strength = unclear | tentative | firm

// What the words so far have shown. Each match is the longest of its kind.
data Findings {
  clear: Match? = none,  // tentative or firm
  firm: Match? = none,
  has_singled_out_line: Bool = false,
}

pub fn recognize(book: Book, typing: Typing, position: Position) -> Verdict {
  claim if result is :matched(found) { is_sound(book, typing.words(), found) }

  var search = book.search(position.last_place), findings = Findings {}
  var space_count = 0  // in `search.typed`, which is too long to count again for each word
  mark_count = typing.opening_mark_count()
  for index, word in typing.words() {
    invariant identical(search.book, book) and search.typed == wording_of(typing.words()[..index])
    invariant if findings.clear is some(found) { is_sound(book, typing.words(), found) }
    invariant if findings.firm is some(found) { is_sound(book, typing.words(), found) }

    more = typed_wording(word)
    search.add(more)
    space_count += more.count(" ")
    if index < mark_count { continue }

    typed = search.typed
    if search.matches is :no_line or is_mostly_punctuation(typed, index + 1 - mark_count) {
      return findings.verdict_on_turning_away(book, typed, typing, index)
    }

    if search.matches is :one(line_index) {
      findings.has_singled_out_line = true
      strength = strength_of(book.lines[line_index], typed, space_count, position, typing, index)
      found = Match { line_index, word_count: index + 1 }
      if strength is :tentative | :firm { findings.clear = found }
      if strength is :firm { findings.firm = found }
    }

    if is_last_to_compare(typing, index) { return findings.verdict_at_end(typing, index) }
  }

  :no_match
}

// Judges the words up to `index`, whose wording is `typed`, and starts only this line.
fn strength_of(
  line: Line,
  typed: Str,
  space_count: Int,
  position: Position,
  typing: Typing,
  index: Size,
) -> Strength {
  require index < typing.words().size

  if not typing.is_settled(index) { return :unclear }

  // A word with no space after it is whole too, if the line's word ends there.
  whole_word_count = space_count + if line.wording.get(typed.size) == ' ' { 1 } else { 0 }
  if whole_word_count >= position.words_needed(line.place) {
    return if is_all_of(line, typed) or typing.ends_phrase(index) { :firm } else { :tentative }
  }

  // A shorter line needs all its words, and the phrase has to end there.
  if is_all_of(line, typed) and typing.ends_phrase(index) { :firm } else { :unclear }
}

// No line has the word at `index`. Until it has settled, it may be a slip.
fn Findings.verdict_on_turning_away(
  self,
  book: Book,
  typed: Str,
  typing: Typing,
  index: Size,
) -> Verdict {
  require index < typing.words().size

  claim if result is :matched(found) { @firm == found }

  // If more words had agreed since the firm match, a correction may yet make a longer one.
  if @firm is some(found) and (found.word_count == index or typing.is_settled(index)) {
    return :matched(found)
  }

  // A slip may yet be corrected, but that mustn't keep a tie going.
  if @is_tie_out_of_time(typing) and not may_break_tie(book, typed, typing.words()[index]) {
    return :no_match
  }

  if typing.is_settled(index) { :no_match } else { :undecided }
}

// All the typing up to `index` starts some line, and there's no more to compare.
fn Findings.verdict_at_end(self, typing: Typing, index: Size) -> Verdict {
  require index < typing.words().size

  claim if result is :matched(found) { @clear == found }

  if @clear is some(found) { return :matched(found) }
  if @is_tie_out_of_time(typing) or has_stopped(typing, index) { :no_match } else { :undecided }
}

// Typing that starts just one line has no time limit.
fn Findings.is_tie_out_of_time(self, typing: Typing) -> Bool {
  not @has_singled_out_line and typing.is_out_of_time_for_tie()
}

// A word after a pause matches nothing until it's whole, but its start may already fit just one
// line. `typed` is the wording that ends with it.
fn may_break_tie(book: Book, typed: Str, word: Word) -> Bool {
  word.gap.is_empty() and ends_in_letter(word) and book.find(typed.trim_end(), none) is :one(_)
}

// A typist often types on after a line has been substituted. This finds how many waiting words only
// repeat what the line says next. `covered` is the words that it stands for so far. A word that
// might begin something new isn't counted, since it's better shown twice than not at all.
// `next_from` is none if the reader isn't ready for another line.
pub fn recognize_rest(
  book: Book,
  line_index: Size,
  covered: [Word],
  typing: Typing,
  next_from: Position?,
) -> Verdict {
  require line_index < book.lines.size

  claim if result is :matched(found) {
    1 <= found.word_count <= typing.words().size
      and book.lines[line_index].wording.starts_with(
        wording_of(covered) + wording_of(typing.words()[..found.word_count])
      )
  }

  if covered.any(word => word.has_enter()) { return :no_match }

  line = book.lines[line_index]
  var typed = typed_wordings(covered), word_count = 0
  if not line.wording.starts_with(typed) { return :no_match }

  var last_pause = covered.find_last_where(word => word.is_before_pause)
  was_whole = is_all_of(line, typed)
  var is_finished = false  // by the waiting words so far
  for index, word in typing.words() {
    invariant typed == wording_of(covered) + wording_of(typing.words()[..index])
    invariant line.wording.starts_with(typed)
    invariant index > 0 or not is_finished

    position = covered.size + index
    more = typed_wording(word)
    goes_on = line.wording.bytes[typed.size..].starts_with(more)
    typed.add(more)
    agrees = goes_on and not is_mostly_punctuation(typed, position + 1)
    if agrees and typing.is_settled(index) {
      is_whole = is_all_of(line, typed)
      is_finished = is_whole and not was_whole
      is_unbroken =
        last_pause is not some(pause_at) or position - pause_at >= words_to_outlast_pause
      is_alone = last_pause == position - 1 and not is_whole and not word.has_enter()
      if (typing.ends_phrase(index) and not is_alone) or (is_unbroken and is_whole) {
        word_count = index + 1
      } else if is_unbroken {
        word_count = index
      }
    }

    if not agrees or is_last_to_compare(typing, index) {
      if word_count > 0 { return :matched(Match { line_index, word_count }) }
      is_decided = if agrees { has_stopped(typing, index) } else { typing.is_settled(index) }
      if not is_decided { return :undecided }
      if agrees or not is_finished { return :no_match }
      rest = Match { line_index, word_count: index }
      return recognize_run_on(book, rest, typing, next_from else return :no_match)
    }

    if word.leaves_pause() { last_pause = position }
  }

  :no_match
}

// Words that finish a line after a pause might begin something new. They don't if a clear match
// comes straight after them.
fn recognize_run_on(book: Book, rest: Match, typing: Typing, position: Position) -> Verdict {
  require rest.word_count <= typing.words().size

  claim if result is :matched(found) { found == rest }

  match recognize(book, Typing { ..typing, skipped: typing.skipped + rest.word_count }, position) {
    :matched(_) => :matched(rest)
    :no_match => :no_match
    // If they clearly begin a line themselves, it needn't wait.
    :undecided => if recognize(book, typing, position) is :matched(_) {
      :no_match
    } else {
      :undecided
    }
  }
}

// Whether the last of a line's typed words is only the start of the line's own word.
pub fn is_cut_short(line: Line, covered: [Word]) -> Bool {
  typed = typed_wordings(covered)
  not line.wording.starts_with("{typed.trim_end()} ")
}

// Returns those of a line's typed words that reach beyond `start`, the first part of it.
pub fn words_after(start: Str, covered: [Word]) -> [Word] {
  start_size = wording.of(start).trim_end().size
  var typed = ""
  for index, word in covered {
    typed.add(typed_wording(word))
    if typed.trim_end().size > start_size { return covered[index..] }
  }

  []
}

// The first `count` words start this line, and start no line that's worded differently.
pub spec fn is_only_line_for(book: Book, words: [Word], count: Int, line_index: Int) -> Bool {
  1 <= count <= words.size and book.is_only_match(wording_of(words[..count]), line_index)
}

spec fn is_sound(book: Book, words: [Word], found: Match) -> Bool {
  is_only_line_for(book, words, found.word_count, found.line_index)
}

pub spec fn wording_of(words: [Word]) -> [u8] { words.flat_map(word => typed_wording(word).bytes) }

fn typed_wordings(words: [Word]) -> Text {
  claim result == wording_of(words)

  var typed = ""
  for word in words { typed.add(typed_wording(word)) }

  typed
}

// A word that breaks off at a letter, with no space after it, may be only the start of the line's.
// But one that was begun after a pause may be something new, so it has to match in full.
fn typed_wording(word: Word) -> Text {
  claim if word.gap.starts_with(" ") or word.is_after_pause { result == wording.of(word.text) }

  whole = word.wording()
  if word.gap.starts_with(" ") or word.is_after_pause { return whole }
  if ends_in_letter(word) { whole.trim_end() } else { whole }
}

fn ends_in_letter(word: Word) -> Bool {
  not unicode.split_suffix_where(word.text, c => wording.is_letter(c)).1.is_empty()
}

// Punctuation by itself agrees with every line, so a run of it has to be stopped some other way.
fn is_mostly_punctuation(typed: Str, word_count: Int) -> Bool { typed.size < word_count }

// `typed` has to start the line.
fn is_all_of(line: Line, typed: Str) -> Bool { typed.size >= line.wording.trim_end().size }

// A line's typing never goes on past an Enter.
fn is_last_to_compare(typing: Typing, index: Size) -> Bool {
  require index < typing.words().size

  typing.words()[index].has_enter() or index == typing.words().size - 1
}

// Whether the typist is done with the words up to this one, which is the last or has an Enter.
fn has_stopped(typing: Typing, index: Size) -> Bool {
  require index < typing.words().size

  typing.is_abandoned(index) or (typing.words()[index].has_enter() and typing.is_settled(index))
}
