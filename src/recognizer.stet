// Decides whether the waiting words clearly begin a prepared line.
part rest_of_line

import unicode
import ./book { Book, Line }
import ./draft { Word }
import ./position { Position }
import ./typing { Typing }
import ./wording

// The first `word_count` waiting words stand for the book's line at `line_index`.
pub data Match { line_index: Size, word_count: Size }

pub type Verdict = matched(Match) | undecided | no_match

// A tentative match stands if the typing goes on to agree with its line. A firm one has reached the
// end of a phrase or of its line, so it stands even if the typing then turns away.
type Strength = unclear | tentative | firm

// What the words so far have shown. Each match is the longest of its kind.
data Findings {
  clear: Match? = none,  // tentative or firm
  firm: Match? = none,
  has_singled_out_line: Bool = false,
}

pub fn recognize(book: Book, typing: Typing, position: Position) -> Verdict {
  claim if result is :matched(found) { is_sound(book, typing.words(), found) }

  var search = book.search(position.last_place), findings = Findings {}
  var space_count: Size = 0  // in `search.typed`, which is too long to count again for each word
  mark_count = typing.opening_mark_count()
  for index, word in typing.words() {
    invariant identical(search.book, book) and search.typed == wording_of(typing.words()[..index])
    invariant if findings.clear is some(found) { is_sound(book, typing.words(), found) }
    invariant if findings.firm is some(found) { is_sound(book, typing.words(), found) }

    more = typed_wording(word)
    search.add(more)
    space_count += more.count(" ")
    if index < mark_count { continue }

    typed = search.typed
    if search.matches is :no_line or is_mostly_punctuation(typed, index + 1 - mark_count) {
      return findings.verdict_on_turning_away(book, typed, typing, index)
    }

    if search.matches is :one(line_index) {
      findings.has_singled_out_line = true
      strength = strength_of(book.lines[line_index], typed, space_count, position, typing, index)
      found = Match { line_index, word_count: index + 1 }
      if strength is :tentative | :firm { findings.clear = found }
      if strength is :firm { findings.firm = found }
    }

    if is_last_to_compare(typing, index) { return findings.verdict_at_end(typing, index) }
  }

  :no_match
}

// Judges the words up to `index`, whose wording is `typed`, and starts only this line.
fn strength_of(
  line: Line,
  typed: Str,
  space_count: Size,
  position: Position,
  typing: Typing,
  index: Size,
) -> Strength {
  require index < typing.words().size

  if not typing.is_settled(index) { return :unclear }

  // A word with no space after it is whole too, if the line's word ends there.
  whole_word_count = space_count + if line.wording.get(typed.size) == ' ' { 1 } else { 0 }
  if whole_word_count >= position.words_needed(line.place) {
    return if is_all_of(line, typed) or typing.ends_phrase(index) { :firm } else { :tentative }
  }

  // A shorter line needs all its words, and the phrase has to end there.
  if is_all_of(line, typed) and typing.ends_phrase(index) { :firm } else { :unclear }
}

// No line has the word at `index`. Until it has settled, it may be a slip.
fn Findings.verdict_on_turning_away(
  self,
  book: Book,
  typed: Str,
  typing: Typing,
  index: Size,
) -> Verdict {
  require index < typing.words().size

  claim if result is :matched(found) { @firm == found }

  // If more words had agreed since the firm match, a correction may yet make a longer one.
  if @firm is some(found) and (found.word_count == index or typing.is_settled(index)) {
    return :matched(found)
  }

  // A slip may yet be corrected, but that mustn't keep a tie going.
  if @is_tie_out_of_time(typing) and not may_break_tie(book, typed, typing.words()[index]) {
    return :no_match
  }

  if typing.is_settled(index) { :no_match } else { :undecided }
}

// All the typing up to `index` starts some line, and there's no more to compare.
fn Findings.verdict_at_end(self, typing: Typing, index: Size) -> Verdict {
  require index < typing.words().size

  claim if result is :matched(found) { @clear == found }

  if @clear is some(found) { return :matched(found) }
  if @is_tie_out_of_time(typing) or has_stopped(typing, index) { :no_match } else { :undecided }
}

// Typing that starts just one line has no time limit.
fn Findings.is_tie_out_of_time(self, typing: Typing) -> Bool {
  not @has_singled_out_line and typing.is_out_of_time_for_tie()
}

// A word after a pause matches nothing until it's whole, but its start may already fit just one
// line. `typed` is the wording that ends with it.
fn may_break_tie(book: Book, typed: Str, word: Word) -> Bool {
  word.gap.is_empty() and ends_in_letter(word) and book.find(typed.trim_end(), none) is :one(_)
}

// The first `count` words start this line, and start no line that's worded differently.
pub spec fn is_only_line_for(book: Book, words: [Word], count: Int, line_index: Int) -> Bool {
  1 <= count <= words.size and book.is_only_match(wording_of(words[..count]), line_index)
}

spec fn is_sound(book: Book, words: [Word], found: Match) -> Bool {
  is_only_line_for(book, words, found.word_count, found.line_index)
}

pub spec fn wording_of(words: [Word]) -> [u8] { words.flat_map(word => typed_wording(word).bytes) }

fn typed_wordings(words: [Word]) -> Text {
  claim result == wording_of(words)

  var typed = ""
  for word in words { typed.add(typed_wording(word)) }

  typed
}

// A word that breaks off at a letter, with no space after it, may be only the start of the line's.
// But one that was begun after a pause may be something new, so it has to match in full.
fn typed_wording(word: Word) -> Text {
  claim if word.gap.starts_with(" ") or word.is_after_pause { result == wording.of(word.text) }

  whole = word.wording()
  if word.gap.starts_with(" ") or word.is_after_pause { return whole }
  if ends_in_letter(word) { whole.trim_end() } else { whole }
}

fn ends_in_letter(word: Word) -> Bool {
  not unicode.split_suffix_where(word.text, c => wording.is_letter(c)).1.is_empty()
}

// Punctuation by itself agrees with every line, so a run of it has to be stopped some other way.
fn is_mostly_punctuation(typed: Str, word_count: Int) -> Bool { typed.size < word_count }

// `typed` has to start the line.
fn is_all_of(line: Line, typed: Str) -> Bool { typed.size >= line.wording.trim_end().size }

// A line's typing never goes on past an Enter.
fn is_last_to_compare(typing: Typing, index: Size) -> Bool {
  require index < typing.words().size

  typing.words()[index].has_enter() or index == typing.words().size - 1
}

// Whether the typist is done with the words up to this one, which is the last or has an Enter.
fn has_stopped(typing: Typing, index: Size) -> Bool {
  require index < typing.words().size

  typing.is_abandoned(index) or (typing.words()[index].has_enter() and typing.is_settled(index))
}
