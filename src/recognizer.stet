// Decides whether the waiting words clearly begin a prepared line.
import ./book { Book, Line, Place }
import ./draft { Word }
import ./typing { Typing }
import ./wording

// The first `word_count` waiting words stand for the book's line at `line_index`.
pub data Match { line_index: Size, word_count: Size }

pub type Verdict = matched(Match) | undecided | no_match

const words_needed = 4

pub fn recognize(book: Book, typing: Typing, last_place: Place?) -> Verdict {
  claim if result is :matched(found) { found.word_count <= typing.words().size }

  // `longest` will do if the typing goes on to agree with its line. If the typing turns away, only
  // a match that had reached the end of a phrase or of its line still stands.
  var typed = "", longest: Match? = none, ended: Match? = none
  for index, word in typing.words() {
    typed.add(typed_wording(word))
    matches = book.find(typed, last_place)
    if matches is :no_line or is_mostly_punctuation(typed, index + 1) {
      if ended is some(found) and (found.word_count == index or typing.is_settled(index)) {
        return :matched(found)
      }

      return if typing.is_settled(index) { :no_match } else { :undecided }
    }

    if matches is :one(line_index) and typing.is_settled(index) {
      line = book.lines[line_index]
      is_whole = is_all_of(line, typed)
      if whole_words(line, typed) >= words_needed or (is_whole and typing.ends_phrase(index)) {
        longest = Match { line_index, word_count: index + 1 }
        if is_whole or typing.ends_phrase(index) { ended = longest }
      }
    }

    if word.has_enter() or index == typing.words().size - 1 {
      if longest is some(found) { return :matched(found) }
      return if has_stopped(typing, index) { :no_match } else { :undecided }
    }
  }

  :no_match
}

// A word that has no space after it may be only the start of the line's word.
fn typed_wording(word: Word) -> Text {
  whole = wording.of(word.text)
  if word.gap.starts_with(" ") { whole } else { whole.trim_end() }
}

// Punctuation by itself agrees with every line, so a run of it has to be stopped some other way.
fn is_mostly_punctuation(typed: Str, word_count: Int) -> Bool { typed.size < word_count }

fn is_all_of(line: Line, typed: Str) -> Bool { line.wording.trim_end() == typed.trim_end() }

// Counts the line's words that the typing covers in full.
fn whole_words(line: Line, typed: Str) -> Int {
  line.wording.first_bytes(typed.size + 1).count(" ")
}

// Whether the typist is done with the words up to this one, which is the last or has an Enter.
fn has_stopped(typing: Typing, index: Size) -> Bool {
  typing.is_abandoned(index) or (typing.words()[index].has_enter() and typing.is_settled(index))
}
