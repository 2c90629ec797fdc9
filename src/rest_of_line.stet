// Follows the typing of a line that has been substituted, so that its words aren't shown twice.
part of recognizer

// After a pause, the typist may have begun something new that only starts as the line goes on. This
// many words rule that out, as they would make even an unexpected line clear.
const words_to_outlast_pause = 4

// What the waiting words so far have repeated of the line.
data Repetition {
  line_index: Size,
  hidden_count: Size = 0,       // how many of them need no caption
  finishes_line: Bool = false,  // They reach its end, which the words before them hadn't.
}

// A typist often types on after a line has been substituted. This finds how many waiting words only
// repeat what the line says next. `covered` is the words that it stands for so far. A word that
// might begin something new isn't counted, since it's better shown twice than not at all.
// `next_from` is none if the reader isn't ready for another line.
pub fn recognize_rest(
  book: Book,
  line_index: Size,
  covered: [Word],
  typing: Typing,
  next_from: Position?,
) -> Verdict {
  require line_index < book.lines.size

  claim if result is :matched(found) {
    1 <= found.word_count <= typing.words().size
      and book.lines[line_index].wording.starts_with(
        wording_of(covered) + wording_of(typing.words()[..found.word_count])
      )
  }

  if covered.any(word => word.has_enter()) { return :no_match }

  line = book.lines[line_index]
  var typed = typed_wordings(covered)
  if not line.wording.starts_with(typed) { return :no_match }

  was_all_typed = is_all_of(line, typed)
  var repetition = Repetition { line_index }
  var words_since_pause: Int? =
    covered.find_last_where(word => word.is_before_pause).map(at => covered.size - 1 - at)
  for index, word in typing.words() {
    invariant typed == wording_of(covered) + wording_of(typing.words()[..index])
    invariant line.wording.starts_with(typed)
    invariant repetition.hidden_count <= index and (index > 0 or not repetition.finishes_line)

    more = typed_wording(word)
    goes_on = line.wording.bytes[typed.size..].starts_with(more)
    typed.add(more)
    if not goes_on or is_mostly_punctuation(typed, covered.size + index + 1) {
      return repetition.verdict_on_turning_away(book, typing, index, next_from)
    }

    words_since_pause = words_since_pause.map(count => count + 1)
    if typing.is_settled(index) {
      is_all_typed = is_all_of(line, typed)
      repetition.finishes_line = is_all_typed and not was_all_typed
      if count_to_hide(typing, index, is_all_typed, words_since_pause) is some(count) {
        repetition.hidden_count = count
      }
    }

    if is_last_to_compare(typing, index) { return repetition.verdict_at_end(typing, index) }
    if word.leaves_pause() { words_since_pause = 0 }
  }

  :no_match
}

// The words up to `index` go on with the line. Returns how many of them are now sure to be part of
// it, or none if this word proves nothing. `words_since_pause` counts this one, and is none if the
// line's typing has had no pause.
fn count_to_hide(
  typing: Typing,
  index: Size,
  is_all_typed: Bool,
  words_since_pause: Int?,
) -> Size? {
  require index < typing.words().size

  // A word with a silence on both sides may begin something new, unless it ends the line.
  may_be_lone_start =
    words_since_pause == 1 and not is_all_typed and not typing.words()[index].has_enter()
  if typing.ends_phrase(index) and not may_be_lone_start { return index + 1 }
  if words_since_pause is some(count) and count < words_to_outlast_pause { return none }

  // In mid-phrase, the latest word is kept back, to be shown with the next if that one differs.
  if is_all_typed { index + 1 } else { index }
}

// The line doesn't have the word at `index`. Until it has settled, it may be a slip.
fn Repetition.verdict_on_turning_away(
  self,
  book: Book,
  typing: Typing,
  index: Size,
  next_from: Position?,
) -> Verdict {
  require index < typing.words().size

  claim if result is :matched(found) {
    (found.word_count == @hidden_count > 0) or (found.word_count == index and @finishes_line)
  }

  if @hidden_match() is some(found) { return :matched(found) }
  if not typing.is_settled(index) { return :undecided }
  if not @finishes_line { return :no_match }

  rest = Match { line_index: @line_index, word_count: index }
  recognize_run_on(book, rest, typing, next_from else return :no_match)
}

// All the typing up to `index` goes on with the line, and there's no more to compare.
fn Repetition.verdict_at_end(self, typing: Typing, index: Size) -> Verdict {
  require index < typing.words().size

  claim if result is :matched(found) { found.word_count == @hidden_count > 0 }

  if @hidden_match() is some(found) { return :matched(found) }
  if has_stopped(typing, index) { :no_match } else { :undecided }
}

fn Repetition.hidden_match(self) -> Match? {
  if @hidden_count > 0 {
    Match { line_index: @line_index, word_count: @hidden_count }
  } else {
    none
  }
}

// Words that finish a line after a pause might begin something new. They don't if a clear match
// comes straight after them.
fn recognize_run_on(book: Book, rest: Match, typing: Typing, position: Position) -> Verdict {
  require rest.word_count <= typing.words().size

  claim if result is :matched(found) { found == rest }

  match recognize(book, Typing { ..typing, skipped: typing.skipped + rest.word_count }, position) {
    :matched(_) => :matched(rest)
    :no_match => :no_match
    // If they clearly begin a line themselves, it needn't wait.
    :undecided => if recognize(book, typing, position) is :matched(_) {
      :no_match
    } else {
      :undecided
    }
  }
}

// Whether the last of a line's typed words is only the start of the line's own word.
pub fn is_cut_short(line: Line, covered: [Word]) -> Bool {
  typed = typed_wordings(covered)
  not line.wording.starts_with("{typed.trim_end()} ")
}

// Returns those of a line's typed words that reach beyond `start`, the first part of it.
pub fn words_after(start: Str, covered: [Word]) -> [Word] {
  start_size = wording.of(start).trim_end().size
  var typed = ""
  for index, word in covered {
    typed.add(typed_wording(word))
    if typed.trim_end().size > start_size { return covered[index..] }
  }

  []
}
