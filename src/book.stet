// The day's hymns and readings, which are both called pieces.
import unicode
import ./wording

// Both count from 1, in the order they were sent.
pub data Place { piece: Size, line: Size }

pub type Line {
  pub readonly place: Place,
  pub readonly text: Text,
  pub readonly wording: Text,
  first_alike: Size,  // the index of the first line that has this wording
}
  claim @wording == wording.of(@text)

// Lines with the same wording, such as a refrain's, count as one.
pub type Matches = no_line | one(index: Size) | several

pub type Book { pub readonly lines: List<Line> = [], latest: Place = Place { piece: 0, line: 0 } }
  claim every line in @lines {
    line.first_alike < @lines.size
      and @lines[line.first_alike].wording == line.wording
      and every earlier in @lines[..line.first_alike] { earlier.wording != line.wording }
  }

pub fn Book.new() -> Book { Book {} }

pub fn Book.begin_piece(edit self) {
  piece = Size.of(@latest.piece + 1) else panic("no service has time to send 2^56 pieces")
  @latest = Place { piece, line: 0 }
}

// Returns false if no piece has been begun.
pub fn Book.add_line(edit self, printed: Str) -> Bool {
  if @latest.piece == 0 { return false }

  text = unicode
    .split_where(printed, c => c.is_space() or c.is_unsafe_to_print())
    .filter(word => not word.is_empty())
    .join(" ")
  @latest.line += 1
  reduced = wording.of(text)
  first_alike = @lines.find_where(line => line.wording == reduced) else @lines.size
  @lines.push(Line { place: @latest, text, wording: reduced, first_alike })
  true
}

// Finds the lines whose wording starts with `typed`, as that grows. Each byte of a line is compared
// at most once, so the work is bounded by the book's size, however many words are typed.
pub type Search {
  pub readonly book: read Book,
  last_place: Place?,  // It only chooses among the repeats of one line.
  pub readonly typed: Text = "",
  candidates: List<Size>,
  pub readonly matches: Matches,
}
  claim @book.are_started_by(@typed, @candidates)
  claim @book.has_matches(@typed, @matches)

pub fn Book.search(self, last_place: Place?) -> Search {
  claim identical(result.book, self) and result.typed == ""

  candidates = List<Size>.filled_by(@lines.size, index => index)
  Search { book: self, last_place, matches: @choose("", candidates, last_place), candidates }
}

pub fn Book.find(self, typed: Str, last_place: Place?) -> Matches {
  claim @has_matches(typed, result)

  var search = @search(last_place)
  search.add(typed)
  search.matches
}

pub fn Search.add(edit self, more: Str) {
  claim identical(@book, old @book) and @typed == old @typed + more

  if more.is_empty() { return }

  (book, start, count) = (@book, @typed.size, @candidates.size)
  first_byte = more[0]  // Most lines differ there, and it's quicker to test by itself.
  @candidates.retain(index => {
    bytes = book.lines[index].wording.bytes
    start < bytes.size and bytes[start] == first_byte and bytes[start..].starts_with(more)
  })

  @typed.add(more)
  if @candidates.size < count { @matches = book.choose(@typed, @candidates, @last_place) }
}

fn Book.choose(self, typed: Str, candidates: [Size], last_place: Place?) -> Matches {
  proved require @are_started_by(typed, candidates)

  claim @has_matches(typed, result)

  var best = candidates.first() else return :no_line
  for at, index in candidates {
    invariant every seen in candidates[..at] { @lines[seen].wording == @lines[best].wording }

    if @lines[index].first_alike != @lines[best].first_alike { return :several }
    if is_likelier(@lines[index].place, @lines[best].place, last_place) { best = index }
  }

  :one(best)
}

spec fn Book.are_started_by(self, typed: [u8], indexes: [Size]) -> Bool {
  (every index in indexes {
    index < @lines.size and @lines[index].wording.starts_with(typed)
  })
    and every index, line in @lines {
      if line.wording.starts_with(typed) { indexes.has(index) }
    }
}

pub spec fn Book.has_matches(self, typed: [u8], matches: Matches) -> Bool {
  match matches {
    :no_line => every line in @lines { not line.wording.starts_with(typed) }
    :one(index) => @is_only_match(typed, index)
    :several => every index in 0..@lines.size { not @is_only_match(typed, index) }
      and any line in @lines { line.wording.starts_with(typed) }
  }
}

pub spec fn Book.is_only_match(self, typed: [u8], index: Int) -> Bool {
  0 <= index < @lines.size and @lines[index].wording.starts_with(typed) and every line in @lines {
    if line.wording.starts_with(typed) { line.wording == @lines[index].wording }
  }
}

// A congregation is likeliest to stay in its piece, and then to go forward.
fn is_likelier(place: Place, other: Place, last_place: Place?) -> Bool {
  last = last_place else return false
  distance(place, last) < distance(other, last)
}

fn distance(place: Place, last: Place) -> (Bool, Bool) {
  (place.piece != last.piece, (place.piece, place.line) <= (last.piece, last.line))
}
