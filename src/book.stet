// The day's hymns and readings, which are both called pieces.
import unicode
import ./wording

// Both count from 1, in the order they were sent.
pub data Place { piece: Size, line: Size }

pub type Line { pub readonly place: Place, pub readonly text: Text, pub readonly wording: Text }
  claim @wording == wording.of(@text)

// Lines with the same wording, such as a refrain's, count as one.
pub type Matches = no_line | one(index: Size) | several

pub type Book { pub readonly lines: List<Line> = [], latest: Place = Place { piece: 0, line: 0 } }

pub fn Book.new() -> Book { Book {} }

pub fn Book.begin_piece(edit self) {
  piece = Size.of(@latest.piece + 1) else panic("no service has time to send 2^56 pieces")
  @latest = Place { piece, line: 0 }
}

// Returns false if no piece has been begun.
pub fn Book.add_line(edit self, printed: Str) -> Bool {
  if @latest.piece == 0 { return false }

  text = unicode
    .split_where(printed, c => c.is_space() or c.is_unsafe_to_print())
    .filter(word => not word.is_empty())
    .join(" ")
  @latest.line += 1
  @lines.push(Line { place: @latest, text, wording: wording.of(text) })
  true
}

// Finds the lines whose wording starts with `typed`. `last_place` only chooses among the repeats of
// one line, and never between two that differ.
pub fn Book.find(self, typed: Str, last_place: Place?) -> Matches {
  claim match result {
    :no_line => every line in @lines { not line.wording.starts_with(typed) }
    :one(index) => @is_only_match(typed, index)
    :several => every index in 0..@lines.size { not @is_only_match(typed, index) }
      and any line in @lines { line.wording.starts_with(typed) }
  }

  var best: Size? = none
  for index, line in @lines {
    invariant match best {
      none => every seen in @lines[..index] { not seen.wording.starts_with(typed) }
      some(other) => other < index
        and @lines[other].wording.starts_with(typed)
        and every seen in @lines[..index] {
          if seen.wording.starts_with(typed) { seen.wording == @lines[other].wording }
        }
    }

    if not line.wording.starts_with(typed) { continue }
    if best is some(other) {
      if line.wording != @lines[other].wording { return :several }
      if not is_likelier(line.place, @lines[other].place, last_place) { continue }
    }

    best = index
  }

  :one(best else return :no_line)
}

pub spec fn Book.is_only_match(self, typed: [u8], index: Int) -> Bool {
  0 <= index < @lines.size and @lines[index].wording.starts_with(typed) and every line in @lines {
    if line.wording.starts_with(typed) { line.wording == @lines[index].wording }
  }
}

// A congregation is likeliest to stay in its piece, and then to go forward.
fn is_likelier(place: Place, other: Place, last_place: Place?) -> Bool {
  last = last_place else return false
  distance(place, last) < distance(other, last)
}

fn distance(place: Place, last: Place) -> (Bool, Bool) {
  (place.piece != last.piece, (place.piece, place.line) <= (last.piece, last.line))
}
