// Where the congregation has got to in the book, and so which lines are expected.
import ./book { Place }
import ./draft { Word }
import ./typing { max_opening_marks }
import ./wording

// The more a line is expected, the fewer words make it clear.
table Expectation | words_needed: Int {
  next_line       | 2
  same_piece      | 3
  unexpected      | 4
}

pub type Position {
  pub readonly last_place: Place? = none,  // the latest prepared line to be captioned
  pub readonly is_following: Bool = false,  // What's typed next comes straight after that line.
  shown_mark_count: Size = 0,  // the opening marks that have been shown as typed since that line
}

pub fn Position.new() -> Position { Position {} }

pub fn Position.at(place: Place) -> Position { Position { last_place: place, is_following: true } }

pub fn Position.stop_following(edit self) { @is_following = false }

// Typed text loses the place, unless it's only the marks that may open the next line's typing.
pub fn Position.pass_typed_row(edit self, row: [Word]) {
  if not @is_following { return }

  count = @shown_mark_count + row.size
  if count <= max_opening_marks and row.all(word => wording.is_dash_or_quote(word.text)) {
    @shown_mark_count = count
  } else {
    @stop_following()
  }
}

// How many whole words make a match with this line clear.
pub fn Position.words_needed(self, place: Place) -> Int { @expectation(place).words_needed }

fn Position.expectation(self, place: Place) -> Expectation {
  last = @last_place else return :unexpected
  if not @is_following or place.piece != last.piece { return :unexpected }
  if place.line - 1 == last.line { :next_line } else { :same_piece }
}
