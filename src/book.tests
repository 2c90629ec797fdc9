fn book_of(pieces: [List<Text>]) -> Book {
  var book = Book()
  for piece in pieces {
    book.begin_piece()
    for line in piece { expect book.add_line(line) }
  }

  book
}

test "a line needs a piece, and is tidied" {
  var book = Book()
  expect not book.add_line("Amen.")
  book.begin_piece()
  expect book.add_line("  Come,\t\u{1b} all ")
  expect book.lines[0].text == "Come, all" and book.lines[0].place == Place { piece: 1, line: 1 }
}

test "typing matches no line, one or several" {
  book = book_of([["Glory to God", "Glory be"], ["Glory to God in the highest"]])
  near = each(none, Place { piece: 1, line: 1 })
  expect book.find("glory be ", near) == :one(1)
  expect book.find("glory to god in ", near) == :one(2)
  expect book.find("glory to god ", near) == :several
  expect book.find("to god ", near) == :no_line
}

test "a repeated line is one line, found at its next place in the same piece" {
  book = book_of([["Alleluia!", "Sing", "alleluia,", "Pray"], ["Rest"], ["Alleluia."]])
  expect book.find("alleluia ", none) == :one(0)
  expect book.find("alleluia ", Place { piece: 1, line: 1 }) == :one(2)
  expect book.find("alleluia ", Place { piece: 1, line: 4 }) == :one(0)
  expect book.find("alleluia ", Place { piece: 2, line: 1 }) == :one(5)
}

type Letter = a | b | space

test "typing finds the same lines however it's split up" (
  lines: List<List<Letter>>,
  parts: List<List<Letter>>,
) {
  book = book_of([lines.map(line => spell(line.first_items(5)))])
  near = each(none, Place { piece: 1, line: 2 })
  var search = book.search(near)
  for part in parts {
    search.add(spell(part.first_items(2)))
    expect search.matches == book.find(search.typed, near)
  }
}

fn spell(letters: [Letter]) -> Text {
  letters.map(letter => if letter is :space { " " } else { letter.name }).join("")
}
