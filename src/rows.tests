fn first_row(text: Str, width: Width) -> Str { text[..first_row_size(text, width)] }

test "text that fits is left whole" {
  expect first_row("Peace, be still.", 16) == "Peace, be still."
}

test "a row ends with a clause if it can" {
  expect first_row("Amazing grace, how sweet the sound", 32) == "Amazing grace,"
  expect first_row("He said “come here,” and they came to him", 32) == "He said “come here,”"
  expect first_row("So, we begin with the first reading for the day", 32)
    == "So, we begin with the first"
}

test "a row doesn't leave one short word behind" {
  expect first_row("That saved a wretch like me", 24) == "That saved a"
}

test "a word is only split if it's wider than a row" {
  expect first_row("O Mahershalalhashbaz", 10) == "O"
  expect first_row("Mahershalalhashbaz", 10) == "Mahershala"
}

test "width is counted in columns, and graphemes stay whole" {
  expect first_row("主の祈りを唱えましょう", 11) == "主の祈りを"
  expect first_row("e\u{301}".repeat(12), 10) == "e\u{301}".repeat(10)
  expect first_row("abcdefghi🇳🇴", 10) == "abcdefghi"
}

test "a grapheme that's wider than a row is split" {
  expect first_row("\u{1100}".repeat(9), 10) == "\u{1100}".repeat(5)
}

test "every row has something in it, and fits" (words: List<Text>, width: Width) {
  text = unicode.words(words.join(" ")).join(" ")
  row = first_row(text, width)
  expect row.is_empty() == text.is_empty()
  expect unicode.display_width(row) <= width
}
