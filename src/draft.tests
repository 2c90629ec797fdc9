import ./keyboard { key_for }

fn Draft.write(edit self, keys: Str, at: Duration = 0s) {
  for c in keys.chars { @press(key_for(c), KeyTime { typed: at, received: at }) }
}

fn Draft.waiting_text(self) -> Text { @waiting().map(word => word.text).join("|") }

fn words_after(keys: Str) -> Text {
  var draft = Draft()
  draft.write(keys)
  draft.waiting_text()
}

expect words_after("teh<<he  Lord\nis") == "the|Lord|is"
expect words_after("in  <<to café<e") == "into|cafe"
expect words_after("<< a\tb\u{1b}c\u{202e}d") == "a|b|c|d"
expect words_after("x".repeat(201)) == "{"x".repeat(200)}|x"
expect words_after("{"x".repeat(201)}<<y") == "{"x".repeat(199)}y"

test "a captioned word waits again only if it's changed" {
  var draft = Draft()
  draft.write("the Lore ")
  draft.mark_captioned(2)
  draft.write("<")
  expect draft.waiting_text() == ""
  draft.write("<d")
  expect draft.waiting_text() == "Lord"
}

test "a pause counts between words, and outlasts a correction of the next one" {
  var draft = Draft()
  draft.write("le", 0s)
  draft.write("t us", 2s)
  draft.write(" o", 4s)
  draft.write("<pray", 5s)
  expect draft.words.map(word => word.is_before_pause) == [false, true, false]
}

test "each pause stands just while the word before it is as it was" {
  (keys, is_pause) = each(
    ("", true),
    ("<", true),
    ("<,", true),
    ("<<", false),
    ("e", false),
    ("<.5", false),
    ("<<<<<<<<we pray", true),
    ("<<<<<<<<pray", false),
  )
  var draft = Draft()
  draft.write("we pray", 0s)
  draft.write("x", 2s)
  draft.write("{keys} on", 4s)
  expect draft.words[draft.words.size - 2].is_before_pause == is_pause
  expect draft.words[draft.words.size - 1].is_after_pause == is_pause
}

type Stroke = letter | accented | space | enter | backspace

test "the words are those in a plain text box" (strokes: List<Stroke>) {
  var draft = Draft(), box = ""
  for stroke in strokes {
    keys = match stroke {
      :letter => "a"
      :accented => "é"
      :space => " "
      :enter => "\n"
      :backspace => "<"
    }

    draft.write(keys)
    if stroke is :backspace { _ = box.pop() } else { box.add(keys) }
  }

  expect draft.words.map(word => word.text + word.gap).join("") == box.trim_start()
  expect draft.words.all(word => word.text.words().count() == 1)
}
