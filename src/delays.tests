// When the captions fall behind, the typist is told by how much.
import server/scenarios
import ./client { Client }
import ./scene { with_server }
import ./transcript { captions_in }

test "a backlog is reported and kept, until the captions catch up" with scenarios {
  with_server(() => {
    var typist = Client.ready("START speed=1")
    typist.say("TYPE 0 Go in peace. Amen. Amen.\nTYPE 60000  Bye.\nEND")
    expect typist.rest_within(1m) == [
      "CAPTION 1 1500 typed Go in peace.",
      "BEHIND 13500",
      "CAPTION 2 13500 typed Amen.",
      "BEHIND 18500",
      "CAPTION 3 18500 typed Amen.",
      "CAUGHT-UP",
      "CAPTION 4 61500 typed Bye.",
      "DONE",
    ]
  })
}

test "a key that the network held up counts as a delay, and can still be corrected" with scenarios {
  with_server(() => {
    var typist = Client.ready("START wait=500")
    typist.say("TYPE 30000 Amen.")
    expect typist.lines_within(1s) == ["CAPTION 1 30500 typed Amen."]
    typist.say("TYPE 5000  No.\nBACK 5100 3\nTYPE 5200 Yes.\nEND")
    expect typist.rest_within(1m) == ["BEHIND 26800", "CAPTION 2 32000 typed Yes.", "DONE"]
  })
}

type Silence = Int where 0 <= it <= 20_000  // in milliseconds
type WordSize = Int where 1 <= it <= 50
type Saying = word(WordSize) | whole_line
type Sayings = List<(Silence, Saying)> where it.size <= 8

test "BEHIND gives the time since a caption's first letter was typed, just when that's too long" (
  sayings: Sayings,
) with scenarios {
  line = "praise god from whom all blessings flow"
  var commands = "START width=10 speed=1 wait=500\nHYMN\nLINE {line}\n"
  var stamp = 0, letter_stamps = List<Int>()
  for (silence, saying) in sayings {
    stamp += silence
    text = if saying is :word(size) { "x".repeat(size) } else { copy line }
    commands.add("TYPE {stamp} {text}\nENTER {stamp}\n")
    letter_stamps.grow_by(text.size - text.count(" "), stamp)
  }

  with_server(() => {
    var typist = Client("{commands}END")
    lines = typist.rest()
    expect lines[1..] == with_reports(lines, letter_stamps, limit_ms: 10_500) + ["DONE"]
  })
}

// Returns the CAPTION lines, each after the report that it ought to have.
fn with_reports(lines: [Text], letter_stamps: [Int], limit_ms: Int) -> List<Text> {
  var expected = List<Text>(), letters_shown = 0, was_behind = false
  for caption in captions_in(lines) {
    delay = caption.at_ms - letter_stamps[letters_shown]
    if delay > limit_ms { expected.push("BEHIND {delay}") }
    if delay <= limit_ms and was_behind { expected.push("CAUGHT-UP") }
    expected.push(caption.line())
    was_behind = delay > limit_ms
    letters_shown += caption.letter_count()
  }

  expect letters_shown == letter_stamps.size
  expected
}
