// However a service ends, its typist gets every word, and then the reason.
import tasks
import server/scenarios { send_sigterm, wait }
import ./backlog { BacklogSize, numbered_words, plain_backlog, typing_of }
import ./client { Client, captions_for }
import ./scene { with_server }
import ./transcript { CaptionLine, captioned_words }

test "after END, the last captions still come at the reader's pace" with scenarios {
  with_server(() => {
    var typist = Client.ready("START speed=5 wait=500")
    typist.say("TYPE 0 Go in peace. Amen.\nEND")
    expect typist.lines_within(1s) == ["CAPTION 1 500 typed Go in peace."]
    expect typist.lines_within(1s) == []
    expect typist.rest_within(1m) == ["CAPTION 2 2900 typed Amen.", "DONE"]
  })
}

test "what was typed is sent before any error" with scenarios {
  (ending, error) = each(
    ("LINE Amen\n", "no-piece"),
    ("SING\n", "bad-line"),
    ("END\nTYPE 1 x\n", "after-end"),
    ("x".repeat(5000), "too-long"),
  )
  with_server(() => {
    var typist = Client.ready("START")
    typist.write("TYPE 0 Go in peace. Amen.\n{ending}")
    expect typist.rest_within(1m)
      == ["CAPTION 1 1500 typed Go in peace.", "CAPTION 2 3000 typed Amen.", "ERR {error}"]
  })
}

test "the last words come before an error, on a clock that tells Unix time" with scenarios {
  with_server(() => {
    var typist = Client.ready("START")
    typist.say("TYPE 1800000000000 Go in peace. Amen.\nOOPS")
    expect typist.rest_within(1m) == [
      "CAPTION 1 1800000001500 typed Go in peace.",
      "CAPTION 2 1800000003000 typed Amen.",
      "ERR bad-line",
    ]
  })
}

test "a stamp over 10^13 is refused" with scenarios {
  with_server(() => {
    var typist = Client.ready("START")
    typist.say("TYPE 10000000000001 Amen.")
    expect typist.rest_within(1m) == ["ERR bad-line"]
  })
}

test "a service may have just 500,000 keystrokes, and the line that passes that is refused whole"
    with scenarios {
  with_server(() => {
    typing = "{"BACK 0 4096\n".repeat(122)}BACK 0 280\nTYPE 0 Amen.\n"
    expect captions_for("{typing}TYPE 0  Go\n", "width=40")
      == ["CAPTION 1 1500 typed Amen.", "CAPTION 2 3500 typed Go"]
    var typist = Client.ready("START width=40")
    typist.say("{typing}TYPE 0  Go.\nEND")
    expect typist.rest_within(1m) == ["CAPTION 1 1500 typed Amen.", "ERR over-quota"]
  })
}

// ## Every ending, on every clock

table Phrase | text: Str {
  sentence   | "go in peace. "
  unfinished | "and with "
  hymn_line  | "amazing grace how sweet "
}

// In milliseconds. Offsets come in any order, as if the network had held some keys up.
type Offset = Int where 0 <= it <= 20_000
type ClockStart = Int where 0 <= it <= 10_000_000_000_000 - 20_000

data Entry { offset: Offset, phrase: Phrase, has_slip: Bool, has_enter: Bool }
type Entries = List<Entry> where it.size <= 6

table Ending    | last_input: Str | last_line: Str {
  end           | "END\n"         | "DONE"
  closed        | ""              | "DONE"
  closed_at_end | "END\n"         | "DONE"
  cut_off       | "TYPE"          | "ERR bad-line"
  bad_line      | "OOPS\n"        | "ERR bad-line"
  after_end     | "END\nEND\n"    | "ERR after-end"
  stalled       | "TYPE"          | "ERR idle"
  shutdown      | ""              | "ERR shutting-down"
}

// Sends a whole service at once, and returns the lines that come after READY.
fn replay(entries: [Entry], clock_start: ClockStart, ending: Ending) -> List<Text> {
  var commands = "START width=16 speed=2\nHYMN\nLINE Amazing Grace How Sweet\n"
  for entry in entries {
    stamp = clock_start + entry.offset
    if entry.has_slip { commands.add("TYPE {stamp} teh\nBACK {stamp} 3\n") }
    commands.add("TYPE {stamp} {entry.phrase.text}\n")
    if entry.has_enter { commands.add("ENTER {stamp}\n") }
  }

  var typist = Client.silent()
  typist.write(commands + ending.last_input)
  if ending is :closed | :closed_at_end | :cut_off { typist.stop_sending() }
  if ending is :shutdown {
    wait(1s)
    send_sigterm()
    scenarios.start([])
  }

  copy typist.rest()[1..]
}

fn moved_by(line: Str, ms: Int) -> Text {
  caption = CaptionLine.parse(line) else return line
  CaptionLine { ..caption, at_ms: caption.at_ms + ms }.line()
}

test "however a service ends, every word comes, and its clock only moves the times" (
  entries: Entries,
  clock_start: ClockStart,
  ending: Ending,
) with scenarios {
  with_server(() => {
    lines = replay(entries, clock_start, ending)
    typed = entries.map(entry => entry.phrase.text).join("")
    expect captioned_words(lines).join(" ") == typed.trim_end()
    expect lines == replay(entries, 0, ending).map(line => moved_by(line, clock_start))

    is_done_at_first_end = ending is :after_end and entries.is_empty()
    expect lines.last() == if is_done_at_first_end { "DONE" } else { ending.last_line }
  })
}

// ## A typist who goes on after the service has been cut short

test "a key that's sent after an error doesn't lose the captions on their way" with scenarios {
  with_server(() => {
    var typist = Client("START\n{plain_backlog()}OOPS")
    lines = typist.rest_while_typing(pause: 20s)
    expect captioned_words(lines).size == 4000 and lines.last() == "ERR bad-line"
  })
}

table Cause | last_input: Str | problem: Str    | slowest_read: Duration {
  bad_line  | "OOPS\n"        | "bad-line"      | 1m
  after_end | "END\nEND\n"    | "after-end"     | 1m
  too_long  | ""              | "too-long"      | 1m
  shutdown  | ""              | "shutting-down" | 2s
}

type Percent = Int where 0 <= it <= 100

test "however a service is cut short, a program that goes on typing gets any backlog" (
  size: BacklogSize,
  slowness: Percent,
  cause: Cause,
) with scenarios {
  with_server(() => {
    words = numbered_words(size)
    var typist = Client.silent()
    typist.write("START wait=10000\n{typing_of(words)}{cause.last_input}")
    if cause is :too_long { typist.write("x".repeat(5000)) }
    wait(1s)
    (lines, _) = tasks.all(
      () => typist.rest_while_typing(pause: cause.slowest_read * slowness / 100),
      () => if cause is :shutdown { send_sigterm() },
    )
    expect captioned_words(lines) == words
    expect lines.filter(line => line.starts_with("ERR ")) == ["ERR {cause.problem}"]
    expect lines.last() == "ERR {cause.problem}"
  })
}
