// These tests run the real main on a simulated network and clock.
import tasks
import unicode
import server/scenarios { checkpoint, send_sigterm, wait }
import ./backlog { BacklogSize, ReaderPause, numbered_words, plain_backlog, typing_of }
import ./client { Client, refusal }
import ./scene { with_server }
import ./transcript { CaptionLine, captioned_words, captions_in }

test "each connection agrees on its own terms" with scenarios {
  with_server(() => {
    var first = Client("START"), second = Client("START width=20 wait=800\r")
    expect first.lines_within(1s) == ["READY width=32 speed=12 wait=1500"]
    expect second.lines_within(1s) == ["READY width=20 speed=12 wait=800"]
  })
}

test "a connection that doesn't begin with good terms is closed" with scenarios {
  with_server(() => {
    expect refusal("START width=3\nSTART") == ["ERR bad-setting"]
    expect refusal("TYPE 0 Hello") == ["ERR expected-start"]
    expect refusal("START {"x".repeat(5000)}") == ["ERR too-long"]
  })
}

test "a caption comes by itself, after the wait for corrections" with scenarios {
  with_server(() => {
    var typist = Client.ready("START")
    typist.say("TYPE 1000 Welcmoe\nBACK 1200 3\nTYPE 1400 ome.")
    expect typist.lines_within(1s) == []
    expect typist.lines_within(1s) == ["CAPTION 1 2900 typed Welcome."]
  })
}

test "the start of a prepared line brings all of it, with its place" with scenarios {
  with_server(() => {
    var typist = Client.ready("START")
    typist.say("HYMN\nLINE Amen")
    typist.say("READING Psalm 23\nLINE\nLINE The Lord is my shepherd; I shall not want.")
    expect typist.lines_within(1s) == []
    typist.say("TYPE 0 the lord is my \nEND")
    expect typist.rest_within(1m) == [
      "CAPTION 1 1500 2.2 The Lord is my shepherd;",
      "CAPTION 2 3500 2.2 I shall not want.",
      "DONE",
    ]
  })
}

test "half a line doesn't hold up a caption" with scenarios {
  with_server(() => {
    var typist = Client.ready("START wait=500")
    typist.write("TYPE 0 Amen.\nTYPE 90")
    expect typist.lines_within(1s) == ["CAPTION 1 500 typed Amen."]
    typist.say("00  Go.\nEND")
    expect typist.rest_within(1m) == ["CAPTION 2 9500 typed Go.", "DONE"]
  })
}

test "after END, the last captions still come at the reader's pace" with scenarios {
  with_server(() => {
    var typist = Client.ready("START speed=5 wait=500")
    typist.say("TYPE 0 Go in peace. Amen.\nEND")
    expect typist.lines_within(1s) == ["CAPTION 1 500 typed Go in peace."]
    expect typist.lines_within(1s) == []
    expect typist.rest_within(1m) == ["CAPTION 2 2900 typed Amen.", "DONE"]
  })
}

test "what was typed is sent before any error" with scenarios {
  (ending, error) = each(
    ("LINE Amen\n", "no-piece"),
    ("SING\n", "bad-line"),
    ("END\nTYPE 1 x\n", "after-end"),
    ("x".repeat(5000), "too-long"),
  )
  with_server(() => {
    var typist = Client.ready("START")
    typist.write("TYPE 0 Go in peace. Amen.\n{ending}")
    expect typist.rest_within(1m)
      == ["CAPTION 1 1500 typed Go in peace.", "CAPTION 2 3000 typed Amen.", "ERR {error}"]
  })
}

test "a shutdown sends the backlog at once" with scenarios {
  with_server(() => {
    var typist = Client.ready("START speed=1")
    typist.say("TYPE 0 Go in peace. Amen.")
    expect typist.lines_within(1s) == []
    since = checkpoint()
    send_sigterm()
    expect since.exit_codes() == [0] and checkpoint().at - since.at < 1000
    expect typist.rest_within(1m) == [
      "CAPTION 1 1500 typed Go in peace.",
      "BEHIND 13500",
      "CAPTION 2 13500 typed Amen.",
      "ERR shutting-down",
    ]
  })
}

test "a shutdown sends all of a long backlog" with scenarios {
  with_server(() => {
    var typist = Client.ready("START")
    typist.say("TYPE 0 {"Amen. ".repeat(200)}")
    expect typist.lines_within(1s) == []
    send_sigterm()
    lines = typist.rest_within(1m)
    expect lines.sum(line => line.count("Amen.")) == 200
    expect lines.last_items(2) == ["CAPTION 200 300000 typed Amen.", "ERR shutting-down"]
  })
}

test "the last words come before an error, on a clock that tells Unix time" with scenarios {
  with_server(() => {
    var typist = Client.ready("START")
    typist.say("TYPE 1800000000000 Go in peace. Amen.\nOOPS")
    expect typist.rest_within(1m) == [
      "CAPTION 1 1800000001500 typed Go in peace.",
      "CAPTION 2 1800000003000 typed Amen.",
      "ERR bad-line",
    ]
  })
}

test "the last words come before a shutdown, on a clock that tells Unix time" with scenarios {
  with_server(() => {
    var typist = Client.ready("START wait=10000")
    typist.say("TYPE 1800000000000 Go in peace. Amen.")
    expect typist.lines_within(1s) == []
    send_sigterm()
    expect typist.rest_within(1m) == [
      "CAPTION 1 1800000010000 typed Go in peace.",
      "CAPTION 2 1800000011500 typed Amen.",
      "ERR shutting-down",
    ]
  })
}

test "a stamp over 10^13 is refused" with scenarios {
  with_server(() => {
    var typist = Client.ready("START")
    typist.say("TYPE 10000000000001 Amen.")
    expect typist.rest_within(1m) == ["ERR bad-line"]
  })
}

test "a backlog is reported and kept, until the captions catch up" with scenarios {
  with_server(() => {
    var typist = Client.ready("START speed=1")
    typist.say("TYPE 0 Go in peace. Amen. Amen.\nTYPE 60000  Bye.\nEND")
    expect typist.rest_within(1m) == [
      "CAPTION 1 1500 typed Go in peace.",
      "BEHIND 13500",
      "CAPTION 2 13500 typed Amen.",
      "BEHIND 18500",
      "CAPTION 3 18500 typed Amen.",
      "CAUGHT-UP",
      "CAPTION 4 61500 typed Bye.",
      "DONE",
    ]
  })
}

test "a key that the network held up counts as a delay, and can still be corrected" with scenarios {
  with_server(() => {
    var typist = Client.ready("START wait=500")
    typist.say("TYPE 30000 Amen.")
    expect typist.lines_within(1s) == ["CAPTION 1 30500 typed Amen."]
    typist.say("TYPE 5000  No.\nBACK 5100 3\nTYPE 5200 Yes.\nEND")
    expect typist.rest_within(1m) == ["BEHIND 26800", "CAPTION 2 32000 typed Yes.", "DONE"]
  })
}

test "a service may be silent for hours, but not forever" with scenarios {
  with_server(() => {
    var typist = Client.ready("START wait=0")
    wait(3h)
    typist.say("TYPE 0 Amen.")
    expect typist.lines_within(1s) == ["CAPTION 1 100 typed Amen."]
    wait(4h)
    expect typist.rest_within(1m) == ["ERR idle"]
  })
}

test "services that run at once don't mix" with scenarios {
  with_server(() => {
    replies = simulate(only: [], () => tasks.map_index(3, i => {
      var typist = Client.ready("START")
      typist.say("TYPE 0 Hymn {i}.\nEND")
      typist.rest_within(1m)
    }))

    for i, reply in replies { expect reply == ["CAPTION 1 1500 typed Hymn {i}.", "DONE"] }
  })
}

// ## A silence at any point

const short_service = "START wait=0\nTYPE 0 Amen.\nEND\n"

test "a silence of just under four hours is allowed before every byte" with scenarios {
  with_server(() => {
    var typist = Client.silent()
    var lines = typist.lines_within(1s)
    for byte in short_service.bytes {
      wait(4h - 5s)
      typist.write([byte])
      lines.append(typist.lines_within(1s))
    }

    expect lines[1..] == ["CAPTION 1 100 typed Amen.", "DONE"]
  })
}

test "a silence of four hours ends a service, wherever it comes" with scenarios {
  sent = short_service[..each(0..short_service.size)]
  with_server(() => {
    var typist = Client.silent()
    typist.write(sent)
    _ = typist.lines_within(2s)  // A caption may follow READY.
    wait(4h - 5s)
    expect typist.lines_within(1s) == []
    wait(5s)
    expect typist.rest_within(1s) == ["ERR idle"]
  })
}

test "a program that hasn't started doesn't hold up a shutdown" with scenarios {
  sent = each("", "STA")
  with_server(() => {
    var client = Client.silent()
    client.write(sent)
    expect client.lines_within(1s) == []
    wait(1h)
    since = checkpoint()
    send_sigterm()
    expect since.exit_codes() == [0] and checkpoint().at - since.at <= 4000
    expect client.rest_within(1m) == ["ERR shutting-down"]
  })
}

// ## Every ending, on every clock

table Phrase | text: Str {
  sentence   | "go in peace. "
  unfinished | "and with "
  hymn_line  | "amazing grace how sweet "
}

// In milliseconds. Offsets come in any order, as if the network had held some keys up.
type Offset = Int where 0 <= it <= 20_000
type ClockStart = Int where 0 <= it <= 10_000_000_000_000 - 20_000

data Entry { offset: Offset, phrase: Phrase, has_slip: Bool, has_enter: Bool }
type Entries = List<Entry> where it.size <= 6

table Ending    | last_input: Str | last_line: Str {
  end           | "END\n"         | "DONE"
  closed        | ""              | "DONE"
  closed_at_end | "END\n"         | "DONE"
  cut_off       | "TYPE"          | "ERR bad-line"
  bad_line      | "OOPS\n"        | "ERR bad-line"
  after_end     | "END\nEND\n"    | "ERR after-end"
  stalled       | "TYPE"          | "ERR idle"
  shutdown      | ""              | "ERR shutting-down"
}

// Sends a whole service at once, and returns the lines that come after READY.
fn replay(entries: [Entry], clock_start: ClockStart, ending: Ending) -> List<Text> {
  var commands = "START width=16 speed=2\nHYMN\nLINE Amazing Grace How Sweet\n"
  for entry in entries {
    stamp = clock_start + entry.offset
    if entry.has_slip { commands.add("TYPE {stamp} teh\nBACK {stamp} 3\n") }
    commands.add("TYPE {stamp} {entry.phrase.text}\n")
    if entry.has_enter { commands.add("ENTER {stamp}\n") }
  }

  var typist = Client.silent()
  typist.write(commands + ending.last_input)
  if ending is :closed | :closed_at_end | :cut_off { typist.stop_sending() }
  if ending is :shutdown {
    wait(1s)
    send_sigterm()
    scenarios.start([])
  }

  copy typist.rest()[1..]
}

fn moved_by(line: Str, ms: Int) -> Text {
  caption = CaptionLine.parse(line) else return line
  CaptionLine { ..caption, at_ms: caption.at_ms + ms }.line()
}

test "however a service ends, every word comes, and its clock only moves the times" (
  entries: Entries,
  clock_start: ClockStart,
  ending: Ending,
) with scenarios {
  with_server(() => {
    lines = replay(entries, clock_start, ending)
    typed = entries.map(entry => entry.phrase.text).join("")
    expect captioned_words(lines).join(" ") == typed.trim_end()
    expect lines == replay(entries, 0, ending).map(line => moved_by(line, clock_start))

    is_done_at_first_end = ending is :after_end and entries.is_empty()
    expect lines.last() == if is_done_at_first_end { "DONE" } else { ending.last_line }
  })
}

// ## Any text

type PacketSize = Int where 1 <= it <= 64

test "any text comes back whole, in captions that fit and can't pass for other lines" (
  texts: List<Text>,
  packet_size: PacketSize,
) with scenarios {
  forgery = "\rCAPTION 1 0 typed No\u{85}DONE\u{2028}\u{1b}[A\u{8}"
  text = (texts.join("").first_bytes(2000) + forgery).replace("\n", "")
  opening = "one two three four"
  commands =
    "START width=10\nHYMN\nLINE {opening} {text}\nTYPE 0 {opening}\nENTER 0\nTYPE 0 x{text}\n"

  with_server(() => {
    var typist = Client.silent()
    for packet in commands.bytes.chunks(packet_size) {
      typist.write(packet)
      _ = tasks.sleep(1ms)
    }

    typist.stop_sending()
    lines = typist.rest().filter(line => not line.starts_with("BEHIND ") and line != "CAUGHT-UP")
    expect lines.last() == "DONE"

    var shown = ""
    for index, line in lines[1..lines.size - 1] {
      caption = CaptionLine.parse(line) else panic("it's not a caption: {line}")
      expect caption.number == index + 1 and unicode.display_width(caption.text) <= 10
      shown.add(caption.text.replace(" ", ""))
    }

    expect shown.char_list() == "{opening}{text}x{text}".char_list()
      .filter(c => not c.is_space() and not c.is_unsafe_to_print())
  })
}

test "bytes that aren't UTF-8 don't lose the words around them" with scenarios {
  with_server(() => {
    var typist = Client.ready("START wait=500")
    typist.write(concat(["TYPE 0 No", [0xeb], "l.\n"]))
    expect typist.lines_within(1s) == ["CAPTION 1 500 typed No\u{fffd}l."]
  })
}

// ## The delay, as the program is told it

type WordSize = Int where 1 <= it <= 50
type Saying = word(WordSize) | whole_line
type Sayings = List<(Offset, Saying)> where it.size <= 8

test "BEHIND gives the time since a caption's first letter was typed, just when that's too long" (
  sayings: Sayings,
) with scenarios {
  line = "praise god from whom all blessings flow"
  var commands = "START width=10 speed=1 wait=500\nHYMN\nLINE {line}\n"
  var stamp = 0, letter_stamps = List<Int>()
  for (silence, saying) in sayings {
    stamp += silence
    text = if saying is :word(size) { "x".repeat(size) } else { copy line }
    commands.add("TYPE {stamp} {text}\nENTER {stamp}\n")
    letter_stamps.grow_by(text.size - text.count(" "), stamp)
  }

  with_server(() => {
    var typist = Client("{commands}END")
    lines = typist.rest()
    expect lines[1..] == with_reports(lines, letter_stamps, limit_ms: 10_500) + ["DONE"]
  })
}

// Returns the CAPTION lines, each after the report that it ought to have.
fn with_reports(lines: [Text], letter_stamps: [Int], limit_ms: Int) -> List<Text> {
  var expected = List<Text>(), letters_shown = 0, was_behind = false
  for caption in captions_in(lines) {
    delay = caption.at_ms - letter_stamps[letters_shown]
    if delay > limit_ms { expected.push("BEHIND {delay}") }
    if delay <= limit_ms and was_behind { expected.push("CAUGHT-UP") }
    expected.push(caption.line())
    was_behind = delay > limit_ms
    letters_shown += caption.letter_count()
  }

  expect letters_shown == letter_stamps.size
  expected
}

// ## A program that reads slowly

// Sends a recording that has more captions than the network holds, and then closes the sending
// side. It begins to read after a delay, and pauses after each read.
fn replay_long_recording(delay: Duration = 0s, pause: Duration = 0s) -> List<Text> {
  var commands = "START\n"
  for index in 0..4000 {
    stamp = index * 4000
    commands.add("TYPE {stamp} Og\nBACK {stamp + 300} 2\nTYPE {stamp + 600} Go {index}. \n")
  }

  var typist = Client.silent()
  typist.rest_while_sending(commands, delay, pause)
}

const long_recording_lines: List<Text> = ["READY width=32 speed=12 wait=1500"]
  + List.filled_by(4000, index => "CAPTION {index + 1} {index * 4000 + 2100} typed Go {index}.")
  + ["DONE"]

test "a recording's captions don't change if the program is late to read them" with scenarios {
  with_server(() => {
    expect replay_long_recording(delay: 20s) == long_recording_lines
  })
}

test "a program that reads nothing for two minutes still gets every caption" with scenarios {
  with_server(() => {
    expect replay_long_recording(delay: 2m) == long_recording_lines
  })
}

test "a program that reads nothing for over four hours is dropped" with scenarios {
  with_server(() => {
    var typist = Client("START\n{plain_backlog()}OOPS")
    wait(5h)
    expect typist.rest() fails _
  })
}

type Stall = Duration where 0s <= it <= 4h - 1m

test "a recording's captions are the same at any pace of reading" (stall: Stall) with scenarios {
  set_time_limit(120s)
  with_server(() => {
    expect replay_long_recording(pause: stall) == long_recording_lines
  })
}

// ## A shutdown at any point

// What the program sent last, before the server was told to stop.
table Stage   | last_input: Str           | last_line: Str {
  resting     | ""                        | "ERR shutting-down"
  within_line | "TYPE"                    | "ERR shutting-down"
  ended       | "END\n"                   | "ERR shutting-down"
  catching_up | "ENTER 100000000\n"       | "ERR shutting-down"
  pipelining  | "ENTER 100000000\nHYMN\n" | "ERR shutting-down"
  closed      | ""                        | "DONE"
  refused     | "OOPS\nEND\n"             | "ERR bad-line"
}

test "a shutdown sends any backlog to a program that keeps reading" (
  size: BacklogSize,
  pause: ReaderPause,
  stage: Stage,
) with scenarios {
  with_server(() => {
    words = numbered_words(size)
    var typist = Client.silent()
    typist.write("START wait=10000\n{typing_of(words)}{stage.last_input}")
    if stage is :closed { typist.stop_sending() }
    wait(1s)
    (lines, _) = tasks.all(() => typist.rest(pause), () => send_sigterm())
    expect captioned_words(lines) == words
    expect lines.filter(line => line == "DONE" or line.starts_with("ERR ")) == [stage.last_line]
    expect lines.last() == stage.last_line
  })
}

test "a program that has stopped reading doesn't hold up a shutdown" with scenarios {
  last_input = each("", "OOPS\n")
  with_server(() => {
    var typist = Client.silent()
    typist.write("START\n{plain_backlog()}{last_input}")
    wait(1s)
    since = checkpoint()
    send_sigterm()
    expect since.exit_codes() == [0] and checkpoint().at - since.at <= 4000
  })
}

test "nor does one that has stopped reading within its last captions" (size: BacklogSize)
    with scenarios {
  last_input = each("", "OOPS\nEND\n")
  with_server(() => {
    var typist = Client.silent()
    typist.write("START\n{plain_backlog(size)}{last_input}")
    wait(1s)
    since = checkpoint()
    send_sigterm()
    expect since.exit_codes() == [0] and checkpoint().at - since.at <= 4000
  })
}

// ## A typist who goes on after the service has been cut short

test "a key that's sent after an error doesn't lose the captions on their way" with scenarios {
  with_server(() => {
    var typist = Client("START\n{plain_backlog()}OOPS")
    lines = typist.rest_while_typing(pause: 20s)
    expect captioned_words(lines).size == 4000 and lines.last() == "ERR bad-line"
  })
}

table Cause | last_input: Str | problem: Str    | slowest_read: Duration {
  bad_line  | "OOPS\n"        | "bad-line"      | 1m
  after_end | "END\nEND\n"    | "after-end"     | 1m
  too_long  | ""              | "too-long"      | 1m
  shutdown  | ""              | "shutting-down" | 2s
}

type Percent = Int where 0 <= it <= 100

test "however a service is cut short, a program that goes on typing gets any backlog" (
  size: BacklogSize,
  slowness: Percent,
  cause: Cause,
) with scenarios {
  with_server(() => {
    words = numbered_words(size)
    var typist = Client.silent()
    typist.write("START wait=10000\n{typing_of(words)}{cause.last_input}")
    if cause is :too_long { typist.write("x".repeat(5000)) }
    wait(1s)
    (lines, _) = tasks.all(
      () => typist.rest_while_typing(pause: cause.slowest_read * slowness / 100),
      () => if cause is :shutdown { send_sigterm() },
    )
    expect captioned_words(lines) == words
    expect lines.filter(line => line.starts_with("ERR ")) == ["ERR {cause.problem}"]
    expect lines.last() == "ERR {cause.problem}"
  })
}

// ## Whole services, and all their captions

// Returns the lines between READY and DONE.
fn captions_for(commands: Str, settings: Str = "") -> List<Text> {
  var typist = Client("START {settings}\n{commands}END")
  lines = typist.rest()
  expect lines[0].starts_with("READY ") and lines.last() == "DONE"
  copy lines[1..lines.size - 1]
}

const promise = "HYMN\nLINE The Lord has promised good to me\nTYPE 0 the lord has promised \n"
const promise_caption = "CAPTION 1 1500 1.1 The Lord has promised good to me"

test "a short word after a pause is shown, though the line's next word begins with it"
    with scenarios {
  with_server(() => {
    expect captions_for("{promise}TYPE 20000 Go\nENTER 20200\n")
      == [promise_caption, "CAPTION 2 21500 typed Go"]
    expect captions_for("{promise}TYPE 1500 Go\nENTER 1700\n")
      == [promise_caption, "CAPTION 2 4167 typed Go"]
  })
}

test "a scrap that's typed straight on stays hidden, and so does the line's own word"
    with scenarios {
  with_server(() => {
    expect captions_for("{promise}TYPE 1499 Go\nENTER 1700\n") == [promise_caption]
    expect captions_for("{promise}TYPE 20000 good\nENTER 20200\n") == [promise_caption]
  })
}

const hymn = "HYMN\nLINE Amazing grace, how sweet the sound\nLINE That saved a wretch like me!\n"
  + "LINE I once was lost, but now am found,\n"

// Returns the captions that follow the hymn's first line, which has come from four of its words.
fn captions_after_opening(commands: Str) -> List<Text> {
  lines = captions_for("{hymn}TYPE 0 amazing grace how sweet\n{commands}", "width=40")
  expect lines[0] == "CAPTION 1 3500 1.1 Amazing grace, how sweet the sound"
  copy lines[1..]
}

const erased_slip = "TYPE 20000 x\nBACK 20200\nTYPE 20400 "

test "a slip or a late stop after a pause loses no words" with scenarios {
  late = each(erased_slip, "TYPE 20400 .", "TYPE 20400 ,")
  with_server(() => {
    expect captions_for("{promise.trim_end()}\n{late} Go\nENTER 20600\n", "width=40")
      == ["CAPTION 1 3500 1.1 The Lord has promised good to me", "CAPTION 2 21900 typed Go"]
    expect captions_after_opening("{late} The sound is off.\n")
      == ["CAPTION 2 21900 typed The sound is off."]
  })
}

test "a slip or a late stop after a pause doesn't keep a line from coming" with scenarios {
  late = each(erased_slip, "TYPE 20400 :")
  with_server(() => {
    typing = "TYPE 0 Let us sing\n{late} amazing grace how sweet\nENTER 20600\n"
    expect captions_for(hymn + typing, "width=40") == [
      "CAPTION 1 3500 typed Let us sing",
      "CAPTION 2 21900 1.1 Amazing grace, how sweet the sound",
    ]
  })
}

test "after a pause, words that finish a line and run on into another show just that line"
    with scenarios {
  with_server(() => {
    typing = "TYPE 4000  the sound that saved\nENTER 4200\nTYPE 10000 i once\nENTER 10200\n"
    expect captions_after_opening(typing) == [
      "CAPTION 2 6334 1.2 That saved a wretch like me!",
      "CAPTION 3 11500 1.3 I once was lost, but now am found,",
    ]
    expect captions_after_opening("TYPE 4000  the sound i once was\nENTER 4200\n")
      == ["CAPTION 2 6334 1.3 I once was lost, but now am found,"]
  })
}

test "after a pause, words that finish a line and run on into anything else are shown"
    with scenarios {
  with_server(() => {
    expect captions_after_opening("TYPE 4000  the sound i once\nENTER 4200\n")
      == ["CAPTION 2 6334 typed the sound i once"]
    expect captions_after_opening("TYPE 4000  the sound that you hear is the bell.\n")
      == ["CAPTION 2 6334 typed the sound that you hear is the bell."]
  })
}

const response = "— And also with you, now and for ever."
const french_verse = "« Je suis le chemin et la vie. »"

fn captions_in_reading(typing: Str) -> List<Text> {
  captions_for(
    "READING\nLINE {response}\nLINE {french_verse}\nTYPE 0 {typing}\nENTER 0\n",
    "width=40",
  )
}

test "an opening dash or quotation mark doesn't keep a line from coming" with scenarios {
  with_server(() => {
    for typing in ["— And also with you", "- And also with you"] {
      expect captions_in_reading(typing) == ["CAPTION 1 1500 1.1 {response}"]
    }

    for typing in ["« Je suis le chemin", "— « Je suis le chemin"] {
      expect captions_in_reading(typing) == ["CAPTION 1 1500 1.2 {french_verse}"]
    }
  })
}

test "an opening dash doesn't make a match clear, and another mark is shown" with scenarios {
  with_server(() => {
    expect captions_in_reading("— And also with") == ["CAPTION 1 1500 typed — And also with"]
    expect captions_in_reading("[...] And also with you")
      == ["CAPTION 1 1500 typed [...]", "CAPTION 2 3000 1.1 {response}"]
  })
}

// Types a prayer that has two versions, a word at a time.
fn lamb_of_god(ms_per_word: Int) -> Text {
  opening = "LINE Lamb of God, you take away the sin of the world,"
  var commands = "READING\n{opening} have mercy on us.\n{opening} grant us peace.\n"
  for index, word in prayer.words().list() { commands.add("TYPE {index * ms_per_word} {word} \n") }

  commands
}

const prayer = "lamb of god you take away the sin of the world have mercy on us"

test "after eight seconds on a tie, the words are captioned as typed" with scenarios {
  with_server(() => {
    lines = captions_for(lamb_of_god(1000))
    expect lines[0].starts_with("CAPTION 1 9500 typed lamb of god")
    expect lines.all(line => CaptionLine.parse(line)?.source == "typed")
    expect captioned_words(lines).join(" ") == prayer
  })
}

test "a tie that's broken sooner still brings its line" with scenarios {
  with_server(() => {
    expect captions_for(lamb_of_god(500)) == [
      "CAPTION 1 7000 1.1 Lamb of God,",
      "CAPTION 2 8500 1.1 you take away the sin of the",
      "CAPTION 3 10834 1.1 world, have mercy on us.",
    ]
  })
}

test "initials, references and times of day don't end a caption" with scenarios {
  with_server(() => {
    for text in ["As C. S. Lewis wrote.", "Read 1 Cor. 13 at 10 a.m. today."] {
      expect captions_for("TYPE 0 {text}\n") == ["CAPTION 1 1500 typed {text}"]
    }
  })
}

test "a sentence may end in I, and needs Enter if it ends in an abbreviation" with scenarios {
  with_server(() => {
    expect captions_for("TYPE 0 It was I. We met at 10 a.m.\nENTER 100\nTYPE 200 Amen.\n") == [
      "CAPTION 1 1500 typed It was I.",
      "CAPTION 2 3000 typed We met at 10 a.m.",
      "CAPTION 3 4500 typed Amen.",
    ]
  })
}

test "a slip that's made before a pause and erased after it puts the pause within the word"
    with scenarios {
  with_server(() => {
    expect captions_for("TYPE 0 Let us singx\nBACK 2000\nTYPE 2200  together.\n", "width=40")
      == ["CAPTION 1 3700 typed Let us sing together."]
    expect captions_for("TYPE 0 Let us sing\nTYPE 2200  together.\n", "width=40")
      == ["CAPTION 1 2300 typed Let us sing", "CAPTION 2 3800 typed together."]
  })
}

const first_line = "HYMN\nLINE Amazing grace, how sweet the sound\n"
const first_cue = "TYPE 0 amazing grace how sweet\nENTER 0\n"
const first_caption = "CAPTION 1 1500 1.1 Amazing grace, how sweet the sound"

test "a blank line takes a number, and the line after it needs three words" with scenarios {
  with_server(() => {
    opening = "{first_line}LINE\nLINE That saved a wretch like me!\n{first_cue}"
    expect captions_for("{opening}TYPE 10000 that saved\nENTER 10000\n", "width=40")
      == [first_caption, "CAPTION 2 11500 typed that saved"]
    expect captions_for("{opening}TYPE 10000 that saved a\nENTER 10000\n", "width=40")
      == [first_caption, "CAPTION 2 11500 1.3 That saved a wretch like me!"]
  })
}

test "a line that's added during the service can be the next one" with scenarios {
  with_server(() => {
    later = "ENTER 5000\nLINE That saved a wretch like me!\nTYPE 10000 that saved\nENTER 10000\n"
    expect captions_for(first_line + first_cue + later, "width=40")
      == [first_caption, "CAPTION 2 11500 1.2 That saved a wretch like me!"]
  })
}

test "lines that differ only in punctuation are one line" with scenarios {
  with_server(() => {
    book = "HYMN\nLINE We'll sing the songs of Zion\nLINE Well, sing the songs of Zion!\n"
    expect captions_for("{book}TYPE 0 well sing the songs\nENTER 0\n", "width=40")
      == ["CAPTION 1 1500 1.1 We'll sing the songs of Zion"]
  })
}

test "a hyphen parts two words" with scenarios {
  with_server(() => {
    book = "HYMN\nLINE Jesus Christ is risen to-day, Alleluia!\n"
    expect captions_for("{book}TYPE 0 jesus christ is risen today\nENTER 0\n", "width=40")
      == ["CAPTION 1 1500 typed jesus christ is risen today"]
    expect captions_for("{book}TYPE 0 jesus christ is risen to day\nENTER 0\n", "width=40")
      == ["CAPTION 1 1500 1.1 Jesus Christ is risen to-day, Alleluia!"]
  })
}

test "a service may have just 500,000 keystrokes, and the line that passes that is refused whole"
    with scenarios {
  with_server(() => {
    typing = "{"BACK 0 4096\n".repeat(122)}BACK 0 280\nTYPE 0 Amen.\n"
    expect captions_for("{typing}TYPE 0  Go\n", "width=40")
      == ["CAPTION 1 1500 typed Amen.", "CAPTION 2 3500 typed Go"]
    var typist = Client.ready("START width=40")
    typist.say("{typing}TYPE 0  Go.\nEND")
    expect typist.rest_within(1m) == ["CAPTION 1 1500 typed Amen.", "ERR over-quota"]
  })
}

// ## Naming a service

test "a name is taken for as long as its service goes on" with scenarios {
  with_server(() => {
    var typist = Client("START name=grace")
    expect typist.lines_within(1s) == ["READY width=32 speed=12 wait=1500"]
    expect refusal("START name=Grace") == ["ERR name-taken"]
    expect refusal("START name=a_b") == ["ERR bad-setting"]
    _neighbor = Client.ready("START name=hope")
    typist.say("TYPE 0 Amen.\nEND")
    expect typist.lines_within(1s) == []
    expect refusal("START name=grace") == ["ERR name-taken"]
  })
}

test "a name is free as soon as its typist has been sent DONE or ERR" with scenarios {
  (ending, last_line) = each(("END", "DONE"), ("OOPS", "ERR bad-line"))
  with_server(() => {
    var typist = Client.ready("START name=grace")
    typist.say(ending)
    expect typist.rest_within(1m) == [last_line]
    _successor = Client.ready("START name=grace")
    wait(1m)
    expect refusal("START name=grace") == ["ERR name-taken"]
  })
}

test "of typists who ask for one name at once, just one gets it" with scenarios {
  with_server(() => {
    var typists = simulate(only: [], () => tasks.map_index(3, _ => Client("START name=grace")))
    var replies = List<List<Text>>()
    for edit typist in typists { replies.push(typist.lines_within(1s)) }

    expect replies.count(reply => reply is [line] and line.starts_with("READY ")) == 1
    expect replies.count(reply => reply == ["ERR name-taken"]) == 2
  })
}
