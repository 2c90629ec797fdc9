// These tests run the real main on a simulated network and clock, with a typist and its homes.
import tasks
import unicode
import server/scenarios { checkpoint, send_sigterm, wait }
import ./backlog { BacklogSize, ReaderPause, numbered_words, plain_backlog, typing_of }
import ./client { Client, refusal }
import ./rows
import ./scene { with_server }
import ./terms { Speed, Width }
import ./transcript { captioned_words, captions_in }

const greeting = "TYPE 0 Please stand. We sing the first hymn."

const greeting_captions: List<Text> = [
  "CAPTION 1 1500 typed Please stand.",
  "CAPTION 2 3000 typed We sing the first hymn.",
]

// Starts a service named grace, on the usual terms.
fn with_typist(scenario: fn(edit Client)) {
  with_server(() => {
    var typist = Client("START name=grace")
    expect typist.next_line() == "READY width=32 speed=12 wait=1500"
    scenario(edit typist)
  })
}

test "each home gets the captions on its own terms, when the clock reaches them" with scenarios {
  with_typist(typist => {
    var first = Client("WATCH GRACE"), second = Client("WATCH grace width=14 speed=4")
    expect first.next_line() == "READY width=32 speed=12 wait=1500"
    expect second.next_line() == "READY width=14 speed=4 wait=1500"

    began = Clock.monotonic()
    typist.say("{greeting}\nEND")
    expect first.rest() == greeting_captions + ["DONE"]
    expect typist.rest() == greeting_captions + ["DONE"]
    expect 3s <= Clock.monotonic() - began < 3.2s
    expect second.rest() == [
      "CAPTION 1 1500 typed Please stand.",
      "CAPTION 2 4750 typed We sing the",
      "CAPTION 3 7500 typed first hymn.",
      "DONE",
    ]
    expect 7.5s <= Clock.monotonic() - began < 7.7s
  })
}

test "a home's terms default to the service's" with scenarios {
  with_server(() => {
    _typist = Client.ready("START name=hope width=20 speed=5 wait=700")
    var home = Client("WATCH hope speed=9")
    expect home.next_line() == "READY width=20 speed=9 wait=700"
  })
}

test "a prepared line is broken for a home, and keeps its source" with scenarios {
  with_typist(typist => {
    var home = Client.ready("WATCH grace width=16")
    typist.say("HYMN\nLINE That saved a wretch like me!\nTYPE 0 that saved a wretch \nEND")
    expect home.rest()
      == ["CAPTION 1 1500 1.1 That saved a", "CAPTION 2 3000 1.1 wretch like me!", "DONE"]
  })
}

test "a key that moves the clock forward brings a home's waiting captions" with scenarios {
  with_typist(typist => {
    var home = Client.ready("WATCH grace speed=1")
    typist.say(greeting)
    expect home.lines_within(5s) == [greeting_captions[0]]
    typist.say("ENTER 14000")
    expect home.lines_within(400ms) == []
    expect home.lines_within(200ms)
      == ["BEHIND 14500", "CAPTION 2 14500 typed We sing the first hymn."]
  })
}

test "a home reads on after its typist has gone, and never hears of the next service"
    with scenarios {
  with_typist(typist => {
    var home = Client.ready("WATCH grace")
    began = Clock.monotonic()
    typist.say("TYPE 0 Go in peace. Amen.")
    typist.stop_sending()
    expect typist.rest().last() == "DONE"
    expect refusal("WATCH grace") == ["ERR no-service"]

    successor = Client.ready("START name=grace")
    successor.say("TYPE 0 Welcome.")
    expect home.rest()
      == ["CAPTION 1 1500 typed Go in peace.", "CAPTION 2 3000 typed Amen.", "ERR cut-off"]
    expect 3s <= Clock.monotonic() - began < 3.2s
  })
}

test "a bad setting is refused, and then an unknown name" with scenarios {
  with_typist(_ => {
    expect refusal("START name=Grace") == ["ERR name-taken"]
    expect refusal("WATCH hope") == ["ERR no-service"]
    for line in ["START name=a_b", "WATCH", "WATCH grace wait=0", "WATCH hope width=9"] {
      expect refusal(line) == ["ERR bad-setting"]
    }
  })
}

test "a service has room for 100 homes at once" with scenarios {
  with_typist(_ => {
    homes = List.filled_by(100, _ => Client.ready("WATCH grace"))
    expect refusal("WATCH grace") == ["ERR busy"]
    _other_typist = Client.ready("START name=hope")
    _other_home = Client.ready("WATCH hope")

    homes[0].reset()
    wait(1s)
    _newcomer = Client.ready("WATCH grace")
    expect refusal("WATCH grace") == ["ERR busy"]
  })
}

test "a service that's full of homes is busy, whatever `after` says" with scenarios {
  with_typist(_ => {
    _homes = List.filled_by(99, _ => Client.ready("WATCH grace"))
    expect refusal("WATCH grace after=9") == ["ERR bad-setting"]
    _last = Client.ready("WATCH grace")
    expect refusal("WATCH grace after=9") == ["ERR busy"]
  })
}

// ## Joining late, and coming back

test "a late home begins with the next caption, or after the number that it gives" with scenarios {
  with_typist(typist => {
    typist.say(greeting)
    for caption in greeting_captions { expect typist.next_line() == caption }

    var first = Client.ready("WATCH grace width=14")
    var second = Client.ready("WATCH grace width=14 after=2")
    expect refusal("WATCH grace width=14 after=4") == ["ERR bad-setting"]
    lines = second.lines_within(100ms)
    at = captions_in(lines)[0].at_ms
    expect lines == ["CAPTION 3 {at} typed first hymn."] and 3000 <= at < 3200

    typist.say("TYPE 60000  Amen.\nEND")
    expect first.rest() == ["CAPTION 4 61500 typed Amen.", "DONE"]
    expect second.rest() == ["CAPTION 4 61500 typed Amen.", "DONE"]
  })
}

test "after=0 gives the whole service, from the clock when the home joined" with scenarios {
  with_typist(typist => {
    expect refusal("WATCH grace after=1") == ["ERR bad-setting"]
    typist.say(greeting)
    wait(20s)
    expect refusal("WATCH grace after=3") == ["ERR bad-setting"]
    var up_to_date = Client.ready("WATCH grace after=2"), home = Client.ready("WATCH grace after=0")
    typist.say("END")
    lines = home.rest()
    at = captions_in(lines)[0].at_ms
    expect 19_900 < at < 20_200
    expect lines == [
      "BEHIND {at}",
      "CAPTION 1 {at} typed Please stand.",
      "BEHIND {at + 1500}",
      "CAPTION 2 {at + 1500} typed We sing the first hymn.",
      "DONE",
    ]
    expect up_to_date.rest() == ["DONE"]
  })
}

test "a home is numbered rightly however many captions it has missed" with scenarios {
  count = each(31, 32, 33, 500)
  with_typist(typist => {
    typist.say("TYPE 0 {"Hosanna Amen. ".repeat(count / 2)}")
    typist.say("TYPE 0 {"Hosanna Amen. ".repeat(count - count / 2)}\nENTER 10000000")
    expect captions_in(typist.lines_within(1s)).size == count
    var home = Client.ready("WATCH grace width=10")
    typist.say("TYPE 20000000 Go.\nEND")
    expect home.rest() == ["CAPTION {count * 2 + 1} 20001500 typed Go.", "DONE"]
  })
}

// ## What a home sends

test "a home that closes its sending side gets each caption as soon as it's known" with scenarios {
  with_typist(typist => {
    var home = Client.ready("WATCH grace speed=1")
    home.stop_sending()
    typist.say(greeting)
    expect home.lines_within(1400ms) == []
    expect home.lines_within(2s) == [
      "CAPTION 1 1500 typed Please stand.",
      "BEHIND 14500",
      "CAPTION 2 14500 typed We sing the first hymn.",
    ]
    typist.say("TYPE 60000  Amen.\nEND")
    expect home.rest() == ["CAUGHT-UP", "CAPTION 3 61500 typed Amen.", "DONE"]
    expect typist.rest() == greeting_captions + ["CAPTION 3 61500 typed Amen.", "DONE"]
  })
}

test "a home can't type" with scenarios {
  with_typist(typist => {
    var home = Client.ready("WATCH grace"), neighbor = Client.ready("WATCH grace")
    home.say("TYPE 0 Hello.")
    expect home.rest() == ["ERR bad-line"]
    typist.say("END")
    expect typist.rest() == ["DONE"] and neighbor.rest() == ["DONE"]
  })
}

test "any further line ends a home, after its waiting captions" with scenarios {
  (sent, then_closes) =
    each(("END\n", false), ("\n", false), ("x".repeat(5000), false), ("EN", true))
  with_typist(typist => {
    var home = Client.ready("WATCH grace speed=1")
    typist.say(greeting)
    expect home.lines_within(5s) == [greeting_captions[0]]
    home.write(sent)
    if then_closes { home.stop_sending() }
    expect home.lines_within(1s)
      == ["BEHIND 14500", "CAPTION 2 14500 typed We sing the first hymn.", "ERR bad-line"]
  })
}

test "a line ends a home that sent it while it was too busy to read" with scenarios {
  with_typist(typist => {
    words = numbered_words()
    var home = Client.ready("WATCH grace")
    typist.say("{typing_of(words)}ENTER 100000000\nEND")
    typist.ignore_rest()
    home.say("OOPS")
    lines = home.rest()
    expect captioned_words(lines) == words and lines.last() == "ERR bad-line"
  })
}

test "silence never ends a home, even within a line" with scenarios {
  sent = each("", "TY")
  with_typist(typist => {
    var home = Client.ready("WATCH grace")
    home.write(sent)
    for _ in 0..3 {
      wait(3h)
      typist.say("HYMN")
    }

    typist.say("{greeting}\nEND")
    expect home.rest() == greeting_captions + ["DONE"]
  })
}

// The simulated network shows no reset after a close until a write fails. So test/homes.stet checks
// that one caption is enough.
test "homes that have closed altogether give up their places once captions come" with scenarios {
  with_typist(typist => {
    for _ in 0..100 { Client.ready("WATCH grace").close() }
    typist.say(greeting)
    wait(4s)
    _homes = List.filled_by(100, _ => Client.ready("WATCH grace"))
  })
}

// ## However the typist's connection ends

table Exit      | last_input: Str | last_line: Str {
  end           | "END\n"         | "DONE"
  closed        | ""              | "ERR cut-off"
  closed_at_end | "END\n"         | "DONE"
  reset         | ""              | "ERR cut-off"
  reset_at_end  | "END\n"         | "DONE"
  cut_off       | "TYPE"          | "ERR cut-off"
  bad_line      | "OOPS\n"        | "ERR cut-off"
  after_end     | "END\nEND\n"    | "DONE"
}

fn Client.leave(self, exit: Exit) {
  @write(exit.last_input)
  _ = tasks.sleep(10ms)
  if exit is :closed | :closed_at_end | :cut_off { @stop_sending() }
  if exit is :reset | :reset_at_end { @reset() }
}

test "however the typist leaves, the clock runs on and a home reads the rest at its own pace"
    with scenarios {
  (exit, delay) = (each(Exit.all), each(0s, 1s, 2900ms))
  with_typist(typist => {
    var home = Client.ready("WATCH grace speed=4")
    began = Clock.monotonic()
    typist.say(greeting)
    _ = tasks.sleep(delay)
    typist.leave(exit)
    expect home.rest()
      == [greeting_captions[0], "CAPTION 2 4750 typed We sing the first hymn.", exit.last_line]
    expect 4750ms <= Clock.monotonic() - began < 4900ms
    _successor = Client.ready("START name=grace")
  })
}

test "a typist's long silence isn't taken off the clock when it leaves" with scenarios {
  exit = each(Exit.all)
  with_typist(typist => {
    var home = Client.ready("WATCH grace speed=1")
    began = Clock.monotonic()
    typist.say(greeting)
    _ = tasks.sleep(10s)
    typist.leave(exit)
    expect home.rest().size == 4
    expect 14.5s <= Clock.monotonic() - began < 14.7s
  })
}

test "a typist who is silent for four hours cuts its homes off" with scenarios {
  with_typist(_ => {
    var home = Client.ready("WATCH grace")
    wait(4h + 1s)
    expect home.rest() == ["ERR cut-off"]
  })
}

test "a home gets the words that had arrived when a write to the typist failed" with scenarios {
  with_typist(typist => {
    words = numbered_words()
    var home = Client.ready("WATCH grace")
    home.stop_sending()

    // The server is stuck on the captions that come before "Go.", until it gives up on the typist.
    typist.say("{typing_of(words)}TYPE 100000000 Go. \nTYPE 100000000 Amen.\r")
    wait(1s)
    typist.say("TYPE 100000000  Bye.\nEND")
    wait(5h)
    lines = home.rest()
    expect captioned_words(lines) == words + ["go.", "amen.", "bye."] and lines.last() == "DONE"
  })
}

test "homes don't wait for a typist to read its last captions, but its name does" with scenarios {
  with_typist(typist => {
    words = numbered_words()
    var home = Client.ready("WATCH grace")
    home.stop_sending()
    typist.say("{typing_of(words)}OOPS")
    lines = home.lines_within(2s)
    expect captioned_words(lines) == words and lines.last() == "ERR cut-off"
    expect refusal("START name=grace") == ["ERR name-taken"]

    var latecomer = Client.ready("WATCH grace")
    expect captioned_words(latecomer.lines_within(2s)).size == 1

    expect typist.rest() == lines[..lines.size - 1] + ["ERR bad-line"]
    expect refusal("WATCH grace") == ["ERR no-service"]
  })
}

// ## A shutdown

test "a shutdown sends a home its remaining captions at once, with the last words" with scenarios {
  (has_closed, typist_ending) = (each(false, true), each("HYMN", "END", "OOPS"))
  with_typist(typist => {
    var home = Client.ready("WATCH grace speed=1")
    if has_closed { home.stop_sending() }
    typist.say("{greeting}\n{typist_ending}")
    wait(200ms)
    since = checkpoint()
    send_sigterm()
    expect since.exit_codes() == [0] and checkpoint().at - since.at < 1500

    // A home that has closed has already had all of a service that was cut short.
    is_over = has_closed and typist_ending == "OOPS"
    expect home.rest() == [
      "CAPTION 1 1500 typed Please stand.",
      "BEHIND 14500",
      "CAPTION 2 14500 typed We sing the first hymn.",
      if is_over { "ERR cut-off" } else { "ERR shutting-down" },
    ]
  })
}

// What a home did last, before the server was told to stop.
table Stage   | last_input: Str | last_line: Str {
  resting     | ""              | "ERR shutting-down"
  within_line | "TY"            | "ERR shutting-down"
  closed      | ""              | "ERR shutting-down"
  refused     | "OOPS\n"        | "ERR bad-line"
}

test "a shutdown sends any backlog to a home that keeps reading" (
  size: BacklogSize,
  pause: ReaderPause,
  stage: Stage,
  is_due: Bool,
) with scenarios {
  with_server(() => {
    words = numbered_words(size)
    var typist = Client.ready("START name=grace wait=10000"), home = Client.ready("WATCH grace")
    typist.say("{typing_of(words)}ENTER {if is_due { 100_000_000 } else { 0 }}")
    _ = typist.lines_within(1s)
    home.write(stage.last_input)
    if stage is :closed { home.stop_sending() }
    wait(1s)

    (lines, _, _) =
      tasks.all(() => home.rest(pause), () => typist.ignore_rest(), () => send_sigterm())
    expect captioned_words(lines) == if stage is :refused and not is_due { [] } else { words }
    expect lines.filter(line => line.starts_with("ERR ")).size == 1
    expect lines.last() == stage.last_line
  })
}

test "a home that has stopped reading doesn't hold up a shutdown" (size: BacklogSize, is_due: Bool)
    with scenarios {
  with_typist(typist => {
    _home = Client.ready("WATCH grace")
    typist.say("{plain_backlog(size)}ENTER {if is_due { 100_000_000 } else { 0 }}")
    _ = typist.lines_within(1s)
    since = checkpoint()
    _ = tasks.all(() => typist.rest(), () => send_sigterm())
    expect since.exit_codes() == [0] and checkpoint().at - since.at <= 4000
  })
}

test "a typist that has stopped reading keeps no words from a home at a shutdown" with scenarios {
  last_input = each("HYMN", "ENTER 100000000", "OOPS")
  with_typist(typist => {
    words = numbered_words()
    var home = Client.ready("WATCH grace speed=1")
    typist.say("{typing_of(words)}{last_input}")
    wait(1s)
    since = checkpoint()
    (lines, _) = tasks.all(() => home.rest(), () => send_sigterm())
    expect captioned_words(lines) == words and lines.last() == "ERR shutting-down"
    expect since.exit_codes() == [0] and checkpoint().at - since.at <= 5000
  })
}

// ## The rules that must hold

type Silence = Int where 0 <= it <= 20_000  // in milliseconds
type ClockStart = Int where 0 <= it <= 10_000_000_000_000 - 200_000
type WordSize = Int where 1 <= it <= 50
type Saying = words(WordSize, WordSize) | whole_line
type Sayings = List<(Silence, Saying)> where it.size <= 8

const prepared_line = "praise god from whom all blessings flow"

// Returns a service's commands, and the stamp of each letter that's typed.
fn recording_of(sayings: Sayings, clock_start: ClockStart) -> (Text, List<Int>) {
  var commands = "HYMN\nLINE {prepared_line}\n"
  var stamp: Int = clock_start
  var letter_stamps = List<Int>()
  for (silence, saying) in sayings {
    stamp += silence
    text = if saying is :words(a, b) {
      "{"x".repeat(a)} {"y".repeat(b)}"
    } else {
      copy prepared_line
    }

    commands.add("TYPE {stamp} {text}\nENTER {stamp}\n")
    letter_stamps.grow_by(text.size - text.count(" "), stamp)
  }

  (commands, letter_stamps)
}

// A slow model of a home that watches from the start, given the lines that the typist got.
fn lines_for_home(
  typist_lines: [Text],
  letter_stamps: [Int],
  width: Width,
  speed: Speed,
) -> List<Text> {
  var lines = List<Text>(), number = 0, read_at = 0, was_behind = false, letters_shown = 0
  for caption in captions_in(typist_lines) {
    service_delay = caption.at_ms - letter_stamps[letters_shown]
    letters_shown += caption.letter_count()

    var text = copy caption.text
    while text != "" {
      row = copy text[..rows.first_row_size(text, width)]
      text = copy text[row.size..].trim_start()
      at = max(caption.at_ms, read_at)
      read_at = at + max(1500, (unicode.display_width(row) * 1000).ceil_div(speed))
      delay = service_delay + at - caption.at_ms
      if delay > 11_500 {
        lines.push("BEHIND {delay}")
      } else if was_behind {
        lines.push("CAUGHT-UP")
      }

      was_behind = delay > 11_500
      number += 1
      lines.push("CAPTION {number} {at} {caption.source} {row}")
    }
  }

  expect letters_shown == letter_stamps.size
  lines
}

test "a home gets what the model says, on any terms, any clock and any ending" (
  sayings: Sayings,
  clock_start: ClockStart,
  width: Width,
  speed: Speed,
  exit: Exit,
  has_closed: Bool,
) with scenarios {
  (commands, letter_stamps) = recording_of(sayings, clock_start)
  with_typist(typist => {
    var alone = Client.ready("START")
    alone.say("{commands}END")
    service_lines = alone.rest()

    // The first width is always narrow enough to break most captions.
    widths: List<Width> = [10 + width % 10, width]
    var homes =
      widths.map(each_width => Client.ready("WATCH grace width={each_width} speed={speed}"))
    if has_closed { homes[0].stop_sending() }
    typist.write(commands)
    typist.leave(exit)
    for index, edit home in homes {
      expect home.rest()
        == lines_for_home(service_lines, letter_stamps, widths[index], speed) + [exit.last_line]
    }

    if exit is not :reset | :reset_at_end {
      lines = typist.rest()
      expect lines[..lines.size - 1] + ["DONE"] == service_lines
    }
  })
}

fn numbered_texts(lines: [Text]) -> List<Text> {
  captions_in(lines).map(caption => "{caption.number} {caption.source} {caption.text}")
}

type Visits = List<(Silence, Silence)> where it.size <= 5  // how long it stays, and stays away

// Returns all the lines that a home got over several connections. The last stays to the end.
fn watch_in_visits(settings: Str, visits: Visits) -> List<Text> {
  var lines = List<Text>()
  for (stay, absence) in visits {
    var home = Client.ready("WATCH grace {settings} after={captions_in(lines).size}")
    lines.append(home.lines_within(Duration.from_ms(stay)))
    home.reset()
    _ = tasks.sleep(Duration.from_ms(absence))
  }

  var home = Client.ready("WATCH grace {settings} after={captions_in(lines).size}")
  lines + home.rest()
}

test "homes that keep coming back get every word once and in order, and the typist is unaffected" (
  sayings: Sayings,
  visits: [Visits; 3],
  speed: Speed,
) with scenarios {
  (commands, letter_stamps) = recording_of(sayings, 0)
  with_typist(typist => {
    var alone = Client.ready("START")
    alone.say("{commands}END")
    service_lines = alone.rest()

    typist.write(commands)
    (_, seen) = tasks.all(
      () => {
        _ = tasks.sleep(5m)
        typist.say("END")
      },
      () => tasks.map(visits, own => watch_in_visits("width=12 speed={speed}", own)),
    )
    expect typist.rest() == service_lines
    for lines in seen {
      expect numbered_texts(lines)
        == numbered_texts(lines_for_home(service_lines, letter_stamps, 12, speed))
      expect lines.last() == "DONE"
    }
  })
}

test "homes that join, speak and drop at the same time don't disturb the others" with scenarios {
  with_typist(typist => {
    var steady = Client.ready("WATCH grace")
    simulate(only: [], () => tasks.each_index(4, i => {
      if i == 0 { return typist.say(greeting) }
      home = Client.ready("WATCH grace width=10 after=0")
      if i == 1 { home.say("END") } else if i == 2 { home.reset() } else { home.stop_sending() }
    }))

    typist.say("END")
    expect typist.rest() == greeting_captions + ["DONE"]
    expect steady.rest() == greeting_captions + ["DONE"]
  })
}

test "a home that reads nothing for a day holds up nobody, and still gets every word"
    with scenarios {
  with_typist(typist => {
    words = numbered_words()
    var stalled = Client.ready("WATCH grace"), neighbor = Client.ready("WATCH grace")
    typist.say("{typing_of(words)}ENTER 100000000\nEND")
    lines = typist.lines_within(1s)
    expect captioned_words(lines) == words and lines.last() == "DONE"
    expect neighbor.lines_within(1s) == lines
    wait(24h)
    expect stalled.rest() == lines
  })
}
