// These tests run the real main on a simulated network and clock, with a typist who starts again.
import tasks
import server/scenarios { checkpoint, send_sigterm, wait }
import ./backlog { BacklogSize, ReaderPause, numbered_words, typing_of }
import ./client { Client, refusal }
import ./scene { with_server }
import ./transcript { captioned_words }

const start = "START name=grace pin=2468"
const ready = "READY width=32 speed=12 wait=1500"

// Starts a service named grace that has a pin, and one home.
fn with_service(scenario: fn(edit Client, edit Client)) {
  with_server(() => {
    var typist = Client(start)
    expect typist.next_line() == ready
    var home = Client("WATCH grace")
    expect home.next_line() == ready
    scenario(edit typist, edit home)
  })
}

test "the right pin replaces a service with one on its own terms and clock" with scenarios {
  with_service((typist, home) => {
    typist.say("TYPE 0 Please stand.")
    expect typist.next_line() == "CAPTION 1 1500 typed Please stand."
    expect home.next_line() == "CAPTION 1 1500 typed Please stand."
    wait(5s)

    began = Clock.monotonic()
    var successor = Client("START name=GRACE pin=2468 width=20")
    expect successor.next_line() == "READY width=20 speed=12 wait=1500"
    expect typist.rest() == ["ERR replaced"] and home.rest() == ["ERR replaced"]
    expect Clock.monotonic() - began < 200ms

    successor.say("TYPE 0 We sing the first hymn.")
    var returned = Client("WATCH grace after=0")
    expect returned.next_line() == "READY width=20 speed=12 wait=1500"
    successor.say("END")
    for lines in [successor.rest(), returned.rest()] {
      expect lines
        == ["CAPTION 1 1500 typed We sing the", "CAPTION 2 3000 typed first hymn.", "DONE"]
    }
  })
}

test "the new service has none of the old one's prepared lines" with scenarios {
  with_service((typist, home) => {
    typist.say("HYMN\nLINE That saved a wretch like me!")
    wait(1s)
    var successor = Client.ready(start)
    successor.say("TYPE 0 that saved a wretch.\nEND")
    expect successor.rest() == ["CAPTION 1 1500 typed that saved a wretch.", "DONE"]
    expect typist.rest() == ["ERR replaced"] and home.rest() == ["ERR replaced"]
  })
}

test "another pin, or none, replaces nothing, and nor does the same pin for another name"
    with scenarios {
  with_service((typist, home) => {
    for setting in ["", "pin=1357", "pin=02468"] {
      expect refusal("START name=grace {setting}") == ["ERR name-taken"]
    }

    _neighbor = Client.ready("START name=hope pin=2468")
    typist.say("TYPE 0 Amen.\nEND")
    for lines in [typist.rest(), home.rest()] {
      expect lines == ["CAPTION 1 1500 typed Amen.", "DONE"]
    }
  })
}

test "a START with a bad setting replaces nothing" with scenarios {
  with_service((typist, home) => {
    for line in [
      "START pin=2468",
      "START name=grace pin=246",
      "START name=grace pin=1234567890123",
      "START name=grace pin=24a8",
      "START name=grace pin=2468 width=9",
      "WATCH grace pin=2468",
    ] {
      expect refusal(line) == ["ERR bad-setting"]
    }

    expect typist.lines_within(5s) == [] and home.lines_within(5s) == []
    typist.say("END")
    expect typist.rest() == ["DONE"] and home.rest() == ["DONE"]
  })
}

test "a service that has no pin can't be replaced" with scenarios {
  with_service((_, _) => {
    _neighbor = Client.ready("START name=hope")
    expect refusal("START name=hope") == ["ERR name-taken"]
    expect refusal("START name=hope pin=2468") == ["ERR name-taken"]
  })
}

test "replaced typists who close don't free the name, and the last one's END does" with scenarios {
  with_service((first, home) => {
    var second = Client.ready(start), third = Client.ready(start)
    for lines in [first.rest(), second.rest(), home.rest()] { expect lines == ["ERR replaced"] }
    first.close()
    second.close()
    home.close()
    wait(10s)

    expect refusal("START name=grace") == ["ERR name-taken"]
    var returned = Client.ready("WATCH grace")
    third.say("END")
    expect third.rest() == ["DONE"] and returned.rest() == ["DONE"]
    _next = Client.ready("START name=grace pin=1357")
    expect refusal(start) == ["ERR name-taken"]
  })
}

test "of typists who give the pin at once, one is left, whatever the old one does meanwhile"
    with scenarios {
  with_service((typist, home) => {
    var rivals = simulate(only: [], () => tasks.map_index(4, i => {
      if i == 0 { return Client("START name=grace pin=1357") }
      rival = Client.ready(start)
      if i == 1 { typist.say("TYPE 90000 Stale.\nEND") }
      rival
    }))

    typist.reset()
    expect home.rest().last() == "ERR replaced"
    wait(10s)

    var returned = Client.ready("WATCH grace after=0")
    expect rivals[0].rest() == ["ERR name-taken"]
    var replaced_count = 0
    for edit rival in rivals[1..] {
      if rival.lines_within(1s) == ["ERR replaced"] {
        replaced_count += 1
      } else {
        rival.say("TYPE 0 Amen.\nEND")
      }
    }

    expect replaced_count == 2 and returned.rest() == ["CAPTION 1 1500 typed Amen.", "DONE"]
  })
}

// ## The old service's last words

test "the waiting words come at once before ERR replaced, even after END" with scenarios {
  (last_input, has_closed) = (each("", "TYPE 0 Cut o", "END\n"), each(false, true))
  with_service((typist, home) => {
    var slow_home = Client.ready("WATCH grace speed=1")
    if has_closed { slow_home.stop_sending() }
    typist.write("TYPE 0 Go in peace. Amen.\n{last_input}")
    _ = tasks.sleep(200ms)

    began = Clock.monotonic()
    _successor = Client.ready(start)
    first = "CAPTION 1 1500 typed Go in peace."
    for lines in [typist.rest(), home.rest()] {
      expect lines == [first, "CAPTION 2 3000 typed Amen.", "ERR replaced"]
    }

    expect slow_home.rest()
      == [first, "BEHIND 13500", "CAPTION 2 13500 typed Amen.", "ERR replaced"]
    expect Clock.monotonic() - began < 200ms
  })
}

test "a service that has given up its name isn't replaced, and its homes read on" with scenarios {
  with_service((typist, home) => {
    typist.say("TYPE 0 Go in peace. Amen.\nEND")
    typist.stop_sending()
    lines = typist.rest()
    _successor = Client.ready(start)
    expect home.lines_within(1s) == []
    expect home.rest() == lines and lines.last() == "DONE"
  })
}

// ## An old typist who isn't reading

test "a typist who isn't reading holds up no home, and gets every word if it reads again" (
  size: BacklogSize,
  is_due: Bool,
) with scenarios {
  with_service((typist, home) => {
    words = numbered_words(size)
    typist.say("{typing_of(words)}TYPE {if is_due { 100_000_000 } else { 0 }} Amen.")
    wait(1s)

    _successor = Client.ready(start)
    lines = home.lines_within(1s)
    expect captioned_words(lines) == words + ["amen."] and lines.last() == "ERR replaced"
    wait(1h)
    expect typist.rest() == lines
  })
}

test "the whole lines that had arrived are taken, up to one that's refused" with scenarios {
  last_input = each("", "END\n", "TYPE 0 No.", "OOPS\nTYPE 0 No.\n", "END\nTYPE 0 No.\n")
  with_service((typist, home) => {
    words = numbered_words()
    typist.say("{typing_of(words)}TYPE 100000000 Og")
    wait(1s)

    // The server is stuck on a write, so it hasn't read these.
    typist.say("BACK 100000000 2\n{"HYMN\n".repeat(2000)}TYPE 100000000 Go. Amen. \r")
    typist.write(last_input)
    wait(1s)

    _successor = Client.ready(start)
    lines = home.lines_within(1s)
    expect captioned_words(lines) == words + ["go.", "amen."] and lines.last() == "ERR replaced"
    typist.say("TYPE 100000000 Late.")
    expect typist.rest() == lines
  })
}

test "a service is replaced while its typist has yet to read its last captions" with scenarios {
  last_input = each("OOPS", "END", "ENTER 100000000\nEND")
  with_service((typist, home) => {
    words = numbered_words()
    typist.say("{typing_of(words)}{last_input}")
    typist.stop_sending()
    wait(1s)

    _successor = Client.ready(start)
    lines = home.lines_within(1s)
    expect captioned_words(lines) == words and lines.last() == "ERR replaced"
    expect typist.rest() == lines
    expect refusal("START name=grace") == ["ERR name-taken"]
  })
}

type Exit = ends | closes | resets | never_reads

test "however a replaced typist leaves in the end, the new service goes on" with scenarios {
  exit = each(Exit.all)
  with_service((typist, _) => {
    typist.say("{typing_of(numbered_words())}ENTER 100000000")
    wait(1s)
    var successor = Client.ready(start), home = Client.ready("WATCH grace")
    typist.say("TYPE 200000000 Stale.")
    match exit {
      :ends => typist.say("END")
      :closes => typist.stop_sending()
      :resets => typist.reset()
      :never_reads => {}
    }

    if exit is :ends | :closes { typist.ignore_rest() }
    for _ in 0..2 {
      wait(3h)
      successor.say("HYMN")
    }

    expect refusal("START name=grace") == ["ERR name-taken"]
    successor.say("TYPE 0 Amen.\nEND")
    for lines in [successor.rest(), home.rest()] {
      expect lines == ["CAPTION 1 1500 typed Amen.", "DONE"]
    }
  })
}

// ## A pin that's never used changes nothing

test "READY comes first, even if captions are due from lines that came with START" with scenarios {
  with_server(() => {
    var typist = Client("{start}\nTYPE 0 Amen.\nENTER 9000\nEND")
    expect typist.rest() == [ready, "CAPTION 1 1500 typed Amen.", "DONE"]
  })
}

test "a typist with a pin may read nothing for up to four hours" with scenarios {
  is_dropped = each(false, true)
  with_service((typist, home) => {
    words = numbered_words()
    typist.say("{typing_of(words)}TYPE 100000000 Amen.\nEND")
    wait(if is_dropped { 5h } else { 4h - 1m })
    if is_dropped {
      expect refusal("WATCH grace") == ["ERR no-service"]
    } else {
      expect captioned_words(typist.rest()) == words + ["amen."]
    }

    lines = home.rest()
    expect captioned_words(lines) == words + ["amen."] and lines.last() == "DONE"
  })
}

test "a shutdown sends any backlog to a typist with a pin" (
  size: BacklogSize,
  pause: ReaderPause,
  is_due: Bool,
) with scenarios {
  with_service((typist, home) => {
    words = numbered_words(size)
    typist.say("{typing_of(words)}ENTER {if is_due { 100_000_000 } else { 0 }}\nTYPE 0 Amen.")
    wait(1s)
    (lines, _, _) =
      tasks.all(() => typist.rest(pause), () => home.ignore_rest(), () => send_sigterm())
    expect captioned_words(lines) == words + ["amen."] and lines.last() == "ERR shutting-down"
  })
}

test "a typist with a pin gets every word if its END is taken during a shutdown" with scenarios {
  with_service((typist, home) => {
    words = numbered_words()
    typist.say("{typing_of(words)}ENTER 100000000\nEND")
    wait(1s)
    (lines, _, _) = tasks.all(() => typist.rest(1s), () => home.ignore_rest(), () => send_sigterm())
    expect captioned_words(lines) == words and lines.last() == "DONE"
  })
}

test "a typist who isn't reading doesn't hold up a shutdown, replaced or not" with scenarios {
  is_replaced = each(false, true)
  with_service((typist, home) => {
    words = numbered_words()
    typist.say("{typing_of(words)}ENTER 100000000")
    wait(1s)
    _other = Client.ready(if is_replaced { start } else { "START" })
    wait(1s)
    since = checkpoint()
    (lines, _) = tasks.all(() => home.rest(), () => send_sigterm())
    expect captioned_words(lines) == words
    expect since.exit_codes() == [0] and checkpoint().at - since.at <= 4000
  })
}
