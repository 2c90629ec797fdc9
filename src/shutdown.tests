// A shutdown sends a typist its last words, but doesn't wait for one who has stopped reading.
import server/scenarios { checkpoint, send_sigterm, wait }
import ./backlog { BacklogSize, ReaderPause, numbered_words, plain_backlog, typing_of }
import ./client { Client }
import ./scene { with_server }
import ./transcript { captioned_words }

test "a shutdown sends the backlog at once" with scenarios {
  with_server(() => {
    var typist = Client.ready("START speed=1")
    typist.say("TYPE 0 Go in peace. Amen.")
    expect typist.lines_within(1s) == []
    since = checkpoint()
    send_sigterm()
    expect since.exit_codes() == [0] and checkpoint().at - since.at < 1000
    expect typist.rest_within(1m) == [
      "CAPTION 1 1500 typed Go in peace.",
      "BEHIND 13500",
      "CAPTION 2 13500 typed Amen.",
      "ERR shutting-down",
    ]
  })
}

test "a shutdown sends all of a long backlog" with scenarios {
  with_server(() => {
    var typist = Client.ready("START")
    typist.say("TYPE 0 {"Amen. ".repeat(200)}")
    expect typist.lines_within(1s) == []
    send_sigterm()
    lines = typist.rest_within(1m)
    expect lines.sum(line => line.count("Amen.")) == 200
    expect lines.last_items(2) == ["CAPTION 200 300000 typed Amen.", "ERR shutting-down"]
  })
}

test "the last words come before a shutdown, on a clock that tells Unix time" with scenarios {
  with_server(() => {
    var typist = Client.ready("START wait=10000")
    typist.say("TYPE 1800000000000 Go in peace. Amen.")
    expect typist.lines_within(1s) == []
    send_sigterm()
    expect typist.rest_within(1m) == [
      "CAPTION 1 1800000010000 typed Go in peace.",
      "CAPTION 2 1800000011500 typed Amen.",
      "ERR shutting-down",
    ]
  })
}

test "a program that hasn't started doesn't hold up a shutdown" with scenarios {
  sent = each("", "STA")
  with_server(() => {
    var client = Client.silent()
    client.write(sent)
    expect client.lines_within(1s) == []
    wait(1h)
    since = checkpoint()
    send_sigterm()
    expect since.exit_codes() == [0] and checkpoint().at - since.at <= 4000
    expect client.rest_within(1m) == ["ERR shutting-down"]
  })
}

// ## A shutdown at any point

// What the program sent last, before the server was told to stop.
table Stage   | last_input: Str           | last_line: Str {
  resting     | ""                        | "ERR shutting-down"
  within_line | "TYPE"                    | "ERR shutting-down"
  ended       | "END\n"                   | "ERR shutting-down"
  catching_up | "ENTER 100000000\n"       | "ERR shutting-down"
  pipelining  | "ENTER 100000000\nHYMN\n" | "ERR shutting-down"
  closed      | ""                        | "DONE"
  refused     | "OOPS\nEND\n"             | "ERR bad-line"
}

test "a shutdown sends any backlog to a program that keeps reading" (
  size: BacklogSize,
  pause: ReaderPause,
  stage: Stage,
) with scenarios {
  with_server(() => {
    words = numbered_words(size)
    var typist = Client.silent()
    typist.write("START wait=10000\n{typing_of(words)}{stage.last_input}")
    if stage is :closed { typist.stop_sending() }
    wait(1s)
    (lines, _) = tasks.all(() => typist.rest(pause), () => send_sigterm())
    expect captioned_words(lines) == words
    expect lines.filter(line => line == "DONE" or line.starts_with("ERR ")) == [stage.last_line]
    expect lines.last() == stage.last_line
  })
}

test "a program that has stopped reading doesn't hold up a shutdown" with scenarios {
  last_input = each("", "OOPS\n")
  with_server(() => {
    var typist = Client.silent()
    typist.write("START\n{plain_backlog()}{last_input}")
    wait(1s)
    since = checkpoint()
    send_sigterm()
    expect since.exit_codes() == [0] and checkpoint().at - since.at <= 4000
  })
}

test "nor does one that has stopped reading within its last captions" (size: BacklogSize)
    with scenarios {
  last_input = each("", "OOPS\nEND\n")
  with_server(() => {
    var typist = Client.silent()
    typist.write("START\n{plain_backlog(size)}{last_input}")
    wait(1s)
    since = checkpoint()
    send_sigterm()
    expect since.exit_codes() == [0] and checkpoint().at - since.at <= 4000
  })
}
