// Silences may be long, so these check who gets a place when the server is full.
import server/scenarios { wait, write_bytes }
import ./client { Client, refusal }
import ./transcript { captions_in }

fn serve_only_two() -> u8 { serve(max_connections: 2, max_services: 2) }

fn serve(max_connections: Int, max_services: Int, memory: Size = 1 << 30) -> u8 {
  with directory.Services = directory.Directory(max_services, memory) {
    _ = listener.serve(
      "127.0.0.1",
      scenarios.port,
      listener.Options { ..options, max_connections },
      _ => {},
      connection => handle_connection(edit connection),
      send_goodbye,
    )
  }

  0
}

fn exchange(connection: Str, text: Str) -> Text {
  write_bytes(connection, text, 10s).bytes().utf8_lossy()
}

test "connections that never start can't keep a service out" with scenarios {
  sent = each("", "STA")
  scenarios.run(serve_only_two, () => {
    for name in ["a", "b"] { expect exchange(name, sent) == "" }
    expect exchange("c", "START\n").starts_with("READY ")
  })
}

test "a silent service keeps its place, and a newcomer is told that the server is busy"
    with scenarios {
  (before, after) = each(("", "TYPE 0 Amen.\n"), ("TYPE 0 Am", "en.\n"))
  scenarios.run(serve_only_two, () => {
    for name in ["a", "b"] {
      expect exchange(name, "START\n{before}").starts_with("READY ")
    }

    wait(3h)
    expect exchange("c", "START\n") == "ERR busy\n"
    for name in ["a", "b"] {
      expect exchange(name, after) == "CAPTION 1 1500 typed Amen.\n"
    }
  })
}

test "homes take no service's place, even once their own service has ended" with scenarios {
  scenarios.run(
    () => serve(max_connections: 10, max_services: 1),
    () => {
      expect exchange("typist", "START name=grace\n").starts_with("READY ")
      expect exchange("home", "WATCH grace speed=1\n").starts_with("READY ")
      expect exchange("early", "START\n") == "ERR busy\n"
      expect exchange("typist", "TYPE 0 {"Go in peace. ".repeat(9)}\nOOPS\n")
        .ends_with("ERR bad-line\n")
      expect exchange("late", "START\n").starts_with("READY ")
    },
  )
}

test "the right pin needs room for one more service, and the old one then gives up its place"
    with scenarios {
  scenarios.run(
    () => serve(max_connections: 10, max_services: 2),
    () => {
      start = "START name=grace pin=2468\n"
      expect exchange("first", start).starts_with("READY ")
      expect exchange("second", start).starts_with("READY ")
      expect exchange("neighbor", "START\n").starts_with("READY ")

      expect exchange("third", start) == "ERR busy\n"
      expect exchange("guess", "START name=grace pin=1357\n") == "ERR name-taken\n"
      expect exchange("second", "TYPE 0 Amen.\n") == "CAPTION 1 1500 typed Amen.\n"
    },
  )
}

// Runs a service to its end, and returns a home that has yet to read it.
fn home_after(name: Str, commands: Str) -> Client {
  typist = Client.ready("START name={name} width=40")
  home = Client.ready("WATCH {name} speed=1")
  typist.say("{commands}END")
  typist.stop_sending()
  typist.ignore_rest()
  home
}

test "when others have filled the memory, homes get what's promised, and then START is refused"
    with scenarios {
  set_time_limit(120s)
  promised = "TYPE 0 {"{"x".repeat(39)}. ".repeat(50)}\n".repeat(100)
  scenarios.run(
    () => serve(max_connections: 20, max_services: 3, memory: 83 << 20),
    () => {
      neighbor = Client.ready("START")
      var hoarder = home_after("large", "TYPE 0 {". ".repeat(2000)}\n".repeat(12))
      neighbor.stop_sending()
      neighbor.ignore_rest()

      var home = home_after("grace", promised)
      _typist = Client.ready("START")
      expect refusal("START") == ["ERR busy"]

      home.stop_sending()
      lines = home.rest()
      expect captions_in(lines).size == 5000 and lines.last() == "DONE"
      hoarder.stop_sending()
      expect hoarder.rest().last() == "ERR cut-off"
      _ = Client.ready("START")
    },
  )
}
