// Silences may be long, so these check who gets a place when the server is full.
import server/scenarios { wait }
import ./client { Client, refusal }
import ./directory { Directory, Services }
import ./transcript { captions_in }

fn serve_only_two() -> u8 { serve(max_connections: 2, max_services: 2) }

fn serve(max_connections: Int, max_services: Int, memory: Size = 1 << 30) -> u8 {
  with Services = Directory(budget.Budget { max_services, memory }) {
    _ = listener.serve(
      "127.0.0.1",
      scenarios.port,
      listener.Options { ..options, max_connections },
      _ => {},
      connection => handle_connection(edit connection),
      send_goodbye,
    )
  }

  0
}

test "connections that never start can't keep a service out" with scenarios {
  sent = each("", "STA")
  scenarios.run(serve_only_two, () => {
    _idlers = List.filled_by(2, _ => {
      var idler = Client.silent()
      idler.write(sent)
      expect idler.lines_within(10s) == []
      idler
    })

    _ = Client.ready("START")
  })
}

test "a silent service keeps its place, and a newcomer is told that the server is busy"
    with scenarios {
  (before, after) = each(("", "TYPE 0 Amen."), ("TYPE 0 Am", "en."))
  scenarios.run(serve_only_two, () => {
    var typists = List.filled_by(2, _ => Client.ready("START"))
    for typist in typists { typist.write(before) }

    wait(3h)
    expect refusal("START") == ["ERR busy"]
    for edit typist in typists {
      typist.say(after)
      expect typist.lines_within(10s) == ["CAPTION 1 1500 typed Amen."]
    }
  })
}

test "homes take no service's place, even once their own service has ended" with scenarios {
  scenarios.run(
    () => serve(max_connections: 10, max_services: 1),
    () => {
      var typist = Client.ready("START name=grace")
      _home = Client.ready("WATCH grace speed=1")
      expect refusal("START") == ["ERR busy"]
      typist.say("TYPE 0 {"Go in peace. ".repeat(9)}\nOOPS")
      expect typist.rest_within(10s).last() == "ERR bad-line"
      _ = Client.ready("START")
    },
  )
}

test "the right pin needs room for one more service, and the old one then gives up its place"
    with scenarios {
  scenarios.run(
    () => serve(max_connections: 10, max_services: 2),
    () => {
      start = "START name=grace pin=2468"
      _first = Client.ready(start)
      var second = Client.ready(start)
      wait(100ms)
      _neighbor = Client.ready("START")

      expect refusal(start) == ["ERR busy"]
      expect refusal("START name=grace pin=1357") == ["ERR name-taken"]
      second.say("TYPE 0 Amen.")
      expect second.lines_within(10s) == ["CAPTION 1 1500 typed Amen."]
    },
  )
}

// Runs a service to its end, and returns a home that has yet to read it.
fn home_after(name: Str, commands: Str) -> Client {
  typist = Client.ready("START name={name} width=40")
  home = Client.ready("WATCH {name} speed=1")
  typist.say("{commands}END")
  typist.stop_sending()
  typist.ignore_rest()
  home
}

test "when others have filled the memory, homes get what's promised, and then START is refused"
    with scenarios {
  set_time_limit(120s)
  promised = "TYPE 0 {"{"x".repeat(39)}. ".repeat(50)}\n".repeat(100)
  scenarios.run(
    () => serve(max_connections: 20, max_services: 3, memory: 83 << 20),
    () => {
      neighbor = Client.ready("START")
      var hoarder = home_after("large", "TYPE 0 {". ".repeat(2000)}\n".repeat(12))
      neighbor.stop_sending()
      neighbor.ignore_rest()

      var home = home_after("grace", promised)
      _typist = Client.ready("START")
      expect refusal("START") == ["ERR busy"]

      home.stop_sending()
      lines = home.rest()
      expect captions_in(lines).size == 5000 and lines.last() == "DONE"
      hoarder.stop_sending()
      expect hoarder.rest().last() == "ERR cut-off"
      _ = Client.ready("START")
    },
  )
}
