// Checks ordinary services on the built server, with real sockets and the real clock.
import tasks
import ./harness { Server, check, read_all }

fn main() {
  server = Server.start()
  check_pacing(server)
  check_closing(server)
  check_closing_with_large_stamps(server)
  check_many_services(server)
  server.stop(after: "ordinary services")
}

fn check_pacing(server: Server) {
  began = Clock.monotonic()
  client = server.connect()
  client.add("START wait=200\nTYPE 0 Go. Amen.\nEND\n".bytes)
  check(
    read_all(client)[1..] == ["CAPTION 1 200 typed Go.", "CAPTION 2 1700 typed Amen.", "DONE"],
    "live captions",
  )
  check(Clock.monotonic() - began >= 1700ms, "pacing")
}

fn check_closing(server: Server) {
  check(server.replay("TYPE 0 Amen\n") == ["CAPTION 1 3500 typed Amen", "DONE"], "a close")
  check(
    server.replay("TYPE 0 Amen\nTYPE 9") == ["CAPTION 1 3500 typed Amen", "ERR bad-line"],
    "a close within a line",
  )
}

fn check_closing_with_large_stamps(server: Server) {
  check(
    server.replay("TYPE 1800000000000 Go in peace. Amen.\nEND\n") == [
      "CAPTION 1 1800000001500 typed Go in peace.",
      "CAPTION 2 1800000003000 typed Amen.",
      "DONE",
    ],
    "a close after END, in Unix time",
  )

  hymn = "HYMN\nLINE Amazing grace, how sweet the sound\n"
  check(
    server.replay("{hymn}TYPE 1800000000000 amazing grace how sweet\nENTER 1800000000000\n") == [
      "CAPTION 1 1800000001500 1.1 Amazing grace,",
      "CAPTION 2 1800000003000 1.1 how sweet the sound",
      "DONE",
    ],
    "a close before a prepared line, in Unix time",
  )
  check(
    server.replay("TYPE 10000000000000 Go in peace. Amen.\n", "speed=1") == [
      "CAPTION 1 10000000001500 typed Go in peace.",
      "BEHIND 13500",
      "CAPTION 2 10000000013500 typed Amen.",
      "DONE",
    ],
    "a close after the largest stamp",
  )
}

fn check_many_services(server: Server) {
  replies = tasks.map_index(10, i => server.replay("TYPE 0 Hymn {i}.\n"))
  for i, reply in replies {
    check(reply == ["CAPTION 1 1500 typed Hymn {i}.", "DONE"], "many services")
  }
}
