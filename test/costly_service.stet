// Checks that one service on the built server whose work is long gives way to others, and loses no
// words at a shutdown.
import tasks
import ./costly_books { repeated_line, repeated_slips }
import ./harness { Server, check, count_word, read_all }

fn main() {
  check_costly_neighbor(Server.start())
  check_costly_shutdown(Server.start())
}

// The limit goes by the costly service's own time, so it holds on a machine of any speed.
fn check_costly_neighbor(server: Server) {
  began = Clock.monotonic()
  (lines, longest_wait) =
    tasks.all(() => server.replay(repeated_slips(), "wait=10000"), () => longest_wait_at(server))
  check(lines.last() == "DONE", "a costly service")
  check(longest_wait < (Clock.monotonic() - began) / 3, "a service beside a costly one")
  server.stop(after: "a costly neighbor")
}

fn longest_wait_at(server: Server) -> Duration {
  var longest = 0s
  for _ in 0..10 {
    asked_at = Clock.monotonic()
    _ = tasks.sleep(20ms)
    _ = server.replay("TYPE 0 Amen.\n")
    longest = max(longest, Clock.monotonic() - asked_at)
  }

  longest
}

// Each row of a long line takes a while, so the work outlasts the time for shutting down.
fn check_costly_shutdown(server: Server) {
  client = server.connect()
  client.add("START width=10\n{repeated_line}{"TYPE 0 a a a a\nENTER 0\n".repeat(120)}".bytes)
  _ = tasks.sleep(1s)
  (lines, _) =
    tasks.all(() => read_all(client), () => server.stop(after: "a costly service", time_limit: 1m))
  words = count_word(lines, "a")
  check(words == 240_000 and lines.last() == "ERR shutting-down", "a costly service at a shutdown")
}
