// Checks the built server for what a simulation can't show: real sockets, the real clock, and
// services as large as the quotas allow.
import net
import tasks
import ./harness { Server, check, count_captions, count_word, read_all }
import ./loads { max_words }

fn main() {
  server = Server.start()

  check_pacing(server)
  check_closing(server)
  check_closing_with_large_stamps(server)
  check_largest_backlog(server)
  check_largest_book(server)
  check_many_services(server)
  check_costly_neighbor(server)

  server.stop(after: "whole services")

  check_largest_shutdown(Server.start())
  check_costly_shutdown(Server.start())
}

fn check_pacing(server: Server) {
  began = Clock.monotonic()
  client = server.connect()
  client.add("START wait=200\nTYPE 0 Go. Amen.\nEND\n".bytes)
  check(
    read_all(client)[1..] == ["CAPTION 1 200 typed Go.", "CAPTION 2 1700 typed Amen.", "DONE"],
    "live captions",
  )
  check(Clock.monotonic() - began >= 1700ms, "pacing")
}

fn check_closing(server: Server) {
  check(replay(server, "TYPE 0 Amen\n") == ["CAPTION 1 3500 typed Amen", "DONE"], "a close")
  check(
    replay(server, "TYPE 0 Amen\nTYPE 9") == ["CAPTION 1 3500 typed Amen", "ERR bad-line"],
    "a close within a line",
  )
}

fn check_closing_with_large_stamps(server: Server) {
  check(
    replay(server, "TYPE 1800000000000 Go in peace. Amen.\nEND\n") == [
      "CAPTION 1 1800000001500 typed Go in peace.",
      "CAPTION 2 1800000003000 typed Amen.",
      "DONE",
    ],
    "a close after END, in Unix time",
  )

  hymn = "HYMN\nLINE Amazing grace, how sweet the sound\n"
  check(
    replay(server, "{hymn}TYPE 1800000000000 amazing grace how sweet\nENTER 1800000000000\n") == [
      "CAPTION 1 1800000001500 1.1 Amazing grace,",
      "CAPTION 2 1800000003000 1.1 how sweet the sound",
      "DONE",
    ],
    "a close before a prepared line, in Unix time",
  )
  check(
    replay(server, "TYPE 10000000000000 Go in peace. Amen.\n", "speed=1") == [
      "CAPTION 1 10000000001500 typed Go in peace.",
      "BEHIND 13500",
      "CAPTION 2 10000000013500 typed Amen.",
      "DONE",
    ],
    "a close after the largest stamp",
  )
}

fn check_largest_backlog(server: Server) {
  for (more, ending) in [("", "DONE"), ("TYPE 0 a\n", "ERR over-quota")] {
    lines = replay(server, loads.most_words() + more)
    words = count_word(lines, "a")
    check(words == max_words and lines.last() == ending, "the largest backlog")
    check(lines[lines.size - 3].starts_with("BEHIND "), "the delay")
  }
}

fn check_largest_book(server: Server) {
  var book = "READING\n", typing = ""
  for number in 1..=5000 {
    book.add("LINE {verse(number)}\n")
    typing.add("TYPE {number * 20_000} and they were {number}\nENTER {number * 20_000}\n")
  }

  captions = replay(server, book + typing, "width=100")
  check(captions.size == 5001, "the largest book")
  for index, caption in captions[..5000] {
    check(caption.ends_with(" 1.{index + 1} {verse(index + 1)}"), "a line of the largest book")
  }

  check(replay(server, "{book}LINE\n") == ["ERR over-quota"], "too many lines")
  check(
    replay(server, "HYMN\n" + "LINE {"a".repeat(4001)}\n".repeat(125)) == ["ERR over-quota"],
    "too much text",
  )
}

// 5,000 of these just fill the quota of bytes.
fn verse(number: Int) -> Text { "And they were {number}, ".pad_end(100, 'x') }

fn check_many_services(server: Server) {
  replies = tasks.map_index(10, i => replay(server, "TYPE 0 Hymn {i}.\n"))
  for i, reply in replies {
    check(reply == ["CAPTION 1 1500 typed Hymn {i}.", "DONE"], "many services")
  }
}

const long_line = "a ".repeat(2000)
const costly_book = "HYMN\n" + "LINE {long_line}\n".repeat(120)

// Each look at this typing takes a while, and each slip keeps it waiting for a hundred of them.
fn costly_service() -> Text {
  costly_book
    + List
      .filled_by(15, round => {
        "TYPE {round * 1_000_000} {long_line[2..]}\nTYPE {round * 1_000_000 + 9900} slip. \n"
      })
      .join("")
}

// The limit goes by the costly service's own time, so it holds on a machine of any speed.
fn check_costly_neighbor(server: Server) {
  began = Clock.monotonic()
  (lines, longest_wait) =
    tasks.all(() => replay(server, costly_service(), "wait=10000"), () => longest_wait_at(server))
  check(lines.last() == "DONE", "a costly service")
  check(longest_wait < (Clock.monotonic() - began) / 3, "a service beside a costly one")
}

fn longest_wait_at(server: Server) -> Duration {
  var longest = 0s
  for _ in 0..10 {
    asked_at = Clock.monotonic()
    _ = tasks.sleep(20ms)
    _ = replay(server, "TYPE 0 Amen.\n")
    longest = max(longest, Clock.monotonic() - asked_at)
  }

  longest
}

// Each row of a long line takes a while, so the work outlasts the time for shutting down.
fn check_costly_shutdown(server: Server) {
  client = server.connect()
  client.add("START width=10\n{costly_book}{"TYPE 0 a a a a\nENTER 0\n".repeat(120)}".bytes)
  _ = tasks.sleep(1s)
  (lines, _) =
    tasks.all(() => read_all(client), () => server.stop(after: "a costly service", time_limit: 1m))
  words = count_word(lines, "a")
  check(words == 240_000 and lines.last() == "ERR shutting-down", "a costly service at a shutdown")
}

// These programs read so slowly that their captions outlast the listener's time for shutting down.
fn check_largest_shutdown(server: Server) {
  typing = loads.most_captions(stamp: 10_000_000_000_000)
  _ = tasks.all(
    () => tasks.map([false, true], has_closed => {
      client = server.connect()
      client.add("START\n{typing}".bytes)
      if has_closed { Net.shutdown(client) }
      lines = read_all(client, time_per_byte: 1us)
      ending = if has_closed { "DONE" } else { "ERR shutting-down" }
      captions = count_captions(lines)
      check(captions == max_words and lines.last() == ending, "the most captions at a shutdown")
    }),
    () => {
      _ = tasks.sleep(3s)
      server.stop(after: "the most captions", time_limit: 1m)
    },
  )
}

// Sends a whole service and closes the sending side. Returns the lines that come after READY.
fn replay(server: Server, commands: Str, terms: Str = "") -> List<Text> {
  client = server.connect()
  (_, lines) = tasks.all(
    () => {
      client.add("START {terms}\n{commands}".bytes)
      Net.shutdown(client)
    },
    () => read_all(client),
  )
  copy lines[1..]
}
