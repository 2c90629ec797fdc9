// Checks the built server with services that are as large as the quotas allow.
import tasks
import ./harness { Server, check, count_captions, count_word, read_all }
import ./loads { max_words }

fn main() {
  server = Server.start()
  check_largest_backlog(server)
  check_largest_book(server)
  server.stop(after: "the largest services")

  check_largest_shutdown(Server.start())
}

fn check_largest_backlog(server: Server) {
  for (more, ending) in [("", "DONE"), ("TYPE 0 a\n", "ERR over-quota")] {
    lines = server.replay(loads.most_words() + more)
    words = count_word(lines, "a")
    check(words == max_words and lines.last() == ending, "the largest backlog")
    check(lines[lines.size - 3].starts_with("BEHIND "), "the delay")
  }
}

fn check_largest_book(server: Server) {
  var book = "READING\n", typing = ""
  for number in 1..=5000 {
    book.add("LINE {verse(number)}\n")
    typing.add("TYPE {number * 20_000} and they were {number}\nENTER {number * 20_000}\n")
  }

  captions = server.replay(book + typing, "width=100")
  check(captions.size == 5001, "the largest book")
  for index, caption in captions[..5000] {
    check(caption.ends_with(" 1.{index + 1} {verse(index + 1)}"), "a line of the largest book")
  }

  check(server.replay("{book}LINE\n") == ["ERR over-quota"], "too many lines")
  check(
    server.replay("HYMN\n" + "LINE {"a".repeat(4001)}\n".repeat(125)) == ["ERR over-quota"],
    "too much text",
  )
}

// 5,000 of these just fill the quota of bytes.
fn verse(number: Int) -> Text { "And they were {number}, ".pad_end(100, 'x') }

// These programs read so slowly that their captions outlast the listener's time for shutting down.
fn check_largest_shutdown(server: Server) {
  typing = loads.most_captions(stamp: 10_000_000_000_000)
  _ = tasks.all(
    () => tasks.map([false, true], has_closed => {
      client = server.connect()
      client.add("START\n{typing}".bytes)
      if has_closed { Net.shutdown(client) }
      lines = read_all(client, time_per_byte: 1us)
      ending = if has_closed { "DONE" } else { "ERR shutting-down" }
      captions = count_captions(lines)
      check(captions == max_words and lines.last() == ending, "the most captions at a shutdown")
    }),
    () => {
      _ = tasks.sleep(3s)
      server.stop(after: "the most captions", time_limit: 1m)
    },
  )
}
