// Checks that a service on the built server isn't harmed by the time that others take, which a
// simulation can't show.
import exec
import net
import settings
import tasks
import ./harness { begin, check, read_all, start_server }

fn main() {
  program = Env.get("PROGRAM") else panic("PROGRAM isn't set")
  port = settings.port("PORT") else panic("PORT isn't set")

  check_sixteen_books(start_server(program, port), port, long_words_and_dashes)
}

// This note's wording is three times its size.
const notes = "{"\u{1d160}".repeat(49)} ".repeat(20)
const long_words = "LINE {notes}z\n".repeat(122) + "TYPE 0 {notes}\n"
const long_words_and_dashes = long_words + "TYPE 0 {"- ".repeat(1950)}\n".repeat(6)

const slip = "TYPE 0 Please satnd.\n"
const correction = "BACK 1000 5\nTYPE 1000 tand.\n"

fn check_sixteen_books(take server: exec.Child, port: net.Port, book_and_typing: Str) {
  typists = List.filled_by(5, _ => begin(port, "START"))
  strangers = List.filled_by(16, _ => begin(port, "START wait=10000"))
  for stranger in strangers { stranger.add("HYMN\n{book_and_typing}END\n".bytes) }

  tasks.each_index(typists.size, index => {
    _ = tasks.sleep(1s + 700ms * index)
    began = Clock.monotonic()
    typists[index].add(slip.bytes)
    _ = tasks.sleep(1s)
    typists[index].add("{correction}END\n".bytes)
    lines = read_all(typists[index])
    check(lines is [caption, "DONE"] and caption.ends_with(" typed Please stand."), "{lines}")
    check(Clock.monotonic() - began < 3.5s, "a caption's time, beside costly books")
  })

  for stranger in strangers { Net.close(stranger) }
  check(exec.stop(server, :term, 10s) is :exited(0), "stopping after costly books")
}
