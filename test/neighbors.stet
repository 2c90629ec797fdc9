// Checks that a service on the built server isn't harmed by the time that others take, which a
// simulation can't show.
import net
import tasks
import ./costly_books { costly_services, long_words_and_dashes }
import ./harness { Server, check, read_all }

fn main() {
  check_hold_up(Server.start())
  check_sixteen_books(Server.start(), long_words_and_dashes, is_named: false)

  // A named service is captioned to its end, even once its typist has gone.
  services = costly_services()
  tasks.each_index(services.size, max_tasks: 2, index => {
    check_sixteen_books(Server.start(port_offset: index), services[index], is_named: true)
  })
}

const slip = "TYPE 0 Please satnd.\n"
const correction = "BACK 1000 5\nTYPE 1000 tand.\n"

// Stopping the process stands for anything that could hold the server up. That begins at a
// different point of each typist's wait, and outlasts it. The corrections arrive meanwhile, and in
// time.
fn check_hold_up(server: Server) {
  typists = List.filled_by(
    24,
    index => server.begin(if index % 2 == 0 { "START" } else { "START name={index} pin=2468" }),
  )
  for typist in typists {
    typist.add(slip.bytes)
    _ = tasks.sleep(23ms)
  }

  check(Exec.signal(server.process, :stop, group: false) is :done, "holding the server up")
  for index, typist in typists {
    typist.add(correction.bytes)
    if index % 3 == 1 { typist.add("END\n".bytes) }
    if index % 3 == 2 { Net.shutdown(typist) }
  }

  _ = tasks.sleep(3s)
  check(Exec.signal(server.process, :cont, group: false) is :done, "letting the server go on")
  _ = tasks.sleep(2s)
  server.stop(after: "a hold-up")
  for typist in typists {
    lines = read_all(typist)
    check(lines is [caption, _] and caption.ends_with(" typed Please stand."), "held up: {lines}")
  }
}

fn check_sixteen_books(server: Server, book_and_typing: Str, is_named: Bool) {
  typists = List.filled_by(5, _ => server.begin("START"))
  strangers = List.filled_by(16, index => {
    server.begin(if is_named { "START wait=10000 name={index}" } else { "START wait=10000" })
  })

  for stranger in strangers { stranger.add("HYMN\n{book_and_typing}END\n".bytes) }

  tasks.each_index(typists.size, index => {
    _ = tasks.sleep(1s + 700ms * index)
    began = Clock.monotonic()
    typists[index].add(slip.bytes)
    _ = tasks.sleep(1s)
    typists[index].add("{correction}END\n".bytes)
    lines = read_all(typists[index])
    check(lines is [caption, "DONE"] and caption.ends_with(" typed Please stand."), "{lines}")
    check(Clock.monotonic() - began < 3.5s, "a caption's time, beside costly books")
  })

  for stranger in strangers { Net.close(stranger) }
  server.stop(after: "costly books")
}
