// Checks replacing a service on the built server, for what a simulation can't show: real sockets,
// the time that work takes, and memory.
import net
import tasks
import ./harness { Server, check, count_captions, read_all }
import ./loads

fn main() {
  server = Server.start(memory: loads.memory_for_huge_service)

  check_typist_who_keeps_sending(server)
  check_largest_backlog(server)
  check_service_too_large_to_keep(server)

  server.stop(after: "replacing services")
}

const start = "START name=grace pin=2468 width=10"

// Replaces the service with one that ends straight away.
fn replace_service(server: Server) {
  successor = server.begin(start)
  successor.add("TYPE 0 Welcome.\n".bytes)
  Net.shutdown(successor)
  check(read_all(successor) == ["CAPTION 1 1500 typed Welcome.", "DONE"], "the new service")
}

// No quota counts a line that has no keys.
fn check_typist_who_keeps_sending(server: Server) {
  typist = server.begin("{start}\nTYPE 0 Amen.")
  home = server.begin("WATCH grace")
  filler = "TYPE 0 \n".repeat(10_000)
  lines = tasks.cancel_when(
    () => {
      _ = tasks.sleep(200ms)
      replace_service(server)
      read_all(home)
    },
    () => {
      while Net.write(typist, filler) is :sent {}
    },
  )
  check(lines == ["CAPTION 1 1500 typed Amen.", "ERR replaced"], "a typist who keeps sending")
}

// Replaces a service whose typist has stopped reading. Returns what its home gets, and then what
// the typist gets when it reads again.
fn replace_stalled(server: Server, commands: Str) -> (List<Text>, List<Text>) {
  typist = server.begin(start)
  (home, witness) = (server.begin("WATCH grace"), server.begin("WATCH grace"))
  typist.add("{commands}TYPE 10000000000 \n".bytes)

  // The captions only get so far once the server has taken the last line.
  var seen = ""
  while not seen.contains("CAPTION 200 ") {
    seen.add((witness.next() else panic("wrong: a stalled service's home")).utf8_lossy())
  }

  Net.close(witness)
  _ = tasks.sleep(1s)
  replace_service(server)
  (read_all(home), read_all(typist))
}

fn check_largest_backlog(server: Server) {
  (at_home, lines) = replace_stalled(server, loads.most_captions())
  check(
    count_captions(lines) == loads.max_words and lines.last() == "ERR replaced",
    "the largest backlog",
  )
  check(at_home == lines, "the largest backlog's home")
}

// The feed stops while the typist is far behind it.
fn check_service_too_large_to_keep(server: Server) {
  (kept, lines) = replace_stalled(server, loads.huge_service())
  loads.check_huge_typist(lines, ending: "ERR replaced")
  loads.check_huge_home(kept, lines, ending: "ERR replaced")
}
