// Checks the built server's homes for what a simulation can't show: real sockets, the time that
// work takes, and memory.
import net
import tasks
import ./harness { Server, check, count_bytes, count_captions, read_all }
import ./loads { max_words }

fn main() {
  // This is only enough for three services, which mustn't limit their homes.
  server = Server.start(memory: loads.memory_for_huge_service)

  check_departed_homes(server)
  check_busy_homes(server)
  check_largest_backlog(server)
  check_service_too_large_to_keep(server)

  server.stop(after: "serving homes")
}

// Only a caption can show that these homes have closed altogether.
fn check_departed_homes(server: Server) {
  typist = server.begin("START name=departed wait=0")
  for _ in 0..100 { Net.close(server.begin("WATCH departed")) }
  typist.add("TYPE 0 Amen.\n".bytes)
  _ = tasks.sleep(2s)
  _homes = List.filled_by(100, _ => server.begin("WATCH departed"))
}

// Each sentence takes three lines, so its caption is late if the clock runs between two of them.
fn check_busy_homes(server: Server) {
  count = 20_000
  typist = server.begin("START name=busy")
  homes = List.filled_by(100, _ => server.begin("WATCH busy width=10"))
  recording =
    List.filled_by(count, i => ["Go", " on", ". "].map(keys => "TYPE {i * 5000} {keys}\n").join(""))
  expected = List.filled_by(count, i => "CAPTION {i + 1} {i * 5000 + 1500} typed Go on.") + ["DONE"]
  (lines, _, sizes) = tasks.all(
    () => read_all(typist),
    () => typist.add("{recording.join("")}END\n".bytes),
    () => tasks.map(homes, home => count_bytes(home)),
  )
  check(lines == expected, "a typist beside busy homes")
  check(sizes.all(size => size == expected.sum(line => line.size + 1)), "busy homes")
}

fn check_largest_backlog(server: Server) {
  typist = server.begin("START name=largest")
  home = server.begin("WATCH largest width=10 speed=1")
  Net.shutdown(home)
  typist.add("{loads.most_captions()}TYPE 1000000000 \n".bytes)
  var latest = ""
  while not latest.contains("CAPTION {max_words} ") {
    piece = typist.next() else panic("wrong: the largest backlog's typist")
    latest = latest.last_bytes(20) + piece.utf8_lossy()
  }

  latecomer = server.begin("WATCH largest after={max_words}")
  typist.add("END\n".bytes)
  check(read_all(latecomer) == ["DONE"], "coming back after the most captions")
  lines = read_all(home)
  check(count_captions(lines) == max_words and lines.last() == "DONE", "the largest backlog")
}

fn check_service_too_large_to_keep(server: Server) {
  (neighbor, neighbor_home) = (server.begin("START name=small"), server.begin("WATCH small"))
  typist = server.begin("START name=huge width=10")
  home = server.begin("WATCH huge")
  Net.shutdown(home)
  typist.add(loads.huge_service().bytes)
  Net.shutdown(typist)
  lines = read_all(typist)
  loads.check_huge_typist(lines, ending: "DONE")

  neighbor.add("TYPE 0 Amen.\nEND\n".bytes)
  check(read_all(neighbor_home) == ["CAPTION 1 1500 typed Amen.", "DONE"], "beside a huge service")
  loads.check_huge_home(read_all(home), lines, ending: "ERR cut-off")
}
