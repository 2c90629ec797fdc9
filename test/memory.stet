// Checks that what's kept for others on the built server costs a service none of its words.
import exec
import net
import settings
import tasks
import ./harness { begin, check, count_bytes, count_captions, read_all, start_server }

fn main() {
  program = Env.get("PROGRAM") else panic("PROGRAM isn't set")
  port = settings.port("PORT") else panic("PORT isn't set")

  check_ended_services(start_with_memory(program, port, "256M"), port)
}

fn start_with_memory(program: Str, port: net.Port, memory: Setting) -> exec.Child {
  start_server(program, port, [exec.EnvVar { name: "STET_MEMORY", value: memory }])
}

// Each time, two keys bring 4,000 bytes that take up no room on the screen.
fn bulky_captions(count: Int) -> Text {
  "HYMN\nLINE a {"\u{200d}".repeat(1333)}\n{"TYPE 0 a\nENTER 0\n".repeat(count)}"
}

fn check_ended_services(take server: exec.Child, port: net.Port) {
  (neighbor, neighbor_home) = (begin(port, "START name=small"), begin(port, "WATCH small"))
  var slow_homes = List<net.Conn>(), count = 12_000
  for round in 0..25 {
    stranger = begin(port, "START name=x")
    slow_homes.push(begin(port, "WATCH x speed=1"))
    stranger.add(bulky_captions(count).bytes)
    Net.shutdown(stranger)
    _ = count_bytes(stranger)
    count = count * 3 / 4
    neighbor.add("TYPE {round * 10_000} Hymn {round}. \n".bytes)
  }

  typist = begin(port, "START")
  typist.add("TYPE 0 {"word ".repeat(200)}\n".repeat(499).bytes)
  Net.shutdown(typist)
  lines = read_all(typist)
  check(lines.sum(line => line.count(" word")) == 99_800 and lines.last() == "DONE", "a typist")

  neighbor.add("END\n".bytes)
  at_home = read_all(neighbor_home)
  check(count_captions(at_home) == 25 and at_home.last() == "DONE", "a small service's home")

  slow_homes.clear()
  check(exec.stop(server, :term, 10s) is :exited(0), "stopping")
}
