// Checks the built server's homes for what a simulation can't show: real sockets, the time that
// work takes, and memory.
import exec
import net
import settings
import tasks
import ./harness { check, read_all, start_server }

fn main() {
  program = Env.get("PROGRAM") else panic("PROGRAM isn't set")
  port = settings.port("PORT") else panic("PORT isn't set")

  // This is only enough for six services, which mustn't limit their homes.
  server = start_server(program, port, [exec.EnvVar { name: "STET_MEMORY", value: "512M" }])

  check_departed_homes(port)
  check_busy_homes(port)

  check(exec.stop(server, :term, 10s) is :exited(0), "stopping")
}

// Only a caption can show that these homes have closed altogether.
fn check_departed_homes(port: net.Port) {
  typist = begin(port, "START name=departed wait=0")
  for _ in 0..100 { Net.close(begin(port, "WATCH departed")) }
  typist.add("TYPE 0 Amen.\n".bytes)
  _ = tasks.sleep(2s)
  _homes = List.filled_by(100, _ => begin(port, "WATCH departed"))
}

// Each sentence takes three lines, so its caption is late if the clock runs between two of them.
fn check_busy_homes(port: net.Port) {
  count = 20_000
  typist = begin(port, "START name=busy")
  homes = List.filled_by(100, _ => begin(port, "WATCH busy width=10"))
  recording =
    List.filled_by(count, i => ["Go", " on", ". "].map(keys => "TYPE {i * 5000} {keys}\n").join(""))
  expected = List.filled_by(count, i => "CAPTION {i + 1} {i * 5000 + 1500} typed Go on.") + ["DONE"]
  (lines, _, sizes) = tasks.all(
    () => read_all(typist),
    () => typist.add("{recording.join("")}END\n".bytes),
    () => tasks.map(homes, home => count_bytes(home)),
  )
  check(lines == expected, "a typist beside busy homes")
  check(sizes.all(size => size == expected.sum(line => line.size + 1)), "busy homes")
}

fn count_bytes(client: net.Conn) -> Int {
  var count = 0
  while client.next() is some(piece) { count += piece.size }
  count
}

// Connects, sends a first line and reads the READY that has to follow it.
fn begin(port: net.Port, first_line: Str) -> net.Conn {
  client = net.connect("127.0.0.1", port)
  client.add("{first_line}\n".bytes)
  check(client.next() is some(reply) and reply.starts_with("READY "), first_line)
  client
}
