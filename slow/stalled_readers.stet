// Linux gives up on what a closed connection has yet to deliver after about five minutes without
// progress. This checks that a reader who stalls for longer still gets its last captions.
//
//     stet build && PROGRAM=tmp/main PORT=7071 stet run slow/stalled_readers.stet
import net
import tasks
import ../test/harness { Server, check, count_captions, read_all }

fn main() {
  server = Server.start()

  typist = server.begin("START name=grace")
  home = server.begin("WATCH grace")
  Net.shutdown(home)
  typist.add("TYPE 0 {"Go. ".repeat(1000)}\n".repeat(8).bytes)
  Net.shutdown(typist)
  _ = tasks.sleep(8m)

  for (lines, last_line) in [(read_all(typist), "DONE"), (read_all(home), "ERR cut-off")] {
    check(count_captions(lines) == 8000 and lines.last() == last_line, "a reader that stalled")
  }

  server.stop(after: "readers that stalled")
}
