// What the scripts share.
import exec
import net
import tasks

pub fn start_server(
  program: Str,
  port: net.Port,
  take settings: List<exec.EnvVar> = [],
) -> exec.Child {
  command = exec.any_program(program, ["--listen", "127.0.0.1:{port}"])
  :started(server) = exec.start(command, exec.Start { output: :pipe, error: :inherit, settings })
    else panic("the server didn't start")
  if Exec.stream(server, :output)?.next() is none { panic("the server didn't start") }
  server
}

pub fn read_all(client: net.Conn, time_per_byte: Duration = 0s) -> List<Text> {
  var bytes = List<u8>()
  while client.next() is some(piece) {
    _ = tasks.sleep(time_per_byte * piece.size)
    bytes.append(piece)
  }

  bytes.utf8_lossy().lines().map(line => copy line)
}

pub fn count_bytes(client: net.Conn) -> Int {
  var count = 0
  while client.next() is some(piece) { count += piece.size }
  count
}

pub fn count_captions(lines: [Text]) -> Int { lines.count(line => line.starts_with("CAPTION ")) }

pub fn check(is_right: Bool, what: Str) {
  if not is_right { panic("wrong: {what}") }
}

// Connects, sends a first line and reads the READY that has to follow it.
pub fn begin(port: net.Port, first_line: Str) -> net.Conn {
  client = net.connect("127.0.0.1", port)
  client.add("{first_line}\n".bytes)
  check(client.next() is some(reply) and reply.starts_with("READY "), first_line)
  client
}
