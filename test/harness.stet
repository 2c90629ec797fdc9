// What the scripts share.
import exec
import net
import settings
import tasks

// The built program, running.
pub type Server { pub readonly process: exec.Child, port: net.Port }

// `memory` is its limit, as in "80M". Servers that run at once each need their own `port_offset`.
pub fn Server.start(memory: Setting? = none, port_offset: Int = 0) -> Server {
  program = Env.get("PROGRAM") else panic("PROGRAM isn't set")
  first_port = settings.port("PORT") else panic("PORT isn't set")
  port = net.Port.of(Int(first_port) + port_offset) else panic("there's no such port")
  var start = exec.Start { output: :pipe, error: :inherit }
  if memory is some(value) {
    start.settings.push(exec.EnvVar { name: "STET_MEMORY", value })
  }

  command = exec.any_program(program, ["--listen", "127.0.0.1:{port}"])
  :started(process) = exec.start(command, start) else panic("the server didn't start")
  if Exec.stream(process, :output)?.next() is none { panic("the server didn't start") }
  Server { process, port }
}

// Checks that it shuts down cleanly and in time.
pub fn Server.stop(self, after: Str, time_limit: Duration = 10s) {
  check(exec.stop(@process, :term, time_limit) is :exited(0), "stopping after {after}")
}

pub fn Server.connect(self) -> net.Conn { net.connect("127.0.0.1", @port) }

// Connects, sends a first line and reads the READY that has to follow it.
pub fn Server.begin(self, first_line: Str) -> net.Conn {
  client = @connect()
  client.add("{first_line}\n".bytes)
  check(client.next() is some(reply) and reply.starts_with("READY "), first_line)
  client
}

// Sends a whole service and closes the sending side. Returns the lines that come after READY.
pub fn Server.replay(self, commands: Str, terms: Str = "") -> List<Text> {
  client = @connect()
  (_, lines) = tasks.all(
    () => {
      client.add("START {terms}\n{commands}".bytes)
      Net.shutdown(client)
    },
    () => read_all(client),
  )
  copy lines[1..]
}

pub fn read_all(client: net.Conn, time_per_byte: Duration = 0s) -> List<Text> {
  var bytes = List<u8>()
  while client.next() is some(piece) {
    _ = tasks.sleep(time_per_byte * piece.size)
    bytes.append(piece)
  }

  bytes.utf8_lossy().lines().map(line => copy line)
}

pub fn count_bytes(client: net.Conn) -> Int {
  var count = 0
  while client.next() is some(piece) { count += piece.size }
  count
}

pub fn count_captions(lines: [Text]) -> Int { lines.count(line => line.starts_with("CAPTION ")) }

// How often a word comes in the captions.
pub fn count_word(lines: [Text], word: Str) -> Int {
  spaced = " {word}"
  lines.sum(line => if line.starts_with("CAPTION ") { line.count(spaced) } else { 0 })
}

pub fn check(is_right: Bool, what: Str) {
  if not is_right { panic("wrong: {what}") }
}
