// A program at the other end of a connection to the server, on the simulated network.
import net
import tasks
import server/scenarios

pub type Client { socket: net.Conn, unread: List<u8> = [], is_closed: Bool = false }

// Connects, and sends nothing.
pub fn Client.silent() -> Client { Client { socket: net.connect("127.0.0.1", scenarios.port) } }

// Connects, and sends a first line.
pub fn Client.new(first_line: Str) -> Client {
  client = Client.silent()
  client.say(first_line)
  client
}

// Returns once the server has answered READY, which it has to do promptly.
pub fn Client.ready(first_line: Str) -> Client {
  began = Clock.monotonic()
  var client = Client(first_line)
  expect client.next_line() is some(line) and line.starts_with("READY ")
  expect Clock.monotonic() - began <= 1s
  client
}

// Returns all that the server says to a first line that it refuses.
pub fn refusal(first_line: Str) -> List<Text> {
  var client = Client(first_line)
  client.rest_within(1s)
}

// Sends a whole service, and returns the lines between READY and DONE.
pub fn captions_for(commands: Str, settings: Str = "") -> List<Text> {
  var typist = Client("START {settings}\n{commands}END")
  lines = typist.rest()
  expect lines[0].starts_with("READY ") and lines.last() == "DONE"
  copy lines[1..lines.size - 1]
}

// ## Sending

// This adds the last newline, and `write` doesn't.
pub fn Client.say(self, lines: Str) { @write("{lines}\n") }

pub fn Client.write(self, bytes: [u8]) { @socket.add(bytes) }

pub fn Client.stop_sending(self) { Net.shutdown(@socket) }

pub fn Client.close(self) { Net.close(@socket) }

pub fn Client.reset(self) {
  Net.reset_on_close(@socket)
  @close()
}

// ## Reading
// A test fails here on a reset, on bytes that aren't UTF-8, or on part of a line.

// Returns none once the server has closed the connection.
pub fn Client.next_line(edit self) -> Text? {
  while not @unread.has('\n') and not @is_closed { @receive(forever) }
  end = try @unread.find('\n')
  line = text_of(@unread[..end])
  @unread.remove_range(0, end + 1)
  line
}

// Returns the lines that arrive within some time.
pub fn Client.lines_within(edit self, time: Duration) -> List<Text> {
  deadline = Clock.monotonic() + time
  while not @is_closed and Clock.monotonic() < deadline { @receive(deadline - Clock.monotonic()) }
  lines_of(replace(edit @unread, []))
}

// Returns all the lines up to the close, which has to come within some time.
pub fn Client.rest_within(edit self, time: Duration) -> List<Text> {
  lines = @lines_within(time)
  expect @is_closed
  lines
}

// Returns all the lines up to the close, with a pause after each read.
pub fn Client.rest(edit self, pause: Duration = 0s) -> List<Text> {
  @end_with(read_to_close(@socket, pause))
}

// Does the same, and presses a key every 200 ms meanwhile.
pub fn Client.rest_while_typing(edit self, pause: Duration) -> List<Text> {
  bytes = tasks.cancel_when(
    () => read_to_close(@socket, pause),
    () => {
      while tasks.sleep(200ms) is :woke { _ = Net.write(@socket, "ENTER 0\n") }
    },
  )
  @end_with(bytes)
}

// Does the same after a delay, while it sends more than the network holds and then stops sending.
pub fn Client.rest_while_sending(
  edit self,
  commands: Str,
  delay: Duration,
  pause: Duration,
) -> List<Text> {
  (_, bytes) = tasks.all(
    () => {
      tasks.idle_write_timeout(5h, () => @write(commands))
      @stop_sending()
    },
    () => {
      _ = tasks.sleep(delay)
      read_to_close(@socket, pause)
    },
  )
  @end_with(bytes)
}

// Reads up to the close, for a test that's about another connection.
pub fn Client.ignore_rest(self) {
  while @socket.next() is not none {}
}

fn Client.receive(edit self, timeout: Duration) {
  outcome = tasks.limit_waits(timeout, () => Net.read(@socket, edit @unread, 64 << 10))
  expect outcome is :ok(_) | :closed | :timed_out
  @is_closed = outcome is :closed
}

fn Client.end_with(edit self, last_bytes: [u8]) -> List<Text> {
  @is_closed = true
  lines_of(replace(edit @unread, []) + last_bytes)
}

fn read_to_close(socket: net.Conn, pause: Duration) -> List<u8> {
  var bytes = List<u8>()
  while socket.next() is some(piece) {
    bytes.append(piece)
    _ = tasks.sleep(pause)
  }

  bytes
}

fn lines_of(bytes: [u8]) -> List<Text> {
  if bytes.is_empty() { return [] }
  whole = bytes.strip_suffix("\n") else panic("the server stopped within a line")
  whole.split('\n').map(line => text_of(line))
}

fn text_of(line: [u8]) -> Text { line.utf8() else panic("a line isn't UTF-8") }
