// A program at the other end of a connection to the server, on the simulated network.
import net
import tasks
import server/scenarios

pub type Client { pub socket: net.Conn, unread: List<u8> = [], is_closed: Bool = false }

// Connects, and sends a first line.
pub fn Client.new(first_line: Str) -> Client {
  client = Client { socket: net.connect("127.0.0.1", scenarios.port) }
  client.say(first_line)
  client
}

// Returns once the server has answered READY.
pub fn Client.ready(first_line: Str) -> Client {
  var client = Client(first_line)
  expect client.next_line() is some(line) and line.starts_with("READY ")
  client
}

pub fn Client.say(self, lines: Str) { @socket.add("{lines}\n".bytes) }

pub fn Client.stop_sending(self) { Net.shutdown(@socket) }

pub fn Client.reset(self) {
  Net.reset_on_close(@socket)
  Net.close(@socket)
}

// Returns none once the server has closed the connection.
pub fn Client.next_line(edit self) -> Text? {
  while not @unread.has('\n') and not @is_closed { @receive(forever) }
  end = try @unread.find('\n')
  line = @unread[..end].utf8_lossy()
  @unread.remove_range(0, end + 1)
  line
}

// Returns the lines that arrive within some time.
pub fn Client.lines_within(edit self, time: Duration) -> List<Text> {
  deadline = Clock.monotonic() + time
  while not @is_closed and Clock.monotonic() < deadline { @receive(deadline - Clock.monotonic()) }
  replace(edit @unread, []).utf8_lossy().lines().map(line => copy line)
}

// Returns all the lines up to the close, with a pause after each read.
pub fn Client.rest(edit self, pause: Duration = 0s) -> List<Text> {
  while not @is_closed {
    @receive(forever)
    _ = tasks.sleep(pause)
  }

  @lines_within(0s)
}

// Reads up to the close, for a test that's about another connection.
pub fn Client.ignore_rest(self) {
  while @socket.next() is not none {}
}

fn Client.receive(edit self, timeout: Duration) {
  outcome = tasks.limit_waits(timeout, () => Net.read(@socket, edit @unread, 64 << 10))
  expect outcome is :ok(_) | :closed | :timed_out
  @is_closed = outcome is :closed
}

// Returns all that the server says to a first line that it refuses.
pub fn refusal(first_line: Str) -> List<Text> {
  var client = Client(first_line)
  client.rest()
}
