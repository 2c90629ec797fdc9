// Reads a connection's lines, each of which may have at most `max_line_size` bytes before its LF or
// CR LF. A byte that isn't UTF-8 becomes U+FFFD, so that the words around it are kept.
import net
import server/listener { Connection, EndReason }
import ./protocol { max_line_size }

pub const part_size = 256 << 10  // That's little enough for a service's memory.

pub fn is_quiet(connection: Connection) -> Bool { Net.peek(connection.socket) is :quiet }

// Whether the input has a whole line, or too much for one and its CR. Taking it then needs no wait.
pub fn has_line(input: [u8]) -> Bool { input.has('\n') or input.size > max_line_size + 1 }

pub fn read_line(edit connection: Connection) -> Text {
  connection.read_line(max_line_size).utf8_lossy()
}

// Does for input that's in hand what `read_line` does for a connection. Returns the first line, and
// what follows it.
pub fn cut_line(input: [u8]) -> (Text, [u8]) {
  (first, rest) = input.cut('\n')
  line = first.strip_suffix("\r") else first
  if line.size > max_line_size { fail EndReason.too_long }
  (line.utf8_lossy(), rest else [])
}

// Fills `input` up to `part_size` with what has arrived, and returns how much it read. It doesn't
// wait.
pub fn read_part(socket: net.Conn, edit input: List<u8>) -> Int {
  size_before = input.size
  while input.size < part_size
    and Net.read_some(socket, edit input, part_size - input.size) is :ok(size)
    and size > 0 {}

  input.size - size_before
}
