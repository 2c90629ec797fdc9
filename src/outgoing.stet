// Writes to a connection, and closes it without losing what's still on its way.
import net
import tasks
import server/listener { Connection, EndReason }
import ./protocol { Problem }
import ./quota
import ./shutdown { max_stall, shield }

// The network may take an hour to show a slow reader's progress.
pub const write_timeout = quota.max_silence

const quiet_time = 500ms  // A typist who is still going presses a key sooner than this.

// What the program is told, if the listener ends its connection.
pub table problem_for(reason: EndReason) -> Problem? {
  :full     => :busy
  :idle     => :idle
  :draining => :shutting_down
  :too_long => :too_long
  else      => none
}

// Unlike `write`, this works during a shutdown with no shield of the caller's.
pub fn send(edit connection: Connection, reply: Str) {
  shield(edit connection, shielded => write(edit shielded, reply))
}

pub fn write(edit connection: Connection, reply: [u8]) {
  connection.send(reply)
  connection.mark_idle()
}

pub fn send_last(edit connection: Connection, reply: Str) {
  send(edit connection, reply)
  connection.flush()
  Net.shutdown(connection.socket)
  timeout = connection.write_timeout else write_timeout
  tasks.uncanceled(forever, () => wait_until_safe_to_close(connection.socket, timeout))
}

// A key that came after the close would reset the connection, and lose what the program has yet to
// read. The system also gives up on that within minutes of a close. So this throws keys away until
// the program is quiet and has received everything, or has gone, or has stopped reading.
fn wait_until_safe_to_close(socket: net.Conn, timeout: Duration) {
  var on_its_way = Net.unacked_bytes(socket), progressed_at = Clock.monotonic()
  while Clock.monotonic() - progressed_at < max_stall(timeout) {
    var keys = List<u8>()
    outcome =
      tasks.limit_waits(quiet_time, () => Net.read(socket, edit keys, protocol.max_line_size))
    before = replace(edit on_its_way, Net.unacked_bytes(socket))
    if outcome is :malformed or (keys.is_empty() and on_its_way == 0) { return }
    if on_its_way < before { progressed_at = Clock.monotonic() }
    if outcome is :closed {
      if listener.is_draining() or Net.peek(socket) is :broken { return }
      _ = tasks.sleep(quiet_time)
    }
  }
}
