// Handles one connection, which carries one service. Connections share nothing.
import net
import server/listener
import ./protocol { Problem }

pub const options: listener.Options = listener.Options {
  shutdown_timeout: 4s,
  files_per_connection: 0,
}

pub fn handle_connection(edit connection: listener.Connection) {
  connection.mark_idle()
  first_line = connection.read_line(protocol.max_line_size).utf8_lossy()
  terms = protocol.parse_start(first_line) catch problem {
    return connection.send(protocol.error_line(problem))
  }

  connection.send(protocol.ready_line(terms))
}

pub fn send_goodbye(socket: net.Conn, reason: listener.EndReason) {
  problem: Problem = match reason {
    :full => :busy
    :idle => :idle
    :draining => :shutting_down
    :too_long => :too_long
    :stopped(_) | :closed | :aborted => return
  }

  _ = Net.write(socket, protocol.error_line(problem))
}
