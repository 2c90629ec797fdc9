// Accepts a connection, and hands it to `typist` or to `watch`, as its first line asks.
import net
import tasks
import server/listener { Connection, EndReason }
import ./budget
import ./incoming { read_line }
import ./outgoing { send, send_last }
import ./protocol { Problem }
import ./quota { max_silence }
import ./typist
import ./watch

pub const options: listener.Options = listener.Options {
  idle_timeout: max_silence,  // The listener times silences before START and within a line.
  write_timeout: outgoing.write_timeout,
  shutdown_timeout: 4s,
  files_per_connection: 0,
  // Busy connections mustn't hold up a typist who is starting, or a home that's coming back.
  queues_new_callers: false,
  memory_per_connection: budget.memory_per_connection,
  limits: tasks.Limits { cpu: :per_slice(10s), memory: 128 << 20 },
}

pub fn handle_connection(edit connection: Connection) {
  connection.mark_idle()
  {
    match protocol.parse_opening(read_line(edit connection)) {
      :start(start) => send_last(edit connection, typist.serve(edit connection, start))
      :watch(request) => send_last(edit connection, watch.serve(edit connection, request))
    }
  } catch Problem(problem) {
    send(edit connection, protocol.error_line(problem))
  }
}

pub fn send_goodbye(socket: net.Conn, reason: EndReason) {
  problem = outgoing.problem_for(reason) else return
  _ = Net.write(socket, protocol.error_line(problem))
}
