// Accepts a connection, and hands it to `typist` or to `watch`, as its first line asks.
import net
import runtime
import tasks
import server/listener { Connection, EndReason }
import ./directory
import ./incoming { read_line }
import ./outgoing { send, send_last }
import ./protocol { Problem }
import ./quota { max_silence }
import ./typist
import ./watch

const memory_per_home = 72 << 10  // measured, when it has stalled within the largest caption

pub const options: listener.Options = listener.Options {
  idle_timeout: max_silence,  // The listener times silences before START and within a line.
  write_timeout: outgoing.write_timeout,
  shutdown_timeout: 4s,
  files_per_connection: 0,
  // Busy connections mustn't hold up a typist who is starting, or a home that's coming back.
  queues_new_callers: false,
  // That's for a home. A typist also needs a place for a service.
  memory_per_connection: 256 << 10,
  limits: tasks.Limits { cpu: :per_slice(10s), memory: 128 << 20 },
}

// How many services fit in this machine's memory.
pub fn max_services() -> Int {
  listener.Options {
    ..options,
    memory_per_connection: directory.memory_per_typist,
  }.effective_max_connections()
}

// How much they and their feeds may take between them, if every connection is a home. The runtime
// speaks of three quarters of its limit, but beside other tasks it stops a large one at two thirds.
pub fn memory_for_services() -> Size {
  limit = runtime.read(:memory_limit) else return Size.largest()
  for_homes = i128(options.effective_max_connections()) * memory_per_home
  Size.of(limit / 3 * 2 - for_homes) else panic("connections take at most half of the memory")
}

pub fn handle_connection(edit connection: Connection) {
  connection.mark_idle()
  {
    match protocol.parse_opening(read_line(edit connection)) {
      :start(start) => send_last(edit connection, typist.serve(edit connection, start))
      :watch(request) => send_last(edit connection, watch.serve(edit connection, request))
    }
  } catch Problem(problem) {
    send(edit connection, protocol.error_line(problem))
  }
}

pub fn send_goodbye(socket: net.Conn, reason: EndReason) {
  problem = outgoing.problem_for(reason) else return
  _ = Net.write(socket, protocol.error_line(problem))
}
