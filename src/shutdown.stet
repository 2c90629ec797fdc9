// Lets a connection finish its work during a shutdown.
import tasks
import server/listener { Connection, EndReason }

const max_stall_at_shutdown = 3s  // A program that reads nothing for this long has stopped.

// A shutdown cancels this task, after which its writes soon fail and its work would stop it. So
// from then on they're shielded, for as long as the program keeps reading.
pub inline fn shield(edit connection: Connection, work: fn(edit Connection) fails EndReason) {
  if not listener.is_draining() { return work(edit connection) }

  connection.write_timeout = max_stall_at_shutdown
  tasks.uncanceled(forever, () => {
    work(edit connection)
    connection.flush()
  })
}

// Takes steps until one returns false, even through a shutdown.
pub inline fn keep_going(
  edit connection: Connection,
  step: fn(edit Connection) -> Bool fails EndReason,
) {
  while not listener.is_draining() {
    if not step(edit connection) { return }
  }

  shield(edit connection, shielded => {
    while step(edit shielded) {}
  })
}

// How long a program may read nothing before it's given up on.
pub fn max_stall(write_timeout: Duration) -> Duration {
  if listener.is_draining() { max_stall_at_shutdown } else { write_timeout }
}
