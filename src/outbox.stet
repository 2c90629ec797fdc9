// Sends a service's captions to its typist, once each and in order. One that can't be sent straight
// away isn't held here: `catch_up` finds it in the feed that's kept for the homes.
import net
import server/listener { Connection, EndReason }
import ./directory { Services }
import ./outgoing
import ./pacer { Caption }
import ./protocol
import ./shutdown { keep_going }
import ./turns { give_way }

const stall_check_interval = 250ms  // A stalled write looks this often for a reason to stop.

// What happens to each new caption.
type Route =
  | direct         // The service waits until it's been written.
  | interruptible  // It waits too, but only until it's replaced or the server shuts down.
  | postponed      // The homes go first, and then the typist catches up.
  | given_up       // The typist has gone.

pub type Outbox {
  service_id: Int,
  route: Route,
  sent_count: Int = 0,
  unsent: List<u8> = [],  // the rest of the last of those captions, if its write was interrupted
}

// A replaced service's homes mustn't wait for a typist who may never read again.
pub fn Outbox.new(service_id: Int, can_be_replaced: Bool) -> Outbox {
  Outbox { service_id, route: if can_be_replaced { :interruptible } else { :direct } }
}

// `has_feed` is false if the feed won't have any later caption.
pub fn Outbox.send(edit self, edit connection: Connection, caption: Caption, has_feed: Bool) {
  match @route {
    :direct => @write(edit connection, caption)
    :interruptible if has_feed => @write_until_interrupted(edit connection, caption)
    // There's nowhere to leave a caption any more.
    :interruptible => {
      @catch_up(edit connection)
      if @sent_count < caption.number { @write(edit connection, caption) }
    }
    :postponed | :given_up => {}
  }
}

// Leaves each new caption in the feed, until `catch_up`.
pub fn Outbox.postpone(edit self) { @route = :postponed }

// Sends whatever the typist hasn't had of the feed. Any later caption is written straight away.
pub fn Outbox.catch_up(edit self, edit connection: Connection) {
  keep_going(edit connection, same => {
    if not @unsent.is_empty() { outgoing.write(edit same, replace(edit @unsent, [])) }
    @write(edit same, Services.caption(@service_id, @sent_count) else return false)
    give_way()
    true
  })

  @route = :direct
}

pub fn Outbox.give_up(edit self) { @route = :given_up }

pub fn Outbox.has_given_up(self) -> Bool { @route is :given_up }

fn Outbox.write(edit self, edit connection: Connection, caption: Caption) {
  outgoing.write(edit connection, protocol.caption_lines(caption))
  @sent_count += 1
}

// Unlike the connection's own writes, this one can stop partway.
fn Outbox.write_until_interrupted(edit self, edit connection: Connection, caption: Caption) {
  if @is_interrupted() { return }

  connection.flush()  // It may be holding READY back.
  @unsent = protocol.caption_lines(caption).into_bytes()
  @sent_count += 1
  give_up_at = Clock.monotonic() + outgoing.write_timeout
  while not @unsent.is_empty() and not @is_interrupted() {
    if Clock.monotonic() >= give_up_at { fail EndReason.aborted }
    (outcome, size) = net.write_counted(connection.socket, @unsent, idle: stall_check_interval)
    if outcome is :closed | :malformed { fail EndReason.aborted }
    @unsent.remove_range(0, size)
  }

  connection.mark_idle()
}

fn Outbox.is_interrupted(self) -> Bool {
  Services.is_replaced(@service_id) or listener.is_draining()
}
