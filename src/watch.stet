// Runs a home's connection. It only reads its service's feed, and the service never waits for it.
import server/listener { Connection, EndReason }
import ./directory { Services }
import ./feed { Ending, Status }
import ./home { Home }
import ./incoming { has_line }
import ./outgoing { send }
import ./protocol { Problem, Watch }
import ./shutdown { keep_going, shield }
import ./terms { Terms }
import ./turns { let_others_run }

const batch_size = 64  // A home that has many captions to get through gives way after this many.
const max_batch_bytes = 4096  // A home that has stopped reading holds its batch in memory.
const reset_check_interval = 500ms

type Viewer {
  service_id: Int,
  home: Home,
  has_closed: Bool = false,  // It has closed its sending side, so its captions needn't wait.
}

// Fails with a Problem if the home can't watch. Otherwise it sends all but the last line, and
// returns that, so that its place is free by the time the home reads it.
pub fn serve(edit connection: Connection, watch: Watch) -> Text {
  // Nothing that a home sends can reach a feed.
  claim never uses Services except [
    Services.join,
    Services.leave,
    Services.status,
    Services.revision,
    Services.caption,
  ]

  seat = Services.join(watch.name, Clock.monotonic())
  terms = Terms {
    ..seat.terms,
    width: watch.width else seat.terms.width,
    speed: watch.speed else seat.terms.speed,
  }

  var viewer = Viewer { service_id: seat.service_id, home: Home(terms, seat.joined_at) }
  keep_going(edit connection, _ => viewer.skip_batch(watch.after, seat.missed_count))
  if watch.after is some(number) and viewer.home.last_number() < number { fail Problem.bad_setting }

  // A home may be as quiet and as slow as it likes.
  connection.idle_timeout = forever
  connection.write_timeout = forever
  send(edit connection, protocol.ready_line(terms))
  ending = viewer.run(edit connection) catch e {
    match e {
      Problem(problem) => {
        keep_going(edit connection, same => viewer.send_batch(edit same, until: none))
        return protocol.error_line(problem)
      }
      EndReason(:draining) => {
        shield(edit connection, shielded => viewer.send_all_that_remain(edit shielded))
        return protocol.error_line(:shutting_down)
      }
      EndReason(reason) => fail reason
    }
  }

  if viewer.status().is_replaced { return protocol.error_line(:replaced) }
  if ending is :done { protocol.done_line } else { protocol.error_line(:cut_off) }
}

// Passes over some of the captions that come before the home's first. Returns false if that was all
// of them, or all that there are.
fn Viewer.skip_batch(edit self, after: Int?, missed_count: Size) -> Bool {
  for _ in 0..batch_size {
    is_at_first = match after {
      some(number) => @home.last_number() >= number
      none => @home.is_empty() and @home.loaded_count >= missed_count
    }

    if is_at_first { return false }
    @refill()
    if @home.is_empty() { return false }
    @home.skip()
  }

  let_others_run()
  true
}

// Returns once the service is over and the home has been sent its last caption.
fn Viewer.run(edit self, edit connection: Connection) -> Ending {
  while not listener.is_draining() {
    status = @status()
    until: Duration? = if @has_closed or status.is_replaced { none } else { status.time }
    if @send_batch(edit connection, until) {
      // It may have sent something while it was being written to.
      if not @has_closed { @listen(edit connection, @status(), timeout: 0s) }
    } else if @home.is_empty() and status.ending is some(ending) {
      return ending
    } else if @has_closed {
      @wait_for_news(edit connection, status)
    } else {
      @listen(edit connection, status, timeout: @time_to_next_caption(status))
    }
  }

  fail EndReason.draining
}

// At a shutdown, the typist's last words may not have been captioned yet.
fn Viewer.send_all_that_remain(edit self, edit connection: Connection) {
  loop {
    status = @status()
    if @send_batch(edit connection, until: none) { continue }
    if status.ending is not none { return }
    _ = directory.changes_to(@service_id).wait_until(forever, () => @has_news(status))
  }
}

// Sends some of the captions that are due by `until`, or with none, of all that are known. If there
// aren't any, it returns false without waiting.
fn Viewer.send_batch(edit self, edit connection: Connection, until: Duration?) -> Bool {
  var lines = ""
  for _ in 0..batch_size {
    @refill()
    lines.add(protocol.caption_lines(@home.next_caption(until) else break))
    if lines.size >= max_batch_bytes { break }
  }

  if lines.is_empty() { return false }
  connection.send(lines)
  connection.flush()
  connection.mark_idle()
  let_others_run()
  true
}

fn Viewer.time_to_next_caption(self, status: Status) -> Duration {
  at = @home.next_at() else return forever
  if status.is_clock_running { at - status.time } else { forever }
}

// Waits until the feed has changed, or the home has sent something.
fn Viewer.listen(edit self, edit connection: Connection, status: Status, timeout: Duration) {
  connection.mark_idle()
  _ = connection.wait_for_more_input_or(
    directory.changes_to(@service_id),
    timeout,
    () => @has_news(status),
  ) catch :closed {
    if connection.buffered_size() > 0 { fail Problem.bad_line }
    @has_closed = true
    return
  }

  if has_line(connection.buffered()) { fail Problem.bad_line }
}

// A home that has closed may have gone altogether. If so, its next caption brings a reset, which no
// wait would notice, and then it mustn't keep its place.
fn Viewer.wait_for_news(self, edit connection: Connection, status: Status) {
  _ = connection.wait_for(
    directory.changes_to(@service_id),
    reset_check_interval,
    () => @has_news(status),
  )
  if Net.peek(connection.socket) is :broken { fail EndReason.aborted }
}

fn Viewer.refill(edit self) {
  if not @home.is_empty() { return }
  if Services.caption(@service_id, @home.loaded_count) is some(caption) { @home.load(caption) }
}

fn Viewer.status(self) -> Status { Services.status(@service_id, Clock.monotonic()) }

fn Viewer.has_news(self, since: Status) -> Bool { Services.revision(@service_id) != since.revision }
