// Waits for the typist's input, which is when the service's clock runs.
part of typist

// Returns whether anything arrived, even part of a line. It stops waiting when a caption may be
// due, or the service is replaced.
fn Service.wait_for_input(
  edit self,
  edit connection: Connection,
  give_up_at: MonotonicTime,
) -> Bool {
  connection.flush()  // The wait would do this, but the clock mustn't run while the program reads.
  now = Clock.monotonic()
  timeout = if @captioner.next_look is some(at) { at - @clock.time() } else { give_up_at - now }

  // Input that has already arrived is no wait, even if busy homes get their turns first.
  running_since: MonotonicTime? = if is_quiet(connection) { now } else { none }
  @share_clock(running_since)
  event = connection.wait_for_more_input_or(
    directory.changes_to(@id),
    timeout,
    () => @is_replaced(),
  ) catch reason {
    @stop_clock(running_since, has_input: not is_quiet(connection))
    fail reason
  }

  @stop_clock(running_since, has_input: event is :input or not is_quiet(connection))
  if event is :timed_out and @captioner.next_look is none { fail EndReason.idle }
  event is :input
}

// A busy server ends a wait late, and can't tell when the input came. It may be a correction that
// was in time, so it's taken before the next look. Its stamps then move the clock on.
fn Service.stop_clock(edit self, running_since: MonotonicTime?, has_input: Bool) {
  if running_since is some(since) {
    var waited = Clock.monotonic() - since
    if has_input and @captioner.next_look is some(at) {
      waited = min(waited, at - @clock.time() - 1ms)
    }

    @clock.run_for(waited)
  }

  @share_clock(running_since: none)
}

fn Service.share_clock(self, running_since: MonotonicTime?) {
  if @has_feed { Services.set_clock(@id, @clock, running_since) }
}
