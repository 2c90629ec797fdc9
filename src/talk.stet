// Handles one connection, which is a typist's or a home's. The homes' side is in watch.stet.
part watch

import net
import runtime
import tasks
import server/listener { Connection, EndReason }
import ./captioner { Captioner }
import ./directory { Services }
import ./feed { Ending, Status }
import ./home { Home }
import ./incoming { has_line, is_quiet, read_line }
import ./outbox { Outbox }
import ./outgoing { send, send_last }
import ./pacer { Caption }
import ./protocol { Problem, Start, Watch }
import ./quota { Quota, max_silence }
import ./service_clock { ServiceClock }
import ./shutdown { keep_going, shield }
import ./terms { Terms }
import ./turns { give_way, let_others_run }

const max_unread_parts = 64       // Those hold a whole service, at one key to a line.
const memory_per_home = 72 << 10  // measured, when it has stalled within the largest caption

pub const options: listener.Options = listener.Options {
  idle_timeout: max_silence,  // The listener times silences before START and within a line.
  write_timeout: outgoing.write_timeout,
  shutdown_timeout: 4s,
  files_per_connection: 0,
  // Busy connections mustn't hold up a typist who is starting, or a home that's coming back.
  queues_new_callers: false,
  // That's for a home. A typist also needs a place for a service.
  memory_per_connection: 256 << 10,
  limits: tasks.Limits { cpu: :per_slice(10s), memory: 128 << 20 },
}

// How many services fit in this machine's memory.
pub fn max_services() -> Int {
  listener.Options {
    ..options,
    memory_per_connection: directory.memory_per_typist,
  }.effective_max_connections()
}

// How much they and their feeds may take between them, if every connection is a home. The runtime
// speaks of three quarters of its limit, but beside other tasks it stops a large one at two thirds.
pub fn memory_for_services() -> Size {
  limit = runtime.read(:memory_limit) else return Size.largest()
  for_homes = i128(options.effective_max_connections()) * memory_per_home
  Size.of(limit / 3 * 2 - for_homes) else panic("connections take at most half of the memory")
}

type Service {
  id: Int,
  captioner: Captioner,
  outbox: Outbox,
  // It keeps its captions and its clock for homes: it has a name, and they still fit.
  has_feed: Bool,
  clock: ServiceClock = ServiceClock(),
  quota: Quota = Quota(),
  has_ended: Bool = false,
}

pub fn handle_connection(edit connection: Connection) {
  connection.mark_idle()
  {
    match protocol.parse_opening(read_line(edit connection)) {
      :start(start) => send_last(edit connection, serve_typist(edit connection, start))
      :watch(watch) => send_last(edit connection, serve_home(edit connection, watch))
    }
  } catch Problem(problem) {
    send(edit connection, protocol.error_line(problem))
  }
}

// Fails with a Problem if the service can't start. Otherwise it sends all but the last line, and
// returns that, so that the name is free by the time the typist reads it.
fn serve_typist(edit connection: Connection, start: Start) -> Text {
  lease = Services.open(start.name, start.pin, start.terms)
  send(edit connection, protocol.ready_line(start.terms))
  var service = Service {
    id: lease.id,
    captioner: Captioner(start.terms),
    outbox: Outbox(lease.id, can_be_replaced: start.pin is not none),
    has_feed: start.name is not none,
  }

  var problem: Problem? = none
  service.run(edit connection) catch e {
    if e is EndReason(:aborted) {
      service.finish_without_typist(edit connection)
      fail EndReason.aborted
    }

    // Whatever stops these, the typist is only told that it was replaced.
    if e is Problem(:replaced) {
      service.obey_unread_lines(edit connection) catch _ {}
    }

    // However the service is cut short, what was typed is sent. It can't wait for the reader now,
    // but each caption still says when to show it.
    service.send_last_captions(edit connection)
    problem = match e {
      Problem(known) => known
      // Anything that's left is a line that was cut off.
      EndReason(:closed) => if connection.buffered_size() > 0 { :bad_line } else { none }
      EndReason(reason) => problem_for(reason) else fail reason
    }
  }

  service.finish_feed()
  service.outbox.catch_up(edit connection)
  connection.flush()
  if service.is_replaced() { problem = :replaced }
  if problem is some(known) { protocol.error_line(known) } else { protocol.done_line }
}

// Returns once the typist has ended the service and the last caption has been sent.
fn Service.run(edit self, edit connection: Connection) {
  claim if succeeds { @captioner.has_captioned_everything() }

  var heard_at = Clock.monotonic()
  loop {
    @send_captions(edit connection, until: @clock.time())
    if @outbox.has_given_up() { fail EndReason.aborted }
    if @is_replaced() { fail Problem.replaced }
    if @has_ended and @captioner.next_look is none { return }

    connection.mark_idle()
    if has_line(connection.buffered()) {
      line = read_line(edit connection)
      @obey(edit connection, line)
      heard_at = Clock.monotonic()
    } else if @wait_for_input(edit connection, give_up_at: heard_at + max_silence) {
      heard_at = Clock.monotonic()
    }
  }
}

// Returns whether anything arrived, even part of a line. It stops waiting when a caption may be
// due, or the service is replaced.
fn Service.wait_for_input(
  edit self,
  edit connection: Connection,
  give_up_at: MonotonicTime,
) -> Bool {
  connection.flush()  // The wait would do this, but the clock mustn't run while the program reads.
  now = Clock.monotonic()
  timeout = if @captioner.next_look is some(at) { at - @clock.time() } else { give_up_at - now }

  // Input that has already arrived is no wait, even if busy homes get their turns first.
  running_since: MonotonicTime? = if is_quiet(connection) { now } else { none }
  @share_clock(running_since)
  event = connection.wait_for_more_input_or(
    directory.changes_to(@id),
    timeout,
    () => @is_replaced(),
  ) catch reason {
    @stop_clock(running_since, has_input: not is_quiet(connection))
    fail reason
  }

  @stop_clock(running_since, has_input: event is :input or not is_quiet(connection))
  if event is :timed_out and @captioner.next_look is none { fail EndReason.idle }
  event is :input
}

fn Service.obey(edit self, edit connection: Connection, line: Str) {
  command = protocol.parse_command(line) else fail Problem.bad_line
  if @has_ended { fail Problem.after_end }
  @quota.spend(command)
  match command {
    :piece => @captioner.begin_piece()
    :line(text) => if not @captioner.add_line(text) { fail Problem.no_piece }
    :keys(stamp, keys) => {
      time = @clock.receive(stamp)
      @share_clock(running_since: none)
      @send_captions(edit connection, until: time.received)
      for key in keys { @captioner.press(key, time) }
    }
    :end => @has_ended = true
  }
}

// Sends the captions that are due by `until`, or with none, all that remain.
fn Service.send_captions(edit self, edit connection: Connection, until: Duration?) {
  claim if succeeds and until is none { @captioner.has_captioned_everything() }

  while not listener.is_draining() { @look(edit connection, @look_due(until) else return) }

  // One shield has to cover them all, since a shutdown may stop this task between two.
  shield(edit connection, shielded => {
    while @look_due(until) is some(at) { @look(edit shielded, at) }
  })
}

fn Service.look_due(self, until: Duration?) -> Duration? {
  at = try @captioner.next_look
  if until is some(limit) and at > limit { none } else { at }
}

fn Service.look(edit self, edit connection: Connection, at: Duration) {
  proved require @captioner.next_look == at

  // It takes one look at a time, and gives way to other services after each.
  claim before Captioner.next_caption(captioner, now) { captioner.next_look == now }
  claim if succeeds {
    after Captioner.next_caption(_, _) returned _ { give_way called }
  }

  if @captioner.next_caption(at) is some(caption) {
    @keep_for_homes(caption)
    @send_caption(edit connection, caption)
  }

  give_way()
}

// No quota bounds a feed, since two keys can bring a long prepared line again. So a feed stops when
// the directory has no more room for it.
fn Service.keep_for_homes(edit self, caption: Caption) {
  if not @has_feed or Services.add_caption(@id, caption) { return }

  Services.finish(@id, :cut_off, Clock.monotonic())
  @has_feed = false
}

fn Service.send_caption(edit self, edit connection: Connection, caption: Caption) {
  @outbox.send(edit connection, caption, @has_feed) catch reason {
    if not @has_feed { fail reason }
    @outbox.give_up()  // The homes still need the keys in hand.
  }
}

// The homes get these first, so that they needn't wait for the typist to read them.
fn Service.send_last_captions(edit self, edit connection: Connection) {
  claim if succeeds { @captioner.has_captioned_everything() }

  if @has_feed {
    @outbox.postpone()
    @caption_rest_for_homes(edit connection)
    @outbox.catch_up(edit connection)
  }

  @send_captions(edit connection, until: none)
}

fn Service.finish_without_typist(edit self, edit connection: Connection) {
  if not @has_feed { return }

  @outbox.give_up()
  @obey_unread_lines(edit connection) catch _ {}  // There's nobody to tell why it stopped.
  @caption_rest_for_homes(edit connection)
}

// A broken connection refuses to read lines, even those that had already arrived.
fn Service.obey_unread_lines(edit self, edit connection: Connection) {
  var unread = copy connection.buffered(), part_count = 0
  loop {
    size = incoming.read_part(connection.socket, edit unread)
    part_count += 1

    // A replaced typist who keeps sending mustn't keep its homes waiting.
    is_last =
      @is_replaced() and (unread.size < incoming.part_size or part_count >= max_unread_parts)
    unread = @obey_lines(edit connection, unread)
    if is_last or size == 0 { return }
  }
}

// Returns what follows the last whole line.
fn Service.obey_lines(edit self, edit connection: Connection, input: [u8]) -> List<u8> {
  var rest = input
  while has_line(rest) {
    if not tasks.yield_now() { fail EndReason.draining }
    (line, after) = incoming.cut_line(rest)
    @obey(edit connection, line)
    rest = after
  }

  rest
}

fn Service.caption_rest_for_homes(edit self, edit connection: Connection) {
  claim if succeeds { not @has_feed or @captioner.has_captioned_everything() }

  @share_clock(running_since: Clock.monotonic())
  keep_going(edit connection, same => {
    if not @has_feed { return false }
    @look(edit same, @captioner.next_look else return false)
    true
  })

  @finish_feed()
}

fn Service.is_replaced(self) -> Bool { Services.is_replaced(@id) }

// A busy server ends a wait late, and can't tell when the input came. It may be a correction that
// was in time, so it's taken before the next look. Its stamps then move the clock on.
fn Service.stop_clock(edit self, running_since: MonotonicTime?, has_input: Bool) {
  if running_since is some(since) {
    var waited = Clock.monotonic() - since
    if has_input and @captioner.next_look is some(at) {
      waited = min(waited, at - @clock.time() - 1ms)
    }

    @clock.run_for(waited)
  }

  @share_clock(running_since: none)
}

fn Service.share_clock(self, running_since: MonotonicTime?) {
  if @has_feed { Services.set_clock(@id, @clock, running_since) }
}

// Tells the homes that there will be no more captions.
fn Service.finish_feed(self) {
  proved require not @has_feed or @captioner.has_captioned_everything()

  if not @has_feed { return }
  Services.finish(@id, if @has_ended { :done } else { :cut_off }, Clock.monotonic())
}

pub fn send_goodbye(socket: net.Conn, reason: EndReason) {
  if problem_for(reason) is some(problem) { _ = Net.write(socket, protocol.error_line(problem)) }
}

table problem_for(reason: EndReason) -> Problem? {
  :full     => :busy
  :idle     => :idle
  :draining => :shutting_down
  :too_long => :too_long
  else      => none
}
