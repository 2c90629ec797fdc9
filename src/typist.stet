// Runs a typist's connection. Each caption goes to the homes' feed, and then to the outbox.
part typist_clock, typist_endings

import tasks
import server/listener { Connection, EndReason }
import ./captioner { Captioner }
import ./directory { Services }
import ./incoming { has_line, is_quiet, read_line }
import ./outbox { Outbox }
import ./outgoing { problem_for, send }
import ./pacer { Caption }
import ./protocol { Problem, Start }
import ./quota { Quota, max_silence }
import ./service_clock { ServiceClock }
import ./shutdown { keep_going, shield }
import ./turns { give_way }

type Service {
  id: Int,
  captioner: Captioner,
  outbox: Outbox,
  // It keeps its captions and its clock for homes: it has a name, and they still fit.
  has_feed: Bool,
  clock: ServiceClock = ServiceClock(),
  quota: Quota = Quota(),
  has_ended: Bool = false,
}

// Fails with a Problem if the service can't start. Otherwise it sends all but the last line, and
// returns that, so that the name is free by the time the typist reads it.
pub fn serve(edit connection: Connection, start: Start) -> Text {
  lease = Services.open(start.name, start.pin, start.terms)
  send(edit connection, protocol.ready_line(start.terms))
  var service = Service {
    id: lease.id,
    captioner: Captioner(start.terms),
    outbox: Outbox(lease.id, can_be_replaced: start.pin is not none),
    has_feed: start.name is not none,
  }

  var problem: Problem? = none
  service.run(edit connection) catch e {
    if e is EndReason(:aborted) {
      service.finish_without_typist(edit connection)
      fail EndReason.aborted
    }

    // Whatever stops these, the typist is only told that it was replaced.
    if e is Problem(:replaced) {
      service.obey_unread_lines(edit connection) catch _ {}
    }

    // However the service is cut short, what was typed is sent. It can't wait for the reader now,
    // but each caption still says when to show it.
    service.send_last_captions(edit connection)
    problem = match e {
      Problem(known) => known
      // Anything that's left is a line that was cut off.
      EndReason(:closed) => if connection.buffered_size() > 0 { :bad_line } else { none }
      EndReason(reason) => problem_for(reason) else fail reason
    }
  }

  service.finish_feed()
  service.outbox.catch_up(edit connection)
  connection.flush()
  if service.is_replaced() { problem = :replaced }
  if problem is some(known) { protocol.error_line(known) } else { protocol.done_line }
}

// Returns once the typist has ended the service and the last caption has been sent.
fn Service.run(edit self, edit connection: Connection) {
  claim if succeeds { @captioner.has_captioned_everything() }

  var heard_at = Clock.monotonic()
  loop {
    @send_captions(edit connection, until: @clock.time())
    if @outbox.has_given_up() { fail EndReason.aborted }
    if @is_replaced() { fail Problem.replaced }
    if @has_ended and @captioner.next_look is none { return }

    connection.mark_idle()
    if has_line(connection.buffered()) {
      line = read_line(edit connection)
      @obey(edit connection, line)
      heard_at = Clock.monotonic()
    } else if @wait_for_input(edit connection, give_up_at: heard_at + max_silence) {
      heard_at = Clock.monotonic()
    }
  }
}

fn Service.obey(edit self, edit connection: Connection, line: Str) {
  command = protocol.parse_command(line) else fail Problem.bad_line
  if @has_ended { fail Problem.after_end }
  @quota.spend(command)
  match command {
    :piece => @captioner.begin_piece()
    :line(text) => if not @captioner.add_line(text) { fail Problem.no_piece }
    :keys(stamp, keys) => {
      time = @clock.receive(stamp)
      @share_clock(running_since: none)
      @send_captions(edit connection, until: time.received)
      for key in keys { @captioner.press(key, time) }
    }
    :end => @has_ended = true
  }
}

// Sends the captions that are due by `until`, or with none, all that remain.
fn Service.send_captions(edit self, edit connection: Connection, until: Duration?) {
  claim if succeeds and until is none { @captioner.has_captioned_everything() }

  while not listener.is_draining() { @look(edit connection, @look_due(until) else return) }

  // One shield has to cover them all, since a shutdown may stop this task between two.
  shield(edit connection, shielded => {
    while @look_due(until) is some(at) { @look(edit shielded, at) }
  })
}

fn Service.look_due(self, until: Duration?) -> Duration? {
  at = try @captioner.next_look
  if until is some(limit) and at > limit { none } else { at }
}

fn Service.look(edit self, edit connection: Connection, at: Duration) {
  proved require @captioner.next_look == at

  // It takes one look at a time, and gives way to other services after each.
  claim before Captioner.next_caption(captioner, now) { captioner.next_look == now }
  claim if succeeds {
    after Captioner.next_caption(_, _) returned _ { give_way called }
  }

  if @captioner.next_caption(at) is some(caption) {
    @keep_for_homes(caption)
    @send_caption(edit connection, caption)
  }

  give_way()
}

// No quota bounds a feed, since two keys can bring a long prepared line again. So a feed stops when
// the directory has no more room for it.
fn Service.keep_for_homes(edit self, caption: Caption) {
  if not @has_feed or Services.add_caption(@id, caption) { return }

  Services.finish(@id, :cut_off, Clock.monotonic())
  @has_feed = false
}

fn Service.send_caption(edit self, edit connection: Connection, caption: Caption) {
  @outbox.send(edit connection, caption, @has_feed) catch reason {
    if not @has_feed { fail reason }
    @outbox.give_up()  // The homes still need the keys in hand.
  }
}

fn Service.is_replaced(self) -> Bool { Services.is_replaced(@id) }
