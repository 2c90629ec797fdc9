// Captions what's left of a service that's cut short, and ends its feed.
part of typist

const max_unread_parts = 64  // Those hold a whole service, at one key to a line.

// The homes get these first, so that they needn't wait for the typist to read them.
fn Service.send_last_captions(edit self, edit connection: Connection) {
  claim if succeeds { @captioner.has_captioned_everything() }

  if @has_feed {
    @outbox.postpone()
    @caption_rest_for_homes(edit connection)
    @outbox.catch_up(edit connection)
  }

  @send_captions(edit connection, until: none)
}

fn Service.finish_without_typist(edit self, edit connection: Connection) {
  if not @has_feed { return }

  @outbox.give_up()
  @obey_unread_lines(edit connection) catch _ {}  // There's nobody to tell why it stopped.
  @caption_rest_for_homes(edit connection)
}

// A broken connection refuses to read lines, even those that had already arrived.
fn Service.obey_unread_lines(edit self, edit connection: Connection) {
  var unread = copy connection.buffered(), part_count = 0
  loop {
    size = incoming.read_part(connection.socket, edit unread)
    part_count += 1

    // A replaced typist who keeps sending mustn't keep its homes waiting.
    is_last =
      @is_replaced() and (unread.size < incoming.part_size or part_count >= max_unread_parts)
    unread = @obey_lines(edit connection, unread)
    if is_last or size == 0 { return }
  }
}

// Returns what follows the last whole line.
fn Service.obey_lines(edit self, edit connection: Connection, input: [u8]) -> List<u8> {
  var rest = input
  while has_line(rest) {
    if not tasks.yield_now() { fail EndReason.draining }
    (line, after) = incoming.cut_line(rest)
    @obey(edit connection, line)
    rest = after
  }

  rest
}

fn Service.caption_rest_for_homes(edit self, edit connection: Connection) {
  claim if succeeds { not @has_feed or @captioner.has_captioned_everything() }

  @share_clock(running_since: Clock.monotonic())
  keep_going(edit connection, same => {
    if not @has_feed { return false }
    @look(edit same, @captioner.next_look else return false)
    true
  })

  @finish_feed()
}

// Tells the homes that there will be no more captions.
fn Service.finish_feed(self) {
  proved require not @has_feed or @captioner.has_captioned_everything()

  if not @has_feed { return }
  Services.finish(@id, if @has_ended { :done } else { :cut_off }, Clock.monotonic())
}
