// One service: keys go in, and captions come out. It's given the time, and never reads a clock.
import ./draft { Draft, Key, KeyTime }
import ./pacer { Caption, Pacer }
import ./terms { Terms }
import ./typing { Typing }

// How often to look at words that are waiting. The captions depend only on the keys and their
// times, and not on when they're asked for.
const look_interval = 100ms

// Words stay in the draft until the reader is ready for them. So a backlog can still be corrected,
// and the pacer never holds more than one passage.
pub type Captioner {
  draft: Draft,
  pacer: Pacer,
  passage_delay: Duration = 0s,  // how long the passage in the pacer waited to get there
  pub readonly next_look: Duration? = none,  // none if everything has been captioned
}

pub fn Captioner.new(terms: Terms) -> Captioner {
  Captioner { draft: Draft(), pacer: Pacer(terms) }
}

// Take the captions that are due by `time.received` first.
pub fn Captioner.press(edit self, key: Key, time: KeyTime) {
  @draft.press(key, time)
  if @next_look is none { @plan_look(time.received) }
}

// Returns the next caption, if it's due by `now`.
pub fn Captioner.next_caption(edit self, now: Duration) -> Caption? {
  while @next_look is some(at) and at <= now {
    if @pacer.is_empty() { @load_passage(at) }
    caption = @pacer.release(at, max(@passage_delay, @longest_wait(at)))
    @plan_look(at)
    if caption is not none { return caption }
  }

  none
}

// How long ago the oldest word that's still waiting was begun.
fn Captioner.longest_wait(self, now: Duration) -> Duration {
  if @draft.waiting().first() is some(word) { now - word.typed_at } else { 0s }
}

fn Captioner.plan_look(edit self, now: Duration) {
  is_idle = @pacer.is_empty() and @draft.waiting().is_empty()
  @next_look = if is_idle { none } else { max(now + look_interval, @pacer.free_at) }
}

fn Captioner.load_passage(edit self, now: Duration) {
  proved require @pacer.is_empty()

  count = Typing { draft: @draft, terms: @pacer.terms, now }.next_row_count()
  @passage_delay = @longest_wait(now)
  @pacer.load(@draft.waiting()[..count].map(word => word.text).join(" "))
  @draft.mark_captioned(count)
}
