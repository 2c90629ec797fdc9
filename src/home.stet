// Breaks and times a service's captions for one home. It's given them one at a time, in order.
import unicode
import ./pacer { Caption, Pacer }
import ./terms { Terms }

pub type Home {
  pacer: Pacer,
  joined_at: Duration,                 // on the service's clock
  pub readonly loaded_count: Int = 0,  // how many of the service's captions it's been given
  source_at: Duration = 0s,            // the time of the latest of those
  source_delay: Duration = 0s,
}
  claim every method {
    @pacer.terms == old @pacer.terms and @joined_at == old @joined_at
  }

pub fn Home.new(terms: Terms, joined_at: Duration) -> Home {
  Home { pacer: Pacer(terms), joined_at }
}

// Whether it's ready for the service's next caption.
pub fn Home.is_empty(self) -> Bool { @pacer.is_empty() }

// The number of its latest caption, whether that was released or skipped.
pub fn Home.last_number(self) -> Int { @pacer.released_count }

pub fn Home.load(edit self, source: Caption) {
  proved require @is_empty()

  claim @pacer.unsent == source.text and @pacer.place == source.place
  claim @source_at == source.at and @source_delay == source.delay
  claim @pacer.released_count == old @pacer.released_count
    and @pacer.free_at == old @pacer.free_at
    and @pacer.is_behind == old @pacer.is_behind

  @pacer.load(source.text, source.place)
  @loaded_count += 1
  @source_at = source.at
  @source_delay = source.delay
}

// Passes over a caption from before the home's first.
pub fn Home.skip(edit self) {
  proved require not @is_empty()

  @pacer.skip_row()
}

// The time of its next caption, if it has one.
pub fn Home.next_at(self) -> Duration? {
  if @is_empty() { none } else { max(@source_at, max(@pacer.free_at, @joined_at)) }
}

// Returns its next caption, if that's due by `until`, or with none, whenever it's due.
pub fn Home.next_caption(edit self, until: Duration?) -> Caption? {
  claim (result is not none)
    == ((old self).next_at() is some(at) and (until is none or (until is some(now) and at <= now)))
  claim if result is none { identical(self, old self) }
  claim @source_at == old @source_at and @source_delay == old @source_delay
  claim @pacer.place == old @pacer.place
  claim if result is some(caption) {
    @pacer.released_count == caption.number and @pacer.is_behind == (caption.lag is :behind(_))
  }

  // It fits the home, follows the one before, and loses nothing but the space at a break.
  claim if result is some(caption) {
    unicode.display_width(caption.text) <= @pacer.terms.width
      and caption.number == old @pacer.released_count + 1
      and caption.place == old @pacer.place
      and (old @pacer.unsent == caption.text + @pacer.unsent
        or old @pacer.unsent == caption.text + " " + @pacer.unsent)
  }

  // It comes as early as it can.
  claim if result is some(caption) {
    limits = [@source_at, old @pacer.free_at, @joined_at]
    limits.all(limit => limit <= caption.at) and limits.has(caption.at)
  }

  // The next one waits until it's been read at the home's own speed, and for at least 1.5 s.
  claim if result is some(caption) and 0s <= caption.at <= 24h * 365 * 1000 {
    reading_time = @pacer.free_at - caption.at
    reading_time >= 1.5s
      and reading_time.ms() * @pacer.terms.speed >= unicode.display_width(caption.text) * 1000
  }

  // Its delay is the service's plus how much later it comes, and is reported just if it's long.
  claim if result is some(caption) {
    delay = @source_delay + (caption.at - @source_at)
    if delay > @pacer.terms.wait + 10s {
      caption.lag == :behind(delay)
    } else {
      caption.lag == if old @pacer.is_behind { :caught_up } else { :on_time }
    }
  }

  at = try @next_at()
  if until is some(limit) and at > limit { return none }
  @pacer.release(at, @source_delay + (at - @source_at))
}
