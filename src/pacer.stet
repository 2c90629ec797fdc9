// Releases a passage a row at a time, leaving time to read each. Every caption is made here.
import unicode
import ./book { Place }
import ./rows
import ./terms { Speed, Terms }

const min_reading_time = 1.5s

// Beyond the wait for corrections, it takes this long to type a row and to read the one before.
const usual_delay = 10s

pub type Lag = on_time | behind(Duration) | caught_up

pub type Caption {
  pub readonly number: Int,
  pub readonly at: Duration,  // when to show it, on the keystrokes' clock
  pub readonly text: Text,
  pub readonly place: Place?,    // the prepared line that it's from, or none if it's as typed
  pub readonly delay: Duration,  // how long the typing had been kept waiting by then
  pub readonly lag: Lag,
}

pub type Pacer {
  pub readonly terms: Terms,
  pub readonly unsent: Text = "",  // what's left of the passage
  pub readonly place: Place? = none,
  pub readonly released_count: Int = 0,
  pub readonly free_at: Duration = 0s,  // when the latest caption will have been read
  pub readonly is_behind: Bool = false,
}

pub fn Pacer.new(terms: Terms) -> Pacer { Pacer { terms } }

pub fn Pacer.is_empty(self) -> Bool { @unsent.is_empty() }

pub fn Pacer.load(edit self, take passage: Text, place: Place? = none) {
  proved require @unsent.is_empty()

  @unsent = passage
  @place = place
}

// Returns the passage's next row, unless the reader is still on the last one. `delay` is how long
// the typing has been kept waiting.
pub fn Pacer.release(edit self, now: Duration, delay: Duration) -> Caption? {
  claim (result is not none) == (not (old @unsent).is_empty() and now >= old @free_at)
  claim if result is none { identical(self, old self) }
  claim if result is some(caption) {
    // It fits the width.
    unicode.display_width(caption.text) <= @terms.width
      // Nothing is lost from the passage but the space between two rows.
      and (old @unsent == caption.text + @unsent or old @unsent == caption.text + " " + @unsent)
      // It gets through some of the passage.
      and @unsent.size < (old @unsent).size
      // It follows the one before, and doesn't replace it.
      and caption.number == old @released_count + 1
      and @released_count == caption.number
  }

  // The next one has to wait until it's been read, at the agreed speed, and for at least 1.5 s.
  // A Duration stops growing in the end, but no stamp is over 317 years.
  claim if result is some(caption) and 0s <= now <= 24h * 365 * 1000 {
    caption.at == now
      and @free_at - now >= 1.5s
      and (@free_at - now).ms() * @terms.speed >= unicode.display_width(caption.text) * 1000
  }

  // A long delay is always reported, and a short one never is.
  claim if result is some(caption) {
    if delay > @terms.wait + 10s {
      caption.lag == :behind(delay)
    } else {
      caption.lag is not :behind(_)
    }
  }

  // The first caption to be on time again says so, and no other does.
  claim if result is some(caption) {
    @is_behind == (caption.lag is :behind(_))
      and (caption.lag is :caught_up) == (old @is_behind and not @is_behind)
  }

  if @is_empty() or now < @free_at { return none }

  text = @cut_row()
  @free_at = now + reading_time(text, @terms.speed)
  was_behind = replace(edit @is_behind, delay > @terms.wait + usual_delay)
  lag: Lag = if @is_behind { :behind(delay) } else if was_behind { :caught_up } else { :on_time }
  Caption { number: @released_count, at: now, text, place: @place, delay, lag }
}

// Passes over the next row. It takes its number, but no time.
pub fn Pacer.skip_row(edit self) {
  proved require not @unsent.is_empty()

  _ = @cut_row()
}

fn Pacer.cut_row(edit self) -> Text {
  size = rows.first_row_size(@unsent, @terms.width)
  text = copy @unsent[..size]
  @unsent = copy @unsent[size..].trim_prefix(" ")
  @released_count += 1
  text
}

fn reading_time(text: Str, speed: Speed) -> Duration {
  max(min_reading_time, Duration.from_ms((unicode.display_width(text) * 1000).ceil_div(speed)))
}
