// Follows the clock that stamps the keystrokes, so that captions keep coming while the typist
// rests.
import ./draft { KeyTime }

data Reading { stamp: Duration, arrived_at: MonotonicTime }

// It runs on from the keystroke that arrived soonest after it was typed. So a late one can't set it
// back, and a recording that's sent all at once is captioned as it would have been live.
pub type ServiceClock { anchor: Reading? = none }

pub fn ServiceClock.new() -> ServiceClock { ServiceClock {} }

// It stands at 0 until the first keystroke.
pub fn ServiceClock.time(self, now: MonotonicTime) -> Duration {
  anchor = @anchor else return 0s
  anchor.stamp + (now - anchor.arrived_at).round_down(1ms)
}

pub fn ServiceClock.receive(edit self, stamp: Duration, now: MonotonicTime) -> KeyTime {
  // Delays are measured from the stamp, and no key is received before it was typed.
  claim result.typed == stamp and result.received >= stamp

  if @anchor is none or stamp > @time(now) { @anchor = Reading { stamp, arrived_at: now } }
  KeyTime { typed: stamp, received: @time(now) }
}
