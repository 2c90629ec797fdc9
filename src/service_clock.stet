// Follows the clock that stamps the keystrokes, so that captions keep coming while the typist
// rests.
import ./draft { KeyTime }

data Reading { stamp: Duration, waited_since: Duration = 0s }

// It jumps forward to each keystroke, and runs on only while the server waits for more. So a late
// one can't set it back, and a recording that's sent all at once is captioned as it would have been
// live, however long the server takes over it.
pub type ServiceClock { anchor: Reading? = none }

pub fn ServiceClock.new() -> ServiceClock { ServiceClock {} }

// It stands at 0 until the first keystroke.
pub fn ServiceClock.time(self) -> Duration {
  anchor = @anchor else return 0s
  anchor.stamp + anchor.waited_since.round_down(1ms)
}

pub fn ServiceClock.run_for(edit self, waited: Duration) {
  if edit @anchor is some(anchor) { anchor.waited_since += waited }
}

pub fn ServiceClock.receive(edit self, stamp: Duration) -> KeyTime {
  // Delays are measured from the stamp, and no key is received before it was typed.
  claim result.typed == stamp and result.received >= stamp

  if @anchor is none or stamp > @time() { @anchor = Reading { stamp } }
  KeyTime { typed: stamp, received: @time() }
}
