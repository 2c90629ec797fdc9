// Plays keystrokes to a Captioner, and collects its captions.
import ./captioner { Captioner }
import ./draft { Key, KeyTime }
import ./keyboard { key_for }
import ./pacer { Caption, Lag }
import ./terms { Terms }

pub data Rehearsal {
  captioner: Captioner,
  now: Duration = 0s,
  presses: List<(Key, KeyTime)> = [],
  captions: List<Caption> = [],
}

pub fn Rehearsal.new(terms: Terms = Terms {}) -> Rehearsal {
  Rehearsal { captioner: Captioner(terms) }
}

pub fn Rehearsal.prepare(edit self, piece: Str) {
  @captioner.begin_piece()
  for line in piece.lines() { expect @captioner.add_line(line) }
}

pub fn Rehearsal.wait(edit self, time: Duration) {
  @now += time
  while @captioner.next_caption(@now) is some(caption) { @captions.push(caption) }
}

// Types at 60 words a minute by default. `<` is a backspace, and `|` is a silence of five seconds.
// `held_up` is how long each key took to arrive.
pub fn Rehearsal.write(edit self, keys: Str, interval: Duration = 200ms, held_up: Duration = 0s) {
  for c in keys.chars {
    if c == '|' {
      @wait(5s)
      continue
    }

    @wait(interval)
    time = KeyTime { typed: max(@now - held_up, 0s), received: @now }
    @captioner.press(key_for(c), time)
    @presses.push((key_for(c), time))
  }
}

pub fn Rehearsal.shown(self) -> List<Text> { @captions.map(caption => caption.text) }

pub fn Rehearsal.lags(self) -> List<Lag> { @captions.map(caption => caption.lag) }

// Waits for the rest of the captions, and returns the text of them all.
pub fn Rehearsal.finish(edit self) -> List<Text> {
  @wait(24h)
  @shown()
}
