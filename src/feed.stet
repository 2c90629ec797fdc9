// What a named service keeps for its homes: all its captions, its clock and how it ended. Homes
// only read it, each at its own place, so none of them can hold it up.
import ./budget
import ./pacer { Caption }
import ./service_clock { ServiceClock }
import ./terms { Terms }

pub type Ending = done | cut_off

// All that a home has to know at one moment, but for the captions.
pub data Status {
  time: Duration,
  is_clock_running: Bool,
  ending: Ending?,    // Once there's an ending, there will be no more captions.
  is_replaced: Bool,  // That comes before the ending, if its last words have yet to be captioned.
  revision: Int,      // It changes whenever the feed does.
}

pub type Feed {
  pub readonly terms: Terms,
  pub readonly captions: List<Caption> = [],
  pub readonly text_size: Size = 0,  // in bytes
  pub readonly revision: Int = 0,
  pub readonly is_replaced: Bool = false,  // A later service has taken its name.
  capacity: Int = 0,                       // of `captions`
  clock: ServiceClock = ServiceClock(),
  running_since: MonotonicTime? = none,  // when `clock` was right, if it's been running since
  ending: Ending? = none,
}
  claim @text_size == @captions.sum(caption => caption.text.size)
  // A caption is never changed or taken back.
  claim every method {
    @captions.size >= old @captions.size and @captions[..old @captions.size] == old @captions
  }

pub fn Feed.new(terms: Terms) -> Feed { Feed { terms } }

pub fn Feed.add(edit self, take caption: Caption) {
  @text_size = Size.of(@text_size + caption.text.size) else panic("no machine holds 2^56 bytes")

  // Left to itself, the list would double, and take more than `memory` says.
  if @captions.size >= @capacity {
    @capacity = @captions.size + @captions.size / 8 + 16
    @captions.reserve_exact(@capacity - @captions.size)
  }

  @captions.push(caption)
  @revision += 1
}

pub fn Feed.memory(self) -> Int { budget.memory_for_feed(@captions.size, @text_size) }

pub fn Feed.set_clock(edit self, clock: ServiceClock, running_since: MonotonicTime?) {
  @clock = clock
  @running_since = running_since
  @revision += 1
}

// The first ending stands, and the clock runs on from it.
pub fn Feed.finish(edit self, ending: Ending, now: MonotonicTime) {
  @ending = @ending else ending
  @set_clock(@clock, @running_since else now)
}

pub fn Feed.mark_replaced(edit self) {
  @is_replaced = true
  @revision += 1
}

pub fn Feed.status(self, now: MonotonicTime) -> Status {
  var clock = @clock
  if @running_since is some(since) { clock.run_for(now - since) }
  Status {
    time: clock.time(),
    is_clock_running: @running_since is not none,
    ending: @ending,
    is_replaced: @is_replaced,
    revision: @revision,
  }
}

// How many captions are due by `time`. A service that's been cut short has later ones too.
pub fn Feed.count_due_by(self, time: Duration) -> Size {
  @captions.partition_point(caption => caption.at <= time)
}
