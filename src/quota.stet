// How much one service may send, and how long it may be silent.
import ./protocol { Command, Problem }

const max_keystrokes = 500_000  // That's over thirteen hours at 120 words a minute.
const max_prepared_lines = 5000
const max_prepared_size = 500_000  // in bytes
pub const max_silence = 4h         // The program may connect long before the service begins.

// What a service has used so far.
pub type Quota { keystroke_count: Size = 0, line_count: Size = 0, prepared_size: Size = 0 }

pub fn Quota.new() -> Quota { Quota {} }

// A command that would pass a limit is refused whole.
pub fn Quota.spend(edit self, command: Command) fails Problem {
  match command {
    :line(text) => {
      is_full = @line_count >= max_prepared_lines or @prepared_size + text.size > max_prepared_size
      if is_full { fail Problem.over_quota }
      @line_count += 1
      @prepared_size += text.size
    }
    :keys(_, keys) => {
      if @keystroke_count + keys.size > max_keystrokes { fail Problem.over_quota }
      @keystroke_count += keys.size
    }
    :piece | :end => {}
  }
}
