// Lets a test write keystrokes as text, in which `<` is a backspace and a newline is Enter.
import ./draft { Key }

pub fn key_for(c: Char) -> Key {
  match c {
    '<' => :backspace
    '\n' => :enter
    else => :character(c)
  }
}
