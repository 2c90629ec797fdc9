// What a typist gives to get its service's name back.

// The digits are private, so no other module can put them in a reply or a log. It can only compare
// two pins.
pub type Pin { digits: Text }

pub fn Pin.parse(text: Str) -> Pin? {
  claim (result is not none)
    == (4 <= text.size <= 12 and text.bytes.all(byte => '0' <= byte <= '9'))
  claim if result is some(pin) { pin.digits == text }

  is_pin = 4 <= text.size <= 12 and text.bytes.all(byte => byte.is_digit())
  if is_pin { Pin { digits: text } } else { none }
}
