// The lines that go each way. README.md describes them.
import ./draft { Key }
import ./pacer { Caption }
import ./pin { Pin }
import ./terms { Speed, Terms, Wait, Width }

pub const max_line_size = 4096
const max_stamp_ms = 10_000_000_000_000  // This leaves room for Unix times.
const max_name_size = 40

// A service's name is in lower case, and one that has none can't be watched. One that has no pin
// can't be replaced.
pub data Start { terms: Terms = Terms {}, name: Text? = none, pin: Pin? = none }

// A home's width and speed default to the service's. `after` is the last number that it got.
pub data Watch { name: Text, width: Width? = none, speed: Speed? = none, after: Int? = none }

pub type Opening = start(Start) | watch(Watch)
pub type Command = piece | line(Text) | keys(stamp: Duration, keys: List<Key>) | end

// Why the server ends a connection early.
pub table Problem | word: Str {
  expected_start  | "expected-start"
  bad_setting     | "bad-setting"
  name_taken      | "name-taken"
  no_service      | "no-service"
  bad_line        | "bad-line"
  no_piece        | "no-piece"
  after_end       | "after-end"
  over_quota      | "over-quota"
  cut_off         | "cut-off"
  replaced        | "replaced"
  too_long        | "too-long"
  idle            | "idle"
  busy            | "busy"
  shutting_down   | "shutting-down"
}

// Reads a connection's first line, such as `START width=40 speed=10` or `WATCH grace speed=4`.
pub fn parse_opening(line: Str) -> Opening fails Problem {
  words = line.words().list()
  match words {
    ["START", ..] => :start(parse_start(words[1..]))
    ["WATCH", name, ..] => :watch(parse_watch(name, words[2..]))
    ["WATCH"] => fail Problem.bad_setting
    else => fail Problem.expected_start
  }
}

fn parse_start(settings: [Str]) -> Start fails Problem {
  var start = Start {}
  for setting in settings {
    if setting.strip_prefix("name=") is some(name) {
      start.name = parse_name(name)
    } else if setting.strip_prefix("pin=") is some(digits) {
      start.pin = Pin.parse(digits) else fail Problem.bad_setting
    } else {
      start.terms = with_setting(start.terms, setting) else fail Problem.bad_setting
    }
  }

  if start.pin is not none and start.name is none { fail Problem.bad_setting }
  start
}

fn parse_watch(name: Str, settings: [Str]) -> Watch fails Problem {
  var watch = Watch { name: parse_name(name) }
  for setting in settings {
    watch = with_home_setting(watch, setting) else fail Problem.bad_setting
  }

  watch
}

fn parse_name(name: Str) -> Text fails Problem {
  is_plain = name.bytes.all(byte => byte.is_letter() or byte.is_digit() or byte == '-')
  if not is_plain or not (1 <= name.size <= max_name_size) { fail Problem.bad_setting }
  name.lower_ascii()
}

fn with_setting(terms: Terms, setting: Str) -> Terms? {
  (name, digits) = setting.cut('=')
  value = try (try digits).parse_digits(10)
  match name {
    "width" => Terms { ..terms, width: try Width.of(value) }
    "speed" => Terms { ..terms, speed: try Speed.of(value) }
    "wait" => Terms { ..terms, wait: try Wait.of(Duration.from_ms(value)) }
    else => none
  }
}

fn with_home_setting(watch: Watch, setting: Str) -> Watch? {
  (name, digits) = setting.cut('=')
  value = try (try digits).parse_digits(10)
  match name {
    "width" => Watch { ..watch, width: try Width.of(value) }
    "speed" => Watch { ..watch, speed: try Speed.of(value) }
    "after" => Watch { ..watch, after: try Int.of(value) }
    else => none
  }
}

// Reads any later line.
pub fn parse_command(line: Str) -> Command? {
  (name, rest) = line.cut(' ')
  if name == "HYMN" or name == "READING" { return :piece }  // The title is only for people.
  if name == "LINE" { return :line(rest else "") }
  if name == "END" and rest is none { return :end }

  (digits, argument) = (try rest).cut(' ')
  stamp = Duration.from_ms(try parse_number(digits, max_stamp_ms))
  match name {
    "TYPE" => :keys(stamp, (try argument).char_list().map(c => Key.character(c)))
    "BACK" =>
      :keys(stamp, List.filled(try parse_number(argument else "1", max_line_size), Key.backspace))
    "ENTER" if argument is none => :keys(stamp, [:enter])
    else => none
  }
}

fn parse_number(digits: Str, limit: Int) -> Int? {
  number = try digits.parse_digits(10)
  if number <= limit { Int(number) } else { none }
}

pub fn caption_lines(caption: Caption) -> Text {
  report = match caption.lag {
    :on_time => ""
    :behind(delay) => "BEHIND {delay.ms()}\n"
    :caught_up => "CAUGHT-UP\n"
  }

  source = if caption.place is some(place) { "{place.piece}.{place.line}" } else { "typed" }
  "{report}CAPTION {caption.number} {caption.at.ms()} {source} {caption.text}\n"
}

pub const done_line = "DONE\n"

pub fn ready_line(terms: Terms) -> Text {
  "READY width={terms.width} speed={terms.speed} wait={terms.wait.ms()}\n"
}

pub fn error_line(problem: Problem) -> Text { "ERR {problem.word}\n" }
