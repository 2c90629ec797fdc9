// The lines that go each way. README.md describes them.
import ./terms { Speed, Terms, Wait, Width }

pub const max_line_size = 4096

// Why the server ends a connection early.
pub table Problem | word: Str {
  expected_start  | "expected-start"
  bad_setting     | "bad-setting"
  too_long        | "too-long"
  idle            | "idle"
  busy            | "busy"
  shutting_down   | "shutting-down"
}

// Reads a connection's first line, such as `START width=40 speed=10`.
pub fn parse_start(line: Str) -> Terms fails Problem {
  words = line.words().list()
  if words is not ["START", ..] { fail Problem.expected_start }

  var terms = Terms {}
  for setting in words[1..] {
    terms = with_setting(terms, setting) else fail Problem.bad_setting
  }

  terms
}

fn with_setting(terms: Terms, setting: Str) -> Terms? {
  (name, digits) = setting.cut('=')
  value = try (try digits).parse_digits(10)
  match name {
    "width" => Terms { ..terms, width: try Width.of(value) }
    "speed" => Terms { ..terms, speed: try Speed.of(value) }
    "wait" => Terms { ..terms, wait: try Wait.of(Duration.from_ms(value)) }
    else => none
  }
}

pub fn ready_line(terms: Terms) -> Text {
  "READY width={terms.width} speed={terms.speed} wait={terms.wait.ms()}\n"
}

pub fn error_line(problem: Problem) -> Text { "ERR {problem.word}\n" }
