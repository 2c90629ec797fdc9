// Books and typing that are within the quotas, but slow to match.

// This note's wording is three times its size.
const notes = "{"\u{1d160}".repeat(49)} ".repeat(20)
const long_words = "LINE {notes}z\n".repeat(122) + "TYPE 0 {notes}\n"
pub const long_words_and_dashes = long_words + "TYPE 0 {"- ".repeat(1950)}\n".repeat(6)

const many_words = "a ".repeat(2000)
pub const repeated_line = "HYMN\n" + "LINE {many_words}\n".repeat(120)

// Each look at this typing takes a while, and each slip keeps it waiting for a hundred of them.
pub fn repeated_slips() -> Text {
  repeated_line
    + List
      .filled_by(15, round => {
        "TYPE {round * 1_000_000} {many_words[2..]}\nTYPE {round * 1_000_000 + 9900} slip. \n"
      })
      .join("")
}

// Each makes a different part of a look as costly as the quotas allow. Its last word is a slip that
// has yet to settle, which keeps all the others waiting.
pub fn costly_services() -> List<Text> {
  long_tie = List.filled_by(122, index => "LINE {many_words}{index}\n").join("")
  narrowing = "LINE {many_words}\n".repeat(60)
    + List.filled_by(490, count => "LINE {"a ".repeat(count)}z\n").join("")
  services: List<Text> = [
    long_words + "TYPE 0 {"— ".repeat(975)}\n".repeat(12),
    long_words + "TYPE 0 {"{")".repeat(199)} ".repeat(20)}\n".repeat(124),
    long_tie + "TYPE 0 {many_words}\n",
    narrowing + "TYPE 0 {many_words}\n",
  ]
  services.map(service => "{service}TYPE 9900 slip\n")
}
