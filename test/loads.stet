// The largest services, which several scripts send.
import ./harness { check, count_captions }

// A word takes a key and a space, so the quota of 500,000 keystrokes allows no more than this.
pub const max_words = 250_000

// Its words are all "a".
pub fn most_words() -> Text { whole_quota_of("a", stamp: 0) }

// Each of its words is a sentence, and so a caption.
pub fn most_captions(stamp: Int = 0) -> Text { whole_quota_of(".", stamp) }

fn whole_quota_of(word: Str, stamp: Int) -> Text {
  words_per_line = 2000
  "TYPE {stamp} {"{word} ".repeat(words_per_line)}\n".repeat(max_words / words_per_line)
}

// ## A service that's too large to keep for its homes

// It doesn't fit in a server with this much memory, though `most_captions` does.
pub const memory_for_huge_service: Setting = "256M"

const cue_count = 60_000
const captions_per_cue = 11  // At width 10, the line takes a row for "a" and ten for its dashes.

// Two keys bring its one line, again and again. It has to be started with `width=10`.
pub fn huge_service() -> Text {
  "HYMN\nLINE a {"-".repeat(100)}\n{"TYPE 0 a\nENTER 0\n".repeat(cue_count)}"
}

pub fn check_huge_typist(lines: [Text], ending: Str) {
  has_all = count_captions(lines) == cue_count * captions_per_cue
  check(has_all and lines.last() == ending, "a huge service's typist")
}

// A home gets just the first of the typist's lines.
pub fn check_huge_home(kept: [Text], typist_lines: [Text], ending: Str) {
  check(count_captions(kept) > max_words and kept.last() == ending, "a huge service's home")
  count = kept.size - 1
  check(kept.size < typist_lines.size and kept[..count] == typist_lines[..count], "what was kept")
}
