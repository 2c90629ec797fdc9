// Typing that brings more captions than a program can read at once.

// The longest fill the network's buffers a few times.
pub const longest_backlog = 4000
pub type BacklogSize = Int where 1 <= it <= longest_backlog

// How long a program rests after each read. That's short enough for a shutdown to wait for it.
pub type ReaderPause = Duration where 0s <= it <= 2s

// Each is a sentence, and so a caption, and shows if it's lost, repeated or out of order.
pub fn numbered_words(count: Size = longest_backlog) -> List<Text> {
  List.filled_by(count, index => "{index}.")
}

pub fn typing_of(words: [Text]) -> Text {
  words.chunks(500).map(chunk => "TYPE 0 {chunk.join(" ")} \n").join("")
}

// This is for a test that doesn't tell one word from another.
pub fn plain_backlog(count: Size = longest_backlog) -> Text { typing_of(List.filled(count, "Go.")) }
