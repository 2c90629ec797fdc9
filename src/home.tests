import ./protocol
import ./rehearsal { Rehearsal }
import ./terms { Speed, Width }

// Types some text all at once, on the usual terms.
fn captions_of(text: Str) -> List<Caption> {
  var service = Rehearsal()
  service.write(text, interval: 0s)
  _ = service.finish()
  service.captions
}

const greeting = "Please stand. We sing the first hymn."

// Returns what a home gets after its first `skipped_count` captions.
fn watch(sources: [Caption], take home: Home, skipped_count: Int = 0) -> List<Caption> {
  var captions = List<Caption>()
  for source in sources {
    home.load(source)
    while not home.is_empty() and home.last_number() < skipped_count { home.skip() }
    while home.next_caption(until: none) is some(caption) { captions.push(caption) }
  }

  captions
}

fn lines_of(captions: [Caption]) -> Text {
  captions.map(caption => protocol.caption_lines(caption)).join("")
}

test "a narrow, slow home gets the captions broken and timed for itself" {
  expect lines_of(watch(captions_of(greeting), Home(Terms { width: 14, speed: 4 }, 0s))).lines()
    == [
      "CAPTION 1 1500 typed Please stand.",
      "CAPTION 2 4750 typed We sing the",
      "CAPTION 3 7500 typed first hymn.",
    ]
}

test "a caption waits for the clock" {
  var home = Home(Terms {}, 0s)
  home.load(captions_of(greeting)[0])
  expect home.next_caption(until: 1499ms) is none
  expect home.next_caption(until: 1500ms)?.text == "Please stand."
}

test "skipped captions take numbers but no time, and a late home is told its delay" {
  expect lines_of(watch(captions_of(greeting), Home(Terms { width: 14, speed: 1 }, 12s), 2))
    == "BEHIND 12000\nCAPTION 3 12000 typed first hymn.\n"
}

type WordSize = Int where 1 <= it <= 50
type Words = List<(WordSize, Bool)> where it.size <= 30

// The words are runs of one letter, and some end a sentence.
fn text_of(words: Words) -> Text {
  words.map(((size, has_stop)) => "x".repeat(size) + if has_stop { "." } else { "" }).join(" ")
}

test "a home gains nothing by being wider or faster than the service" (
  words: Words,
  width: Width,
  speed: Speed,
) {
  sources = captions_of(text_of(words))
  expect watch(sources, Home(Terms { width: max(width, 32), speed: max(speed, 12) }, 0s)) == sources
}

test "at one width a number always means the same words, and none is lost" (
  words: Words,
  width: Width,
  speed: Speed,
  skipped_count: u8,
) {
  sources = captions_of(text_of(words))
  whole = watch(sources, Home(Terms { width }, 0s))
  expect whole.map(caption => caption.text).join("").replace(" ", "")
    == text_of(words).replace(" ", "")

  rest = watch(sources, Home(Terms { width, speed }, 1m), skipped_count)
  expect rest.map(caption => (caption.number, caption.text))
    == whole
      .filter(caption => caption.number > skipped_count)
      .map(caption => (caption.number, caption.text))
}
