import sim
import unicode
import ./audit { Audit, Look }
import ./rehearsal { Rehearsal }
import ./terms { Wait, Width }

fn captions_for(keys: Str) -> List<Text> {
  var service = Rehearsal()
  service.write(keys)
  service.finish()
}

test "a prompt correction is never seen" {
  expect captions_for("Good mroning<<<<<<orning, all.") == ["Good morning, all."]
  expect captions_for("Let su pray.<<<<<<<<us pray.") == ["Let us pray."]
}

test "a caption comes when its last word has waited" {
  var service = Rehearsal(Terms { wait: 2s })
  service.write("Amen.")
  service.wait(1900ms)
  expect service.shown() == []
  service.wait(100ms)
  expect service.shown() == ["Amen."]
}

test "words are held while the typist is backspacing toward them" {
  var service = Rehearsal()
  service.write("Page ten. Plea")
  service.write("<<<<<<<<wo.", 300ms)
  expect service.finish() == ["Page two."]
}

test "rows break at Enter, at the end of a sentence and at a pause" {
  expect captions_for("Notices\nWelcome. Tea is |in the hall")
    == ["Notices", "Welcome.", "Tea is", "in the hall"]
  expect captions_for("We thank Mrs. Lee of St. Mark's.") == ["We thank Mrs. Lee of St. Mark's."]
}

test "a title isn't the end of a clause, nor of a sentence if it's in brackets or quotes" {
  expect captions_for("We all thank Mrs. Lee for the flowers today.")
    == ["We all thank Mrs. Lee for", "the flowers today."]
  expect captions_for("Tea (St. Mark's) and “Dr. Who”.") == ["Tea (St. Mark's) and “Dr. Who”."]
}

test "a long sentence breaks at its clauses" {
  expect captions_for("When they had gone, an angel appeared to Joseph in a dream.")
    == ["When they had gone,", "an angel appeared to Joseph", "in a dream."]
}

test "a hesitation within a word doesn't split it" {
  var service = Rehearsal()
  service.write("Nebuch")
  service.wait(3s)
  service.write("adnezzar.")
  expect service.finish() == ["Nebuchadnezzar."]
}

test "a slow typist's words don't wait for a full row" {
  var service = Rehearsal()
  service.write("we give thanks", 800ms)
  expect service.shown() == ["we give"]
}

test "a correction that comes too late is captioned as a whole word" {
  expect captions_for("Turn to Mark |<<<tthew.") == ["Turn to Mark", "Matthew."]
}

test "a late full stop doesn't repeat its word, but a late letter or digit does" {
  expect captions_for("Go in peace|. Amen.") == ["Go in peace", "Amen."]
  expect captions_for("Go in peace |<<e, all.") == ["Go in peace", "all."]
  expect captions_for("John 3|:16.") == ["John 3", "3:16."]
}

test "a backlog can still be corrected" {
  var service = Rehearsal(Terms { speed: 1 })
  service.write("Please stand. Hymn ten. |<<<<wo.")
  expect service.finish() == ["Please stand.", "Hymn two."]
}

test "a word that's wider than the captions is spread over several" {
  var service = Rehearsal(Terms { width: 10 })
  service.write("O Mahershalalhashbaz, go")
  expect service.finish() == ["O", "Mahershala", "lhashbaz,", "go"]
}

test "each row of a wide word says how long it has waited" {
  var service = Rehearsal(Terms { width: 10, speed: 1 })
  service.write("Llanfairpwllgwyngyllgogerychwyrn.", 0s)
  expect service.finish() == ["Llanfairpw", "llgwyngyll", "gogerychwy", "rn."]
  expect service.lags() == [:on_time, :on_time, :behind(21500ms), :behind(31500ms)]
}

test "a row is as late as its earliest word, wherever that is in it" {
  var service = Rehearsal()
  service.wait(30s)
  service.write("Go in ", 0s)
  service.write("peace.", 0s, held_up: 20s)
  expect service.finish() == ["Go in peace."] and service.lags() == [:behind(21500ms)]
}

test "a late correction isn't called a delay" {
  var service = Rehearsal()
  service.write("John 3||||:16.")
  expect service.finish() == ["John 3", "3:16."] and service.lags() == [:on_time, :on_time]
}

test "steady typing isn't called a delay" {
  var service = Rehearsal()
  service.write(
    "and it came to pass in those days that there went out a decree ".repeat(9),
    each(120ms, 200ms, 500ms),
  )
  _ = service.finish()
  expect service.captions.all(caption => caption.lag is :on_time)
}

// ## The rules, on generated services

// These share beginnings, repeat themselves and each other, and run from one word to several rows.
const pieces: List<Text> = [
  "Sing praise, sing praise to God!\nSing praise to God\nAmen.\nTo God sing praise, to God sing amen, amen, amen",
  "Sing praise to God, sing!\namen\nPraise God\nGod, sing to God",
]

// "go" is how "God" begins, so a line could hide it.
table Stroke | keys: Str {
  sing       | "sing "
  praise     | "praise "
  to_god     | "to god "
  amen       | "amen "
  opening    | "sing praise "
  long_line  | "\nto god sing praise "
  whole_line | "sing praise sing praise to god "
  lookalike  | "to go "
  full_stop  | "to go. "
  cut_short  | "to go\n"
  broken_off | "to go|"
  lead_in    | "to "
  short_word | "go\n"
  space      | " "
  dash       | "- "
  other      | "zeal "
  held_up    | "sing "
  wide       | "主の祈りを唱えましょう "
  stop       | "zeal. "
  slip       | "sni<<<"
  enter      | "\n"
  silence    | "|"
  backspace  | "<"
  late_stop  | "|<. "
}

type Pace = Int where 0 <= it <= 900  // milliseconds between keys

fn play(terms: Terms, strokes: [Stroke], pace: Pace, is_prepared: Bool) -> Rehearsal {
  var service = Rehearsal(terms)
  if is_prepared {
    for piece in pieces { service.prepare(piece) }
  }

  for stroke in strokes {
    held_up = if stroke is :held_up { 15s } else { 0s }
    service.write(stroke.keys, Duration.from_ms(pace), held_up)
  }

  service
}

// What the typist is left with.
fn final_text(strokes: [Stroke]) -> Text {
  var text = ""
  for c in strokes.map(stroke => stroke.keys).join("").replace("|", "").chars {
    if c == '<' { _ = text.pop() } else { text.push_char(c) }
  }

  text
}

// Plays a service again one look at a time, so that an Audit can check each.
fn check_service(terms: Terms, strokes: [Stroke], pace: Pace) {
  var service = play(terms, strokes, pace, is_prepared: true)
  _ = service.finish()

  var captioner = play(terms, [], pace, is_prepared: true).captioner
  var audit = Audit(terms, pieces), captions = List<Caption>()
  for (key, time) in service.presses {
    captions += captioner.look_until(time.received, edit audit)
    captioner.press(key, time)
    audit.press(key, time)
  }

  captions += captioner.look_until(service.now, edit audit)
  audit.check_end(final_text(strokes))
  expect captions == service.captions and service.captioner.next_look is none
}

fn Captioner.look_until(edit self, now: Duration, edit audit: Audit) -> List<Caption> {
  var captions = List<Caption>()
  while @next_look is some(at) and at <= now {
    caption = @next_caption(at)
    audit.check(Look { at, caption, captioned: @draft.captioned, line_start: @current?.first_word })
    if caption is some(released) { captions.push(released) }
  }

  captions
}

test "with nothing prepared, the captions are exactly the typing" (
  terms: Terms,
  strokes: List<Stroke>,
  pace: Pace,
) {
  // A late correction is shown as well as what it corrects, so those are left to the next test.
  prompt = strokes.filter(stroke => stroke is not :backspace | :late_stop | :broken_off)
  var service = play(Terms { ..terms, wait: max(terms.wait, 1s) }, prompt, pace, is_prepared: false)
  expect service.finish().join("").replace(" ", "") == final_text(prompt).words().list().join("")
}

test "every word and delay is accounted for" (terms: Terms, strokes: List<Stroke>, pace: Pace) {
  check_service(terms, strokes, pace)
}

// Drawn terms are mostly too roomy for a line or a word to take several rows, or to fall behind.
type NarrowWidth = Int where 10 <= it <= 20
type SlowSpeed = Int where 1 <= it <= 4

test "every word and delay is accounted for, on narrow, slow captions" (
  width: NarrowWidth,
  speed: SlowSpeed,
  wait: Wait,
  strokes: List<Stroke>,
  pace: Pace,
) {
  check_service(Terms { width, speed, wait }, strokes, pace)
}

test "every word and delay is accounted for, whatever follows the start of a line" {
  (terms, pace) =
    each((Terms {}, 200), (Terms { wait: 0s }, 500), (Terms { width: 10, speed: 1 }, 50))
  for first in Stroke.all {
    for second in Stroke.all {
      check_service(terms, [:long_line, first, second, :sing], pace)
    }
  }
}

test "every word and delay is accounted for, whatever follows a word that's broken off" {
  terms = each(Terms {}, Terms { width: 10, speed: 1 })
  for first in Stroke.all {
    for second in Stroke.all {
      check_service(terms, [:long_line, :broken_off, first, second], 200)
    }
  }
}

test "every word and delay is accounted for, whatever comes before a short word and Enter" {
  terms = each(Terms {}, Terms { wait: 10s })  // The line comes before the word, or after it.
  for first in Stroke.all {
    for second in Stroke.all {
      check_service(terms, [:long_line, :lead_in, first, second, :short_word], 200)
    }
  }
}

test "every word and delay is accounted for, whatever a line's last words run on into" {
  terms = each(Terms {}, Terms { width: 10, speed: 1 })
  for first in Stroke.all {
    for second in Stroke.all {
      check_service(terms, [:opening, :opening, :silence, :to_god, first, second, :sing], 200)
    }
  }
}

test "every caption fits, and can be read before the next" (
  terms: Terms,
  strokes: List<Stroke>,
  pace: Pace,
) {
  var service = play(terms, strokes, pace, is_prepared: true)
  _ = service.finish()
  for index, caption in service.captions {
    columns = unicode.display_width(caption.text)
    expect 0 < columns <= terms.width and caption.number == index + 1
    next = service.captions.get(index + 1) else continue
    expect next.at - caption.at >= 1.5s
      and (next.at - caption.at).ms() * terms.speed >= columns * 1000
  }
}

test "later keys never change what was released" (
  terms: Terms,
  first: List<Stroke>,
  later: List<Stroke>,
  pace: Pace,
) {
  released = play(terms, first, pace, is_prepared: true).captions
  var service = play(terms, first + later, pace, is_prepared: true)
  _ = service.finish()
  expect service.captions.first_items(released.size) == released
}

// Returns the captions that `keys` bring, after some typing that's all been captioned.
fn captions_after(typing: Str, late_keys: Str, keys: Str) -> List<Text> {
  var service = Rehearsal()
  for piece in pieces { service.prepare(piece) }

  service.write(typing)
  count = service.finish().size
  service.write("{late_keys}{keys}")
  copy service.finish()[count..]
}

// Each line's first words, from one to all of them.
const openings: List<Text> = pieces.join("\n").lines().flat_map(line => {
  words = plain(line).words().map(word => copy word)
  List.filled_by(words.size, last => words[..=last].join(" "))
})

test "a late stop after any line's first words changes none of the captions that follow" {
  for first in openings {
    for second in openings {
      expect captions_after(first, ".", "\n{second}\n") == captions_after(first, "", "\n{second}\n")
    }
  }
}

// Each of these leaves the last word as it was, give or take its stops.
type Fidget = stop | slip | slip_with_spaces | retyping
type Fidgets = List<Fidget> where it.size <= 190  // Past 200 bytes, stops make a word of their own.

fn keys_for(fidgets: [Fidget], typing: Str) -> Text {
  var keys = "", text = copy typing
  for fidget in fidgets {
    match fidget {
      :stop => {
        stop = sim.one_of(".,;:!?".char_list())
        keys.push_char(stop)
        text.push_char(stop)
      }
      :slip => keys.add("x<")
      :slip_with_spaces => keys.add("Go on\n<<<<<<")
      :retyping => {
        tail = text.last_bytes(Sim.below(10))
        keys.add("<".repeat(tail.size) + tail)
      }
    }
  }

  keys
}

test "whatever leaves the word before a pause as it was, the next words get the same captions" (
  fidgets: Fidgets,
) {
  typing = sim.one_of(["zeal and more zeal", "to god sing praise", "to god sing praise to"])
  next = sim.one_of(openings + ["go", "god sing amen zeal", "to god sing amen zeal"])
  keys = keys_for(fidgets, typing)
  captions = captions_after(typing, keys, " {next}\n")
  if captions == captions_after(typing, "", " {next}\n") { return }

  // Words that are erased altogether and typed again may be shown again. Then the pause follows
  // typed text, and not a line.
  expected = captions_after("zeal", "", " {next}\n")
  expect fidgets.has(:retyping) and captions.size > expected.size
  expect captions.last_items(expected.size) == expected
}

test "a pause stands after words that were typed again, even if they're shown again" {
  keys = "<<<<<<<<<praise to{"Go on\n<<<<<<".repeat(3)}<<to"
  expect captions_after("to god sing praise to", keys, " sing praise sing praise\n")
    == ["praise", "to", "Sing praise, sing praise to God!"]
}

test "a stop that makes a word of its own is shown, and the pause still counts" {
  late_keys = each(" .", ".".repeat(195))
  expect captions_after("to god sing praise", late_keys, " to god sing praise\n")
    == [".", "To God sing praise,", "to God sing amen, amen, amen"]
}

type FewWords = Int where 0 <= it <= 8

test "a title's full stop moves no break, whether it's typed or prepared" (
  width: Width,
  before: FewWords,
  after: FewWords,
  is_prepared: Bool,
) {
  title = each("", "(", "[", "\"", "“", "‘") + each("Mrs", "ST", "dr")
  start = "let us ".repeat(before) + title
  end = " and all".repeat(after) + " go"
  expect breaks_in("{start}.{end}", width, is_prepared)
    == breaks_in("{start}x{end}", width, is_prepared)
}

// These are README.md's, without their last stops.
const abbreviated = """
  Mr Mrs Ms Dr St Rev Fr Sr
  A B C D E F G H J K L M N O P Q R S T U V W X Y Z
  a.m p.m pp vv ch
  Gen Deut Ps Prov Isa Jer Matt Rom Cor Gal Eph Phil Col Thess Heb
  """

test "no abbreviation's full stop moves a break, in any capitals, typed or prepared" {
  width: Width = each(16, 32, 200)
  is_prepared = each(false, true)
  for word in abbreviated.words() {
    for spelling in [copy word, word.lower_ascii(), word.upper_ascii(), "({word}"] {
      (start, end) = ("we read {spelling}", " and then we all go home")
      expect breaks_in("{start}.{end}", width, is_prepared)
        == breaks_in("{start}x{end}", width, is_prepared)
    }
  }
}

test "any other word's full stop ends a caption" {
  letters = "abcdefghijklmnopqrstuvwxyz".char_list()
  listed = abbreviated.words().map(word => word.lower_ascii())
  words = letters.flat_map(first => letters.map(second => "{first}{second}"))
    + listed.flat_map(word => ["{word}e", "e{word}"])
    + ["I", "i", "1", "é", "C.S", "Mark", "Job"]
  for word in words.filter(word => not listed.has(word)) {
    expect captions_for("So {word}. Go.") == ["So {word}.", "Go."]
  }
}

// Returns the size of each caption.
fn breaks_in(text: Str, width: Width, is_prepared: Bool) -> List<Int> {
  var service = Rehearsal(Terms { width })
  if is_prepared { service.prepare(text) }
  service.write("{text}\n", 0s)
  service.finish().map(row => Int(row.size))
}

test "every short phrase is substituted just when it clearly starts one line" {
  vocabulary: List<Text> = ["sing", "praise", "to", "god", "amen"]
  lines = pieces.flat_map(piece => piece.lines().map(line => copy line))
  var phrases = vocabulary
  for word_count in 1..=5 {
    for phrase in phrases {
      started = Set.of(lines.map(line => plain(line)).filter(line => line.starts_with("{phrase} ")))
      var service = play(Terms { width: 200 }, [], 0, is_prepared: true)
      service.write("{phrase}\n", 0s)
      first = service.finish()[0]
      if started.size == 1 and (word_count >= 4 or started.has("{phrase} ")) {
        expect lines.has(first) and started.has(plain(first))
      } else if service.captions[0].place is none {
        expect first == phrase
      } else {
        // Otherwise it's only substituted if a whole line was typed, and more after it.
        expect phrase.starts_with(plain(first))
        expect lines.all(
          line => plain(line) == plain(first) or not plain(line).starts_with(plain(first))
        )
      }
    }

    phrases = phrases.flat_map(phrase => vocabulary.map(word => "{phrase} {word}"))
  }
}

fn plain(line: Str) -> Text {
  line.lower_ascii().replace(",", "").replace("!", "").replace(".", "") + " "
}
