import sim
import ./pacer { Lag }
import ./rehearsal { Rehearsal }
import ./terms { Speed, Terms, Width }

const hymn = """
  Amazing grace, how sweet the sound
  That saved a wretch like me!
  The Lord has promised good to me,
  His word my hope secures;
  Through many dangers, toils and snares,
  Amen.
  """

const reading = """
  The Lord is my shepherd; I shall not want.
  The Lord is my light and my salvation.
  That saved us from our enemies.
  """

fn prepared_service() -> Rehearsal {
  var service = Rehearsal(Terms { width: 60 })
  service.prepare(hymn)
  service.prepare(reading)
  service
}

fn captions_for(keys: Str) -> List<Text> {
  var service = prepared_service()
  service.write(keys)
  service.finish()
}

test "four words bring a whole line, as it was printed" {
  keys = each("amazing grace how sweet", "AMAZING grace, how sweet\n", "amazing grace — how sweet ")
  expect captions_for(keys) == ["Amazing grace, how sweet the sound"]
}

test "fewer words are shown as they were typed" {
  expect captions_for("amazing grace how\n") == ["amazing grace how"]
  expect captions_for("amazing grace how swe\n") == ["amazing grace how swe"]
}

test "a short line needs all of its words, and nothing straight after them" {
  expect captions_for("amen\n") == ["Amen."]
  expect captions_for("amen I say to you\n") == ["amen I say to you"]
}

test "typing that starts two lines is left alone until it starts only one" {
  expect captions_for("the lord is my\n") == ["the lord is my"]
  expect captions_for("the lord is my light\n") == ["The Lord is my light and my salvation."]
}

test "a short hesitation doesn't lose the line" {
  var service = prepared_service()
  service.write("the lord is my ")
  service.wait(3s)
  service.write("shepherd\n")
  expect service.finish() == ["The Lord is my shepherd; I shall not want."]
}

// Times are in tenths of a second, as the captioner's looks are.
type WaitTenths = Int where 0 <= it <= 100
type KeyTenths = Int where 1 <= it <= 4
type SharedWords = Int where 3 <= it <= 20
type BusySeconds = Int where 2 <= it <= 30

test "a tie brings its line just if it's broken within eight seconds, or while the reader is busy" (
  wait: WaitTenths,
  pace: KeyTenths,
  shared_words: SharedWords,
  busy: BusySeconds,
) {
  word = each("holy ", "hpo<<oly ")
  interval = 100ms * pace
  before_fork = each(interval, 1500ms)
  opening = "holy ".repeat(shared_words)
  var service = Rehearsal(Terms { width: 200, speed: 1, wait: 100ms * wait })
  service.prepare("{opening}mighty one\n{opening}lord")
  service.write("{"x".repeat(busy)}\n", 0s)
  service.write(word, interval)
  settled_at = service.now - interval + 100ms * wait
  service.write(word.repeat(shared_words - 1), interval)
  service.write("m", before_fork)
  broken_at = service.now
  service.write("ighty\n", interval)

  shown = service.finish()[1..].join(" ")
  give_up_at = max(settled_at + 8s, service.captions[0].at + 1s * busy)
  if broken_at < give_up_at {
    expect shown == "{opening}mighty one"
  } else {
    expect service.captions[1].at == give_up_at and service.captions[1].place is none
    expect shown == "{opening}mighty"
  }
}

test "when a tie's time is up, only a word that may yet be one line's is waited for" {
  (start, rest, first_caption) = each(
    ("li", "ght", (11500ms, "The Lord is my light and my salvation.")),
    ("il", "<<light", (9500ms, "the")),
    ("li\n", "<ght", (9500ms, "the")),
  )
  var service = prepared_service()
  for words in ["the ", "lord is ", "my "] {
    service.write(words, 0s)
    service.wait(3s)
  }

  service.write(start, 0s)
  service.wait(1s)
  service.write("{rest}\n", 0s)
  _ = service.finish()
  expect service.captions[0].at == first_caption.0 and service.captions[0].text == first_caption.1
}

test "a shared opening that's prepared as a line of its own makes no tie" {
  opening = "Lamb of God, you take away the sin of the world,"
  ending = each("have mercy on us.", "grant us peace.")
  var service = Rehearsal(Terms { width: 60 })
  service.prepare("{opening}\nhave mercy on us.\n{opening}\ngrant us peace.")
  service.write("{opening} {ending}", 240ms)
  expect service.finish() == [opening, ending]
  expect service.captions.all(caption => caption.place is not none and caption.lag is :on_time)
}

test "typing that starts just one line may wait longer, until it's clear" {
  var service = prepared_service()
  service.write("through many dangers toils\n", 900ms)
  expect service.finish() == ["Through many dangers, toils and snares,"]
  expect service.captions[0].at == 24900ms
}

test "typing that turns away from a line is shown as it was typed" {
  expect captions_for("The Lord has promised rain.") == ["The Lord has promised rain."]
  expect captions_for("The Lord has promised go on\n") == ["The Lord has promised go on"]
}

test "a finished word isn't taken for the start of a longer one" {
  typing = "The Lord has promised go{each(".", "'", "ʼ", ".ʼ")}"
  expect captions_for(typing) == [typing]
}

test "a word that seemed cut short is shown if it turns out to be whole" {
  line = "The Lord has promised good to me,"
  expect captions_for("The Lord has promised go| on\n") == [line, "go", "on"]
  expect captions_for("The Lord has promised go|.") == [line, "go."]
  expect captions_for("The Lord has promised good| to me\n") == [line]
  expect captions_for("The Lord has promised good|.") == [line]
}

test "a word after a pause is no scrap, even if a space or a slip comes first" {
  keys = each(" |Go", "| Go", " |Fo<<Go", " |Good\n|<<<")
  expect captions_for("the lord has promised{keys}\n")
    == ["The Lord has promised good to me,", "Go"]
}

test "a word after a pause is no scrap if a stop stands alone before it" {
  expect captions_for("the lord has promised |{each(".", "!", "?")} Go\n").last() == "Go"
}

test "a word after a pause settles a tie only if it's whole" {
  for (word, caption) in [("li", "li"), ("light", "The Lord is my light and my salvation.")] {
    var service = prepared_service()
    service.write("the lord is my ")
    service.wait(2s)
    service.write("{word}\n")
    expect service.finish().last() == caption
  }
}

test "a slip that's corrected doesn't lose the line" {
  expect captions_for("through many dnagers <<<<<<<angers toils\n")
    == ["Through many dangers, toils and snares,"]
}

test "a line that's quoted within a sentence isn't substituted" {
  expect captions_for("He sang amazing grace how sweet\n") == ["He sang amazing grace how sweet"]
  expect captions_for("Sing. amazing grace how sweet\n")
    == ["Sing.", "Amazing grace, how sweet the sound"]
}

test "punctuation alone matches nothing" {
  var service = Rehearsal()
  service.prepare("* * *")
  service.write("- - -\n")
  expect service.finish() == ["- - -"]
}

const opening_marks = "- -- ‐ – — ― \" ' '' « » ‹ › “ ” „ ‘ ’ ‚ 「 『"

// Returns the prepared lines that some typing brings.
fn lines_for(keys: Str) -> List<Text> {
  var service = prepared_service()
  service.prepare("— I am the way, and the truth\n« O God »\nThe sound of many waters")
  service.write(keys, 100ms)
  _ = service.finish()
  service.captions.filter(caption => caption.place is not none).map(caption => caption.text)
}

test "the same lines come with one or two opening marks as without them" {
  before = each(
    "",
    "Sit. ",
    "Sit |",
    "He said ",
    "amazing grace how sweet\n",
    "amazing grace how sweet |",
    "amazing grace how sweet |the sound ",
    "the lord has promised good to me ",
    "the lord has promised |",
    "the lord has promised\n",
  )
  marks = List.filled_by(each(1, 2), _ => "{sim.one_of(opening_marks.words().list())} ").join("")
  for line in [
    "i am the way",
    "o god",
    "his word my hope",
    "the sound of many",
    "that saved a wretch",
    "good to me i am",
  ] {
    words = line.words().list()
    for count in 1..=words.size {
      typing = words[..count].join(" ")
      expect lines_for("{before}{marks}{typing}\n") == lines_for("{before}{typing}\n")
    }
  }
}

test "a word after a pause and an opening mark is no scrap" {
  var service = prepared_service()
  service.prepare("Amend your ways")
  service.write("— amen\nthe lord has promised |— Go\n")
  expect service.finish() == ["Amen.", "The Lord has promised good to me,", "— Go"]
}

test "each dash and quotation mark may open a line, and isn't shown" {
  for mark in opening_marks.words() { expect captions_for("{mark} amen\n") == ["Amen."] }
}

test "any other mark, or a third, is shown with the words after it" {
  typing = "{each("*", "(", ",", "/", "[-]", "---", "- *", "* -", "- - -")} amazing grace how sweet"
  expect captions_for("{typing}\n") == [typing]
}

test "an opening mark that's shown before its words doesn't lose the place in the hymn" {
  marks = each("— |", "—| ", "— |« |", "— |« ")
  expect lines_for("the lord has promised\n{marks}his word\n")[1..] == ["His word my hope secures;"]
  expect lines_for("the lord has promised\n{each("* |", "- - |- |")}his word\n")[1..] == []
}

test "a line comes after an opening mark, even if the keys between them are held up" {
  var service = prepared_service()
  service.write("{each("", "Sit. ")}— |")
  service.write("amen\n", held_up: 5s)
  expect service.finish().last_items(2) == ["—", "Amen."]
}

test "the rest of a substituted line isn't shown twice" {
  rest = each(
    "angers toils and snares",
    "angers toils and\n",
    "angers toils and sna\n",
    "angers toils and ",
    "angers toils |and snares\n",
    "angers toils |and\n",
    "angers toils and sn|ares.",
  )
  expect captions_for("through many d{rest}") == ["Through many dangers, toils and snares,"]
}

test "lines that are typed in full need nothing between them" {
  expect captions_for("amazing grace how sweet the sound that saved a wretch like me ")
    == ["Amazing grace, how sweet the sound", "That saved a wretch like me!"]
}

const sung_verse = """
  amazing grace how sweet the sound
  that saved a wretch like me
  i once was lost but now am found
  was blind but now i see
  """

test "a verse that's typed in full shows just its lines, wherever the typist pauses" (
  wait: WaitTenths,
  pace: KeyTenths,
  width: Width,
  speed: Speed,
) {
  var service = Rehearsal(Terms { width, speed, wait: 100ms * wait })
  service.prepare(sung_verse)
  for word in sung_verse.words() {
    (before, after) = sim.one_of([(" ", ""), ("", " ")])
    service.write(before, 100ms * pace)
    if Sim.below(4) == 1 { service.wait(1500ms - 100ms * pace) }
    service.write("{after}{word}", 100ms * pace)
  }

  expect service.finish().join(" ") == sung_verse.replace("\n", " ")
  expect service.captions.all(caption => caption.place is not none)
}

test "after a pause, a line's last words are hidden just if the words after them bring a line" {
  rest = each("sound", "the sound", "the sound,", "the sound ;")
  typing = "amazing grace how sweet {if rest == "sound" { "the " } else { "" }}|"
  for line in "{hymn}\n{reading}".lines() {
    words = wording.of(line).words().map(word => copy word)
    for count in 1..=words.size {
      for next in ["", " zeal"].map(more => words[..count].join(" ") + more) {
        var plain = prepared_service()
        plain.write("amazing grace how sweet\n|")
        plain.write("{next}\n", 0s)
        expected = copy plain.finish()[1..]

        var service = prepared_service()
        service.write(typing)
        service.write("{rest} {next}\n", 0s)
        if plain.captions[1].place is none {
          expect service.finish()[1..].join(" ") == "{rest} {next}"
        } else {
          expect service.finish()[1..] == expected
        }
      }
    }
  }
}

test "a line's last words wait at most eight seconds for a tie that follows them" {
  var service = prepared_service()
  service.write("amazing grace how sweet |", 0s)
  for words in ["the sound ", "the ", "lord ", "is ", "my ", "light\n"] {
    service.write(words, 0s)
    service.wait(if words == "the sound " { 1s } else { 3s })
  }

  expect service.finish()[1..].join(" ") == "the sound the lord is my light"
  expect service.captions[1].at == 5s + 1500ms + 8s
}

test "a line's last words may still begin another line" {
  var service = prepared_service()
  service.prepare("The sound that you hear is the bell.")
  service.write("amazing grace how sweet |the sound that you\n")
  expect service.finish()[1..] == ["The sound that you hear is the bell."]
}

test "a line's last words are shown if the typing turns away while the line is being read" {
  var service = Rehearsal(Terms { width: 20, speed: 1 })
  service.prepare(sung_verse)
  service.write("amazing grace how sweet |the sound that saved ", 0s)
  service.write("a wretch like you\n", 400ms)
  expect service.finish()[2..].join(" ") == "the sound that saved a wretch like you"
}

test "words that the line doesn't have are still shown" {
  expect captions_for("the lord is my shepherd i shall not wander\n")
    == ["The Lord is my shepherd; I shall not want.", "not wander"]
}

test "the start of something new isn't taken for the rest of the line" {
  between = each("\n", " |")
  first = "Amazing grace, how sweet the sound"
  expect captions_for("amazing grace how sweet{between}the lord has promised\n")
    == [first, "The Lord has promised good to me,"]
  expect captions_for("amazing grace how sweet{between}The sound is off.")
    == [first, "The sound is off."]
  expect captions_for("amazing grace how sweet{between}The |end.") == [first, "The", "end."]
}

test "a line that's sung twice is shown twice" {
  expect captions_for("amen\namen |amen.") == ["Amen.", "Amen.", "Amen."]
}

test "erasing all of a line's typing starts afresh" {
  expect captions_for("amen |<<<<<amazing grace how sweet\n")
    == ["Amen.", "Amazing grace, how sweet the sound"]
}

test "typing out a long line isn't called a delay" {
  verse = "and it came to pass in those days that there went out a decree ".repeat(4)
  var service = Rehearsal()
  service.prepare(verse)
  service.write(verse)
  expect service.finish().join(" ") == verse.trim()
  expect service.captions.all(caption => caption.lag is :on_time)
}

test "the next line needs only two words, and the rest of the piece three" {
  first = "Amazing grace, how sweet the sound"
  expect captions_for("through many dangers toils\nhis word\n")[1] == "his word"
  expect captions_for("the lord has promised\nhis word\n")[1] == "His word my hope secures;"
  expect captions_for("amazing grace how sweet\nhis word my\n")
    == [first, "His word my hope secures;"]
  expect captions_for("the lord is my light\nhis word my\n")[1] == "his word my"
}

test "it follows on from a verse that was skipped to" {
  expect captions_for("amazing grace how sweet\nthe lord has\nhis word\nthrough many\n")[1..] == [
    "The Lord has promised good to me,",
    "His word my hope secures;",
    "Through many dangers, toils and snares,",
  ]
}

test "being next doesn't settle a tie" {
  expect captions_for("amazing grace how sweet\nthat saved\n")[1] == "that saved"
  expect captions_for("amazing grace how sweet\nthat saved a\n")[1]
    == "That saved a wretch like me!"
}

test "after other speech, the next line is no longer expected" {
  expect captions_for("the lord has promised\nSit down.\nhis word\n")[2] == "his word"
}

test "a late stop after a line of one word doesn't lose the place" {
  var service = Rehearsal()
  service.prepare("Alleluia!\nChrist is risen today")
  service.write("alleluia|!\nchrist is\n")
  expect service.finish() == ["Alleluia!", "Christ is risen today"]
}

test "a refrain is followed to the verse after it" {
  var service = Rehearsal()
  refrain = "O come, let us adore him"
  service.prepare(
    "O come, all ye faithful\n{refrain}\nGod of God\n{refrain}\nSing, choirs of angels\n{refrain}\nYea, Lord, we greet thee"
  )
  service.write("o come all ye\no come let\nsing choirs of\no come let\nyea lord\n")
  _ = service.finish()
  expect service.captions.map(caption => caption.place?.line) == [1, 2, 5, 6, 7]
}

test "words that are stuck behind a long line are reported while it's still being shown" {
  var service = Rehearsal(Terms { width: 10, speed: 1 })
  service.prepare("Come, come, come, come, whoever you are")
  service.write("come come come come\nSit.", 0s)
  expect service.finish() == ["Come,", "come,", "come,", "come,", "whoever", "you are", "Sit."]
  expect service.captions.map(caption => caption.lag)[2..]
    == [:on_time, :behind(16500ms), :behind(21500ms), :behind(28500ms), :behind(35500ms)]
}

fn lags_of_slow_line(keys: Str) -> List<Lag> {
  var service = Rehearsal(Terms { width: 10, speed: 1 })
  service.prepare("Come, come, come, come, whoever you are")
  service.write(keys, 0s)
  expect service.finish() == ["Come,", "come,", "come,", "come,", "whoever", "you are"]
  service.lags()
}

test "each row of a prepared line says how long its typed words have waited" {
  expect lags_of_slow_line("come come come come whoever you are\n")[2..]
    == [:on_time, :behind(16500ms), :behind(21500ms), :behind(28500ms)]
}

test "a row that wasn't typed is as late as the one before it" {
  expect lags_of_slow_line("come come come come\n")[2..]
    == [:on_time, :behind(16500ms), :behind(16500ms), :behind(16500ms)]
}

test "the captions can catch up within a prepared line" {
  expect lags_of_slow_line("come come come come |||whoever you are\n")[2..]
    == [:on_time, :behind(16500ms), :caught_up, :behind(13500ms)]
}

test "a word that was cut short has stopped waiting once its row is shown" {
  expect lags_of_slow_line("come come come come who||{each("", "\n")}")[4..]
    == [:behind(21500ms), :behind(21500ms)]
}

test "a word that turns out to be whole waits from the key that showed it" {
  var service = Rehearsal(Terms { width: 10, speed: 1 })
  service.prepare("Come, come, come, come, whoever you are")
  service.write("come come come come who||{each(" ", ".")}", 0s)
  expect service.finish()[6].starts_with("who")
  expect service.lags()[4..] == [:behind(16500ms), :behind(18500ms), :behind(25500ms)]
}
