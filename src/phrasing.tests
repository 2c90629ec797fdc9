// Each test sends a whole service, and checks which lines come and where typed text breaks.
import server/scenarios
import ./client { captions_for }
import ./scene { with_server }
import ./transcript { CaptionLine, captioned_words }

// ## Where typed text breaks

test "initials, references and times of day don't end a caption" with scenarios {
  with_server(() => {
    for text in ["As C. S. Lewis wrote.", "Read 1 Cor. 13 at 10 a.m. today."] {
      expect captions_for("TYPE 0 {text}\n") == ["CAPTION 1 1500 typed {text}"]
    }
  })
}

test "a sentence may end in I, and needs Enter if it ends in an abbreviation" with scenarios {
  with_server(() => {
    expect captions_for("TYPE 0 It was I. We met at 10 a.m.\nENTER 100\nTYPE 200 Amen.\n") == [
      "CAPTION 1 1500 typed It was I.",
      "CAPTION 2 3000 typed We met at 10 a.m.",
      "CAPTION 3 4500 typed Amen.",
    ]
  })
}

test "a slip that's made before a pause and erased after it puts the pause within the word"
    with scenarios {
  with_server(() => {
    expect captions_for("TYPE 0 Let us singx\nBACK 2000\nTYPE 2200  together.\n", "width=40")
      == ["CAPTION 1 3700 typed Let us sing together."]
    expect captions_for("TYPE 0 Let us sing\nTYPE 2200  together.\n", "width=40")
      == ["CAPTION 1 2300 typed Let us sing", "CAPTION 2 3800 typed together."]
  })
}

// ## Which line matches

const first_line = "HYMN\nLINE Amazing grace, how sweet the sound\n"
const first_cue = "TYPE 0 amazing grace how sweet\nENTER 0\n"
const first_caption = "CAPTION 1 1500 1.1 Amazing grace, how sweet the sound"

test "a blank line takes a number, and the line after it needs three words" with scenarios {
  with_server(() => {
    opening = "{first_line}LINE\nLINE That saved a wretch like me!\n{first_cue}"
    expect captions_for("{opening}TYPE 10000 that saved\nENTER 10000\n", "width=40")
      == [first_caption, "CAPTION 2 11500 typed that saved"]
    expect captions_for("{opening}TYPE 10000 that saved a\nENTER 10000\n", "width=40")
      == [first_caption, "CAPTION 2 11500 1.3 That saved a wretch like me!"]
  })
}

test "a line that's added during the service can be the next one" with scenarios {
  with_server(() => {
    later = "ENTER 5000\nLINE That saved a wretch like me!\nTYPE 10000 that saved\nENTER 10000\n"
    expect captions_for(first_line + first_cue + later, "width=40")
      == [first_caption, "CAPTION 2 11500 1.2 That saved a wretch like me!"]
  })
}

test "lines that differ only in punctuation are one line" with scenarios {
  with_server(() => {
    book = "HYMN\nLINE We'll sing the songs of Zion\nLINE Well, sing the songs of Zion!\n"
    expect captions_for("{book}TYPE 0 well sing the songs\nENTER 0\n", "width=40")
      == ["CAPTION 1 1500 1.1 We'll sing the songs of Zion"]
  })
}

test "a hyphen parts two words" with scenarios {
  with_server(() => {
    book = "HYMN\nLINE Jesus Christ is risen to-day, Alleluia!\n"
    expect captions_for("{book}TYPE 0 jesus christ is risen today\nENTER 0\n", "width=40")
      == ["CAPTION 1 1500 typed jesus christ is risen today"]
    expect captions_for("{book}TYPE 0 jesus christ is risen to day\nENTER 0\n", "width=40")
      == ["CAPTION 1 1500 1.1 Jesus Christ is risen to-day, Alleluia!"]
  })
}

const response = "— And also with you, now and for ever."
const french_verse = "« Je suis le chemin et la vie. »"

fn captions_in_reading(typing: Str) -> List<Text> {
  captions_for(
    "READING\nLINE {response}\nLINE {french_verse}\nTYPE 0 {typing}\nENTER 0\n",
    "width=40",
  )
}

test "an opening dash or quotation mark doesn't keep a line from coming" with scenarios {
  with_server(() => {
    for typing in ["— And also with you", "- And also with you"] {
      expect captions_in_reading(typing) == ["CAPTION 1 1500 1.1 {response}"]
    }

    for typing in ["« Je suis le chemin", "— « Je suis le chemin"] {
      expect captions_in_reading(typing) == ["CAPTION 1 1500 1.2 {french_verse}"]
    }
  })
}

test "an opening dash doesn't make a match clear, and another mark is shown" with scenarios {
  with_server(() => {
    expect captions_in_reading("— And also with") == ["CAPTION 1 1500 typed — And also with"]
    expect captions_in_reading("[...] And also with you")
      == ["CAPTION 1 1500 typed [...]", "CAPTION 2 3000 1.1 {response}"]
  })
}

// ## Ties

// Types a prayer that has two versions, a word at a time.
fn lamb_of_god(ms_per_word: Int) -> Text {
  opening = "LINE Lamb of God, you take away the sin of the world,"
  var commands = "READING\n{opening} have mercy on us.\n{opening} grant us peace.\n"
  for index, word in prayer.words().list() { commands.add("TYPE {index * ms_per_word} {word} \n") }

  commands
}

const prayer = "lamb of god you take away the sin of the world have mercy on us"

test "after eight seconds on a tie, the words are captioned as typed" with scenarios {
  with_server(() => {
    lines = captions_for(lamb_of_god(1000))
    expect lines[0].starts_with("CAPTION 1 9500 typed lamb of god")
    expect lines.all(line => CaptionLine.parse(line)?.source == "typed")
    expect captioned_words(lines).join(" ") == prayer
  })
}

test "a tie that's broken sooner still brings its line" with scenarios {
  with_server(() => {
    expect captions_for(lamb_of_god(500)) == [
      "CAPTION 1 7000 1.1 Lamb of God,",
      "CAPTION 2 8500 1.1 you take away the sin of the",
      "CAPTION 3 10834 1.1 world, have mercy on us.",
    ]
  })
}

// ## Pauses around a prepared line

const promise = "HYMN\nLINE The Lord has promised good to me\nTYPE 0 the lord has promised \n"
const promise_caption = "CAPTION 1 1500 1.1 The Lord has promised good to me"

test "a short word after a pause is shown, though the line's next word begins with it"
    with scenarios {
  with_server(() => {
    expect captions_for("{promise}TYPE 20000 Go\nENTER 20200\n")
      == [promise_caption, "CAPTION 2 21500 typed Go"]
    expect captions_for("{promise}TYPE 1500 Go\nENTER 1700\n")
      == [promise_caption, "CAPTION 2 4167 typed Go"]
  })
}

test "a scrap that's typed straight on stays hidden, and so does the line's own word"
    with scenarios {
  with_server(() => {
    expect captions_for("{promise}TYPE 1499 Go\nENTER 1700\n") == [promise_caption]
    expect captions_for("{promise}TYPE 20000 good\nENTER 20200\n") == [promise_caption]
  })
}

const hymn = "HYMN\nLINE Amazing grace, how sweet the sound\nLINE That saved a wretch like me!\n"
  + "LINE I once was lost, but now am found,\n"

// Returns the captions that follow the hymn's first line, which has come from four of its words.
fn captions_after_opening(commands: Str) -> List<Text> {
  lines = captions_for("{hymn}TYPE 0 amazing grace how sweet\n{commands}", "width=40")
  expect lines[0] == "CAPTION 1 3500 1.1 Amazing grace, how sweet the sound"
  copy lines[1..]
}

const erased_slip = "TYPE 20000 x\nBACK 20200\nTYPE 20400 "

test "a slip or a late stop after a pause loses no words" with scenarios {
  late = each(erased_slip, "TYPE 20400 .", "TYPE 20400 ,")
  with_server(() => {
    expect captions_for("{promise.trim_end()}\n{late} Go\nENTER 20600\n", "width=40")
      == ["CAPTION 1 3500 1.1 The Lord has promised good to me", "CAPTION 2 21900 typed Go"]
    expect captions_after_opening("{late} The sound is off.\n")
      == ["CAPTION 2 21900 typed The sound is off."]
  })
}

test "a slip or a late stop after a pause doesn't keep a line from coming" with scenarios {
  late = each(erased_slip, "TYPE 20400 :")
  with_server(() => {
    typing = "TYPE 0 Let us sing\n{late} amazing grace how sweet\nENTER 20600\n"
    expect captions_for(hymn + typing, "width=40") == [
      "CAPTION 1 3500 typed Let us sing",
      "CAPTION 2 21900 1.1 Amazing grace, how sweet the sound",
    ]
  })
}

test "after a pause, words that finish a line and run on into another show just that line"
    with scenarios {
  with_server(() => {
    typing = "TYPE 4000  the sound that saved\nENTER 4200\nTYPE 10000 i once\nENTER 10200\n"
    expect captions_after_opening(typing) == [
      "CAPTION 2 6334 1.2 That saved a wretch like me!",
      "CAPTION 3 11500 1.3 I once was lost, but now am found,",
    ]
    expect captions_after_opening("TYPE 4000  the sound i once was\nENTER 4200\n")
      == ["CAPTION 2 6334 1.3 I once was lost, but now am found,"]
  })
}

test "after a pause, words that finish a line and run on into anything else are shown"
    with scenarios {
  with_server(() => {
    expect captions_after_opening("TYPE 4000  the sound i once\nENTER 4200\n")
      == ["CAPTION 2 6334 typed the sound i once"]
    expect captions_after_opening("TYPE 4000  the sound that you hear is the bell.\n")
      == ["CAPTION 2 6334 typed the sound that you hear is the bell."]
  })
}
