// An ordinary service, from START to DONE. The files beside this have a topic each.
import unicode
import server/scenarios
import ./client { Client, refusal }
import ./scene { with_server }
import ./transcript { CaptionLine }

test "each connection agrees on its own terms" with scenarios {
  with_server(() => {
    var first = Client("START"), second = Client("START width=20 wait=800\r")
    expect first.lines_within(1s) == ["READY width=32 speed=12 wait=1500"]
    expect second.lines_within(1s) == ["READY width=20 speed=12 wait=800"]
  })
}

test "a connection that doesn't begin with good terms is closed" with scenarios {
  with_server(() => {
    expect refusal("START width=3\nSTART") == ["ERR bad-setting"]
    expect refusal("TYPE 0 Hello") == ["ERR expected-start"]
    expect refusal("START {"x".repeat(5000)}") == ["ERR too-long"]
  })
}

test "a caption comes by itself, after the wait for corrections" with scenarios {
  with_server(() => {
    var typist = Client.ready("START")
    typist.say("TYPE 1000 Welcmoe\nBACK 1200 3\nTYPE 1400 ome.")
    expect typist.lines_within(1s) == []
    expect typist.lines_within(1s) == ["CAPTION 1 2900 typed Welcome."]
  })
}

test "the start of a prepared line brings all of it, with its place" with scenarios {
  with_server(() => {
    var typist = Client.ready("START")
    typist.say("HYMN\nLINE Amen")
    typist.say("READING Psalm 23\nLINE\nLINE The Lord is my shepherd; I shall not want.")
    expect typist.lines_within(1s) == []
    typist.say("TYPE 0 the lord is my \nEND")
    expect typist.rest_within(1m) == [
      "CAPTION 1 1500 2.2 The Lord is my shepherd;",
      "CAPTION 2 3500 2.2 I shall not want.",
      "DONE",
    ]
  })
}

test "half a line doesn't hold up a caption" with scenarios {
  with_server(() => {
    var typist = Client.ready("START wait=500")
    typist.write("TYPE 0 Amen.\nTYPE 90")
    expect typist.lines_within(1s) == ["CAPTION 1 500 typed Amen."]
    typist.say("00  Go.\nEND")
    expect typist.rest_within(1m) == ["CAPTION 2 9500 typed Go.", "DONE"]
  })
}

test "services that run at once don't mix" with scenarios {
  with_server(() => {
    replies = simulate(only: [], () => tasks.map_index(3, i => {
      var typist = Client.ready("START")
      typist.say("TYPE 0 Hymn {i}.\nEND")
      typist.rest_within(1m)
    }))

    for i, reply in replies { expect reply == ["CAPTION 1 1500 typed Hymn {i}.", "DONE"] }
  })
}

// ## Any text

type PacketSize = Int where 1 <= it <= 64

test "any text comes back whole, in captions that fit and can't pass for other lines" (
  texts: List<Text>,
  packet_size: PacketSize,
) with scenarios {
  forgery = "\rCAPTION 1 0 typed No\u{85}DONE\u{2028}\u{1b}[A\u{8}"
  text = (texts.join("").first_bytes(2000) + forgery).replace("\n", "")
  opening = "one two three four"
  commands =
    "START width=10\nHYMN\nLINE {opening} {text}\nTYPE 0 {opening}\nENTER 0\nTYPE 0 x{text}\n"

  with_server(() => {
    var typist = Client.silent()
    for packet in commands.bytes.chunks(packet_size) {
      typist.write(packet)
      _ = tasks.sleep(1ms)
    }

    typist.stop_sending()
    lines = typist.rest().filter(line => not line.starts_with("BEHIND ") and line != "CAUGHT-UP")
    expect lines.last() == "DONE"

    var shown = ""
    for index, line in lines[1..lines.size - 1] {
      caption = CaptionLine.parse(line) else panic("it's not a caption: {line}")
      expect caption.number == index + 1 and unicode.display_width(caption.text) <= 10
      shown.add(caption.text.replace(" ", ""))
    }

    expect shown.char_list() == "{opening}{text}x{text}".char_list()
      .filter(c => not c.is_space() and not c.is_unsafe_to_print())
  })
}

test "bytes that aren't UTF-8 don't lose the words around them" with scenarios {
  with_server(() => {
    var typist = Client.ready("START wait=500")
    typist.write(concat(["TYPE 0 No", [0xeb], "l.\n"]))
    expect typist.lines_within(1s) == ["CAPTION 1 500 typed No\u{fffd}l."]
  })
}
