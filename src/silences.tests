// A typist may be silent for up to four hours, at any point.
import server/scenarios { wait }
import ./client { Client }
import ./scene { with_server }

test "a service may be silent for hours, but not forever" with scenarios {
  with_server(() => {
    var typist = Client.ready("START wait=0")
    wait(3h)
    typist.say("TYPE 0 Amen.")
    expect typist.lines_within(1s) == ["CAPTION 1 100 typed Amen."]
    wait(4h)
    expect typist.rest_within(1m) == ["ERR idle"]
  })
}

const short_service = "START wait=0\nTYPE 0 Amen.\nEND\n"

test "a silence of just under four hours is allowed before every byte" with scenarios {
  with_server(() => {
    var typist = Client.silent()
    var lines = typist.lines_within(1s)
    for byte in short_service.bytes {
      wait(4h - 5s)
      typist.write([byte])
      lines.append(typist.lines_within(1s))
    }

    expect lines[1..] == ["CAPTION 1 100 typed Amen.", "DONE"]
  })
}

test "a silence of four hours ends a service, wherever it comes" with scenarios {
  sent = short_service[..each(0..short_service.size)]
  with_server(() => {
    var typist = Client.silent()
    typist.write(sent)
    _ = typist.lines_within(2s)  // A caption may follow READY.
    wait(4h - 5s)
    expect typist.lines_within(1s) == []
    wait(5s)
    expect typist.rest_within(1s) == ["ERR idle"]
  })
}
