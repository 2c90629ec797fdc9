// A name belongs to one service at a time. replacing.tests is about getting one back.
import tasks
import server/scenarios { wait }
import ./client { Client, refusal }
import ./scene { with_server }

test "a name is taken for as long as its service goes on" with scenarios {
  with_server(() => {
    var typist = Client("START name=grace")
    expect typist.lines_within(1s) == ["READY width=32 speed=12 wait=1500"]
    expect refusal("START name=Grace") == ["ERR name-taken"]
    expect refusal("START name=a_b") == ["ERR bad-setting"]
    _neighbor = Client.ready("START name=hope")
    typist.say("TYPE 0 Amen.\nEND")
    expect typist.lines_within(1s) == []
    expect refusal("START name=grace") == ["ERR name-taken"]
  })
}

test "a name is free as soon as its typist has been sent DONE or ERR" with scenarios {
  (ending, last_line) = each(("END", "DONE"), ("OOPS", "ERR bad-line"))
  with_server(() => {
    var typist = Client.ready("START name=grace")
    typist.say(ending)
    expect typist.rest_within(1m) == [last_line]
    _successor = Client.ready("START name=grace")
    wait(1m)
    expect refusal("START name=grace") == ["ERR name-taken"]
  })
}

test "of typists who ask for one name at once, just one gets it" with scenarios {
  with_server(() => {
    var typists = simulate(only: [], () => tasks.map_index(3, _ => Client("START name=grace")))
    var replies = List<List<Text>>()
    for edit typist in typists { replies.push(typist.lines_within(1s)) }

    expect replies.count(reply => reply is [line] and line.starts_with("READY ")) == 1
    expect replies.count(reply => reply == ["ERR name-taken"]) == 2
  })
}
