// A typist's captions don't depend on how slowly it reads them.
import server/scenarios { wait }
import ./backlog { plain_backlog }
import ./client { Client }
import ./scene { with_server }

// Sends a recording that has more captions than the network holds, and then closes the sending
// side. It begins to read after a delay, and pauses after each read.
fn replay_long_recording(delay: Duration = 0s, pause: Duration = 0s) -> List<Text> {
  var commands = "START\n"
  for index in 0..4000 {
    stamp = index * 4000
    commands.add("TYPE {stamp} Og\nBACK {stamp + 300} 2\nTYPE {stamp + 600} Go {index}. \n")
  }

  var typist = Client.silent()
  typist.rest_while_sending(commands, delay, pause)
}

const long_recording_lines: List<Text> = ["READY width=32 speed=12 wait=1500"]
  + List.filled_by(4000, index => "CAPTION {index + 1} {index * 4000 + 2100} typed Go {index}.")
  + ["DONE"]

test "a recording's captions don't change if the program is late to read them" with scenarios {
  with_server(() => {
    expect replay_long_recording(delay: 20s) == long_recording_lines
  })
}

test "a program that reads nothing for two minutes still gets every caption" with scenarios {
  with_server(() => {
    expect replay_long_recording(delay: 2m) == long_recording_lines
  })
}

test "a program that reads nothing for over four hours is dropped" with scenarios {
  with_server(() => {
    var typist = Client("START\n{plain_backlog()}OOPS")
    wait(5h)
    expect typist.rest() fails _
  })
}

type Stall = Duration where 0s <= it <= 4h - 1m

test "a recording's captions are the same at any pace of reading" (stall: Stall) with scenarios {
  set_time_limit(120s)
  with_server(() => {
    expect replay_long_recording(pause: stall) == long_recording_lines
  })
}
