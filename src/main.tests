// These tests run the real main on a simulated network and clock.
import server/scenarios { write_bytes }

fn with_server(scenario: fn()) {
  scenarios.run(main, settings: ["--listen", "127.0.0.1:8090"], scenario)
}

// Sends text on the named connection, which stays open, and returns what arrives within a second.
fn send(connection: Str, text: Str) -> Text {
  write_bytes(connection, text, 1s).bytes().utf8_lossy()
}

test "each connection agrees on its own terms" with scenarios {
  with_server(() => {
    expect send("a", "START\n") == "READY width=32 speed=12 wait=1500\n"
    expect send("b", "START width=20 wait=800\r\n") == "READY width=20 speed=12 wait=800\n"
  })
}

test "a connection that doesn't begin with good terms is closed" with scenarios {
  with_server(() => {
    reply = write_bytes("a", "START width=3\nSTART\n", 1s)
    expect reply.bytes() == "ERR bad-setting\n" and reply.is_closed()
    expect send("b", "TYPE 0 Hello\n") == "ERR expected-start\n"
    expect send("c", "START {"x".repeat(5000)}\n") == "ERR too-long\n"
  })
}
