// Runs the real main on a simulated network and clock. Tests talk to it with a Client.
import server/scenarios
import ./main

pub fn with_server(scenario: fn()) {
  scenarios.run(main.main, settings: ["--listen", "127.0.0.1:8090"], scenario)
}
