test "the clock runs between keystrokes, jumps forward to one and never goes back" {
  var clock = ServiceClock()
  clock.run_for(1h)
  expect clock.time() == 0s
  expect clock.receive(0s) == KeyTime { typed: 0s, received: 0s }
  clock.run_for(3s)
  expect clock.time() == 3s
  clock.run_for(1s)
  expect clock.receive(1s) == KeyTime { typed: 1s, received: 4s }
  clock.run_for(1s)
  expect clock.receive(60s) == KeyTime { typed: 60s, received: 60s }
  clock.run_for(2s)
  expect clock.time() == 62s
}

test "it tells whole milliseconds, but loses no part of one" {
  var clock = ServiceClock()
  _ = clock.receive(0s)
  clock.run_for(600us)
  expect clock.time() == 0s
  clock.run_for(600us)
  expect clock.time() == 1ms
}
