test "the clock runs between keystrokes, jumps forward to one and never goes back" {
  start = Clock.monotonic()
  var clock = ServiceClock()
  expect clock.time(start + 1h) == 0s
  expect clock.receive(0s, start + 1h) == KeyTime { typed: 0s, received: 0s }
  expect clock.time(start + 1h + 3s) == 3s
  expect clock.receive(1s, start + 1h + 4s) == KeyTime { typed: 1s, received: 4s }
  expect clock.receive(60s, start + 1h + 5s) == KeyTime { typed: 60s, received: 60s }
  expect clock.time(start + 1h + 7s) == 62s
}
