test "the clock runs only while it's said to, and then on from the end" {
  start = Clock.monotonic()
  var clock = ServiceClock(), feed = Feed(Terms {})
  _ = clock.receive(60s)
  feed.set_clock(clock, running_since: start)
  expect feed.status(start + 2s).time == 62s

  clock.run_for(2s)
  feed.set_clock(clock, running_since: none)
  expect feed.status(start + 10s).time == 62s

  feed.finish(:done, start + 10s)
  feed.finish(:cut_off, start + 11s)
  expect feed.status(start + 13s) is Status { ending: :done, .. }
  expect feed.status(start + 13s).time == 65s
}
