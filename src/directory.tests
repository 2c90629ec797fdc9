test "a service is kept for just as long as it has a typist or a home" {
  var directory = Directory(Budget { max_services: 1, memory: 1 << 30 })
  now = Clock.monotonic()
  lease = directory.open("grace", none, Terms {})
  seat = directory.join("grace", now)
  (service_id, seat_id) = (lease.id, seat.id)
  lease.cancel_cleanup()
  seat.cancel_cleanup()

  for is_typist in each([true, true, false, false], [false, false, true, true]) {
    if is_typist { directory.close(service_id, now) } else { directory.leave(service_id, seat_id) }
  }

  expect directory.listings.is_empty() and directory.names.is_empty()
  expect directory.free_memory == 1 << 30
}
