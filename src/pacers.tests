test "a restart only waits while bytes move, and never for long" {
  start = Clock.monotonic()
  var pacer = Pacer.new(start)
  expect pacer.next_turn(moved_at: start + 1h) == start

  pacer.note_restart(start, start + 2ms)
  expect pacer.next_turn(moved_at: start) == start + 2ms
  expect pacer.next_turn(moved_at: start + 5ms) == start + 7ms
  expect pacer.next_turn(moved_at: start + 19ms) == start + 20ms

  pacer.note_exit(1ms)
  expect pacer.next_turn(moved_at: start + 1h) == start + 29ms

  pacer.note_restart(start, start + 1h)
  expect pacer.next_turn(moved_at: start + 2h) == start + 1h + 450ms
}
