test "a lap is idle from the last movement, or else from its start" {
  start = Clock.monotonic()
  var stopwatch = Stopwatch.new(start)
  stopwatch.note_movement(start + 3s)
  expect stopwatch.lap(start + 5s) == Lap { time: 5s, idle_time: 2s }
  expect stopwatch.lap(start + 9s) == Lap { time: 4s, idle_time: 4s }
}
