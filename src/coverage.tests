import ./lanes { Lane }

// Each pattern is one antenna's ticks, with an x where it's present.
fn frame_of(patterns: [Str]) -> Frame {
  var all = List<Lane>()
  for pattern in patterns {
    var lane = Lane.new(8, pattern.size)
    for slot, mark in pattern.bytes {
      if mark == 'x' { lane.store(slot, 1, "a sample") }
    }

    lane.pad_to(pattern.size)
    all.push(lane)
  }

  Frame { first_tick: 0, ticks: patterns[0].size, skipped_ticks: 0, lanes: all }
}

test "antennas that share a frame but no tick have no coverage" {
  var coverage = Coverage.new(3)
  coverage.add(frame_of(["xx..", "..xx", ".xxx"]))
  coverage.add(frame_of(["x...", "....", "xxxx"]))
  expect (coverage.ticks(0, 1), coverage.ticks(0, 2), coverage.ticks(1, 2)) == (0, 2, 2)
  expect coverage.ticks(2, 0) == 2 and coverage.ticks(2, 2) == 7
}
