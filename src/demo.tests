import ./frames { Frame }
import ./lanes { Lane }
import ./plan { Channels }

// A frame of one antenna and two channels, which has `first_sample` at tick 7 and misses tick 8.
fn summary_of(first_sample: u64) -> Summary {
  var lane = Lane.new(16, 2), out = List<u8>(), summary = Summary {}
  lane.store(0, 1, concat([first_sample.le_bytes(), sample(0, 7, 1).le_bytes()]))
  lane.pad_to(2)
  frame = Frame { first_tick: 7, ticks: 2, skipped_ticks: 0, lanes: [lane] }
  frame.encode(Channels { first: 0, end: 2 }, edit out)
  expect frame_size(out) == out.size
  summary.add(out)
  summary
}

test "the check notices a sample from another antenna, tick or channel" {
  expect summary_of(sample(0, 7, 0)) == Summary { frames: 1, present: 2, missing: 2 }
  expect summary_of(each(sample(1, 7, 0), sample(0, 8, 0), sample(0, 7, 1), 0)).wrong == 1
}

test "dropouts may overlap and come in any order" {
  reader = Reader { antenna: 0, channels: 1, ticks: 50, drop: [(15, 10), (10, 7), (30, 1)] }
  expect [9, 10, 24, 25, 30].map(tick => reader.skip_dropouts(tick)) == [9, 25, 25, 25, 31]
}
