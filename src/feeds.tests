// A block of one channel, whose sample at each tick is that tick's number.
fn block(first: Tick, ticks: Size) -> List<u8> {
  var out = List<u8>()
  blocks.put_header(edit out, 1, u64(first), u32(ticks))
  for tick in first..first + ticks { out.put_le64(u64(tick)) }
  out
}

// Fills the frame for ticks 10 to 13 from a whole stream. Missing slots show as dashes.
fn filled(stream: [u8], window: Span = Span { first: 0, end: 99 }) -> (Text, Feed) {
  var feed = Feed.new(1, 1000, window), lane = Lane.new(8, 4)
  feed.add(stream)
  feed.end_input()
  feed.fill(Span { first: 10, end: 14 }, edit lane)
  lane.pad_to(4)
  slots = List.filled_by(4, i => if lane.present[i] { "{lane.rows.load_le64(i * 8)}" } else { "-" })
  (slots.join(" "), feed)
}

test "a dropout leaves its own slots missing" {
  (slots, feed) = filled(block(10, 1) + block(12, 1))
  expect slots == "10 - 12 -" and feed.state == :ended
}

test "a block is split at both ends of the frame" {
  (slots, feed) = filled(block(7, 20))
  expect slots == "10 11 12 13" and feed.state == :draining
  expect feed.tally == Tally { accepted: 4, late: 3 }
}

test "time that goes back is refused, and the rest of the block is kept" {
  (slots, feed) = filled(block(11, 2) + block(10, 4))
  expect slots == "- 11 12 13" and feed.tally == Tally { accepted: 3, repeated: 3 }
}

test "an empty block says that nothing earlier will come" {
  (slots, feed) = filled(block(12, 0) + block(11, 2))
  expect slots == "- - 12 -" and feed.tally.repeated == 1
}

test "a stream that breaks keeps its whole rows" {
  (slots, feed) = filled(block(10, 3)[..blocks.header_bytes + 20])
  expect slots == "10 11 - -" and feed.state == :broken(:cut_short)
  expect filled(block(10, 1) + List.filled(20, u8(0)) + block(11, 1)).0 == "10 - - -"
}

test "a bad header is reported for what it is" {
  var wide = List<u8>()
  blocks.put_header(edit wide, 2, 10, 0)
  expect filled(wide).1.state == :broken(:wrong_channels)
  expect filled(block((1 << 62) + 1, 0)).1.state == :broken(:tick_too_large)
}

test "only the observation's ticks are taken" {
  (slots, feed) = filled(block(2, 20), window: Span { first: 8, end: 13 })
  expect slots == "10 11 12 -" and feed.state == :finished
  expect feed.tally == Tally { accepted: 3, early: 6, late: 2 }
}

test "rows from `until` on aren't counted, even if the frames have gone past it" {
  (_, feed) = filled(block(2, 20), window: Span { first: 0, end: 8 })
  expect feed.state == :finished and feed.tally == Tally { late: 6 }
}

test "wherever a reader crashes, its whole rows are kept, and the next one's follow" {
  stream = block(10, 1) + block(11, 2)
  size = each(0..=stream.size)
  frame = Span { first: 10, end: 14 }
  var feed = Feed.new(1, 1000, Span { first: 0, end: 99 }), lane = Lane.new(8, 4)
  feed.add(stream[..size])
  if each(false, true) { feed.end_input() }
  if each(false, true) { feed.fill(frame, edit lane) }

  feed.restart()
  feed.add(block(13, 1))
  feed.end_input()
  feed.fill(frame, edit lane)
  expect feed.state == :ended and lane.present == [size >= 28, size >= 56, size >= 64, true]
  for slot, is_present in lane.present {
    expect not is_present or lane.rows.load_le64(slot * 8) == u64(10 + slot)
  }
}
