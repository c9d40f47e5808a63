// Two antennas, three channels and two ticks. Each antenna misses one of the ticks.
fn sample_frame() -> Frame {
  var north = Lane.new(24, 2), south = Lane.new(24, 2)
  north.store(0, 1, "north-c0north-c1north-c2")
  north.pad_to(2)
  south.store(1, 1, "south-c0south-c1south-c2")
  Frame { first_tick: 0x0102, ticks: 2, skipped_ticks: 6, lanes: [north, south] }
}

fn encoded(band: Channels) -> List<u8> {
  var out = copy "an earlier frame".bytes
  sample_frame().encode(band, edit out)
  out
}

test "a frame is laid out as documented" {
  expect encoded(Channels { first: 1, end: 3 }) == concat([
    "BAND",
    [2, 0, 0, 0],
    [2, 1, 0, 0, 0, 0, 0, 0],
    [6, 0, 0, 0, 0, 0, 0, 0],
    [2, 0, 0, 0, 1, 0, 0, 0, 2, 0, 0, 0],
    [1, 0, 0, 1],
    "north-c1north-c2",
    List.filled(32, u8(0xff)),
    "south-c1south-c2",
  ])
}

test "frame_bytes is a frame's size" {
  channels = each(1..4)
  expect encoded(Channels { first: 0, end: channels }).size == frame_bytes(2, channels, 2)
}

test "a missing sample reads as NaN" {
  out = encoded(Channels { first: 0, end: 1 })
  expect F32.from_bits(out.load_le32(header_bytes + 4 + sample_bytes)).is_nan()
}
