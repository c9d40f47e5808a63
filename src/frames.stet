// The stream that a band's command reads. README.md gives the layout.
import ./blocks { Tick, sample_bytes }
import ./feeds { Span }
import ./lanes { Lane }
import ./plan { Channels, Count }
import ./rows { Row, has_tick }

part proofs/frames

pub const magic = "BAND"
pub const header_bytes = 36

// Follows the last frame, so that a band can tell a whole stream from one that was cut short.
pub const end_mark = "DONE"

// A span of time, with every antenna's samples for all channels.
pub data Frame {
  first_tick: Tick,
  ticks: Count,
  skipped_ticks: Tick,  // since the frame before, at which no antenna was present
  lanes: List<Lane>,
}

pub fn Frame.span(self) -> Span { Span { first: @first_tick, end: @first_tick + @ticks } }

pub spec fn Frame.has_shape_of(self, other: Frame) -> Bool {
  @ticks == other.ticks
    and @lanes.size == other.lanes.size
    and every antenna, lane in @lanes { lane.row_bytes == other.lanes[antenna].row_bytes }
}

// The antenna's rows that are flagged as present.
pub spec fn Frame.rows_of(self, antenna: Int) -> [Row] {
  claim every row in result { row.tick >= @first_tick }

  if @lanes.get(antenna) is some(lane) { lane.stored(@first_tick) } else { [] }
}

// Whether it flags every antenna at every tick.
pub spec fn Frame.is_padded(self) -> Bool {
  every lane in @lanes { lane.present.size == @ticks }
}

// Whether this tick is a whole number of frames from the frame's start.
pub spec fn Frame.is_in_line_with(self, tick: Int) -> Bool { tick % @ticks == @first_tick % @ticks }

// Marks the slots that are still open as missing.
pub fn Frame.pad(edit self) {
  claim @has_shape_of(old self) and @is_padded()
  claim every antenna in 0..@lanes.size { @rows_of(antenna) == (old self).rows_of(antenna) }

  for edit lane in @lanes { lane.pad_to(@ticks) }
}

// Empties the frame, to use its memory for another time.
pub fn Frame.restart(edit self, first_tick: Tick) {
  claim @has_shape_of(old self) and @first_tick == first_tick
  claim every lane in @lanes { lane.present.is_empty() }

  for edit lane in @lanes { lane.clear() }
  @first_tick = first_tick
}

// The size of each of a band's frames.
pub fn frame_bytes(antennas: Count, channels: Count, ticks: Count) -> i128 {
  header_bytes + i128(antennas) * ticks * (1 + channels * sample_bytes)
}

// One band's part of the frame. The flags don't depend on the band, so all bands agree on them.
pub spec fn Frame.bytes_for(self, band: Channels) -> [u8] {
  opaque
  @header_for(band) + all_flags(@lanes) + all_samples(@lanes, band)
}

// What an analysis finds for one antenna and tick, at the places that README.md gives.
pub proof fn a_band_finds_each_row(frame: Frame, band: Channels, antenna: Size, slot: Size) {
  require frame.is_padded(), every lane in frame.lanes { band.end * 8 <= lane.row_bytes }
  require antenna < frame.lanes.size, slot < frame.ticks

  spec bytes = frame.bytes_for(band)
  spec width = band.count() * 8
  spec index = antenna * frame.ticks + slot
  spec at = 36 + frame.lanes.size * frame.ticks + index * width
  spec tick = frame.first_tick + slot
  claim bytes.size == 36 + frame.lanes.size * frame.ticks * (1 + width)

  // A row is flagged as present, and has just this band's channels.
  claim every row in frame.rows_of(antenna) {
    if row.tick == tick {
      bytes[36 + index] == 1 and bytes[at..at + width] == row.samples[band.first * 8..band.end * 8]
    }
  }

  // A tick with no row is flagged as missing, and its samples can't be taken for zeros.
  claim if not has_tick(frame.rows_of(antenna), tick) {
    bytes[36 + index] == 0 and every byte in bytes[at..at + width] { byte == 0xff }
  }

  unfold frame.bytes_for(band)
  sizes_of_parts(frame.lanes, frame.ticks, band)
  place_in_frame(frame.lanes, frame.ticks, band, antenna, slot)
  lanes.a_slot_has_its_row_or_filler(frame.lanes[antenna], frame.first_tick, slot)
  prove frame.header_for(band).size == 36
  prove bytes.get(36 + index) == u8(frame.lanes[antenna].present[slot])
  prove bytes.slice(at, at + width) == band_part(frame.lanes[antenna], band, slot)
}

spec fn Frame.header_for(self, band: Channels) -> [u8] {
  times = le32(@ticks) + le64(@first_tick) + le64(@skipped_ticks)
  "BAND".bytes + times + le32(@lanes.size) + le32(band.first) + le32(band.end - band.first)
}

spec fn le32(n: Int) -> [u8] {
  [u8.wrap(n), u8.wrap(n >> 8), u8.wrap(n >> 16), u8.wrap(n >> 24)]
}

spec fn le64(n: Int) -> [u8] { le32(n) + le32(n >> 32) }

// Replaces `out` with one band's part of the frame.
pub fn Frame.encode(self, band: Channels, edit out: List<u8>) {
  require @lanes.all(lane => lane.present.size == @ticks)
  require @lanes.all(lane => band.end * sample_bytes <= lane.row_bytes)
  claim out == @bytes_for(band)

  out.clear()
  out.extend(@header(band))
  put_flags(@lanes, edit out)
  put_samples(@lanes, band, edit out)
}

fn Frame.header(self, band: Channels) -> List<u8> {
  claim result == @header_for(band)
  claim result.size == header_bytes and result.starts_with(magic)
  claim result.load_le32(4) == @ticks
  claim result.load_le64(8) == @first_tick and result.load_le64(16) == @skipped_ticks
  claim result.load_le32(24) == @lanes.size
  claim result.load_le32(28) == band.first and result.load_le32(32) == band.end - band.first

  var header = copy magic.bytes
  header.put_le32(u32(@ticks))
  header.put_le64(u64(@first_tick))
  header.put_le64(u64(@skipped_ticks))
  header.put_le32(u32(@lanes.size))
  header.put_le32(u32(band.first))
  header.put_le32(u32(band.count()))
  header
}

// A byte for each antenna and tick, which is 1 if it was present.
spec fn all_flags(lanes: [Lane]) -> [u8] {
  last = lanes.last() else return []
  all_flags(lanes[..lanes.size - 1]) + last.present.map(is_present => u8(is_present))
}

fn put_flags(lanes: [Lane], edit out: List<u8>) {
  claim out == old out + all_flags(lanes)

  for index, lane in lanes {
    invariant out == old out + all_flags(lanes[..index])

    for is_present in lane.present { out.push(u8(is_present)) }
  }
}

// The band's channels from each of a lane's first `ticks` rows.
spec fn lane_samples(lane: Lane, band: Channels, ticks: Int) -> [u8] {
  if ticks <= 0 { return [] }
  row = (ticks - 1) * lane.row_bytes
  samples = lane.rows.slice(row + band.first * sample_bytes, row + band.end * sample_bytes) else []
  lane_samples(lane, band, ticks - 1) + samples
}

spec fn all_samples(lanes: [Lane], band: Channels) -> [u8] {
  last = lanes.last() else return []
  all_samples(lanes[..lanes.size - 1], band) + lane_samples(last, band, last.present.size)
}

fn put_samples(lanes: [Lane], band: Channels, edit out: List<u8>) {
  claim out == old out + all_samples(lanes, band)

  for lane in lanes { put_lane_samples(lane, band, edit out) }
}

fn put_lane_samples(lane: Lane, band: Channels, edit out: List<u8>) {
  claim out == old out + lane_samples(lane, band, lane.present.size)

  from = band.first * sample_bytes
  to = band.end * sample_bytes
  for slot in 0..lane.present.size {
    row = slot * lane.row_bytes
    out.extend(lane.rows[row + from..row + to])
  }
}
