// The stream that a reader writes. It's a series of blocks, each a header and then one row of
// samples for each tick. README.md gives the layout.
import ./plan { Count }
import ./rings { Ring }
import ./rows { Row, cut_rows, read_rows, stream_rows }

part proofs/blocks

const magic = "ANTB"
pub const header_bytes = 20
pub const sample_bytes = 8  // two 32-bit floats

// A time stamp, plus at most the length of a block and of a frame.
pub type Tick = Int where 0 <= it <= plan.max_stamp + 2 * plan.max_count

pub table Problem | message: LogLine {
  bad_magic       | "sent something that isn't a block"
  wrong_channels  | "sent a block with the wrong number of channels"
  tick_too_large  | "sent a time stamp above 2^62"
  cut_short       | "ended in the middle of a block"
}

pub fn put_header(edit out: List<u8>, channels: u32, first_tick: u64, ticks: u32) {
  out.extend(magic)
  out.put_le32(channels)
  out.put_le64(first_tick)
  out.put_le32(ticks)
}

// Returns the block's first tick, and the tick after its last.
pub fn read_header(header: [u8], channels: Count) -> (Tick, Tick) {
  require header.size >= header_bytes

  if not header.starts_with(magic) { fail Problem.bad_magic }
  if header.load_le32(4) != channels { fail Problem.wrong_channels }
  if header.load_le64(8) > plan.max_stamp { fail Problem.tick_too_large }

  first_tick = Int(header.load_le64(8))
  (first_tick, first_tick + Int(header.load_le32(16)))
}

// What comes next in the stream. After a `header`, `Decoder.tick` is its time stamp.
pub type Next = header | rows(Size) | needs_input

// Holds a bounded part of one stream, and hands it out in rows. So a block may be far larger than
// the buffer.
pub type Decoder {
  channels: Count,
  waiting: Ring,                // the bytes that haven't been handed out
  pub readonly tick: Tick = 0,  // the time of the next row
  block_end: Tick = 0,
  pub readonly earlier: ProofOnly<List<Row>> = proof_only([]),  // the earlier readers' whole rows
  pub readonly stream: ProofOnly<List<u8>> = proof_only([]),    // all that has been added since
  pub readonly taken: ProofOnly<List<Row>> = proof_only([]),    // all that `skip_rows` has passed
} where tick <= block_end
  claim @capacity() >= min_capacity(@channels, 1)
  claim @position().is_in_step()

// The whole rows of each reader's stream, read by itself from its own first header.
pub spec fn Decoder.rows_sent(self) -> [Row] { @earlier + stream_rows(@stream, @row_bytes()) }

// However a stream is cut up, the rows taken are its first rows, each at the tick that its block's
// header gives it. A decoder only asks for more once they're all of its rows.
pub proof fn takes_the_streams_rows(decoder: Decoder) {
  spec all = decoder.rows_sent()
  claim decoder.taken.is_prefix_of(all)
  claim if decoder.is_used_up() { decoder.taken == all }

  // This is the type's claim, for a stream that stops here.
  in_step_with(decoder.position(), [])
}

// The least that a Decoder is given for frames of this length, which is two blocks of it.
pub fn min_capacity(channels: Count, ticks: Count) -> i128 {
  2 * (i128(channels) * sample_bytes * ticks + header_bytes)
}

pub fn Decoder.new(channels: Count, capacity: Size) -> Decoder {
  require capacity >= min_capacity(channels, 1)

  Decoder { channels, waiting: Ring.new(capacity) }
}

pub fn Decoder.row_bytes(self) -> Int { @channels * sample_bytes }

pub spec fn Decoder.capacity(self) -> Int { @waiting.capacity }

spec fn Decoder.unread(self) -> [u8] { @waiting.contents() }

pub spec fn Decoder.bytes_waiting(self) -> Int { @unread().size }

// Whether what's left is less than the row or the header that comes next.
pub spec fn Decoder.is_used_up(self) -> Bool {
  @unread().size < if @tick < @block_end { @row_bytes() } else { header_bytes }
}

// How many bytes `add` can take.
pub fn Decoder.room(self) -> Size {
  // Whatever went before, only the bytes that are still to be handed out take up room.
  claim result == @capacity() - @bytes_waiting()

  // It never needs bytes that it has no room for.
  claim if @is_used_up() { result > 0 }

  @waiting.room()
}

pub fn Decoder.add(edit self, bytes: [u8]) {
  require bytes.size <= @room()
  claim @unread() == (old self).unread() + bytes
  claim @stream == old @stream + bytes and @taken == old @taken

  proof in_step_after_input(@position(), bytes)
  @waiting.add(bytes)
  @stream = proof_only(@stream + bytes)
}

// How many whole rows of the current block have arrived, and haven't been handed out.
pub fn Decoder.rows_ready(self) -> Size { min(@block_end - @tick, @waiting.size() / @row_bytes()) }

pub spec fn Decoder.is_at_bad_header(self) -> Bool {
  bytes = @unread()
  @tick == @block_end
    and bytes.size >= 20
    and (not bytes.starts_with("ANTB")
      or little_endian(bytes[4..8]) != @channels
      or little_endian(bytes[8..16]) > 1 << 62)
}

// Reads a header if one is due, and otherwise says how many whole rows have arrived.
pub fn Decoder.next(edit self) -> Next {
  spec before = old self
  claim @stream == before.stream and @taken == before.taken
  claim never fails :cut_short
  claim if succeeds { (result is :needs_input) == before.is_used_up() }

  // Only a bad header is refused, and every bad one is.
  claim fails == before.is_at_bad_header()
  claim if fails { @is_at_bad_header() }

  if @tick < @block_end {
    count = @rows_ready()
    return if count == 0 { :needs_input } else { :rows(count) }
  }

  if @waiting.size() < header_bytes { return :needs_input }
  (@tick, @block_end) = read_header(header_at(@waiting, 0), @channels)
  @waiting.remove_first(header_bytes)
  :header
}

fn header_at(bytes: Ring, at: Size) -> [u8; header_bytes] {
  require at + header_bytes <= bytes.size()
  claim result[..] == bytes.contents()[at..at + header_bytes]

  (first, second) = bytes.parts(at, at + header_bytes)
  var header: [u8; header_bytes] = [0; header_bytes]
  header[..first.size].copy_from(first)
  header[first.size..].copy_from(second)
  header
}

// The first `count` of the rows that `next` reported.
pub spec fn Decoder.rows(self, count: Size) -> [u8] { @unread()[..count * @row_bytes()] }

// The same bytes in two parts, which may split a row.
pub fn Decoder.row_parts(self, count: Size) -> ([u8], [u8]) {
  claim result.0 + result.1 == @rows(count)

  @waiting.parts(0, count * @row_bytes())
}

pub fn Decoder.skip_rows(edit self, count: Size) {
  proved require count <= @rows_ready()
  spec passed = cut_rows((old self).rows(count), (old self).row_bytes(), old @tick, count)
  claim @tick == old @tick + count
  claim @unread() == (old self).unread()[count * @row_bytes()..]
  claim @taken == old @taken + passed and @stream == old @stream

  proof in_step_after_rows(@position(), count)
  @waiting.remove_first(count * @row_bytes())
  @tick += count
  @taken = proof_only(@taken + passed)
}

// Whether the stream could properly end here.
pub fn Decoder.is_between_blocks(self) -> Bool { @tick == @block_end and @waiting.size() == 0 }

// Ends the stream at its last whole row, so that another reader's can follow. Otherwise that one's
// header would be taken for the samples of an unfinished block.
pub fn Decoder.restart(edit self) {
  spec before = old self
  claim @stream == [] and @earlier == before.rows_sent() and @taken == before.taken
  claim @rows_ready() == before.rows_ready() and (@is_used_up() or not before.is_used_up())

  (ready, row_bytes) = (@rows_ready(), @row_bytes())
  proof in_step_after_restart(@position(), ready)
  @earlier = proof_only(before.rows_sent())
  @stream = proof_only([])
  end = ready * row_bytes
  if @tick + ready < @block_end {
    @block_end = @tick + ready
    @waiting.truncate(end)
  } else {
    end_last_block(edit @waiting, end, row_bytes)
  }
}

// Shortens the last of the blocks that start at `first` to the whole rows that it has.
fn end_last_block(edit bytes: Ring, first: Size, row_bytes: Size) {
  require first <= bytes.size(), row_bytes > 0
  spec before = (old bytes).contents()
  spec ended = before[..first] + whole_blocks(before[first..], row_bytes)
  claim bytes.contents() == ended

  var at = first
  while bytes.size() - at >= header_bytes {
    invariant at <= before.size and before[..at] + whole_blocks(before[at..], row_bytes) == ended

    ticks = Int(header_at(bytes, at).load_le32(16))
    arrived = (bytes.size() - at - header_bytes) / row_bytes
    if arrived < ticks {
      bytes.overwrite(at + 16, u32(arrived).le_bytes())
      bytes.truncate(at + header_bytes + arrived * row_bytes)
      return
    }

    at += header_bytes + ticks * row_bytes
  }

  bytes.truncate(at)
}
