// Follows a reader's blocks as they leave its pipe, and keeps none of their rows. A feed only gets
// to a header when the frames do, which is too late to tell whether a crashed reader is wanted.
import ./blocks { Tick, header_bytes, sample_bytes }
import ./plan { Count }

pub type Skimmer {
  channels: Count,
  until: Int,
  tick: Tick = 0,  // the time of the next row
  block_end: Tick = 0,
  header: List<u8> = [],  // what has come of the next header
  row_part: Size = 0,     // how many bytes have come of the next row
  has_bad_header: Bool = false,
}

pub fn Skimmer.new(channels: Count, until: Int) -> Skimmer { Skimmer { channels, until } }

pub fn Skimmer.restart(edit self) { self = Skimmer.new(@channels, @until) }

// Whether the stream has reached `until` or has a bad header, so that nothing more will be taken.
pub fn Skimmer.is_over(self) -> Bool { @tick >= @until or @has_bad_header }

pub fn Skimmer.add(edit self, bytes: [u8]) {
  var at = 0
  while at < bytes.size and not @is_over() {
    at += if @tick < @block_end { @skip_rows(bytes.size - at) } else { @add_header(bytes[at..]) }
  }
}

// Returns how many of these bytes belong to the block.
fn Skimmer.skip_rows(edit self, size: Size) -> Size {
  row_bytes = @channels * sample_bytes
  rows = min((@row_part + size) / row_bytes, @block_end - @tick)
  rest = @row_part + size - rows * row_bytes
  @tick += rows
  @row_part = if @tick < @block_end { rest } else { 0 }
  size - rest + @row_part
}

// Returns how many of these bytes belong to the header.
fn Skimmer.add_header(edit self, bytes: [u8]) -> Size {
  part = bytes.first_items(header_bytes - @header.size)
  @header.extend(part)
  if @header.size < header_bytes { return part.size }

  (@tick, @block_end) = blocks.read_header(@header, @channels) catch _ {
    @has_bad_header = true
    return part.size
  }

  @header.clear()
  part.size
}
