// Why a Decoder reads a stream in pieces just as `stream_rows` reads it whole.
part of blocks

spec data Position {
  earlier: List<Row>,
  stream: List<u8>,
  taken: List<Row>,
  unread: List<u8>,
  row_bytes: Int,
  tick: Int,
  left: Int,
}

spec data Future { bytes: List<u8> }

spec fn Decoder.position(self) -> Position {
  Position {
    earlier: @earlier,
    stream: @stream,
    taken: @taken,
    unread: @waiting.contents(),
    row_bytes: @channels * 8,
    tick: @tick,
    left: @block_end - @tick,
  }
}

// Whether the stream's rows are those taken and then those still to be read, if it goes on so.
spec fn Position.fits(self, future: Future) -> Bool {
  @earlier + stream_rows(@stream + future.bytes, @row_bytes)
    == @taken + read_rows(@unread + future.bytes, @row_bytes, @tick, @left)
}

spec fn Position.is_in_step(self) -> Bool {
  opaque
  every future: Future { @fits(future) }
}

proof fn in_step_with(at: Position, bytes: [u8]) {
  require at.is_in_step()
  claim at.fits(Future { bytes })
}

proof fn in_step_after_input(at: Position, input: [u8]) {
  require at.is_in_step()

  spec next = Position { ..at, stream: at.stream + input, unread: at.unread + input }
  claim next.is_in_step()

  prove every future: Future { next.fits(future) } by { in_step_with(at, input + future.bytes) }
}

proof fn in_step_after_rows(at: Position, count: Int) {
  require at.is_in_step(), 0 <= count <= at.left
  require at.row_bytes > 0, count * at.row_bytes <= at.unread.size

  spec size = count * at.row_bytes
  spec next = Position {
    ..at,
    taken: at.taken + cut_rows(at.unread[..size], at.row_bytes, at.tick, count),
    unread: at.unread[size..],
    tick: at.tick + count,
    left: at.left - count,
  }

  claim next.is_in_step()

  prove every future: Future { next.fits(future) } by {
    rest = at.unread + future.bytes
    reads_a_run(rest, at.row_bytes, at.tick, at.left, count)
  }
}

proof fn reads_a_run(bytes: [u8], row_bytes: Int, tick: Int, left: Int, count: Int) {
  require 0 <= count <= left, row_bytes > 0, count * row_bytes <= bytes.size
  decreases count
  claim read_rows(bytes, row_bytes, tick, left)
    == cut_rows(bytes[..count * row_bytes], row_bytes, tick, count)
      + read_rows(bytes[count * row_bytes..], row_bytes, tick + count, left - count)

  if count > 0 {
    reads_a_run(bytes[row_bytes..], row_bytes, tick + 1, left - 1, count - 1)
  }
}

// These blocks, with the last one shortened to its whole rows.
spec fn whole_blocks(bytes: [u8], row_bytes: Int) -> [u8] {
  decreases bytes.size

  if bytes.size < 20 or row_bytes <= 0 { return [] }
  (ticks, arrived) = (little_endian(bytes[16..20]), (bytes.size - 20) / row_bytes)
  if arrived < ticks {
    return bytes[..16] + u32(arrived).le_bytes() + bytes[20..20 + arrived * row_bytes]
  }

  bytes[..20 + ticks * row_bytes] + whole_blocks(bytes[20 + ticks * row_bytes..], row_bytes)
}

proof fn in_step_after_restart(at: Position, ready: Int) {
  require at.is_in_step(), at.row_bytes > 0, at.left >= 0
  require ready == min(at.left, at.unread.size / at.row_bytes)

  spec size = ready * at.row_bytes
  spec later = if ready < at.left { [] } else { whole_blocks(at.unread[size..], at.row_bytes) }
  spec next = Position {
    ..at,
    earlier: at.earlier + stream_rows(at.stream, at.row_bytes),
    stream: [],
    unread: at.unread[..size] + later,
    left: ready,
  }

  claim next.is_in_step()

  in_step_with(at, [])
  prove every future: Future { next.fits(future) } by {
    shortens_a_block(at.unread, at.row_bytes, at.tick, at.left, ready, later + future.bytes)
    any_stream_can_follow(at.unread[size..], at.row_bytes, future.bytes)
  }
}

proof fn any_stream_can_follow(bytes: [u8], row_bytes: Int, next: [u8]) {
  require row_bytes > 0
  decreases bytes.size

  spec joined = whole_blocks(bytes, row_bytes) + next
  claim stream_rows(joined, row_bytes)
    == stream_rows(bytes, row_bytes) + stream_rows(next, row_bytes)

  if bytes.size < 20 { return }
  (tick, ticks) = (little_endian(bytes[8..16]), little_endian(bytes[16..20]))
  count = min(ticks, (bytes.size - 20) / row_bytes)
  rest = bytes[20 + count * row_bytes..]
  later = if count < ticks { [] } else { whole_blocks(rest, row_bytes) }
  prove little_endian(joined[16..20]) == count
  shortens_a_block(bytes[20..], row_bytes, tick, ticks, count, later + next)
  any_stream_can_follow(rest, row_bytes, next)
}

// A block that has `count` of its `left` rows reads the same if it's said to have just those.
proof fn shortens_a_block(
  bytes: [u8],
  row_bytes: Int,
  tick: Int,
  left: Int,
  count: Int,
  next: [u8],
) {
  require row_bytes > 0, left >= 0, count == min(left, bytes.size / row_bytes)

  spec size = count * row_bytes
  spec whole = cut_rows(bytes[..size], row_bytes, tick, count)
  claim read_rows(bytes, row_bytes, tick, left)
    == whole + if count < left { [] } else { stream_rows(bytes[size..], row_bytes) }
  claim read_rows(bytes[..size] + next, row_bytes, tick, count)
    == whole + stream_rows(next, row_bytes)
}
