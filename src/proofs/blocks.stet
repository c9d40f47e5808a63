// Why a Decoder reads a stream in pieces just as `stream_rows` reads it whole.
part of blocks

spec data Position {
  stream: List<u8>,
  taken: List<Row>,
  unread: List<u8>,
  row_bytes: Int,
  tick: Int,
  left: Int,
}

spec data Future { bytes: List<u8> }

spec fn Decoder.position(self) -> Position {
  Position {
    stream: @stream,
    taken: @taken,
    unread: @buffer[@used..],
    row_bytes: @channels * 8,
    tick: @tick,
    left: @block_end - @tick,
  }
}

// Whether the stream's rows are those taken and then those still to be read, if it goes on so.
spec fn Position.fits(self, future: Future) -> Bool {
  stream_rows(@stream + future.bytes, @row_bytes)
    == @taken + read_rows(@unread + future.bytes, @row_bytes, @tick, @left)
}

spec fn Position.is_in_step(self) -> Bool {
  opaque
  every future: Future { @fits(future) }
}

proof fn in_step_with(at: Position, bytes: [u8]) {
  require at.is_in_step()
  claim at.fits(Future { bytes })
}

proof fn in_step_after_input(at: Position, input: [u8]) {
  require at.is_in_step()

  spec next = Position { ..at, stream: at.stream + input, unread: at.unread + input }
  claim next.is_in_step()

  prove every future: Future { next.fits(future) } by { in_step_with(at, input + future.bytes) }
}

proof fn in_step_after_rows(at: Position, count: Int) {
  require at.is_in_step(), 0 <= count <= at.left
  require at.row_bytes > 0, count * at.row_bytes <= at.unread.size

  spec size = count * at.row_bytes
  spec next = Position {
    ..at,
    taken: at.taken + cut_rows(at.unread[..size], at.row_bytes, at.tick, count),
    unread: at.unread[size..],
    tick: at.tick + count,
    left: at.left - count,
  }

  claim next.is_in_step()

  prove every future: Future { next.fits(future) } by {
    rest = at.unread + future.bytes
    reads_a_run(rest, at.row_bytes, at.tick, at.left, count)
  }
}

proof fn reads_a_run(bytes: [u8], row_bytes: Int, tick: Int, left: Int, count: Int) {
  require 0 <= count <= left, row_bytes > 0, count * row_bytes <= bytes.size
  decreases count
  claim read_rows(bytes, row_bytes, tick, left)
    == cut_rows(bytes[..count * row_bytes], row_bytes, tick, count)
      + read_rows(bytes[count * row_bytes..], row_bytes, tick + count, left - count)

  if count > 0 {
    reads_a_run(bytes[row_bytes..], row_bytes, tick + 1, left - 1, count - 1)
  }
}
