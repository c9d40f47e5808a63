type Block { first_tick: u16, rows: List<[u8; 16]> }
type TimedRow = (Int, List<u8>)

fn header(channels: u32, first_tick: u64, ticks: u32) -> List<u8> {
  var out = List<u8>()
  put_header(edit out, channels, first_tick, ticks)
  out
}

// Passes a stream of two channels through the smallest decoder, `piece` bytes at a time.
fn decode(stream: [u8], piece: Int = 100) -> List<TimedRow> {
  var decoder = Decoder.new(2, Int(min_capacity(2, 1))), rows = List<TimedRow>(), at = 0
  loop {
    match decoder.next() {
      :header => {}
      :rows(_) => {
        (start, rest) = decoder.row_parts(1)
        rows.push((decoder.tick, start + rest))
        decoder.skip_rows(1)
      }
      :needs_input => {
        if at == stream.size { break }
        expect decoder.room() > 0
        size = min(min(piece, decoder.room()), stream.size - at)
        decoder.add(stream[at..at + size])
        at += size
      }
    }
  }

  if not decoder.is_between_blocks() { fail Problem.cut_short }
  rows
}

test "rows keep their times and bytes, however the stream is cut up" (
  blocks: List<Block>,
  piece: u8,
) {
  var stream = List<u8>(), expected = List<TimedRow>()
  for block in blocks {
    put_header(edit stream, 2, block.first_tick, u32(block.rows.size))
    for index, row in block.rows {
      stream.extend(row)
      expected.push((Int(block.first_tick) + index, copy row[..]))
    }
  }

  expect decode(stream, Int(piece) + 1) == expected
}

type Step = add(u8) | take_rows(u8)

test "all that isn't waiting is room, whatever went before" (steps: List<Step>, spare: u8) {
  capacity = Int(min_capacity(2, 1)) + spare
  var decoder = Decoder.new(2, capacity), waiting = 0
  decoder.add(header(2, 0, 1 << 30))
  expect decoder.next() == :header
  for step in steps {
    match step {
      :add(most) => {
        size = min(Int(most), decoder.room())
        decoder.add(List.filled(size, u8(0)))
        waiting += size
      }
      :take_rows(most) => {
        count = min(Int(most) % 4, decoder.rows_ready())
        decoder.skip_rows(count)
        waiting -= count * 16
      }
    }

    expect decoder.room() == capacity - waiting
  }
}

test "a header is laid out as documented" {
  expect header(2, 0x0103, 5)
    == concat(["ANTB", [2, 0, 0, 0], [3, 1, 0, 0, 0, 0, 0, 0], [5, 0, 0, 0]])
}

test "a stream that isn't made of whole blocks is refused" {
  expect decode("Traceback (most recent call last)") fails :bad_magic
  expect decode(header(3, 0, 1)) fails :wrong_channels
  expect decode(header(2, (1 << 62) + 1, 0)) fails :tick_too_large
  expect decode(header(2, 1 << 62, 0xffff_ffff)) fails :cut_short
  expect decode(header(2, 0, 0)[..19]) fails :cut_short
  expect decode(header(2, 0, 1) + List.filled(15, u8(0))) fails :cut_short
}
