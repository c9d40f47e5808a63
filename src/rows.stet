// The words that claims use to follow a row from a reader's stream to a frame. None of this runs.

// An antenna's samples for one tick.
pub spec data Row { tick: Int, samples: List<u8> }

// The first `count` whole rows in these bytes, at consecutive ticks.
pub spec fn cut_rows(bytes: [u8], row_bytes: Int, tick: Int, count: Int) -> [Row] {
  decreases count
  claim if 0 <= count and 0 < row_bytes and count * row_bytes <= bytes.size { result.size == count }
  claim every i, row in result { row.tick == tick + i }

  if count <= 0 or not 0 < row_bytes <= bytes.size { return [] }
  [Row { tick, samples: bytes[..row_bytes] }]
    + cut_rows(bytes[row_bytes..], row_bytes, tick + 1, count - 1)
}

// The whole rows in a reader's stream, as README.md lays it out.
pub spec fn stream_rows(stream: [u8], row_bytes: Int) -> [Row] {
  read_rows(stream, row_bytes, 0, 0)
}

// The same for the rest of a stream, in a block that has `left` more rows from `tick` on.
pub spec fn read_rows(bytes: [u8], row_bytes: Int, tick: Int, left: Int) -> [Row] {
  decreases bytes.size

  if left <= 0 {
    if bytes.size < 20 { return [] }
    (first_tick, ticks) = (little_endian(bytes[8..16]), little_endian(bytes[16..20]))
    return read_rows(bytes[20..], row_bytes, first_tick, ticks)
  }

  if not 0 < row_bytes <= bytes.size { return [] }
  [Row { tick, samples: bytes[..row_bytes] }]
    + read_rows(bytes[row_bytes..], row_bytes, tick + 1, left - 1)
}

pub spec fn has_tick(rows: [Row], tick: Int) -> Bool {
  any row in rows { row.tick == tick }
}

// At how many of the ticks before `end` both antennas have a row.
pub spec fn shared_ticks(first: [Row], second: [Row], end: Int) -> Int {
  range_list(0, end).count(tick => has_tick(first, tick) and has_tick(second, tick))
}

// At how many of the ticks from `from` up to `end` an antenna has no row.
pub spec fn absent_ticks(rows: [Row], from: Int, end: Int) -> Int {
  range_list(from, end).count(tick => not has_tick(rows, tick))
}

// Whether each row is later than the one before, and all are from `from` up to `end`.
pub spec fn are_in_order(rows: [Row], from: Int, end: Int) -> Bool {
  every index, row in rows {
    from <= row.tick < end and every earlier in 0..index { rows[earlier].tick < row.tick }
  }
}

pub proof fn absent_ticks_are_the_rest(rows: [Row], from: Int, end: Int) {
  require from <= end, are_in_order(rows, from, end)
  decreases end - from
  claim absent_ticks(rows, from, end) == end - from - rows.size

  if from == end { return }

  earlier = if rows.last() is some(row) and row.tick == end - 1 {
    rows[..rows.size - 1]
  } else {
    rows
  }

  absent_ticks_are_the_rest(earlier, from, end - 1)
  prove every tick in from..end - 1 { has_tick(rows, tick) == has_tick(earlier, tick) }
}

// Two antennas share every tick just when neither is ever absent.
pub proof fn shared_ticks_fit(first: [Row], second: [Row], from: Int, end: Int, counted_to: Int) {
  require 0 <= from <= end, 0 <= counted_to, every row in first { from <= row.tick < end }
  decreases counted_to

  spec to = max(from, min(end, counted_to))
  spec shared = shared_ticks(first, second, counted_to)
  claim 0 <= shared <= to - from
  claim (shared == to - from)
    == (absent_ticks(first, from, to) == 0 and absent_ticks(second, from, to) == 0)

  if counted_to > 0 { shared_ticks_fit(first, second, from, end, counted_to - 1) }
}
