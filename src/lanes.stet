// One antenna's share of the frame that is being filled.
import ./rows { Row, are_in_order, cut_rows, has_tick }

part proofs/lanes

// Missing samples are filled with this byte. It makes both of their floats NaN, so even an analysis
// that ignores the flags can't take them for zeros.
pub const filler: u8 = 0xff

// Has a slot for each tick of the frame. Slots are only added at the end, so a row that has been
// stored is never overwritten.
pub type Lane {
  pub readonly row_bytes: Size,
  pub readonly present: List<Bool>,
  pub readonly rows: List<u8>,
}
  claim @row_bytes > 0 and @rows.size == @present.size * @row_bytes

  // Every byte of a slot that's flagged as missing is 0xff.
  claim every at, byte in @rows { @present.get(at / @row_bytes) == true or byte == 0xff }

// The rows in the slots that are flagged as present, in a frame that starts at this tick.
pub spec fn Lane.stored(self, first_tick: Int) -> [Row] { @rows_before(@present.size, first_tick) }

spec fn Lane.rows_before(self, end: Int, first_tick: Int) -> [Row] {
  decreases end
  claim are_in_order(result, first_tick, first_tick + end)
  claim every row in result { row.samples == @samples_in(row.tick - first_tick) }
  claim every slot in 0..end {
    has_tick(result, first_tick + slot) == (@present.get(slot) == true)
  }

  if end <= 0 { return [] }
  last = end - 1
  row = Row { tick: first_tick + last, samples: @samples_in(last) }
  @rows_before(last, first_tick) + if @present.get(last) == true { [row] } else { [] }
}

pub spec fn Lane.samples_in(self, slot: Int) -> [u8] {
  @rows.slice(slot * @row_bytes, (slot + 1) * @row_bytes) else []
}

pub proof fn a_slot_has_its_row_or_filler(lane: Lane, first_tick: Int, slot: Int) {
  require 0 <= slot < lane.present.size
  claim lane.samples_in(slot).size == lane.row_bytes
  claim every row in lane.stored(first_tick) {
    if row.tick == first_tick + slot { row.samples == lane.samples_in(slot) }
  }

  claim lane.present[slot] or every byte in lane.samples_in(slot) { byte == 0xff }
}

pub fn Lane.new(row_bytes: Size, ticks: Size) -> Lane {
  require row_bytes > 0
  claim result.row_bytes == row_bytes and result.present.is_empty()

  var present = List<Bool>(), rows = List<u8>()
  present.reserve(ticks)
  rows.reserve(ticks * row_bytes)
  Lane { row_bytes, present, rows }
}

// Marks the slots that are still open before `end` as missing.
pub fn Lane.pad_to(edit self, end: Size) {
  require end >= @present.size
  spec gap = end - (old @present).size
  claim @present == old @present + List.filled(gap, false)
  claim @rows == old @rows + List.filled(gap * @row_bytes, filler)
  claim every tick: Int { @stored(tick) == (old self).stored(tick) } by {
    earlier_slots_stay(old self, self, tick, (old @present).size)
    a_gap_adds_no_rows(self, tick, (old @present).size, end)
  }

  missing = end - @present.size
  @present.grow_by(missing, false)
  @rows.grow_by(missing * @row_bytes, filler)
}

// Stores `count` rows in the slots from `first` on. Their bytes may come in two parts.
pub fn Lane.store(edit self, first: Size, count: Size, bytes: [u8], more_bytes: [u8] = []) {
  require first >= @present.size, bytes.size + more_bytes.size == count * @row_bytes
  spec rows = bytes + more_bytes
  spec gap = first - (old @present).size
  claim @present == old @present + List.filled(gap, false) + List.filled(count, true)
  claim @rows == old @rows + List.filled(gap * @row_bytes, filler) + rows
  claim every tick: Int {
    @stored(tick) == (old self).stored(tick) + cut_rows(rows, @row_bytes, tick + first, count)
  } by {
    earlier_slots_stay(old self, self, tick, (old @present).size)
    a_gap_adds_no_rows(self, tick, (old @present).size, first)
    a_run_adds_its_rows(self, tick, first)
  }

  @pad_to(first)
  @present.grow_by(count, true)
  @rows.extend(bytes)
  @rows.extend(more_bytes)
}

pub fn Lane.clear(edit self) {
  claim @present.is_empty()

  @present.clear()
  @rows.clear()
}
