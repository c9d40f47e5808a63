// How adding slots to a Lane changes the rows that it holds.
part of lanes

spec fn Lane.is_start_of(self, longer: Lane) -> Bool {
  @row_bytes == longer.row_bytes
    and @present.is_prefix_of(longer.present)
    and @rows.is_prefix_of(longer.rows)
}

proof fn earlier_slots_stay(lane: Lane, longer: Lane, first_tick: Int, slots: Int) {
  require lane.is_start_of(longer), slots <= lane.present.size
  decreases slots
  claim longer.rows_before(slots, first_tick) == lane.rows_before(slots, first_tick)

  if slots > 0 { earlier_slots_stay(lane, longer, first_tick, slots - 1) }
}

proof fn a_gap_adds_no_rows(lane: Lane, first_tick: Int, from: Int, to: Int) {
  require 0 <= from <= to <= lane.present.size, every slot in from..to { not lane.present[slot] }
  decreases to
  claim lane.rows_before(to, first_tick) == lane.rows_before(from, first_tick)

  if from < to { a_gap_adds_no_rows(lane, first_tick, from, to - 1) }
}

proof fn a_run_adds_its_rows(lane: Lane, first_tick: Int, from: Int) {
  spec count = lane.present.size - from

  require 0 <= from <= lane.present.size
  require every slot in from..lane.present.size { lane.present[slot] }
  decreases count

  claim lane.stored(first_tick)
    == lane.rows_before(from, first_tick)
      + cut_rows(lane.rows[from * lane.row_bytes..], lane.row_bytes, first_tick + from, count)

  if count > 0 { a_run_adds_its_rows(lane, first_tick, from + 1) }
}
