// Why counts that are added up frame by frame are right for the whole run.
part of ledger

// Whether there's a row just at each tick that's flagged.
spec fn match_flags(rows: [Row], present: [Bool], first_tick: Int) -> Bool {
  are_in_order(rows, first_tick, first_tick + present.size)
    and every slot, flag in present { has_tick(rows, first_tick + slot) == flag }
}

// An antenna's rows so far, with its rows and flags in the frame that comes next.
spec data Extension { earlier: List<Row>, added: List<Row>, present: List<Bool> }

spec fn Extension.follows(self, sent_until: Int, first_tick: Int) -> Bool {
  (every row in @earlier { row.tick < sent_until }) and match_flags(@added, @present, first_tick)
}

proof fn a_frame_adds_its_shared_ticks(
  a: Extension,
  b: Extension,
  sent_until: Int,
  first_tick: Int,
  end: Int,
) {
  require 0 <= sent_until <= first_tick, 0 <= end <= first_tick + a.present.size
  require a.follows(sent_until, first_tick), b.follows(sent_until, first_tick)
  require a.present.size == b.present.size
  decreases end
  claim shared_ticks(a.earlier + a.added, b.earlier + b.added, end)
    == shared_ticks(a.earlier, b.earlier, min(end, sent_until))
      + range_list(0, max(end - first_tick, 0)).count(slot => a.present[slot] and b.present[slot])

  if end > 0 {
    a_frame_adds_its_shared_ticks(a, b, sent_until, first_tick, end - 1)
    a_tick_is_in_one_part(a, sent_until, first_tick, end - 1)
    a_tick_is_in_one_part(b, sent_until, first_tick, end - 1)
  }
}

proof fn a_tick_is_in_one_part(rows: Extension, sent_until: Int, first_tick: Int, tick: Int) {
  require sent_until <= first_tick, rows.follows(sent_until, first_tick)
  claim has_tick(rows.earlier + rows.added, tick)
    == if tick < sent_until {
      has_tick(rows.earlier, tick)
    } else {
      rows.present.get(tick - first_tick) == true
    }
}

spec fn Ledger.extension(self, frame: Frame, antenna: Int) -> Extension {
  present = if frame.lanes.get(antenna) is some(lane) { lane.present } else { [] }
  Extension { earlier: @rows_of(antenna), added: frame.rows_of(antenna), present }
}
