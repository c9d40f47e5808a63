// The record of the frames that have gone out.
import ./coverage { Coverage }
import ./feeds { Span }
import ./frames { Frame }

pub type Ledger {
  pub readonly coverage: Coverage,
  pub readonly frames_sent: Int = 0,
  pub readonly observed: Span? = none,  // from the first accepted row to the last
  pub readonly sent_until: Int? = none,
}

pub fn Ledger.new(antennas: Size) -> Ledger { Ledger { coverage: Coverage.new(antennas) } }

// Makes the frame ready to send, and records it.
pub fn Ledger.seal(edit self, edit frame: Frame) {
  frame.pad()
  frame.skipped_ticks = if @sent_until is some(end) { frame.first_tick - end } else { 0 }
  @record(frame)
}

fn Ledger.record(edit self, frame: Frame) {
  filled = filled_span(frame)
  @observed = Span { first: @observed?.first else filled.first, end: filled.end }
  @coverage.add(frame)
  @frames_sent += 1
  @sent_until = frame.span().end
}

// From the frame's first accepted row to its last.
fn filled_span(frame: Frame) -> Span {
  first = frame.lanes.filter_map(lane => lane.present.find(true)).min()
  last = frame.lanes.filter_map(lane => lane.present.find_last(true)).max()
  (some(from), some(to)) = (first, last) else panic("an empty frame is never sent")
  Span { first: frame.first_tick + from, end: frame.first_tick + to + 1 }
}
