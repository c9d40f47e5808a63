// The record of the frames that have gone out.
import ./coverage { Coverage }
import ./feeds { Span }
import ./frames { Frame }
import ./rows { Row }

pub type Ledger {
  pub readonly coverage: Coverage,
  pub readonly frames_sent: Int = 0,
  pub readonly observed: Span? = none,  // from the first accepted row to the last
  pub readonly sent_until: Int? = none,
  pub readonly frames: ProofOnly<List<Frame>> = proof_only([]),
}
  claim @frames_sent == @frames.size
  claim if @frames.last() is some(last) {
    @sent_until == last.span().end
  } else {
    @sent_until is none
  }

  // Frames go out in order, and no tick is in two of them.
  claim every later in 0..@frames.size {
    every earlier in 0..later { @frames[earlier].span().end <= @frames[later].first_tick }
  }

  // Each frame says just how many ticks were skipped since the one before.
  claim every index, frame in @frames {
    frame.skipped_ticks
      == if index == 0 { 0 } else { frame.first_tick - @frames[index - 1].span().end }
  }

// All of the antenna's rows that have gone out, in order.
pub spec fn Ledger.rows_of(self, antenna: Int) -> [Row] {
  @frames.flat_map(frame => frame.rows_of(antenna))
}

pub fn Ledger.new(antennas: Size) -> Ledger { Ledger { coverage: Coverage.new(antennas) } }

// Makes the frame ready to send, and records it.
pub fn Ledger.seal(edit self, edit frame: Frame) {
  proved require if @sent_until is some(end) { end <= frame.first_tick }
  claim @frames == old @frames + [frame] and @sent_until == frame.span().end
  claim frame.has_shape_of(old frame) and frame.first_tick == (old frame).first_tick
  claim frame.is_padded()
  claim every antenna in 0..frame.lanes.size {
    @rows_of(antenna) == (old self).rows_of(antenna) + (old frame).rows_of(antenna)
  }

  frame.pad()
  frame.skipped_ticks = if @sent_until is some(end) { frame.first_tick - end } else { 0 }
  @record(frame)
}

fn Ledger.record(edit self, frame: Frame) {
  proved require frame.skipped_ticks == frame.first_tick - (@sent_until else frame.first_tick)
  claim @frames == old @frames + [frame]

  filled = filled_span(frame)
  @observed = Span { first: @observed?.first else filled.first, end: filled.end }
  @coverage.add(frame)
  @frames_sent += 1
  @sent_until = frame.span().end
  @frames = proof_only(@frames + [frame])
}

// From the frame's first accepted row to its last.
fn filled_span(frame: Frame) -> Span {
  first = frame.lanes.filter_map(lane => lane.present.find(true)).min()
  last = frame.lanes.filter_map(lane => lane.present.find_last(true)).max()
  (some(from), some(to)) = (first, last) else panic("an empty frame is never sent")
  Span { first: frame.first_tick + from, end: frame.first_tick + to + 1 }
}
