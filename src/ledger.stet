// The record of the frames that have gone out.
import ./coverage { Coverage }
import ./feeds { Span }
import ./frames { Frame }
import ./rows { Row, absent_ticks, are_in_order, has_tick, shared_ticks }

part proofs/ledger

pub type Ledger {
  pub readonly coverage: Coverage,
  pub readonly frames_sent: Int = 0,
  pub readonly observed: Span? = none,  // from the first accepted row to the last
  pub readonly sent_until: Int? = none,
  pub readonly frames: ProofOnly<List<Frame>> = proof_only([]),
}
  claim @frames_sent == @frames.size
  claim if @frames.last() is some(last) {
    @sent_until == last.span().end
  } else {
    @sent_until is none
  }

  // Frames go out in order, and no tick is in two of them.
  claim every later in 0..@frames.size {
    every earlier in 0..later { @frames[earlier].span().end <= @frames[later].first_tick }
  }

  // Each frame says just how many ticks were skipped since the one before.
  claim every index, frame in @frames {
    frame.skipped_ticks
      == if index == 0 { 0 } else { frame.first_tick - @frames[index - 1].span().end }
  }

  // Each antenna's rows go out in order, and `observed` is just from the first of all to the last.
  claim if @observed is some(span) {
    span.end <= (@sent_until else 0)
      and (every antenna in 0..@coverage.antennas() {
        are_in_order(@rows_of(antenna), span.first, span.end)
      })
      and (any antenna in 0..@coverage.antennas() { has_tick(@rows_of(antenna), span.first) })
      and (any antenna in 0..@coverage.antennas() { has_tick(@rows_of(antenna), span.end - 1) })
  } else {
    @frames.is_empty()
  }

  // A pair's coverage is the number of ticks at which a row of each has gone out.
  claim every a in 0..@coverage.antennas() {
    every b in 0..=a { @coverage.ticks(a, b) == @shared(a, b) }
  }

// All of the antenna's rows that have gone out, in order.
pub spec fn Ledger.rows_of(self, antenna: Int) -> [Row] {
  @frames.flat_map(frame => frame.rows_of(antenna))
}

// At how many ticks a row of each of these antennas has gone out.
pub spec fn Ledger.shared(self, a: Int, b: Int) -> Int {
  shared_ticks(@rows_of(a), @rows_of(b), @sent_until else 0)
}

pub fn Ledger.new(antennas: Size) -> Ledger { Ledger { coverage: Coverage.new(antennas) } }

pub fn Ledger.observed_ticks(self) -> Int {
  if @observed is some(span) { span.end - span.first } else { 0 }
}

// At how many of the observed ticks no row of this antenna has gone out.
pub spec fn Ledger.missing(self, antenna: Int) -> Int {
  if @observed is some(span) { absent_ticks(@rows_of(antenna), span.first, span.end) } else { 0 }
}

pub proof fn rows_and_missing_add_up(ledger: Ledger, antenna: Int) {
  require 0 <= antenna < ledger.coverage.antennas()
  claim ledger.rows_of(antenna).size + ledger.missing(antenna) == ledger.observed_ticks()

  if ledger.observed is some(span) {
    rows.absent_ticks_are_the_rest(ledger.rows_of(antenna), span.first, span.end)
  }
}

pub proof fn full_coverage_misses_nothing(ledger: Ledger, a: Size, b: Size) {
  require a < ledger.coverage.antennas(), b < ledger.coverage.antennas()

  spec shared = ledger.shared(a, b)
  claim ledger.coverage.ticks(a, b) == shared and 0 <= shared <= ledger.observed_ticks()
  claim (shared == ledger.observed_ticks()) == (ledger.missing(a) == 0 and ledger.missing(b) == 0)

  prove ledger.shared(a, b) == ledger.shared(b, a)
  if ledger.observed is some(span) {
    rows.shared_ticks_fit(
      ledger.rows_of(a),
      ledger.rows_of(b),
      span.first,
      span.end,
      ledger.sent_until else 0,
    )
  }
}

// Makes the frame ready to send, and records it.
pub fn Ledger.seal(edit self, edit frame: Frame) {
  proved require if @sent_until is some(end) { end <= frame.first_tick }
  claim @frames == old @frames + [frame] and @sent_until == frame.span().end
  claim frame.has_shape_of(old frame) and frame.first_tick == (old frame).first_tick
  claim frame.is_padded()
  claim every antenna in 0..frame.lanes.size {
    @rows_of(antenna) == (old self).rows_of(antenna) + (old frame).rows_of(antenna)
  }

  frame.pad()
  frame.skipped_ticks = if @sent_until is some(end) { frame.first_tick - end } else { 0 }
  @record(frame)
}

fn Ledger.record(edit self, frame: Frame) {
  proved require frame.skipped_ticks == frame.first_tick - (@sent_until else frame.first_tick)
  require frame.lanes.size == @coverage.antennas()
  proved require frame.is_padded()
  claim @frames == old @frames + [frame]

  spec before = self
  prove every a in 0..frame.lanes.size {
    before.extension(frame, a).follows(@sent_until else 0, frame.first_tick)
  }

  prove every a in 0..frame.lanes.size {
    every b in 0..=a {
      shared_ticks(@rows_of(a) + frame.rows_of(a), @rows_of(b) + frame.rows_of(b), frame.span().end)
        == shared_ticks(@rows_of(a), @rows_of(b), @sent_until else 0)
          + coverage.both_present(frame.lanes[a].present, frame.lanes[b].present)
    }
  } by {
    a_frame_adds_its_shared_ticks(
      @extension(frame, a),
      @extension(frame, b),
      @sent_until else 0,
      frame.first_tick,
      frame.span().end,
    )
  }

  filled = filled_span(frame)
  @observed = Span { first: @observed?.first else filled.first, end: filled.end }
  @coverage.add(frame)
  @frames_sent += 1
  @sent_until = frame.span().end
  @frames = proof_only(@frames + [frame])
  prove every a in 0..frame.lanes.size { @rows_of(a) == before.rows_of(a) + frame.rows_of(a) }
}

// From the frame's first accepted row to its last.
fn filled_span(frame: Frame) -> Span {
  proved require frame.is_padded()
  claim frame.first_tick <= result.first and result.end <= frame.span().end
  claim every a in 0..frame.lanes.size { are_in_order(frame.rows_of(a), result.first, result.end) }
  claim any a in 0..frame.lanes.size { has_tick(frame.rows_of(a), result.first) }
  claim any a in 0..frame.lanes.size { has_tick(frame.rows_of(a), result.end - 1) }

  first = frame.lanes.filter_map(lane => lane.present.find(true)).min()
  last = frame.lanes.filter_map(lane => lane.present.find_last(true)).max()
  (some(from), some(to)) = (first, last) else panic("an empty frame is never sent")
  Span { first: frame.first_tick + from, end: frame.first_tick + to + 1 }
}
