// Lines up every antenna's stream in time, one frame after another. It uses no ports.
import ./blocks { Tick, sample_bytes }
import ./budget { Budget, Shape }
import ./coverage { Coverage }
import ./feeds { Feed, Span }
import ./frames { Frame }
import ./lanes { Lane }

pub type Aligner {
  pub readonly feeds: List<Feed>,
  pub readonly coverage: Coverage,
  pub readonly frames_sent: Int = 0,
  pub readonly observed: Span? = none,  // from the first accepted row to the last
  frame: Frame,                         // the one being filled
  sent_until: Int? = none,
}

pub fn Aligner.new(shape: Shape, budget: Budget) -> Aligner {
  row_bytes = shape.channels * sample_bytes
  lanes = List.filled_by(shape.antennas, _ => Lane.new(row_bytes, budget.frame_ticks))
  Aligner {
    feeds: List.filled_by(shape.antennas, _ => Feed.new(shape.channels, budget.read_ahead)),
    coverage: Coverage.new(shape.antennas),
    // Time starts at 0. If the readers start later, the empty frames are skipped like any gap.
    frame: Frame { first_tick: 0, ticks: budget.frame_ticks, skipped_ticks: 0, lanes },
  }
}

// Takes more of an antenna's stream, up to its feed's `room`.
pub fn Aligner.add(edit self, antenna: Size, bytes: [u8]) {
  @feeds[antenna].add(bytes)
  @fill(antenna)
}

pub fn Aligner.end_input(edit self, antenna: Size) {
  @feeds[antenna].end_input()
  @fill(antenna)
}

// Whether every accepted sample has been sent, and no more will come.
pub fn Aligner.is_finished(self) -> Bool { @are_all_over() and @is_frame_empty() }

// Passes the next frame to `send`, or returns false if none is complete yet.
pub fn Aligner.send_frame(edit self, send: fn(Frame)) -> Bool {
  while @is_frame_complete() and not @is_finished() {
    is_sent = not @is_frame_empty()
    if is_sent {
      @seal_frame()
      send(@frame)
    }

    @start_next_frame()
    if is_sent { return true }
  }

  false
}

fn Aligner.span(self) -> Span {
  Span { first: @frame.first_tick, end: @frame.first_tick + @frame.ticks }
}

fn Aligner.fill(edit self, antenna: Size) {
  span = @span()
  @feeds[antenna].fill(span, edit @frame.lanes[antenna])
}

fn Aligner.are_all_over(self) -> Bool { @feeds.all(feed => feed.is_over()) }

fn Aligner.is_frame_empty(self) -> Bool { @frame.lanes.all(lane => lane.present.is_empty()) }

// Whether this feed is waiting for a later frame.
fn Aligner.is_ahead(self, feed: Feed) -> Bool { not feed.is_over() and feed.reached >= @span().end }

fn Aligner.is_frame_complete(self) -> Bool { @feeds.all(feed => feed.is_over() or @is_ahead(feed)) }

// From the frame's first accepted row to its last.
fn Aligner.filled_span(self) -> Span {
  first = @frame.lanes.filter_map(lane => lane.present.find(true)).min()
  last = @frame.lanes.filter_map(lane => lane.present.find_last(true)).max()
  (some(from), some(to)) = (first, last) else panic("an empty frame is never sent")
  Span { first: @frame.first_tick + from, end: @frame.first_tick + to + 1 }
}

fn Aligner.seal_frame(edit self) {
  filled = @filled_span()
  @observed = Span { first: @observed?.first else filled.first, end: filled.end }

  for edit lane in @frame.lanes { lane.pad_to(@frame.ticks) }
  @frame.skipped_ticks = if @sent_until is some(end) { @frame.first_tick - end } else { 0 }
  @coverage.add(@frame)
  @frames_sent += 1
  @sent_until = @span().end
}

// Goes straight to the earliest frame that a feed is waiting for, so a gap costs nothing however
// long it is.
fn Aligner.start_next_frame(edit self) {
  for edit lane in @frame.lanes { lane.clear() }

  wanted = @feeds.filter_map(feed => if @is_ahead(feed) { feed.reached } else { none })
  earliest = wanted.min() else return
  @frame.first_tick = earliest - (earliest - @frame.first_tick) % @frame.ticks
  for antenna in 0..@feeds.size { @fill(antenna) }
}
