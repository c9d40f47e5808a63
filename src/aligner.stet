// Lines up every antenna's stream in time, one frame after another. It uses no ports.
import ./blocks { Tick, sample_bytes }
import ./budget { Budget, Shape }
import ./feeds { Feed, Span }
import ./frames { Frame }
import ./lanes { Lane }
import ./ledger { Ledger }

pub type Aligner {
  pub readonly feeds: List<Feed>,
  pub readonly ledger: Ledger,
  patience: Duration,
  frame: Frame,  // the one being filled
  is_cut_off: Bool = false,
}
  claim @frame.lanes.size == @feeds.size and @ledger.coverage.antennas() == @feeds.size

  // Every row that has arrived has been judged, unless it's for a later frame.
  claim every antenna, feed in @feeds {
    feed.can_fill(@frame.span(), @frame.lanes[antenna]) and feed.is_settled(@frame.span().end)
  }

  // An antenna's accepted rows are just those in the frames that were sent, and then those in the
  // one being filled. So none is dropped, sent twice, changed or made up.
  claim every antenna, feed in @feeds {
    feed.accepted_rows == @ledger.rows_of(antenna) + @frame.rows_of(antenna)
  }

  claim if @ledger.sent_until is some(end) { end <= @frame.first_tick }

  // All frames have one shape, flag every tick, and start at `from` plus a multiple of their
  // length.
  claim every feed in @feeds { @frame.is_in_line_with(feed.window.first) }
  claim every sent in @ledger.frames {
    sent.has_shape_of(@frame) and sent.is_padded() and @frame.is_in_line_with(sent.first_tick)
  }

  // Once it has finished, no frame follows.
  claim every pub method {
    if (old self).is_finished() { @is_finished() and @ledger.frames == old @ledger.frames }
  }

pub fn Aligner.new(shape: Shape, budget: Budget, window: Span, patience: Duration) -> Aligner {
  claim result.feeds.size == shape.antennas and result.patience == patience
  claim result.ledger.frames == [] and result.frame.first_tick == window.first
  claim every feed in result.feeds {
    feed.window == window
      and feed.row_bytes() == shape.channels * 8
      and feed.read_ahead() == budget.read_ahead
      and feed.stream() == []
      and feed.earlier_rows() == []
  }

  row_bytes = shape.channels * sample_bytes
  lanes = List.filled_by(shape.antennas, _ => Lane.new(row_bytes, budget.frame_ticks))
  Aligner {
    feeds: List.filled_by(shape.antennas, _ => Feed.new(shape.channels, budget.read_ahead, window)),
    ledger: Ledger.new(shape.antennas),
    patience,
    // If the readers start later than this, the empty frames are skipped like any gap.
    frame: Frame { first_tick: window.first, ticks: budget.frame_ticks, skipped_ticks: 0, lanes },
  }
}

// Takes more of an antenna's stream, up to its feed's `room`.
pub fn Aligner.add(edit self, antenna: Size, bytes: [u8]) {
  proved require antenna < @feeds.size, bytes.size <= @feeds[antenna].room()
  claim @feeds[antenna].stream() == (old @feeds)[antenna].stream() + bytes
  claim @feeds[antenna].earlier_rows() == (old @feeds)[antenna].earlier_rows()
  claim identical(@feeds, (old @feeds).with_item_at(antenna, @feeds[antenna]))
  claim @feeds[antenna].has_silence_from((old @feeds)[antenna])

  @feeds[antenna].add(bytes)
  @feeds[antenna].fill(@frame.span(), edit @frame.lanes[antenna])
}

pub fn Aligner.end_input(edit self, antenna: Size) {
  @feeds[antenna].end_input()
  @feeds[antenna].fill(@frame.span(), edit @frame.lanes[antenna])
}

// Whether more of this antenna's stream is wanted, even if its input has ended.
pub fn Aligner.can_restart(self, antenna: Size) -> Bool {
  @feeds[antenna].can_restart() and not @is_cut_off and not @is_finished()
}

// What's added for this antenna from now on comes from a new reader.
pub fn Aligner.restart(edit self, antenna: Size) {
  require @can_restart(antenna)
  spec before = (old @feeds)[antenna]
  claim identical(@feeds, (old @feeds).with_item_at(antenna, @feeds[antenna]))

  // Wherever the old reader stopped, its whole rows are kept, and no row has bytes of both.
  claim @feeds[antenna].stream() == [] and @feeds[antenna].earlier_rows() == before.rows_sent()

  // The counts carry on, and so does the silence.
  claim @feeds[antenna].tally == before.tally and @feeds[antenna].reached == before.reached
  claim @feeds[antenna].silence == before.silence and @feeds[antenna].state is :open

  @feeds[antenna].restart()
}

// Takes no more input. The rows that have already arrived are still sent.
pub fn Aligner.cut_off(edit self) {
  claim @feeds.size == (old @feeds).size
  claim every antenna, feed in @feeds {
    feed.state is not :open and feed.has_only_caught_up((old @feeds)[antenna])
  }

  @is_cut_off = true
  for antenna in 0..@feeds.size {
    @feeds[antenna].cut_off()
    @feeds[antenna].fill(@frame.span(), edit @frame.lanes[antenna])
  }
}

// Whether every accepted sample has been sent, and no more will come.
pub fn Aligner.is_finished(self) -> Bool {
  claim result == every antenna, feed in @feeds {
    feed.is_over() and not @frame.lanes[antenna].present.has(true)
  }

  claim if result {
    every antenna, feed in @feeds { feed.accepted_rows == @ledger.rows_of(antenna) }
  }

  @are_all_over() and @is_frame_empty()
}

// Whether frames go out without waiting for this feed, until it advances again.
pub fn Aligner.is_given_up(self, feed: Feed) -> Bool { feed.silence >= @patience }

// Whether this antenna needs the frames to move on: it has a row to go out and nothing more for
// this frame, or has reached the end with a row accepted.
spec fn Aligner.is_waiting(self, antenna: Int) -> Bool {
  (some(feed), some(lane)) = (@feeds.get(antenna), @frame.lanes.get(antenna)) else return false
  feed.has_row_for_later()
    or (lane.present.has(true) and (feed.is_over() or feed.reached >= @frame.span().end))
    or (feed.state is :finished and feed.tally.accepted > 0)
}

spec fn Aligner.is_anyone_waiting(self) -> Bool {
  any antenna in 0..@feeds.size { @is_waiting(antenna) }
}

// Whether another antenna is waiting for this one, which has no row ready and still has patience.
spec fn Aligner.holds_up_another(self, antenna: Int) -> Bool {
  feed = @feeds.get(antenna) else return false
  feed.state is :open
    and feed.needs_input()
    and feed.reached < @frame.span().end
    and feed.silence < @patience
    and any other in 0..@feeds.size { other != antenna and @is_waiting(other) }
}

spec fn Aligner.is_held_up(self) -> Bool {
  any antenna in 0..@feeds.size { @holds_up_another(antenna) }
}

// How long the caller may wait for input before it has to call `note_wait`.
pub fn Aligner.patience_left(self) -> Duration {
  // It's just until the first of those who hold another up runs out of patience.
  claim every antenna, feed in @feeds {
    if @holds_up_another(antenna) { result <= @patience - feed.silence }
  }

  claim result == forever or any antenna, feed in @feeds {
    @holds_up_another(antenna) and result == @patience - feed.silence
  }

  if not @is_frame_due() { return forever }
  left = @feeds.filter_map(feed => if @is_awaited(feed) { @patience - feed.silence } else { none })
  left.min() else forever
}

// Whether no antenna has a row waiting to go out, or has reached the end with a row accepted.
spec fn Aligner.has_only_stamps(self) -> Bool {
  @frame.lanes.all(lane => lane.present.is_empty())
    and not @feeds.any(feed => feed.has_row_for_later())
    and not @feeds.any(feed => feed.state is :finished and feed.tally.accepted > 0)
}

// Charges this time to the feeds that are holding the frame up, and returns the antennas that have
// now run out of patience.
pub fn Aligner.note_wait(edit self, time: Duration) -> List<Int> {
  // Time stamps alone use up nobody's patience.
  claim if (old self).has_only_stamps() { result.is_empty() and identical(self, old self) }

  // All of the wait is charged to each reader that held another up, and none to any other.
  claim @feeds.size == (old @feeds).size
  claim every antenna, feed in old @feeds {
    if (old self).holds_up_another(antenna) {
      @feeds[antenna].silence == feed.silence + time
        and result.has(antenna) == (@feeds[antenna].silence >= @patience)
    } else {
      identical(@feeds[antenna], feed) and not result.has(antenna)
    }
  }

  // Whoever was waiting still is.
  claim every antenna in 0..@feeds.size { @is_waiting(antenna) == (old self).is_waiting(antenna) }

  var expired = List<Int>()
  if not @is_frame_due() { return expired }

  // Once the frame is due, the readers that are awaited are just those that hold another up.
  prove every antenna, feed in @feeds { @holds_up_another(antenna) == @is_awaited(feed) }
  for antenna in 0..@feeds.size {
    invariant every index, feed in old @feeds {
      if index < antenna and (old self).is_awaited(feed) {
        @feeds[index].silence == feed.silence + time
          and expired.has(index) == (@feeds[index].silence >= @patience)
      } else {
        identical(@feeds[index], feed) and not expired.has(index)
      }
    }

    if not @is_awaited(@feeds[antenna]) { continue }
    @feeds[antenna].add_silence(time)
    if @is_given_up(@feeds[antenna]) { expired.push(antenna) }
  }

  expired
}

// Whether no row that had already arrived has become late, and no reader has been cut off unless
// one with rows has reached the end.
spec fn Aligner.has_cost_nobody(self, before: Aligner) -> Bool {
  is_at_end = @feeds.any(feed => feed.state is :finished and feed.tally.accepted > 0)
  @feeds.size == before.feeds.size and every antenna, feed in @feeds {
    earlier = before.feeds[antenna]
    feed.has_only_caught_up(earlier)
      and (is_at_end or earlier.state is not :open or feed.state is :open | :finished | :broken(_))
  }
}

// Passes the next frame to `send`, or returns false if none is complete yet.
pub fn Aligner.send_frame(edit self, send: fn(Frame)) -> Bool {
  // Time stamps alone don't move the frame on, or cut a reader off.
  claim if (old self).has_only_stamps() { not result and identical(self, old self) }

  // Nor does anything happen while a reader that is needed has patience left.
  claim if (old self).is_held_up() or not (old self).is_anyone_waiting() {
    not result and identical(self, old self)
  }

  // But nothing else keeps an antenna waiting, so a dead or silent one doesn't stop the others.
  claim if (old self).is_anyone_waiting() and not (old self).is_held_up() {
    result or (old self).is_frame_empty()
  }

  claim if not result and @is_anyone_waiting() { @is_held_up() or @is_finished() }
  claim if not result and not @feeds.any(feed => feed.state is :open) { @is_finished() }
  claim @ledger.frames_sent == old @ledger.frames_sent + Int(result)

  claim @has_cost_nobody(old self)

  while @is_frame_complete() and not @is_finished() {
    invariant identical(self, old self) or (old self).is_frame_empty()

    if @move_on(send) { return true }
  }

  false
}

// Takes no more input, and puts the rows that are left in frames that nobody gets.
pub fn Aligner.finish(edit self) {
  claim @is_finished()

  @cut_off()
  while @send_frame(_ => {}) {
    invariant not @feeds.any(feed => feed.state is :open)
  }
}

fn Aligner.are_all_over(self) -> Bool { @feeds.all(feed => feed.is_over()) }

fn Aligner.is_frame_empty(self) -> Bool { @frame.lanes.all(lane => lane.present.is_empty()) }

// Whether this feed is waiting for a later frame.
fn Aligner.is_ahead(self, feed: Feed) -> Bool {
  not feed.is_over() and feed.reached >= @frame.span().end
}

// Whether the frame is waiting for this feed.
fn Aligner.is_awaited(self, feed: Feed) -> Bool {
  not feed.is_over() and not @is_ahead(feed) and not @is_given_up(feed)
}

// Whether some antenna has nothing more for this frame, and has a row waiting to go out or has
// observed to the end. Until then nobody is being held up, so a pause costs no data, however long.
fn Aligner.is_frame_due(self) -> Bool {
  claim result == @is_anyone_waiting()

  for antenna, feed in @feeds {
    if feed.has_observed_to_end() { return true }
    has_row = feed.has_row_for_later() or not @frame.lanes[antenna].present.is_empty()
    if has_row and (@is_ahead(feed) or feed.is_over()) { return true }
  }

  false
}

pub fn Aligner.is_frame_complete(self) -> Bool {
  // A frame never leaves without a reader that can still add to it, unless patience has run out.
  claim if result {
    every feed in @feeds {
      feed.is_over()
        or feed.reached >= @frame.first_tick + @frame.ticks
        or feed.silence >= @patience
    }
  }

  claim result == (@is_anyone_waiting() and not @is_held_up())

  @is_frame_due() and not @feeds.any(feed => @is_awaited(feed))
}

// Whether the observation's time is up, and only silent readers are left.
fn Aligner.is_time_up(self) -> Bool {
  @feeds.any(feed => feed.has_observed_to_end()) and not @feeds.any(feed => @is_ahead(feed))
}

// Goes straight to the earliest frame that a feed is waiting for, so a gap costs nothing however
// long it is.
fn Aligner.next_first_tick(self) -> Tick {
  claim result >= @frame.span().end and @frame.is_in_line_with(result)

  // No reader that is ahead is passed over, which would make its rows late.
  claim every feed in @feeds {
    if @is_ahead(feed) { result <= feed.reached }
  }

  // Time stamps alone don't skip a gap, since a silent reader may yet come back with rows for it.
  may_skip = @feeds.any(feed => feed.has_row_for_later() or feed.has_observed_to_end())
  wanted = @feeds.filter_map(feed => if @is_ahead(feed) { feed.reached } else { none })
  earliest = if may_skip and wanted.min() is some(tick) { tick } else { @frame.span().end }
  earliest - (earliest - @frame.first_tick) % @frame.ticks
}

// Sends the frame unless it's empty, and starts the next. Returns whether it was sent.
fn Aligner.move_on(edit self, send: fn(Frame)) -> Bool {
  claim @has_cost_nobody(old self)
  claim result == not (old self).is_frame_empty()
  claim @ledger.frames_sent == old @ledger.frames_sent + Int(result)
  claim result or @ledger.frames == old @ledger.frames

  (is_sent, is_last, next_tick) = (not @is_frame_empty(), @is_time_up(), @next_first_tick())
  if is_sent {
    @ledger.seal(edit @frame)
    send(@frame)
  }

  @frame.restart(next_tick)
  fill_all(edit @feeds, edit @frame)
  prove every antenna, feed in @feeds {
    earlier = (old @feeds)[antenna]
    feed.has_only_caught_up(earlier)
      and (earlier.state is not :open or feed.state is :open | :finished | :broken(_))
  }

  if is_last {
    prove @feeds.any(feed => feed.has_observed_to_end())
    @cut_off()
    prove @feeds.any(feed => feed.has_observed_to_end())
  }

  is_sent
}

fn fill_all(edit feeds: [Feed], edit frame: Frame) {
  proved require feeds.size == frame.lanes.size
  proved require every antenna, feed in feeds { feed.can_fill(frame.span(), frame.lanes[antenna]) }
  claim frame.lanes.size == feeds.size
  claim every antenna, feed in feeds {
    lane = frame.lanes[antenna]
    feed.can_fill(frame.span(), lane)
      and feed.is_settled(frame.span().end)
      and feed.has_filled((old feeds)[antenna], frame.first_tick, lane, (old frame).lanes[antenna])
  }

  for antenna, edit feed in feeds { feed.fill(frame.span(), edit frame.lanes[antenna]) }
}
