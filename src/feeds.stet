// Moves one antenna's rows from its stream to its lane, and counts those that can't go there.
import ./blocks { Decoder, Problem, Tick }
import ./lanes { Lane }
import ./plan { Count, Plan }
import ./rows { Row, cut_rows, stream_rows }

// The ticks from `first` up to, but not including, `end`.
pub data Span { first: Tick, end: Int } where first < end

// The ticks that a plan asks for.
pub fn window_of(plan: Plan) -> Span {
  claim every tick: Tick {
    result.has(tick) == (tick >= plan.from and (plan.until is not some(until) or tick < until))
  }

  Span { first: plan.from, end: plan.until else Int.max_value() }
}

spec fn Span.has(self, tick: Int) -> Bool { @first <= tick < @end }

// A row is `repeated` if its antenna's stream had already passed its time, `early` if it's from
// before the observation, and `late` if its frame has been sent.
pub type Verdict = accepted | repeated | early | late

// How many rows got each verdict.
pub data Tally { accepted: Int = 0, repeated: Int = 0, early: Int = 0, late: Int = 0 }

spec fn Tally.total(self) -> Int { @accepted + @repeated + @early + @late }

// Rows that get the same verdict, up to the tick `end`.
data Run { verdict: Verdict, end: Int }

// Judges the rows from `tick` on. Returns none if they have to wait for a later frame.
fn judge(tick: Tick, reached: Tick, window: Span, frame: Span) -> Run? {
  require tick < window.end, reached < window.end, frame.first >= window.first
  claim (result is none) == (tick >= reached and tick >= frame.end)
  claim if result is some(run) {
    // A row is accepted just when it's new, wanted and in the frame, so none is refused that had a
    // place.
    run.end > tick and every row in tick..run.end {
      (run.verdict == :accepted) == (row >= reached and window.has(row) and frame.has(row))
    }
  }

  // A refused row is counted under the reason that README.md gives for it.
  claim if result is some(run) {
    every row in tick..run.end {
      (run.verdict == :repeated) == (row < reached)
        and (run.verdict == :early) == (reached <= row < window.first)
    }
  }

  // No row is judged, and so none is counted, from the end of the observation on.
  claim if result is some(run) { run.end <= window.end }

  if tick < reached { return Run { verdict: :repeated, end: reached } }
  if tick < window.first { return Run { verdict: :early, end: window.first } }
  if tick < frame.first {
    return Run { verdict: :late, end: min(frame.first, window.end) }
  }

  if tick < frame.end {
    return Run { verdict: :accepted, end: min(frame.end, window.end) }
  }

  none
}

// A feed is `draining` once no more bytes will be added, until its buffer has been used up. It's
// `cut_off` instead if this program stopped reading, so that half a block isn't the reader's fault.
// It's `finished` if its time reached the end of the observation.
pub type State = open | draining | cut_off | ended | finished | broken(Problem)

pub type Feed {
  decoder: Decoder,
  pub readonly window: Span,
  pub readonly state: State = :open,
  pub readonly reached: Tick = 0,  // Nothing before this tick is still to come.
  pub readonly tally: Tally = Tally {},
  pub readonly silence: Duration = 0s,  // how long it has held a frame up since it last advanced
  pub readonly accepted_rows: ProofOnly<List<Row>> = proof_only([]),
}
  claim @tally.total() == @decoder.taken.size and @tally.accepted == @accepted_rows.size
  claim every row in @accepted_rows { @decoder.taken.has(row) and @window.has(row.tick) }
  claim if @state is :ended | :broken(:cut_short) { @decoder.is_used_up() }

  claim every pub method { @read_ahead() == (old self).read_ahead() }

  // A good stream is never called broken.
  claim if @state is :broken(problem) {
    if problem is :cut_short {
      not @decoder.is_between_blocks()
    } else {
      @decoder.is_at_bad_header()
    }
  }

// All the bytes that its latest reader has sent.
pub spec fn Feed.stream(self) -> [u8] { @decoder.stream }

// The whole rows of the readers before that one.
pub spec fn Feed.earlier_rows(self) -> [Row] { @decoder.earlier }

pub spec fn Feed.rows_sent(self) -> [Row] { @decoder.rows_sent() }

pub spec fn Feed.row_bytes(self) -> Int { @decoder.row_bytes() }

pub spec fn Feed.read_ahead(self) -> Int { @decoder.capacity() }

pub proof fn accounts_for_its_stream(feed: Feed) {
  spec sent = feed.earlier_rows() + stream_rows(feed.stream(), feed.row_bytes())

  // Each accepted row is one that a reader sent, with that tick and those samples.
  claim every row in feed.accepted_rows { sent.has(row) }

  // No row is counted twice. If the stream was read to its end, every whole row is counted.
  claim feed.tally.total() <= sent.size
  claim if feed.state is :ended | :broken(:cut_short) { feed.tally.total() == sent.size }

  // The feed's own claims are about the rows that its decoder has taken.
  blocks.takes_the_streams_rows(feed.decoder)
}

pub fn Feed.new(channels: Count, read_ahead: Size, window: Span) -> Feed {
  Feed { decoder: Decoder.new(channels, read_ahead), window }
}

pub fn Feed.is_over(self) -> Bool { @state is :ended | :finished | :broken(_) }

// Whether `fill` has left a whole row for a later frame. A header alone may never be followed by
// one.
pub fn Feed.has_row_for_later(self) -> Bool { not @is_over() and @decoder.rows_ready() > 0 }

pub spec fn Feed.needs_input(self) -> Bool { @decoder.is_used_up() }

// Whether its time shows that the observation is over. With no row accepted, its clock may be
// wrong.
pub fn Feed.has_observed_to_end(self) -> Bool { @state is :finished and @tally.accepted > 0 }

// How many bytes `add` can take.
pub fn Feed.room(self) -> Size {
  claim if @state is :open { result == @read_ahead() - @decoder.bytes_waiting() }
  claim if @state is :open and @needs_input() { result > 0 }

  if @state is :open { @decoder.room() } else { 0 }
}

pub fn Feed.add(edit self, bytes: [u8]) {
  proved require bytes.size <= @room()
  claim @stream() == (old self).stream() + bytes

  @decoder.add(bytes)
}

pub fn Feed.end_input(edit self) {
  if @state is :open { @state = :draining }
}

pub fn Feed.cut_off(edit self) {
  if @state is :open { @state = :cut_off }
}

// Whether another reader could carry its stream on.
pub fn Feed.can_restart(self) -> Bool { @state is :open | :draining | :ended | :broken(:cut_short) }

// What's added from now on is another reader's stream.
pub fn Feed.restart(edit self) {
  proved require @can_restart()

  @state = :open
  @decoder.restart()
}

pub fn Feed.add_silence(edit self, time: Duration) { @silence += time }

// Whether this feed's next rows can go in the lane.
pub spec fn Feed.can_fill(self, frame: Span, lane: Lane) -> Bool {
  @decoder.tick <= @reached
    and (@state is :finished) == (@reached >= @window.end)
    and @window.first <= frame.first
    and lane.row_bytes == @row_bytes()
    and frame.first + lane.present.size <= frame.end
    and lane.present.last() != false
}

// Whether it has nothing more for a frame that ends here, or else is waiting for input.
pub spec fn Feed.is_settled(self, frame_end: Int) -> Bool {
  if @is_over() { return true }
  if @has_row_for_later() { @reached >= frame_end } else { @state is :open and @needs_input() }
}

// A reader gets all its patience back just when its time moves on, to beyond the observation's
// start.
pub spec fn Feed.has_silence_from(self, before: Feed) -> Bool {
  has_advanced = @reached > max(before.reached, @window.first)
  @window == before.window
    and @reached >= before.reached
    and @silence == if has_advanced { 0s } else { before.silence }
}

// Whether no row has become late since `before`, and an input that had ended is still over.
pub spec fn Feed.has_only_caught_up(self, before: Feed) -> Bool {
  @tally.late == before.tally.late
    and @stream() == before.stream()
    and @earlier_rows() == before.earlier_rows()
    and @has_silence_from(before)
    and (identical(self, before) or not before.is_over())
    and (before.state is :open or @state is not :open)
}

// Whether all that has happened since `before` is that rows were taken, and the accepted ones were
// added to the lane.
pub spec fn Feed.has_filled(
  self,
  before: Feed,
  first_tick: Int,
  lane: Lane,
  lane_before: Lane,
) -> Bool {
  before.accepted_rows.is_prefix_of(@accepted_rows)
    and lane.stored(first_tick)
      == lane_before.stored(first_tick) + @accepted_rows[before.accepted_rows.size..]
    and @stream() == before.stream()
    and @earlier_rows() == before.earlier_rows()
    and @has_silence_from(before)
    and (@state == before.state or @is_over())
    and (identical(self, before) or not before.is_over())
    and (before.state is not :open or @state is not :ended)
    and (@tally.late == before.tally.late
      or (before.reached < first_tick and not before.needs_input()))
}

// Half a block counts against a reader just when it was the reader that ended the stream.
spec fn Feed.has_true_ending(self, before: State) -> Bool {
  match @state {
    :broken(:cut_short) => before is :draining | :broken(:cut_short)
    :ended => before is not :draining or @decoder.is_between_blocks()
    else => true
  }
}

// Takes every row that has arrived and doesn't belong to a later frame.
pub fn Feed.fill(edit self, frame: Span, edit lane: Lane) {
  proved require @can_fill(frame, lane)
  claim @can_fill(frame, lane) and @is_settled(frame.end)
  claim @has_filled(old self, frame.first, lane, old lane)
  claim if (old self).is_over() { identical(self, old self) and lane == old lane }
  claim if (old self).needs_input() and old @state is not :open { @is_over() and lane == old lane }
  claim @has_true_ending(old @state)

  while not @is_over() {
    invariant @can_fill(frame, lane) and @has_filled(old self, frame.first, lane, old lane)
    invariant if (old self).needs_input() { @needs_input() and lane == old lane }

    next = @decoder.next() catch problem {
      @state = :broken(problem)
      return
    }

    match next {
      :header => @note_progress()
      :rows(available) => if not @take_rows(available, frame, edit lane) { return }
      :needs_input => {
        if @state is :open { return }
        is_clean = @state is :cut_off or @decoder.is_between_blocks()
        @state = if is_clean { :ended } else { :broken(:cut_short) }
      }
    }
  }
}

// Takes the next run of rows, or returns false if they have to wait.
fn Feed.take_rows(edit self, available: Size, frame: Span, edit lane: Lane) -> Bool {
  proved require 0 < available <= @decoder.rows_ready()
  proved require not @is_over(), @can_fill(frame, lane)
  spec before = old self
  claim @can_fill(frame, lane) and @has_filled(before, frame.first, lane, old lane)
  claim if not result { identical(self, before) and @reached >= frame.end }

  // Every row that leaves the stream is counted.
  claim @tally.total() - before.tally.total() == @decoder.tick - before.decoder.tick

  // Each is counted for what it is, so no row is refused that has a place in this frame.
  claim result == (@decoder.tick > before.decoder.tick)
  claim @reached == max(before.reached, @decoder.tick)
  claim every row in before.decoder.tick..@decoder.tick {
    is_new = row >= before.reached
    (@tally.accepted > before.tally.accepted) == (is_new and @window.has(row) and frame.has(row))
      and (@tally.late > before.tally.late) == (is_new and @window.has(row) and row < frame.first)
      and (@tally.early > before.tally.early) == (is_new and row < @window.first)
      and (@tally.repeated > before.tally.repeated) == not is_new
  }

  // Rows that count as accepted are in the slots for their own ticks, unchanged.
  claim if @tally.accepted == before.tally.accepted {
    lane == old lane
  } else {
    taken = @decoder.tick - before.decoder.tick
    slot = before.decoder.tick - frame.first
    @tally.accepted == before.tally.accepted + taken
      and lane.present[slot..] == List.filled(taken, true)
      and lane.rows[slot * lane.row_bytes..] == before.decoder.rows(taken)
  }

  tick = @decoder.tick
  run = judge(tick, @reached, @window, frame) else return false
  count = min(available, run.end - tick)
  match run.verdict {
    :accepted => {
      (start, rest) = @decoder.row_parts(count)
      lane.store(tick - frame.first, count, start, rest)
      @tally.accepted += count
      spec added = cut_rows(@decoder.rows(count), lane.row_bytes, tick, count)
      @accepted_rows = proof_only(@accepted_rows + added)
    }
    :repeated => @tally.repeated += count
    :early => @tally.early += count
    :late => @tally.late += count
  }

  @decoder.skip_rows(count)
  @note_progress()
  true
}

// Late rows count as progress too. Otherwise a reader that came back with a little more delay than
// the others would never be waited for, and every row of it would be late. Early rows don't, so a
// reader whose clock is far behind can't hold the others up.
fn Feed.note_progress(edit self) {
  claim @reached == max(old @reached, @decoder.tick)

  if @decoder.tick <= @reached { return }
  @reached = @decoder.tick
  if @reached > @window.first { @silence = 0s }
  if @reached >= @window.end { @state = :finished }
}
