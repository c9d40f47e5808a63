// Moves one antenna's rows from its stream to its lane, and counts those that can't go there.
import ./blocks { Decoder, Problem, Tick }
import ./lanes { Lane }
import ./plan { Count }

// The ticks from `first` up to, but not including, `end`.
pub data Span { first: Tick, end: Int } where first < end

// A row is `repeated` if its antenna's stream had already passed its time, and `late` if its frame
// has been sent.
pub type Verdict = accepted | repeated | late

// How many rows got each verdict.
pub data Tally { accepted: Int = 0, repeated: Int = 0, late: Int = 0 }

spec fn Tally.total(self) -> Int { @accepted + @repeated + @late }

// Rows that get the same verdict, up to the tick `end`.
data Run { verdict: Verdict, end: Int }

// Judges the rows from `tick` on. Returns none if they have to wait for a later frame.
fn judge(tick: Tick, reached: Tick, frame: Span) -> Run? {
  claim (result is none) == (tick >= reached and tick >= frame.end)
  claim if result is some(run) {
    // A row is accepted just when it's new and in the frame, so none is refused that had a place.
    run.end > tick and every row in tick..run.end {
      (run.verdict == :accepted) == (row >= reached and frame.first <= row < frame.end)
    }
  }

  if tick < reached { return Run { verdict: :repeated, end: reached } }
  if tick < frame.first { return Run { verdict: :late, end: frame.first } }
  if tick < frame.end { return Run { verdict: :accepted, end: frame.end } }
  none
}

// A feed is `draining` once no more bytes will be added, until its buffer has been used up. It's
// `cut_off` instead if this program stopped reading, so that half a block isn't the reader's fault.
pub type State = open | draining | cut_off | ended | broken(Problem)

pub type Feed {
  decoder: Decoder,
  pub readonly state: State = :open,
  pub readonly reached: Tick = 0,  // Nothing before this tick is still to come.
  pub readonly tally: Tally = Tally {},
  pub readonly silence: Duration = 0s,  // how long it has held a frame up since it last advanced
}

pub fn Feed.new(channels: Count, read_ahead: Size) -> Feed {
  Feed { decoder: Decoder.new(channels, read_ahead) }
}

pub fn Feed.is_over(self) -> Bool { @state is :ended | :broken(_) }

// How many bytes `add` can take.
pub fn Feed.room(self) -> Size {
  if @state is :open { @decoder.room() } else { 0 }
}

pub fn Feed.add(edit self, bytes: [u8]) { @decoder.add(bytes) }

pub fn Feed.end_input(edit self) {
  if @state is :open { @state = :draining }
}

pub fn Feed.cut_off(edit self) {
  if @state is :open { @state = :cut_off }
}

pub fn Feed.add_silence(edit self, time: Duration) { @silence += time }

// Takes every row that has arrived and doesn't belong to a later frame.
pub fn Feed.fill(edit self, frame: Span, edit lane: Lane) {
  while not @is_over() {
    next = @decoder.next() catch problem {
      @state = :broken(problem)
      return
    }

    match next {
      :header => @note_progress()
      :rows(available) => if not @take_rows(available, frame, edit lane) { return }
      :needs_input => {
        if @state is :open { return }
        is_clean = @state is :cut_off or @decoder.is_between_blocks()
        @state = if is_clean { :ended } else { :broken(:cut_short) }
      }
    }
  }
}

// Takes the next run of rows, or returns false if they have to wait.
fn Feed.take_rows(edit self, available: Size, frame: Span, edit lane: Lane) -> Bool {
  proved require available > 0
  spec before = old self

  // Every row that leaves the stream is counted.
  claim @tally.total() - before.tally.total() == @decoder.tick - before.decoder.tick

  // Rows that count as accepted are in the slots for their own ticks, unchanged.
  claim if @tally.accepted == before.tally.accepted {
    lane == old lane
  } else {
    taken = @decoder.tick - before.decoder.tick
    slot = before.decoder.tick - frame.first
    @tally.accepted == before.tally.accepted + taken
      and lane.present[slot..] == List.filled(taken, true)
      and lane.rows[slot * lane.row_bytes..] == before.decoder.rows(taken)
  }

  tick = @decoder.tick
  run = judge(tick, @reached, frame) else return false
  count = min(available, run.end - tick)
  match run.verdict {
    :accepted => {
      lane.store(tick - frame.first, count, @decoder.rows(count))
      @tally.accepted += count
    }
    :repeated => @tally.repeated += count
    :late => @tally.late += count
  }

  @decoder.skip_rows(count)
  @note_progress()
  true
}

// Late rows count as progress too. Otherwise a reader that came back with a little more delay than
// the others would never be waited for, and every row of it would be late.
fn Feed.note_progress(edit self) {
  if @decoder.tick > @reached { (@reached, @silence) = (@decoder.tick, 0s) }
}
