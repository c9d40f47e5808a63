// A slow, plain aligner that follows README.md and NOTES.md, one row at a time. It shares no code
// with the real one.
import ./feeds { Span, Tally }

// A block's header, or one of its rows with a sample for each channel.
pub type Item = stamp(Int) | row(Int, List<u64>)

pub data Reader {
  waiting: List<Item> = [],
  time: Int = 0,
  silence: Duration = 0s,
  is_closed: Bool = false,
  tally: Tally = Tally {},
}

data Row { antenna: Int, tick: Int, samples: List<u64> }

pub type Reference {
  window: Span,
  frame_ticks: Int,
  patience: Duration,
  frame_start: Int,
  unsent: List<Row> = [],
  is_stopping: Bool = false,
  pub readonly readers: List<Reader>,
  pub readonly samples: Map<(Int, Int, Int), u64> = Map(),  // sent, by antenna, tick and channel
  pub readonly frames_sent: Int = 0,
}

pub fn Reference.new(
  antennas: Size,
  window: Span,
  frame_ticks: Int,
  patience: Duration,
) -> Reference {
  readers = List.filled(antennas, Reader {})
  Reference { window, frame_ticks, patience, frame_start: window.first, readers }
}

pub fn Reference.hear(edit self, antenna: Size, item: Item) {
  @readers[antenna].waiting.push(item)
  @settle()
}

pub fn Reference.close(edit self, antenna: Size) { @readers[antenna].is_closed = true }

pub fn Reference.close_all(edit self) {
  @is_stopping = true
  for edit reader in @readers { reader.is_closed = true }
}

// Returns whether the antenna gets a new reader.
pub fn Reference.restart(edit self, antenna: Size) -> Bool {
  if @is_stopping or @is_finished() or @readers[antenna].time >= @window.end { return false }
  @readers[antenna].is_closed = false
  true
}

// Returns the antennas that this wait has left behind.
pub fn Reference.wait(edit self, time: Duration) -> List<Int> {
  charged = @holding_others_up()
  for antenna in charged { @readers[antenna].silence += time }
  charged.filter(antenna => @readers[antenna].silence >= @patience)
}

pub fn Reference.patience_left(self) -> Duration {
  @holding_others_up().map(antenna => @patience - @readers[antenna].silence).min() else forever
}

pub fn Reference.send(edit self) -> Bool {
  while @is_anyone_waiting() and @holding_others_up().is_empty() and not @is_finished() {
    rows = replace(edit @unsent, [])
    for row in rows {
      for channel, sample in row.samples { @samples[(row.antenna, row.tick, channel)] = sample }
    }

    @move_on()
    if not rows.is_empty() {
      @frames_sent += 1
      return true
    }
  }

  false
}

pub fn Reference.has_ended(self, reader: Reader) -> Bool {
  reader.time >= @window.end or (reader.is_closed and reader.waiting.is_empty())
}

pub fn Reference.is_finished(self) -> Bool {
  @unsent.is_empty() and @readers.all(reader => @has_ended(reader))
}

fn Reference.frame_end(self) -> Int { @frame_start + @frame_ticks }

fn Reference.settle(edit self) {
  frame_end = @frame_end()
  for antenna, edit reader in @readers {
    while reader.time < @window.end and reader.waiting.first() is some(item) {
      time = match item {
        :stamp(tick) => tick
        :row(tick, samples) => {
          if tick < reader.time {
            reader.tally.repeated += 1
          } else if tick < @window.first {
            reader.tally.early += 1
          } else if tick < @frame_start {
            reader.tally.late += 1
          } else if tick < frame_end {
            reader.tally.accepted += 1
            @unsent.push(Row { antenna, tick, samples })
          } else {
            break
          }

          tick + 1
        }
      }

      if time > max(reader.time, @window.first) { reader.silence = 0s }
      reader.time = max(reader.time, time)
      reader.waiting.remove(0)
    }

    if reader.time >= @window.end { reader.waiting.clear() }
  }
}

fn Reference.is_time_up(self) -> Bool {
  @readers.any(reader => reader.time >= @window.end and reader.tally.accepted > 0)
}

fn Reference.is_past_frame(self, reader: Reader) -> Bool {
  @has_ended(reader) or reader.time >= @frame_end()
}

fn Reference.is_anyone_waiting(self) -> Bool {
  @is_time_up()
    or @readers.any(reader => not reader.waiting.is_empty())
    or @unsent.any(row => @is_past_frame(@readers[row.antenna]))
}

fn Reference.holding_others_up(self) -> List<Int> {
  if not @is_anyone_waiting() { return [] }
  List.filled_by(@readers.size, antenna => antenna).filter(antenna => {
    not @is_past_frame(@readers[antenna]) and @readers[antenna].silence < @patience
  })
}

fn Reference.move_on(edit self) {
  ahead = @readers.filter(reader => @is_past_frame(reader) and not @has_ended(reader))
  match ahead.map(reader => reader.time).min() {
    some(tick) if @is_anyone_waiting() => {
      @frame_start = @window.first + (tick - @window.first) / @frame_ticks * @frame_ticks
    }
    none if @is_time_up() => @close_all()
    else => @frame_start += @frame_ticks
  }

  @settle()
}
