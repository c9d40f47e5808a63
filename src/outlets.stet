// A band's analysis command, and the frame that is on its way there.
import exec
import ./frames { Frame }
import ./pipes { Pipe }
import ./plan { Channels }
import ./processes { CannotStart, Process }

// An outlet is `ending` while the end mark is on its way, and `closed` once that's in the pipe.
type Stage = streaming | ending | closed

pub type Outlet {
  pub process: Process,
  pub readonly channels: Channels,
  frame_bytes: Size,
  pipe: Pipe,
  stage: Stage = :streaming,
  pending: List<u8>,
  pending_written: Size = 0,
  pub readonly given: ProofOnly<List<Frame>> = proof_only([]),
}
  claim @pending_written <= @pending.size

  // The pipe gets this band's part of each frame that was given, then the end mark, and no more.
  claim @pipe.written + @pending[@pending_written..]
    == @given.flat_map(frame => frame.bytes_for(@channels))
      + if @stage is :streaming { [] } else { "DONE".bytes }

  claim if @stage is :closed { @pending_written == @pending.size }

// Whether the end mark is in the pipe, or on its way there.
pub spec fn Outlet.is_ended(self) -> Bool { @stage is not :streaming }

pub fn Outlet.start(line: Str, channels: Channels, frame_bytes: Size, linger: Duration) -> Outlet {
  claim if succeeds {
    result.channels == channels and result.given == [] and not result.is_ended()
  }

  pipe = Pipe.new() catch cause { fail CannotStart { reason: "{cause}" } }
  var pending = List<u8>()
  pending.reserve(frame_bytes)
  process = processes.start_analysis(line, pipe.output(), linger)
  Outlet { process, channels, frame_bytes, pipe, pending }
}

// Whether the next frame has to wait for this band.
pub fn Outlet.is_busy(self) -> Bool { @process.is_running() and @pending_written < @pending.size }

// Whether the command ended while there could still be frames to come.
pub fn Outlet.has_left_early(self) -> Bool { @stage is :streaming and not @process.is_running() }

pub fn Outlet.room(self) -> exec.Awaited { @pipe.room() }

pub fn Outlet.send(edit self, frame: Frame) {
  require not @is_busy(), @stage is :streaming
  claim @given == if @process.is_running() { old @given + [frame] } else { old @given }
  claim not @is_ended()

  if not @process.is_running() { return }

  // allow(slow-guard): checking each lane's size costs far less than copying the lane.
  frame.encode(@channels, edit @pending)
  @given = proof_only(@given + [frame])
  @pending_written = 0
  @write()
}

pub fn Outlet.end(edit self) {
  require not @is_busy()

  if @stage is not :streaming or not @process.is_running() { return }
  @stage = :ending
  @pending = copy frames.end_mark.bytes
  @pending_written = 0
  @write()
}

// Writes as much as the pipe has room for.
pub fn Outlet.write(edit self) {
  claim @is_ended() == (old self).is_ended()
  claim Pipe.write.calls.size == Int((old self).is_busy())

  if not @is_busy() { return }
  @pending_written += @pipe.write(@pending[@pending_written..])
  if @stage is :ending and not @is_busy() {
    @pipe.close()
    @stage = :closed
  }
}

// How many whole frames the command read. Call this after it has ended.
pub fn Outlet.count_frames_read(edit self) -> Int { @pipe.count_bytes_read() / @frame_bytes }
