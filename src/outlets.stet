// A band's analysis command, and the frame that is on its way there.
import exec
import net
import ./budget
import ./frames { Frame }
import ./plan { Channels }
import ./processes { CannotStart, Process }

// An outlet is `ending` while the end mark is on its way, and `closed` once that's in the pipe.
type Stage = streaming | ending | closed

pub type Outlet {
  pub process: Process,
  pub readonly channels: Channels,
  frame_bytes: Size,
  write_end: net.Conn,
  // Keeping this open shows what the command left unread. A write can't tell, since it succeeds as
  // soon as the pipe has the bytes.
  read_end: net.Conn,
  stage: Stage = :streaming,
  pending: List<u8>,
  pending_written: Size = 0,
  bytes_written: Int = 0,
  pub readonly given: ProofOnly<List<Frame>> = proof_only([]),
  written: ProofOnly<List<u8>> = proof_only([]),  // all that the pipe has taken
}
  claim @pending_written <= @pending.size and @bytes_written == @written.size

  // The pipe gets this band's part of each frame that was given, then the end mark, and no more.
  claim @written + @pending[@pending_written..]
    == @given.flat_map(frame => frame.bytes_for(@channels))
      + if @stage is :streaming { [] } else { "DONE".bytes }

  claim if @stage is :closed { @pending_written == @pending.size }

// Whether the end mark is in the pipe, or on its way there.
pub spec fn Outlet.is_ended(self) -> Bool { @stage is not :streaming }

pub fn Outlet.start(line: Str, channels: Channels, frame_bytes: Size, linger: Duration) -> Outlet {
  claim if succeeds {
    result.channels == channels and result.given == [] and not result.is_ended()
  }

  (read_end, write_end) = match take Exec.pipe() {
    :ok(read_end, write_end) => (read_end, write_end)
    :failed(cause) => fail CannotStart { reason: "{cause}" }
  }

  var pending = List<u8>()
  pending.reserve(frame_bytes)
  process = processes.start_analysis(line, read_end.id(), linger)
  Outlet { process, channels, frame_bytes, write_end, read_end, pending }
}

// Whether the next frame has to wait for this band.
pub fn Outlet.is_busy(self) -> Bool { @process.is_running() and @pending_written < @pending.size }

// Whether the command ended while there could still be frames to come.
pub fn Outlet.has_left_early(self) -> Bool { @stage is :streaming and not @process.is_running() }

pub fn Outlet.room(self) -> exec.Awaited { :writable(@write_end.id()) }

pub fn Outlet.send(edit self, frame: Frame) {
  require not @is_busy(), @stage is :streaming
  claim @given == if @process.is_running() { old @given + [frame] } else { old @given }
  claim not @is_ended()

  if not @process.is_running() { return }

  // allow(slow-guard): checking each lane's size costs far less than copying the lane.
  frame.encode(@channels, edit @pending)
  @given = proof_only(@given + [frame])
  @pending_written = 0
  @write()
}

pub fn Outlet.end(edit self) {
  require not @is_busy()

  if @stage is not :streaming or not @process.is_running() { return }
  @stage = :ending
  @pending = copy frames.end_mark.bytes
  @pending_written = 0
  @write()
}

// Writes as much as the pipe has room for.
pub fn Outlet.write(edit self) {
  claim @is_ended() == (old self).is_ended()
  claim Net.write_some.calls.size == Int((old self).is_busy())
  claim Net.write_some called or @written == old @written
  claim every Net.write_some(_, bytes) returned answer {
    answer is not :sent(count)
      or (0 <= count <= bytes.size and @written == old @written + bytes[..count])
  }

  if not @is_busy() { return }
  :sent(count) = Net.write_some(@write_end, @pending[@pending_written..]) else {
    panic("the pipe can't break while this program holds both ends")
  }

  @written = proof_only(@written + @pending[@pending_written..][..count])
  @pending_written += count
  @bytes_written += count
  if @stage is :ending and not @is_busy() {
    Net.close(@write_end)
    @stage = :closed
  }
}

// How many whole frames the command read. Call this once, after it has ended.
pub fn Outlet.count_frames_read(edit self) -> Int {
  Net.close(@write_end)

  // The command may have made its pipe larger, so only a piece is held at a time.
  var piece = List<u8>(), unread = 0
  while Net.read_some(@read_end, edit piece, budget.read_bytes) is :ok(count) and count > 0 {
    unread += count
    piece.clear()
  }

  (@bytes_written - unread) / @frame_bytes
}
