// A band's analysis command, and the frames that are on their way there.
import exec
import io
import ./frames { Frame }
import ./pipes { Pipe }
import ./plan { Channels }
import ./processes { CannotStart, Process }
import ./spools { Spool, Storage }

// An outlet is `ending` while the end mark is on its way, and `closed` once that's in the pipe.
type Stage = streaming | ending | closed

pub type Outlet {
  pub process: Process,
  pub readonly channels: Channels,
  frame_bytes: Size,
  pipe: Pipe,
  stage: Stage = :streaming,
  spool: Spool?,
  pending: List<u8>,  // the latest frame, which follows what's in the spool
  pending_written: Size = 0,
  pub readonly was_spool_full: Bool = false,
  pub readonly given: ProofOnly<List<Frame>> = proof_only([]),
  // Whether the system has only handed back bytes as they were written, which no proof can know.
  is_read_back_intact: ProofOnly<Bool> = proof_only(true),
}
  claim @pending_written <= @pending.size

  // The pipe gets this band's part of each frame that was given, then the end mark, and no more.
  claim if @spool is none or @is_read_back_intact {
    @pipe.written + contents_of(@spool) + @pending[@pending_written..]
      == @given.flat_map(frame => frame.bytes_for(@channels))
        + if @stage is :streaming { [] } else { "DONE".bytes }
  }

  claim @stage is :streaming or contents_of(@spool) == []
  claim if @stage is :closed { @pending_written == @pending.size }

spec fn contents_of(spool: Spool?) -> [u8] {
  if spool is some(used) { used.contents } else { [] }
}

// Whether the end mark is in the pipe, or on its way there.
pub spec fn Outlet.is_ended(self) -> Bool { @stage is not :streaming }

pub fn Outlet.start(
  line: Str,
  channels: Channels,
  frame_bytes: Size,
  linger: Duration,
  storage: Storage?,
) -> Outlet {
  claim if succeeds {
    result.channels == channels and result.given == [] and not result.is_ended()
  }

  pipe = Pipe.new() catch cause { fail CannotStart { reason: "{cause}" } }
  var pending = List<u8>()
  pending.reserve(frame_bytes)
  process = processes.start_analysis(line, pipe.output(), linger)
  Outlet {
    process,
    channels,
    frame_bytes,
    pipe,
    spool: storage.map(place => Spool.new(place)),
    pending,
  }
}

fn Outlet.spooled(self) -> Size { @spool?.size else 0 }

pub fn Outlet.disk_failure(self) -> io.Error? { (try @spool).failure }

// Whether it has bytes that are still to be written.
pub fn Outlet.is_behind(self) -> Bool {
  @process.is_running() and (@spooled() > 0 or @pending_written < @pending.size)
}

// Whether the other bands have to wait for this one. With a spool, they never wait for its end
// mark.
pub fn Outlet.is_busy(self) -> Bool {
  @process.is_running()
    and @pending_written < @pending.size
    and (@stage is :streaming or @spool is none)
}

// Whether the command ended while there could still be frames to come.
pub fn Outlet.has_left_early(self) -> Bool { @stage is :streaming and not @process.is_running() }

pub fn Outlet.room(self) -> exec.Awaited { @pipe.room() }

pub fn Outlet.send(edit self, frame: Frame) {
  require not @is_busy(), @stage is :streaming
  claim @given == if @process.is_running() { old @given + [frame] } else { old @given }
  claim not @is_ended()

  if not @process.is_running() { return }

  // allow(slow-guard): checking each lane's size costs far less than copying the lane.
  frame.encode(@channels, edit @pending)
  @given = proof_only(@given + [frame])
  @pending_written = 0
  if @spooled() == 0 { @write_pending() }
}

// Starts on the end mark, unless frames are still spooled.
pub fn Outlet.end(edit self) {
  require not @is_busy()

  if @stage is not :streaming or not @process.is_running() or @spooled() > 0 { return }
  @stage = :ending
  @pending = copy frames.end_mark.bytes
  @pending_written = 0
  @write_pending()
}

// Makes way for the next frame, as far as the spool has room.
pub fn Outlet.spill(edit self) {
  while @is_busy() {
    edit spool = @spool else return
    count = spool.add(@pending[@pending_written..])
    @pending_written += count
    if count == 0 {
      @was_spool_full = true
      return
    }
  }
}

// Writes some of the oldest bytes, if there's room for them. `piece` is a buffer to use.
pub fn Outlet.write(edit self, edit piece: List<u8>) {
  claim @is_ended() == (old self).is_ended()
  claim if @spool is none { Pipe.write.calls.size == Int((old self).is_busy()) }

  if not @is_behind() { return }
  if @spooled() > 0 { @write_spooled(edit piece) } else { @write_pending() }
}

fn Outlet.write_spooled(edit self, edit piece: List<u8>) {
  edit spool = @spool else panic("bytes are spooled")
  if not spool.peek(edit piece) {
    // Its stream can't go on without a gap.
    @process.ask_to_stop()
    return
  }

  @is_read_back_intact = proof_only(@is_read_back_intact and piece.is_prefix_of(spool.contents))
  spool.remove(@pipe.write(piece))
}

fn Outlet.write_pending(edit self) {
  proved require @spooled() == 0

  @pending_written += @pipe.write(@pending[@pending_written..])
  if @stage is :ending and @pending_written == @pending.size {
    @pipe.close()
    @stage = :closed
  }
}

// How many whole frames the command read. Call this after it has ended.
pub fn Outlet.count_frames_read(edit self) -> Int { @pipe.count_bytes_read() / @frame_bytes }
