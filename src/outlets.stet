// A band's analysis command, and the frames that are on their way there.
//
// Each frame is put in `pending`, and goes on from there a piece at a time. It joins the spool, if
// there is one, when it can't be delivered and is in the next frame's way. The stage says where the
// bytes are delivered, oldest first.
import exec
import io
import system { FsError }
import ./budget { piece_bytes }
import ./frames { Frame }
import ./pipes { Pipe }
import ./plan { Channels }
import ./processes { CannotStart, Process }
import ./saves { SavedFile }
import ./spools { Spool, Storage }

type Stage =
  | streaming  // Frames go to the pipe.
  | ending     // They all have, and the end mark is in `pending`.
  | closed     // The pipe has the end mark too.
  // With a spool, a file takes the pipe's place once the analysis has ended.
  | saving(file: SavedFile, was_streaming: Bool)

// False once the pipe has had the band's last frame.
fn Stage.expects_frames(self) -> Bool { self is :streaming | :saving(_, true) }

// What's known of the room in the pipe. If a write used it up, this has the spool's size then.
type PipeRoom = likely | used_up(spooled_pieces: Size)

pub type Outlet {
  pub process: Process,
  pub readonly channels: Channels,
  frame_bytes: Size,
  stage: Stage = :streaming,
  pipe: Pipe,
  pipe_room: PipeRoom = :likely,
  spool: Spool?,
  was_spool_full: Bool = false,  // ever, which only matters for the log
  pending: List<u8>,             // the latest frame, which follows what's in the spool
  pending_written: Size = 0,
  pub readonly grace: Duration? = none,  // what's left of it, once the run has been canceled
  pub readonly given: ProofOnly<List<Frame>> = proof_only([]),
  // Whether the system has only handed back bytes as they were written, which no proof can know.
  is_read_back_intact: ProofOnly<Bool> = proof_only(true),
}
  claim @pending_written <= @pending.size

  // The pipe gets this band's part of each frame that was given, then the end mark, and no more.
  // A saved file goes on with those frames from where the command stopped reading.
  claim if @spool is none or @is_read_back_intact {
    delivered(@pipe, @stage) + contents_of(@spool) + @pending[@pending_written..]
      == @given.flat_map(frame => frame.bytes_for(@channels))
        + if @stage is :ending | :closed { "DONE".bytes } else { [] }
  }

  claim @stage.expects_frames() or contents_of(@spool) == []
  claim if @stage is :ending | :closed { @pending == "DONE".bytes }
  claim if @stage is :closed { @pending_written == @pending.size }
  claim if @stage is :saving(file, was_streaming) {
    @spool is not none
      and (file.state is not :ended
        or (contents_of(@spool) == [] and @pending_written == @pending.size))
      and (was_streaming or @pending.is_empty())
  }

spec fn delivered(pipe: Pipe, stage: Stage) -> [u8] {
  if stage is :saving(file, _) { file.stream } else { pipe.written }
}

spec fn contents_of(spool: Spool?) -> [u8] {
  if spool is some(used) { used.contents } else { [] }
}

// Whether the end mark has been written, or is on its way.
pub spec fn Outlet.is_ended(self) -> Bool {
  not @stage.expects_frames() or @saved()?.state == :ended
}

// Whether it has been given neither a frame nor its end, hasn't opened again, and keeps its spool.
pub spec fn Outlet.has_only_written(self, before: Outlet) -> Bool {
  @given == before.given
    and @channels == before.channels
    and (@spool is none) == (before.spool is none)
    and @is_ended() == before.is_ended()
    and (before.is_open() or not @is_open())
    and (@saves_only_after_exit() or not before.saves_only_after_exit())
}

pub spec fn Outlet.saves_only_after_exit(self) -> Bool {
  @stage is not :saving(_, _) or not @process.is_running()
}

pub fn Outlet.start(
  line: Str,
  channels: Channels,
  frame_bytes: Size,
  linger: Duration,
  storage: Storage?,
) -> Outlet {
  claim if succeeds {
    result.channels == channels and result.given == [] and not result.is_ended()
  }

  pipe = Pipe.new() catch cause { fail CannotStart { reason: "{cause}" } }
  var pending = List<u8>()
  pending.reserve(frame_bytes)
  process = processes.start_analysis(line, pipe.output(), linger)
  Outlet {
    process,
    channels,
    frame_bytes,
    pipe,
    spool: storage.map(place => Spool.new(place)),
    pending,
  }
}

fn Outlet.spooled(self) -> Size { @spool?.size else 0 }

fn Outlet.saved(self) -> read SavedFile? {
  if @stage is :saving(file, _) { file } else { none }
}

pub fn Outlet.disk_failure(self) -> io.Error? { (try @spool).failure else (try @saved()).failure }

pub fn Outlet.was_ever_full(self) -> Bool { @was_spool_full or @saved()?.state == :full }

// Whether its frames have somewhere to go.
pub fn Outlet.is_open(self) -> Bool {
  if @stage is :saving(file, _) { return file.state is :open }
  @process.is_running() or @spool is not none
}

// Whether any of its stream is still in the spool or in `pending`.
fn Outlet.has_bytes_to_write(self) -> Bool {
  @is_open() and (@spooled() > 0 or @pending_written < @pending.size)
}

// Whether those bytes have to wait until the analysis reads. Call `note_room` if it may have.
pub fn Outlet.needs_room(self) -> Bool {
  @has_bytes_to_write() and @stage is not :saving(_, _) and not @is_write_worth_trying()
}

// Whether `pending` is still in use, so that no band can be given its next frame or its end.
// Spooled bytes hold nobody up, and with a spool, nor does the end mark.
pub fn Outlet.holds_others_up(self) -> Bool {
  @is_open() and @pending_written < @pending.size and (@stage is not :ending or @spool is none)
}

// Whether it's the analysis's turn, to read what's in its pipe or to finish.
fn Outlet.waits_for_analysis(self) -> Bool {
  @process.is_running() and (@needs_room() or @stage is :closed)
}

pub fn Outlet.start_grace(edit self, grace: Duration) { @grace = grace }

// The grace that a wait would use up.
pub fn Outlet.grace_at_stake(self) -> Duration? {
  if @waits_for_analysis() and not @is_out_of_grace() { @grace } else { none }
}

// Call this when nothing has moved for this long. The time that other bands take costs it no grace.
pub fn Outlet.spend_grace(edit self, time: Duration) {
  // A band that has been written all there is for it, and waits for more, loses no grace.
  claim if @stage is :streaming
      and @pipe.written == @given.flat_map(frame => frame.bytes_for(@channels))
      and @spool is none {
    @grace == old @grace
  }

  if @grace_at_stake() is some(left) { @grace = left - time }
}

pub fn Outlet.is_out_of_grace(self) -> Bool {
  @process.is_running() and @grace is some(left) and left <= 0s
}

// Whether the command ended while there could still be frames to come.
pub fn Outlet.has_left_early(self) -> Bool { @stage.expects_frames() and not @process.is_running() }

pub fn Outlet.room(self) -> exec.Awaited { @pipe.room() }

pub fn Outlet.note_room(edit self) { @pipe_room = :likely }

// While the loop is too busy to wait for room, it can only find some by trying a full pipe again.
// That's cheap if the bytes are in memory, and then it may call `note_room` at every glance.
pub fn Outlet.is_cheap_to_retry(self) -> Bool { @spooled() == 0 }

// Spooled bytes would have to be read back for each try, which is too dear when many bands are
// stalled. So their pipe is tried again just once for each piece that the spool gains.
fn Outlet.is_write_worth_trying(self) -> Bool {
  @pipe_room is not :used_up(pieces) or @spooled() / piece_bytes > pieces
}

fn Outlet.note_write(edit self, count: Size, offered: Size) {
  @pipe_room = if count < offered { :used_up(@spooled() / piece_bytes) } else { :likely }
}

// Takes the next frame, for `advance` to pass on.
pub fn Outlet.send(edit self, frame: Frame) {
  require not @holds_others_up(), @stage.expects_frames(), @saved()?.state != :ended
  claim @given == if (old self).is_open() { old @given + [frame] } else { old @given }
  claim not @is_ended()
  claim deliver never called and Spool.add never called

  if not @is_open() { return }

  // allow(slow-guard): checking each lane's size costs far less than copying the lane.
  frame.encode(@channels, edit @pending)
  @given = proof_only(@given + [frame])
  @pending_written = 0
}

// Starts on the end mark, unless frames are still spooled.
pub fn Outlet.end(edit self) {
  require not @holds_others_up()
  claim @is_ended() == (old self).is_ended() or (old self).is_open()
  claim (old self).is_open() or not @is_open()
  claim @saves_only_after_exit() == (old self).saves_only_after_exit()

  if @spooled() > 0 { return }
  if edit @stage is :saving(file, _) { return file.end() }
  if @stage is not :streaming or not @process.is_running() { return }
  @stage = :ending
  @pending = copy frames.end_mark.bytes
  @pending_written = 0
  @write_pending()
}

// Writes a piece of its stream, and spools another if the frame is in the next one's way. Returns
// false if it can do neither. `piece` is a buffer to use.
pub fn Outlet.advance(edit self, is_in_the_way: Bool, edit piece: List<u8>) -> Bool {
  claim @has_only_written(old self)
  spec can_write = (old self).has_bytes_to_write() and not (old self).needs_room()
  claim if @spool is none { Pipe.write.calls.size == Int(can_write) }

  // However long the frame is, this only takes a moment.
  claim deliver.calls.size <= 1 and Spool.add.calls.size <= 1
  claim before deliver(_, _, bytes) { bytes.size <= piece_bytes }

  has_written = @has_bytes_to_write() and not @needs_room() and @write(edit piece)
  needs_spool = is_in_the_way and @holds_others_up() and (@spooled() > 0 or @needs_room())
  (needs_spool and @spill_piece()) or has_written
}

// Returns false if the spool takes nothing.
fn Outlet.spill_piece(edit self) -> Bool {
  proved require @holds_others_up()
  claim @has_only_written(old self)
  claim Pipe.write never called and deliver never called and Spool.add.calls.size <= 1

  saved_bytes = @saved()?.size else 0
  edit spool = @spool else return false

  // What has been saved counts against the limit too, so a band's files stay within twice that.
  room = max(spool.room() - saved_bytes, 0)
  count = spool.add(@pending[@pending_written..].first_items(room))
  @pending_written += count
  if count == 0 and @stage is :streaming { @was_spool_full = true }
  count > 0
}

// Writes some of the oldest bytes, if there's room for them. Returns false if there was none.
fn Outlet.write(edit self, edit piece: List<u8>) -> Bool {
  proved require @has_bytes_to_write()
  claim @has_only_written(old self)
  claim if @spool is none { Pipe.write.calls.size == 1 }
  claim deliver.calls.size <= 1 and Spool.add never called
  claim before deliver(_, _, bytes) { bytes.size <= piece_bytes }

  before = @pipe.bytes_written
  if @spooled() > 0 { @write_spooled(edit piece) } else { @write_pending() }
  @pipe.bytes_written > before or not @needs_room()
}

fn Outlet.write_spooled(edit self, edit piece: List<u8>) {
  edit spool = @spool else panic("bytes are spooled")
  if not spool.peek(edit piece) {
    // Its stream can't go on without a gap.
    if edit @stage is :saving(file, _) { file.give_up() } else { @process.ask_to_stop() }
    return
  }

  @is_read_back_intact = proof_only(@is_read_back_intact and piece.is_prefix_of(spool.contents))
  count = deliver(edit @pipe, edit @stage, piece)
  spool.remove(count)
  @note_write(count, piece.size)
}

fn Outlet.write_pending(edit self) {
  proved require @spooled() == 0, @is_open()

  piece = @pending[@pending_written..].first_items(piece_bytes)
  count = deliver(edit @pipe, edit @stage, piece)
  @pending_written += count
  @note_write(count, piece.size)
  if @stage is :ending and @pending_written == @pending.size {
    @pipe.close()
    @stage = :closed
  }
}

// Returns how many of the bytes were taken.
fn deliver(edit pipe: Pipe, edit stage: Stage, bytes: [u8]) -> Size {
  claim result <= bytes.size
  claim delivered(pipe, stage) == delivered(old pipe, old stage) + bytes[..result]

  :saving(file, _) = edit stage else return pipe.write(bytes)
  file.add(bytes)
  bytes.size
}

// If it has a spool, and the command has just ended, starts its file with what's left in the pipe.
// Returns whether there are frames for that, or may yet be.
pub fn Outlet.start_saving(edit self, name: Str) -> Bool {
  claim @has_only_written(old self)

  storage = @spool?.storage else return false
  if @process.is_running() or @stage is :saving(_, _) { return false }

  // The pipe may hold an end mark, but the file writes its own.
  was_streaming = @stage is :streaming
  frames_end = @pipe.bytes_written - if was_streaming { 0 } else { @pending_written }
  file = save_unread(edit @pipe, frames_end, storage.saved_path(name), storage.limit, @frame_bytes)
  if not was_streaming {
    @pending.clear()
    @pending_written = 0
  }

  has_unread_frame = file.first < frames_end
  @is_read_back_intact =
    proof_only(@is_read_back_intact and file.stream == @pipe.written[..frames_end])
  @stage = :saving(file, was_streaming)
  has_unread_frame or was_streaming
}

fn save_unread(
  edit pipe: Pipe,
  end: Size,
  path: Path,
  limit: Size,
  frame_bytes: Size,
) -> SavedFile {
  proved require end <= pipe.bytes_written
  claim result.state is not :ended and result.limit == limit and result.frame_bytes == frame_bytes

  // No byte that the command read is saved, and less than a frame is left out in between.
  claim last Pipe.count_bytes_read returned count
    and min(count, end) <= result.first < min(count, end) + frame_bytes

  var failure: FsError? = none
  var spares = pipe.move_unread() catch cause {
    failure = cause
    []
  }

  start: Size = min(pipe.count_bytes_read(), end)
  var file = SavedFile.new(path, limit, frame_bytes, start, proof_only(pipe.written[..start]))
  for edit spare in spares {
    spare.drain(piece => file.add(piece.first_items(end - file.position)))
  }

  if failure is not none { file.give_up(failure) }
  file
}

pub fn Outlet.frames_saved(self) -> Size { @saved()?.frame_count() else 0 }

// How many whole frames the command read. Call this after it has ended.
pub fn Outlet.count_frames_read(edit self) -> Int { @pipe.count_bytes_read() / @frame_bytes }
