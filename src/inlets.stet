// An antenna's readers, one after another, and the pipes that they write to.
import net
import tasks
import ./pipes { Pipe }
import ./processes { Process }
import ./skimmers { Skimmer }

// A reader's output closes a little before its crash can be seen. Its stream stays open for this
// long, so that the frames don't go on without it.
const exit_wait = 3s

// This bounds the memory that a reader can take by crashing over and over behind a stalled band.
const max_spares = 8

// What a pipe holds even if the system is short of room for them.
const least_pipe_bytes = 4096

pub type Restarts = Int where it >= 0

// Some of what a crashed reader left unread.
type Spare { pipe: Pipe, is_before_restart: Bool = false }

pub type Inlet {
  pub process: Process,  // the latest reader
  started_at: MonotonicTime,
  run_time: Duration = 0s,  // until its output closed
  pub readonly restarts: Restarts = 0,
  max_restarts: Restarts,  // the operator's limit
  is_retired: Bool = false,  // whether the latest reader has been made the last
  pipe: net.ConnId?,  // until it has been closed
  pub readonly exit_deadline: MonotonicTime? = none,  // set while `exit_wait` runs
  skimmer: Skimmer,
  spares: List<Spare> = [],  // These are read before `pipe`.
}
  claim @restarts <= @max_restarts and @spares.size <= max_spares

  // The limit never changes, no reader follows the last, and every one that is started is counted.
  claim every pub method {
    @max_restarts == old @max_restarts
      and (not old @is_retired or (@is_retired and @restarts == old @restarts))
      and processes.start_reader.calls.size <= 1
      and @restarts == old @restarts + if processes.start_reader returned _ { 1 } else { 0 }
  }

pub fn Inlet.start(line: Str, max_restarts: Restarts, take skimmer: Skimmer) -> Inlet {
  claim processes.start_reader.calls.size == 1
  claim if succeeds { result.restarts == 0 and result.max_restarts == max_restarts }

  (process, pipe) = processes.start_reader(line)
  Inlet { process, started_at: Clock.monotonic(), max_restarts, pipe, skimmer }
}

pub fn Inlet.may_restart(self) -> Bool { not @is_retired and @restarts < @max_restarts }

// Whether the latest reader has ended, and has been neither replaced nor made the last.
pub fn Inlet.is_down(self) -> Bool { not @is_retired and not @process.is_running() }

// Makes the latest reader the last.
pub fn Inlet.retire(edit self) {
  @is_retired = true
  @exit_deadline = none
}

// Call this at `exit_deadline`.
pub fn Inlet.check_exit(edit self) {
  deadline = @exit_deadline else return
  if Clock.monotonic() < deadline { return }
  @exit_deadline = none

  // It gets one last look, in case it was this program that was paused.
  _ = @process.poll()
}

// Whether a reader that may be restarted has reached `until`, or sent a bad header.
pub fn Inlet.has_said_enough(self) -> Bool { @skimmer.is_over() }

// Whether all of the latest reader has gone. Whatever holds its pipe open is still a part of it.
pub fn Inlet.is_vacant(self) -> Bool { not @process.is_running() and @pipe is none }

// Whether it's waiting for `restart` or `retire`.
pub fn Inlet.awaits_restart(self) -> Bool { @may_restart() and @is_vacant() }

// The earliest is restarted first. So each gets its turn, but one that ran for a while goes ahead
// of those that crash at once.
pub fn Inlet.place_in_line(self) -> MonotonicTime { @started_at - @run_time }

// Returns whether the new reader's bytes come next. If not, `read` will say when they do.
pub fn Inlet.restart(edit self, line: Str) -> Bool {
  proved require @may_restart(), @is_vacant()
  claim before processes.start_reader { old @process.status is not :running and old @pipe is none }

  // A start that was canceled halfway could have run the command, and wouldn't be counted.
  (process, pipe) = tasks.uncanceled(forever, () => processes.start_reader(line))
  @process = process
  @started_at = Clock.monotonic()
  @pipe = pipe
  @exit_deadline = none
  @restarts += 1
  @skimmer.restart()

  edit last = @spares.last() else return true
  last.is_before_restart = true
  false
}

// Whether it has all been read, and no other reader is expected.
pub fn Inlet.has_ended(self) -> Bool {
  @source() is none and @exit_deadline is none and not @awaits_restart()
}

// The pipe that the stream's next bytes will come from, unless it has all been read.
pub fn Inlet.source(self) -> net.ConnId? { @spares.first()?.pipe.output() else @pipe }

// Puts the stream's next bytes in `chunk`, if any have arrived. Returns whether another reader's
// follow them.
pub fn Inlet.read(edit self, edit chunk: List<u8>, limit: Size) -> Bool {
  if @spares.is_empty() {
    @read_pipe(edit chunk, limit)
    return false
  }

  chunk.clear()
  @spares[0].pipe.read(edit chunk, limit)
  if not @spares[0].pipe.is_drained() { return false }
  @spares.remove(0).is_before_restart
}

fn Inlet.read_pipe(edit self, edit chunk: List<u8>, limit: Size) {
  chunk.clear()
  pipe = @pipe else return
  if Net.read_some(pipe, edit chunk, limit) is :closed | :broken {
    chunk.clear()  // A failed read promises nothing about it.
    Net.close(pipe)
    @pipe = none
    @run_time = Clock.monotonic() - @started_at
    if @may_restart() { @exit_deadline = Clock.monotonic() + exit_wait }
  }

  if @may_restart() { @skimmer.add(chunk) }
}

// Moves what a crashed reader left in its pipe to spare ones, as far as they can be had. That shows
// how its stream ends, without waiting for room in the read-ahead.
//
// `Pipe.move_unread` reads a piece first and then makes pipes for it, since it has no limit on them
// and may lose bytes if that fails. Here no byte may be lost, and what has been read can't be put
// back. So an empty pipe is made first, and no read is larger than that is sure to hold.
pub fn Inlet.set_aside(edit self, edit chunk: List<u8>) {
  if @pipe is none { return }
  var filled = List<Pipe>()
  while @spares.size + filled.size < max_spares {
    var empty = Pipe.new() catch _ { break }
    @read_pipe(edit chunk, least_pipe_bytes)
    if edit filled.last() is some(latest) { @top_up(edit latest, edit chunk) }
    if chunk.is_empty() { break }
    _ = empty.write(chunk)
    filled.push(empty)
  }

  for pipe in take filled {
    pipe.close()
    @spares.push(Spare { pipe })
  }
}

// Writes `chunk` to a spare pipe, and then more of the reader's output, so that few are needed.
// Leaves in `chunk` what has been read and didn't fit.
fn Inlet.top_up(edit self, edit spare: Pipe, edit chunk: List<u8>) {
  while not chunk.is_empty() {
    count = spare.write(chunk)
    if count < chunk.size { return chunk.remove_range(0, count) }
    @read_pipe(edit chunk, least_pipe_bytes)
  }
}

// Reads no more, and stops the reader unless it had closed its output.
pub fn Inlet.abandon(edit self) {
  @spares.clear()
  pipe = @pipe.take() else return

  // The signal comes first, so that the reader isn't blamed for dying of the closed pipe.
  @process.ask_to_stop()
  Net.close(pipe)
}
