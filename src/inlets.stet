// An antenna's readers, one after another, and the pipes that they write to.
import net
import tasks
import ./processes { Process }
import ./skimmers { Skimmer }

// A reader's output closes a little before its crash can be seen. Its stream stays open for this
// long, so that the frames don't go on without it.
const exit_wait = 3s

pub type Restarts = Int where it >= 0

pub type Inlet {
  pub process: Process,  // the latest reader
  pub is_logged_silent: Bool = false,
  pub readonly restarts: Restarts = 0,
  max_restarts: Restarts,
  pipe: net.ConnId?,                                  // until it has been closed
  pub readonly exit_deadline: MonotonicTime? = none,  // set while `exit_wait` runs
  skimmer: Skimmer,
}

pub fn Inlet.start(line: Str, max_restarts: Restarts, take skimmer: Skimmer) -> Inlet {
  (process, pipe) = processes.start_reader(line)
  Inlet { process, max_restarts, pipe, skimmer }
}

pub fn Inlet.has_restarts_left(self) -> Bool { @restarts < @max_restarts }

// Makes the latest reader the last.
pub fn Inlet.stop_restarting(edit self) {
  @max_restarts = @restarts
  @exit_deadline = none
}

// Call this at `exit_deadline`.
pub fn Inlet.check_exit(edit self) {
  deadline = @exit_deadline else return
  if Clock.monotonic() < deadline { return }
  @exit_deadline = none

  // It gets one last look, in case it was this program that was paused.
  _ = @process.poll()
}

// Whether a reader with restarts left has reached `until`, or sent a bad header.
pub fn Inlet.has_said_enough(self) -> Bool { @skimmer.is_over() }

// Whether all of the latest reader has gone. Whatever holds its pipe open is still a part of it.
pub fn Inlet.is_vacant(self) -> Bool { not @process.is_running() and @pipe is none }

pub fn Inlet.restart(edit self, line: Str) {
  proved require @has_restarts_left(), @is_vacant()

  // A start that was canceled halfway could have run the command, and wouldn't be counted.
  (process, pipe) = tasks.uncanceled(forever, () => processes.start_reader(line))
  @process = process
  @pipe = pipe
  @exit_deadline = none
  @restarts += 1
  @skimmer.restart()
}

// Whether it has all been read, and no other reader is expected.
pub fn Inlet.has_ended(self) -> Bool { @source() is none and @exit_deadline is none }

// The pipe that the stream's next bytes will come from, unless it has all been read.
pub fn Inlet.source(self) -> net.ConnId? { @pipe }

// Puts the stream's next bytes in `chunk`, if any have arrived.
pub fn Inlet.read(edit self, edit chunk: List<u8>, limit: Size) {
  chunk.clear()
  pipe = @pipe else return
  if Net.read_some(pipe, edit chunk, limit) is :closed | :broken {
    Net.close(pipe)
    @pipe = none
    if @has_restarts_left() { @exit_deadline = Clock.monotonic() + exit_wait }
  }

  if @has_restarts_left() { @skimmer.add(chunk) }
}

// Reads no more, and stops the reader unless it had closed its output.
pub fn Inlet.abandon(edit self) {
  pipe = @pipe.take() else return

  // The signal comes first, so that the reader isn't blamed for dying of the closed pipe.
  @process.ask_to_stop()
  Net.close(pipe)
}
