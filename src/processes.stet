// Starts the plan's commands, and keeps track of how they end.
import exec
import net
import tasks

// How long a command gets between SIGTERM and SIGKILL.
pub const stop_time = 2s

// A command is `stopped` if this program had asked it to end, whatever its exit code was then.
pub type Status = running | exited(Int) | killed(Int) | stopped

pub Status is Shown {
  fn text(self) -> LogLine {
    match self {
      :running => "is still running"
      :exited(code) => "exited with {code}"
      :killed(signal) => "was killed by signal {signal}"
      :stopped => "was stopped"
    }
  }
}

pub fn Status.is_crash(self) -> Bool { self is not :running | :exited(0) | :stopped }

pub data CannotStart { reason: LogLine }

// Dropping a Process kills the command, and everything that it started.
pub type Process {
  child: exec.Child,
  is_analysis: Bool,
  kill_at: MonotonicTime? = none,  // set once it has been asked to stop
  pub readonly status: Status = :running,
  pub readonly were_leftovers_killed: Bool = false,  // of an analysis that wasn't `stopped`
}
  claim every pub method { @status == old @status or old @status is :running }

  // An analysis that ends by itself is blamed just when the system says that a part of it was
  // killed. No other command is, and the answer never changes.
  claim every pub method {
    if @is_analysis and old @status is :running and @status is :exited(_) | :killed(_) {
      last Exec.killed_leftovers returned answer and @were_leftovers_killed == answer
    } else {
      @were_leftovers_killed == old @were_leftovers_killed
    }
  }

// Returns the command and the pipe that it writes to.
pub fn start_reader(line: Str) -> (Process, net.ConnId) {
  child = start(line, exec.Start { output: :pipe, error: :inherit, group: :tree(0s) })
  pipe = Exec.stream(child, :output) else panic("the output is a pipe")
  (Process { child, is_analysis: false }, pipe)
}

// What its shell leaves running, as in `tee >(plot)`, gets `linger` to finish. The command counts
// as running until that has gone too.
pub fn start_analysis(line: Str, input: net.ConnId, linger: Duration) -> Process {
  claim if succeeds { result.is_analysis and result.is_running() }

  child = start(line, exec.Start {
    input: :conn(input),
    output: :inherit,
    error: :inherit,
    group: :tree(linger),
    input_permit: exec.any_input(),
  })

  Process { child, is_analysis: true }
}

// Each command has a process group of its own, so Ctrl-C reaches only this program.
fn start(line: Str, options: exec.Start) -> exec.Child {
  match take exec.start(exec.any_program("sh", ["-c", line]), options) {
    :started(child) => child
    :not_runnable => fail CannotStart { reason: "sh can't be run" }
    :failed(cause) => fail CannotStart { reason: "{cause}" }
  }
}

pub fn Process.is_running(self) -> Bool { @status is :running }

// This is also ready when the command has been paused.
pub fn Process.exit(self) -> exec.Awaited { :child(@child.id()) }

// Call this when `exit` is ready, which it stays until then. Returns whether the command has just
// ended.
pub fn Process.poll(edit self) -> Bool {
  if not @is_running() { return false }

  // Only a wait clears a pause, and a wait with no time at all does nothing.
  tasks.limit_waits(if Exec.has_ended(@child) { forever } else { 1ms }, () => @wait())
  not @is_running()
}

// Waits until the command has ended, or the task is canceled.
pub fn Process.wait(edit self) {
  if not @is_running() { return }

  // It's reaped only by a second wait, since after that it's too late to ask about its leftovers.
  Exec.defer_reaping(@child, true)
  ending = exec.wait_for_end(@child)
  Exec.defer_reaping(@child, false)
  if ending is :timed_out { return }

  @record(ending)
  _ = tasks.uncanceled(forever, () => exec.wait_for_end(@child))
}

// Sends SIGTERM without waiting. Call `kill_if_overdue` at its `deadline`.
pub fn Process.ask_to_stop(edit self) {
  if Exec.has_ended(@child) { @wait() }
  if not @is_running() or @kill_at is not none { return }
  @kill_at = Clock.monotonic() + stop_time

  // This fails only if there's nobody left to signal, or they can't be. SIGKILL has the last word.
  _ = Exec.signal(@child, :term, true)
}

// When it has to be killed, if it has been asked to stop and is still running.
pub fn Process.deadline(self) -> MonotonicTime? {
  if @is_running() { @kill_at } else { none }
}

pub fn Process.kill_if_overdue(edit self) {
  deadline = @deadline() else return
  if Clock.monotonic() < deadline { return }
  _ = exec.stop(@child, :kill, 0s)
  @status = :stopped
}

fn Process.record(edit self, ending: exec.StopResult) {
  @status = match ending {
    :timed_out => :running
    :gone => panic("a command is only waited for while it's running")
    _ if @kill_at is not none => :stopped
    :exited(code) => :exited(code)
    :killed(signal) => :killed(signal)
  }

  if @is_analysis and @status is :exited(_) | :killed(_) {
    @were_leftovers_killed = Exec.killed_leftovers(@child)
  }
}
