// The readers' side of the exchange: their bytes, their patience and their restarts.
//
// Whatever happens to a reader, `review_reader` decides what follows. One that has ended either is
// made the last, or waits until `restart_next` gives it its turn.
part of exchange

fn Exchange.read(edit self, antenna: Size) {
  edit inlet = @inlets[antenna]
  if inlet.source() is none { return }
  is_at_restart = inlet.read(edit @chunk, min(@aligner.feeds[antenna].room(), budget.piece_bytes))
  @aligner.add(antenna, @chunk)
  if not @chunk.is_empty() { @stopwatch.note_movement(Clock.monotonic()) }

  // allow(slow-guard): it only runs once for a restart
  if is_at_restart { @aligner.restart(antenna) }
  @review_reader(antenna)
}

// Charges a wait to the readers that are holding another up.
fn Exchange.spend_patience(edit self, time: Duration) {
  claim Aligner.note_wait(time: time) called and Aligner.note_wait.calls.size <= 1

  // A reader gets one last look, in case it was this program that was paused.
  claim after Aligner.note_wait returned expired {
    every silent in expired { Exchange.read(antenna: silent) called }
  }

  for antenna in @aligner.note_wait(time) { @read(antenna) }
}

// Stops the readers whose streams are broken or no longer wanted.
fn Exchange.drop_readers(edit self) {
  for antenna, edit inlet in @inlets {
    if @aligner.feeds[antenna].state is not :open { inlet.abandon() }
  }
}

fn Exchange.note_reader_exit(edit self, antenna: Size) {
  start = Clock.monotonic()
  has_exited = @inlets[antenna].process.poll()
  @pacer.note_exit(Clock.monotonic() - start)
  if has_exited { @review_reader(antenna) }
}

// A restart also depends on the time and on the rest of the run, which no event announces.
fn Exchange.review_restartable_readers(edit self) {
  for antenna in 0..@inlets.size {
    if not @inlets[antenna].may_restart() { continue }
    @inlets[antenna].check_exit()
    @review_reader(antenna)
  }
}

// Makes a reader that has ended the last, unless another is wanted. Ends the antenna's stream once
// nothing more is expected.
fn Exchange.review_reader(edit self, antenna: Size) {
  if @inlets[antenna].is_down() {
    is_wanted = @wants_restart(antenna)
    edit inlet = @inlets[antenna]

    // What it left unread may yet rule a restart out.
    if is_wanted and @aligner.feeds[antenna].room() == 0 { inlet.set_aside(edit @chunk) }
    if not is_wanted or inlet.has_said_enough() {
      inlet.retire()
      status = inlet.process.status
      if status.is_crash() {
        Log.line("antenna {@plan.antennas[antenna].name}: the reader {status}")
      }
    }
  }

  if @inlets[antenna].has_ended() { @aligner.end_input(antenna) }
}

fn Exchange.wants_restart(self, antenna: Size) -> Bool {
  inlet = @inlets[antenna]
  inlet.may_restart()
    and inlet.process.status.is_crash()
    and not @is_stopping()
    and @aligner.can_restart(antenna)
}

fn Exchange.next_restart_time(self) -> MonotonicTime { @pacer.next_turn(@stopwatch.moved_at) }

// How long it is until a restart's turn comes, or the wait for a reader's crash is over.
fn Exchange.time_to_next_review(self) -> Duration? {
  var deadlines = @inlets.filter_map(inlet => inlet.exit_deadline)
  if @inlets.any(inlet => inlet.awaits_restart()) { deadlines.push(@next_restart_time()) }
  time_to_first(deadlines)
}

// Gives one crashed reader its turn, if the pacer allowed that when the pipes were last looked at.
// Returns whether it did.
fn Exchange.restart_next(edit self) -> Bool {
  claim Inlet.restart.calls.size <= 1

  if @stopwatch.looked_at < @next_restart_time() { return false }

  first = @inlets.find_min_by(inlet => (not inlet.awaits_restart(), inlet.place_in_line()))
  antenna = first else panic("a plan has an antenna")
  if not @inlets[antenna].awaits_restart() { return false }

  start = Clock.monotonic()
  @review_reader(antenna)  // The run may have begun to stop in this turn.
  if @inlets[antenna].awaits_restart() { @restart(antenna) }
  @pacer.note_restart(start, Clock.monotonic())
  true
}

fn Exchange.restart(edit self, antenna: Size) {
  proved require antenna < @inlets.size, @inlets[antenna].awaits_restart()

  Antenna { name, command } = @plan.antennas[antenna]
  status = @inlets[antenna].process.status
  is_next = @inlets[antenna].restart(command) catch e {
    Log.line("antenna {name}: the reader {status}, and can't be restarted: {e.reason}")
    @inlets[antenna].retire()
    return @review_reader(antenna)
  }

  Log.line("antenna {name}: the reader {status}, so it's being restarted")

  // allow(slow-guard): it only runs once for a restart
  if is_next { @aligner.restart(antenna) }
}
