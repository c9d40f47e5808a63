// How a run ends early, for a dead band or a signal, and how its commands are ended.
part of exchange

// How long the readers get to exit by themselves, once the bands have finished.
const reader_exit_time = 5s

// The longest that the bands take once the run is canceled. Each may need its grace in turn.
fn Timing.wind_down_time(self, plan: Plan, has_spools: Bool) -> Duration {
  // Saving takes as long as the disk does.
  if has_spools { forever } else { (@grace + stop_time) * (plan.bands.size + 1) }
}

// The longest that a run goes on after it's canceled, with time to spare for its report.
pub fn Timing.shutdown_time(self, plan: Plan, has_spools: Bool) -> Duration {
  @wind_down_time(plan, has_spools) + reader_exit_time + 30s
}

fn Exchange.is_stopping(self) -> Bool {
  tasks.is_canceled() or @outlets.any(outlet => not outlet.is_open())
}

// Ends the run, because this band's samples would have nowhere to go.
fn Exchange.stop_for(edit self, band: Size) {
  status = @outlets[band].process.status
  Log.line("band {@plan.bands[band].name}: the analysis {status}, so the run is stopping")
  @aligner.cut_off()
}

// After a signal, stops the readers, and gives each band its grace to finish what had been read.
fn Exchange.wind_down(edit self, timing: Timing) {
  Log.line("stopping, once the bands have finished")
  @aligner.cut_off()
  @drop_readers()
  for edit outlet in @outlets { outlet.start_grace(timing.grace) }
  tasks.limit_waits(timing.wind_down_time(@plan, @has_spools), () => @pump())
}

// Charges a time in which nothing moved to the bands that were waited for.
fn Exchange.spend_grace(edit self, time: Duration) {
  for edit outlet in @outlets { outlet.spend_grace(time) }
}

fn Exchange.least_grace_at_stake(self) -> Duration? {
  @outlets.filter_map(outlet => outlet.grace_at_stake()).min()
}

fn Exchange.stop_bands_out_of_grace(edit self) {
  for edit outlet in @outlets {
    if outlet.is_out_of_grace() { outlet.process.ask_to_stop() }
  }
}

// Gives the readers a while to exit by themselves, and then stops every command that's left.
fn Exchange.end_commands(edit self) {
  tasks.limit_waits(reader_exit_time, () => {
    @finish_stopping()
    for edit inlet in @inlets { inlet.process.wait() }
  })

  @each_process(process => process.ask_to_stop())
  @finish_stopping()
}

// Waits until every command that was asked to stop has ended, or has been killed.
fn Exchange.finish_stopping(edit self) {
  while @time_to_next_kill() is some(time) {
    tasks.limit_waits(time, () => @each_process(process => {
      if process.deadline() is not none { process.wait() }
    }))

    @kill_overdue()
  }
}

fn Exchange.kill_overdue(edit self) { @each_process(process => process.kill_if_overdue()) }

fn Exchange.time_to_next_kill(self) -> Duration? {
  deadlines = @inlets.filter_map(inlet => inlet.process.deadline())
    + @outlets.filter_map(outlet => outlet.process.deadline())

  time_to_first(deadlines)
}

fn time_to_first(deadlines: [MonotonicTime]) -> Duration? {
  deadlines.min().map(deadline => max(deadline - Clock.monotonic(), 0s))
}

fn Exchange.each_process(edit self, act: fn(edit Process)) {
  for edit inlet in @inlets { act(edit inlet.process) }
  for edit outlet in @outlets { act(edit outlet.process) }
}
