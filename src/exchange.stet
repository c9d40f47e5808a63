// The event loop. It moves bytes from the readers' pipes through the aligner to the bands' pipes,
// and never blocks on any one of them.
part exchange/bands, exchange/news, exchange/outcome, exchange/readers, exchange/stopping

import exec
import tasks
import ./aligner { Aligner }
import ./budget { Budget, Shape }
import ./feeds
import ./frames { Frame }
import ./inlets { Inlet, Restarts }
import ./outlets { Outlet }
import ./pacers { Pacer }
import ./pipes
import ./plan { Antenna, Plan }
import ./processes { Process, Status, stop_time }
import ./skimmers { Skimmer }
import ./spools { Storage }

// How often to try every pipe, if the system can't say which are ready.
const poll_interval = 1ms

// The last of a reader's patience is waited out in steps of this length.
const last_step = 5ms

pub data Timing {
  patience: Duration,  // for a silent reader
  grace: Duration,     // for each band to finish, once the run has been canceled
  linger: Duration,    // for what an analysis's shell leaves running
}

// Something to wait for, with the position of its antenna or band.
type Event = input(Size) | reader_exit(Size) | room(Size) | band_exit(Size)

type Exchange {
  plan: Plan,
  aligner: Aligner,
  inlets: List<Inlet>,
  outlets: List<Outlet>,
  chunk: List<u8>,
  has_spools: Bool,
  pacer: Pacer,
  moved_at: MonotonicTime,  // when bytes last moved
  next_band: Size = 0,      // to be written to
  logged: Set<News> = Set(),
}
  // Every band is given the very frames that the report counts, for as long as it's running or
  // saving. It's told of the end only once it has been given every accepted row.
  claim every outlet in @outlets { is_up_to_date(outlet, @aligner) }
  claim @outlets.map(outlet => outlet.channels) == @plan.band_channels()

spec fn is_up_to_date(outlet: Outlet, aligner: Aligner) -> Bool {
  outlet.given.is_prefix_of(aligner.ledger.frames)
    and (outlet.given == aligner.ledger.frames or not outlet.is_open())
    and outlet.saves_only_after_exit()
    and (not outlet.is_ended() or (outlet.given == aligner.ledger.frames and aligner.is_finished()))
}

// Runs the plan until every reader has ended, and every band has finished. If the task is canceled,
// the readers are stopped, and the bands still get what had been read.
pub fn run(
  plan: Plan,
  budget: Budget,
  timing: Timing,
  storage: Storage?,
  restarts: Restarts,
) -> Outcome {
  claim never uses Net.write except [outlets.deliver, pipes.Pipe.move_unread, Inlet.set_aside]

  // Readers are only started by inlets, of which there's one for each antenna.
  claim never uses Exec.spawn except [Outlet.start, Inlet.start, Inlet.restart]
  claim Inlet.start.calls.size <= plan.antennas.size
  claim before Inlet.start(_, limit, _) { limit == restarts }

  // A start that was canceled halfway would kill the bands, and leave nothing to report.
  var exchange =
    tasks.uncanceled(forever, () => { Exchange.start(plan, budget, timing, storage, restarts) })

  exchange.pump()
  is_canceled = tasks.is_canceled()
  tasks.uncanceled(forever, () => {
    if is_canceled { exchange.wind_down(timing) }
    exchange.end_commands()

    // The bands that have just been stopped may have frames to save.
    exchange.pump()
  })

  exchange.into_outcome()
}

fn Exchange.start(
  plan: Plan,
  chosen: Budget,
  timing: Timing,
  storage: Storage?,
  restarts: Restarts,
) -> Exchange {
  // This takes most of the memory, so a machine that lacks it finds out before any command runs.
  aligner = Aligner.new(Shape.of(plan), chosen, feeds.window_of(plan), timing.patience)

  var outlets = List<Outlet>(), inlets = List<Inlet>(), chunk = List<u8>()
  for band, channels in plan.band_channels() {
    invariant outlets.map(outlet => outlet.channels) == plan.band_channels()[..band]
    invariant every outlet in outlets {
      outlet.given == [] and not outlet.is_ended() and outlet.saves_only_after_exit()
    }

    size = frames.frame_bytes(plan.antennas.size, channels.count(), chosen.frame_ticks)
    line = plan.bands[band].command
    outlets.push(Outlet.start(line, channels, Int(size), timing.linger, storage))
  }

  skimmer = Skimmer.new(plan.channels(), feeds.window_of(plan).end)
  for antenna in plan.antennas { inlets.push(Inlet.start(antenna.command, restarts, skimmer)) }

  chunk.reserve(budget.read_bytes)
  Exchange {
    plan,
    aligner,
    inlets,
    outlets,
    chunk,
    has_spools: storage is not none,
    pacer: Pacer.new(Clock.monotonic()),
    moved_at: Clock.monotonic(),
  }
}

fn Exchange.pump(edit self) {
  // However long this program is held up, a reader keeps half of the patience that it had left.
  claim before Exchange.spend_patience(_, time) {
    last Aligner.patience_left returned left and time <= max(left / 2, 10ms)
  }

  var checked = Clock.monotonic()
  while not tasks.is_canceled() {
    @review_restartable_readers()
    @kill_overdue()
    is_paused = @stop_bands_out_of_grace()
    has_more = not is_paused and @send_frames()
    @drop_readers()
    @log_band_news()
    if not has_more and @outlets.all(outlet => not outlet.is_open()) { return }
    has_restarted = @restart_next(checked)

    // Patience is waited out in steps. One that takes far too long means that this program was
    // paused or busy, and a reader may have spent that time blocked on a full pipe.
    patience = @aligner.patience_left()
    step = max(patience / 4, last_step)
    limit = if has_restarted { 0s } else { min(min(step, patience), @time_to_next_deadline()) }
    events = if has_more { @glance() } else { @wait(limit) }
    now = Clock.monotonic()
    if not has_more {
      for edit outlet in @outlets { outlet.note_wait(now - max(checked, @moved_at)) }
    }

    @spend_patience(min(now - checked, step * 2))
    checked = now
    for event in events { @handle(event) }
    @log_silences()
  }
}

// How long it is until something is due that no event announces, apart from a reader's patience.
fn Exchange.time_to_next_deadline(self) -> Duration {
  var deadlines = @inlets.filter_map(inlet => inlet.exit_deadline)
  if @inlets.any(inlet => inlet.awaits_restart()) { deadlines.push(@pacer.next_turn(@moved_at)) }
  grace = @outlets.filter_map(outlet => outlet.grace_at_stake()).min() else forever
  min(min(time_to_first(deadlines) else forever, grace), @time_to_next_kill() else forever)
}

fn Exchange.awaited(self) -> List<(Event, exec.Awaited)> {
  var events = List<(Event, exec.Awaited)>()
  for antenna, inlet in @inlets {
    if inlet.source() is some(pipe) and @aligner.feeds[antenna].room() > 0 {
      events.push((:input(antenna), :readable(pipe)))
    }

    if inlet.process.is_running() { events.push((:reader_exit(antenna), inlet.process.exit())) }
  }

  for band, outlet in @outlets {
    if outlet.is_blocked() { events.push((:room(band), outlet.room())) }
    if outlet.process.is_running() { events.push((:band_exit(band), outlet.process.exit())) }
  }

  events
}

// Returns the events that may have happened.
fn Exchange.wait(self, limit: Duration) -> List<Event> {
  if limit <= 0s { return @possible_events() }
  events = @awaited()
  match tasks.limit_waits(limit, () => Exec.wait_for_any(events.map(event => event.1))) {
    :ready(positions) => positions.map(position => events[position].0)
    :timed_out | :canceled => []
    :unknown | :malformed => {
      _ = tasks.sleep(min(poll_interval, limit))
      @possible_events()
    }
  }
}

// The system can't say which pipes are ready without a wait, so then they all have to be tried.
fn Exchange.possible_events(self) -> List<Event> {
  _ = tasks.yield_now()  // This lets a signal arrive.
  var events = @awaited()
  events.retain(event => event.1 is not :child(child) or Exec.has_ended(child))
  events.map(event => event.0)
}

// The events to try in the middle of sending. A try of a spooled band would read a piece of its
// spool, which is too dear when many are stalled.
fn Exchange.glance(self) -> List<Event> {
  @possible_events().filter(event => event is not :room(band) or @outlets[band].spooled() == 0)
}

fn Exchange.handle(edit self, event: Event) {
  match event {
    :input(antenna) => @read(antenna)
    :reader_exit(antenna) => @note_reader_exit(antenna)
    :room(band) => @outlets[band].note_room()
    :band_exit(band) => @note_band_exit(band)
  }
}
