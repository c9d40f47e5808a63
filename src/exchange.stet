// The event loop. It moves bytes from the readers' pipes through the aligner to the bands' pipes,
// and never blocks on any one of them. The parts in exchange/ have the work that it calls on.
import exec
import tasks
import ./aligner { Aligner }
import ./budget { Budget, Shape }
import ./feeds
import ./frames { Frame }
import ./inlets { Inlet, Restarts }
import ./outlets { Outlet }
import ./pacers { Pacer }
import ./pipes
import ./plan { Antenna, Plan }
import ./processes { Process, Status, stop_time }
import ./skimmers { Skimmer }
import ./spools { Storage }
import ./stopwatches { Stopwatch }

part exchange/bands, exchange/news, exchange/outcome, exchange/readers, exchange/stopping

// How often to try every pipe, if the system can't say which are ready.
const poll_interval = 1ms

// The last of a reader's patience is waited out in steps of this length.
const last_step = 5ms

pub data Timing {
  patience: Duration,  // for a silent reader
  grace: Duration,     // for each band to finish, once the run has been canceled
  linger: Duration,    // for what an analysis's shell leaves running
}

// Something to wait for, with the position of its antenna or band.
type Event = input(Size) | reader_exit(Size) | room(Size) | band_exit(Size)

// How the loop goes on after a turn's work.
type Pace =
  | sending    // There may be more to write, so it only glances at the pipes.
  | restarted  // That may have made more work, so it tries the pipes without waiting.
  | idle       // It waits for an event or a deadline.

type Exchange {
  plan: Plan,
  aligner: Aligner,
  inlets: List<Inlet>,
  outlets: List<Outlet>,
  chunk: List<u8>,  // for the bytes that are being moved, in or out
  has_spools: Bool,
  pacer: Pacer,
  stopwatch: Stopwatch,
  next_band: Size = 0,  // to be written to
  logged: Set<News> = Set(),
}
  // Every band is given the very frames that the report counts, for as long as it's running or
  // saving. It's told of the end only once it has been given every accepted row.
  claim every outlet in @outlets { is_up_to_date(outlet, @aligner) }
  claim @outlets.map(outlet => outlet.channels) == @plan.band_channels()

spec fn is_up_to_date(outlet: Outlet, aligner: Aligner) -> Bool {
  outlet.given.is_prefix_of(aligner.ledger.frames)
    and (outlet.given == aligner.ledger.frames or not outlet.is_open())
    and outlet.saves_only_after_exit()
    and (not outlet.is_ended() or (outlet.given == aligner.ledger.frames and aligner.is_finished()))
}

// Runs the plan until every reader has ended, and every band has finished. If the task is canceled,
// the readers are stopped, and the bands still get what had been read.
pub fn run(
  plan: Plan,
  budget: Budget,
  timing: Timing,
  storage: Storage?,
  restarts: Restarts,
) -> Outcome {
  claim never uses Net.write except [outlets.deliver, pipes.Pipe.move_unread, Inlet.set_aside]

  // Readers are only started by inlets, of which there's one for each antenna.
  claim never uses Exec.spawn except [Outlet.start, Inlet.start, Inlet.restart]
  claim Inlet.start.calls.size <= plan.antennas.size
  claim before Inlet.start(_, limit, _) { limit == restarts }

  // A start that was canceled halfway would kill the bands, and leave nothing to report.
  var exchange =
    tasks.uncanceled(forever, () => { Exchange.start(plan, budget, timing, storage, restarts) })

  exchange.pump()
  is_canceled = tasks.is_canceled()
  tasks.uncanceled(forever, () => {
    if is_canceled { exchange.wind_down(timing) }
    exchange.end_commands()

    // The bands that have just been stopped may have frames to save.
    exchange.pump()
  })

  exchange.into_outcome()
}

fn Exchange.start(
  plan: Plan,
  chosen: Budget,
  timing: Timing,
  storage: Storage?,
  restarts: Restarts,
) -> Exchange {
  // This takes most of the memory, so a machine that lacks it finds out before any command runs.
  aligner = Aligner.new(Shape.of(plan), chosen, feeds.window_of(plan), timing.patience)

  var outlets = List<Outlet>(), inlets = List<Inlet>(), chunk = List<u8>()
  for band, channels in plan.band_channels() {
    invariant outlets.map(outlet => outlet.channels) == plan.band_channels()[..band]
    invariant every outlet in outlets {
      outlet.given == [] and not outlet.is_ended() and outlet.saves_only_after_exit()
    }

    size = frames.frame_bytes(plan.antennas.size, channels.count(), chosen.frame_ticks)
    line = plan.bands[band].command
    outlets.push(Outlet.start(line, channels, Int(size), timing.linger, storage))
  }

  skimmer = Skimmer.new(plan.channels(), feeds.window_of(plan).end)
  for antenna in plan.antennas { inlets.push(Inlet.start(antenna.command, restarts, skimmer)) }

  chunk.reserve(budget.piece_bytes)
  Exchange {
    plan,
    aligner,
    inlets,
    outlets,
    chunk,
    has_spools: storage is not none,
    pacer: Pacer.new(Clock.monotonic()),
    stopwatch: Stopwatch.new(Clock.monotonic()),
  }
}

// Works and waits in turns, until no band's frames have anywhere to go, or the task is canceled.
fn Exchange.pump(edit self) {
  // However long this program is held up, a reader keeps half of the patience that it had left.
  claim before Exchange.spend_patience(_, time) {
    last Aligner.patience_left returned left and time <= max(left / 2, 10ms)
  }

  _ = @stopwatch.lap(Clock.monotonic())  // The time before this counts against nobody.
  while not tasks.is_canceled() {
    pace = @work() else return
    for event in @next_events(pace) { @handle(event) }
    @log_silences()
  }
}

// Does a turn's share of all that needs no event. Returns none once every band is done.
fn Exchange.work(edit self) -> Pace? {
  @review_restartable_readers()
  @kill_overdue()
  @stop_bands_out_of_grace()
  is_sending = @send_frames()
  @drop_readers()
  @log_band_news()
  if not is_sending and @outlets.all(outlet => not outlet.is_open()) { return none }

  has_restarted = @restart_next()
  if is_sending { :sending } else if has_restarted { :restarted } else { :idle }
}

// Returns the events that may have happened, and charges the time to those who were waited for.
fn Exchange.next_events(edit self, pace: Pace) -> List<Event> {
  // Patience is waited out in steps. One that takes far too long means that this program was
  // paused or busy, and a reader may have spent that time blocked on a full pipe.
  patience = @aligner.patience_left()
  step = max(patience / 4, last_step)
  events = match pace {
    :sending => @glance()
    :restarted => @possible_events()
    :idle => @wait(min(min(step, patience), @time_to_next_deadline()))
  }

  lap = @stopwatch.lap(Clock.monotonic())
  if pace is not :sending { @spend_grace(lap.idle_time) }
  @spend_patience(min(lap.time, step * 2))
  events
}

// How long it is until something is due that no event announces, apart from a reader's patience.
fn Exchange.time_to_next_deadline(self) -> Duration {
  times = [@time_to_next_review(), @least_grace_at_stake(), @time_to_next_kill()]
  times.filter_map(time => time).min() else forever
}

fn Exchange.awaited(self) -> List<(Event, exec.Awaited)> {
  var events = List<(Event, exec.Awaited)>()
  for antenna, inlet in @inlets {
    if inlet.source() is some(pipe) and @aligner.feeds[antenna].room() > 0 {
      events.push((:input(antenna), :readable(pipe)))
    }

    if inlet.process.is_running() { events.push((:reader_exit(antenna), inlet.process.exit())) }
  }

  for band, outlet in @outlets {
    if outlet.needs_room() { events.push((:room(band), outlet.room())) }
    if outlet.process.is_running() { events.push((:band_exit(band), outlet.process.exit())) }
  }

  events
}

// Returns the events that may have happened.
fn Exchange.wait(self, limit: Duration) -> List<Event> {
  if limit <= 0s { return @possible_events() }
  events = @awaited()
  match tasks.limit_waits(limit, () => Exec.wait_for_any(events.map(event => event.1))) {
    :ready(positions) => positions.map(position => events[position].0)
    :timed_out | :canceled => []
    :unknown | :malformed => {
      _ = tasks.sleep(min(poll_interval, limit))
      @possible_events()
    }
  }
}

// The system can't say which pipes are ready without a wait, so then they all have to be tried.
fn Exchange.possible_events(self) -> List<Event> {
  _ = tasks.yield_now()  // This lets a signal arrive.
  var events = @awaited()
  events.retain(event => event.1 is not :child(child) or Exec.has_ended(child))
  events.map(event => event.0)
}

// The events to try in the middle of sending.
fn Exchange.glance(self) -> List<Event> {
  @possible_events().filter(event => event is not :room(band) or @outlets[band].is_cheap_to_retry())
}

fn Exchange.handle(edit self, event: Event) {
  match event {
    :input(antenna) => @read(antenna)
    :reader_exit(antenna) => @note_reader_exit(antenna)
    :room(band) => @outlets[band].note_room()
    :band_exit(band) => @note_band_exit(band)
  }
}
