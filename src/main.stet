// cornerturn regroups one stream for each antenna into one stream for each frequency band.
import cli
import file_details
import io
import json
import settings
import sockets
import system
import tasks
import unix
import ./budget { Budget, Shape }
import ./demo
import ./exchange
import ./frames
import ./inlets { Restarts }
import ./plan { Count, Plan }
import ./report
import ./spools { Storage }

// Regroups streams from one command per antenna into streams for one command per band.
type Action =
  | run(plan: cli.File, Options)       // run a plan's commands, and report the coverage
  | describe(plan: cli.File, Options)  // check a plan, and show what a run would do
  | emit(demo.Reader)                  // act as a reader, with made-up samples
  | check                              // act as an analysis, and check the made-up samples

Action is cli.Cli

data Options {
  memory: Text = "64M",           // the most that the buffers may take
  max_frame_ticks: Count = 1024,  // the longest frame to use, if memory allows it
  patience: Patience = 5s,        // how long a silent reader may hold the others up
  restarts: Restarts = 0,         // how often each antenna's reader is run again if it crashes
  grace: Grace = 30s,             // how long each band gets to finish after a signal
  linger: Linger = 10s,           // how long what an analysis leaves running gets to finish
  report: cli.File?,              // where a run saves its report, in place of printing it
  spool: cli.File?,               // a folder for the frames of a slow or dead band
  spool_limit: Text?,             // the most that each band may have there (1G by default)
}

type Patience = Duration where it > 0s
type Grace = Duration where it >= 0s
type Linger = Duration where it >= 0s

Options is cli.Cli {
  memory as "--memory SIZE", spool as "--spool DIR", spool_limit as "--spool-limit SIZE"
}

// Nothing was started, because of the plan or the options.
data Unusable { message: Text }

fn read_plan(file: cli.File, options: Options) -> (Plan, Budget) {
  contents = io.read(file.path()) catch e { fail Unusable { message: "{e.unquoted()}" } }
  plan = json.decode_strict<Plan>(contents) catch e {
    fail Unusable { message: "{file.text()}: {e}" }
  }

  chosen = choose_budget(Shape.of(plan, contents.size), options)
  (plan, chosen)
}

fn parse_size(text: Str) -> Size? { Size.of(try settings.SizeBase.binary.parse_size(text)) }

fn allowed_memory(options: Options) -> Size {
  parse_size(options.memory)
    else fail Unusable { message: "--memory has to be a size, such as 512K or 2G" }
}

fn choose_budget(shape: Shape, options: Options) -> Budget {
  memory = allowed_memory(options)
  budget.choose(shape, memory, options.max_frame_ticks) catch e {
    fail Unusable { message: "this plan needs --memory of at least {e.needed} bytes" }
  }
}

// This doesn't look at the folder.
fn choose_storage(plan: Plan, frame_ticks: Count, options: Options) -> Storage? {
  folder = options.spool else {
    if options.spool_limit is not none { fail Unusable { message: "--spool-limit needs --spool" } }
    return none
  }

  limit = parse_size(options.spool_limit else "1G")
    else fail Unusable { message: "--spool-limit has to be a size, such as 512K or 2G" }

  for band in plan.bands {
    if band.name.has('/') {
      fail Unusable { message: "with --spool, band {band.name} can't have a / in its name" }
    }

    size = frames.frame_bytes(plan.antennas.size, band.channels, frame_ticks)
    if limit < size {
      fail Unusable {
        message: "--spool-limit is less than band {band.name}'s frame of {size} bytes",
      }
    }
  }

  Storage { folder: folder.path(), limit }
}

fn check_folder(plan: Plan, storage: Storage, report_file: cli.File?) {
  storage.check() catch e {
    fail Unusable { message: "can't write in --spool {e.unquoted()}" }
  }

  for band in plan.bands {
    check_is_free(storage.saved_path(band.name), report_file) catch io.Error(e) {
      fail Unusable { message: "{e.unquoted()}" }
    }
  }
}

fn check_is_free(path: Path, report_file: cli.File?) {
  if io.exists(path) { fail Unusable { message: "{path} is already there" } }
  if report_file is some(file) and io.is_within(destination(file), path) {
    fail Unusable { message: "--report would overwrite {path}" }
  }
}

// The file that a save would replace or make. A link that is denied here isn't followed by a save
// either, unless it leads to a standard stream.
fn destination(file: cli.File) -> Path {
  file_details.resolve_link(file.path()) catch io.Error { reason: :denied, .. } { file.path() }
}

fn is_same_file(a: cli.File, b: cli.File) -> Bool {
  io.is_same_file(a.path(), b.path()) catch e { fail Unusable { message: "{e.unquoted()}" } }
}

fn run(file: cli.File, options: Options) -> u8 {
  // No command is started on a machine that says it has less than --memory.
  claim before exchange.run {
    last Machine.memory returned answer
      and (answer is not :ok(machine)
        or (parse_size(options.memory) is some(memory) and memory <= machine.total))
  }

  (plan, chosen) = read_plan(file, options)
  if options.report is some(saved) and is_same_file(saved, file) {
    fail Unusable { message: "--report would overwrite the plan" }
  }

  storage = choose_storage(plan, chosen.frame_ticks, options)
  if storage is some(place) { check_folder(plan, place, options.report) }

  // Linux grants buffers that it can't fill, so a shortage would only show in mid-observation.
  if Machine.memory() is :ok(machine) and machine.total < allowed_memory(options) {
    return io.report(102, "cornerturn: --memory is more than this machine's {machine.total} bytes")
  }

  timing = exchange.Timing {
    patience: options.patience,
    grace: options.grace,
    linger: options.linger,
  }

  shutdown_time = timing.shutdown_time(plan, has_spools: storage is not none)
  (exit_code, received) = sockets.until_signal([:int, :term, :hup], shutdown_time, () => {
    outcome = exchange.run(plan, chosen, timing, storage, options.restarts) catch e {
      return io.report(1, "cornerturn: can't start the commands: {e.reason}")
    }

    saved = saved_files(plan, outcome, storage)
    tasks.uncanceled(forever, () => publish(plan, outcome, options.report?.path(), saved))
  })

  if received is some(signal) { Signals.exit_with_signal(signal) }
  exit_code
}

fn saved_files(plan: Plan, outcome: exchange.Outcome, storage: Storage?) -> List<Path> {
  place = storage else return []
  var paths = List<Path>()
  for index, band in outcome.bands {
    if band.frames_saved > 0 { paths.push(place.saved_path(plan.bands[index].name)) }
  }

  paths
}

data WouldOverwrite { path: Path }

WouldOverwrite is Shown {
  fn text(self) -> LogLine { "it would overwrite {@path}" }
}

// A link can be made or changed while the run goes on.
fn check_is_not_saved(file: Path?, saved: [Path]) {
  target = file else return
  for path in saved {
    if io.is_same_file(target, path) { fail WouldOverwrite { path } }
  }
}

// Writes the report, and returns the exit code.
fn publish(plan: Plan, outcome: exchange.Outcome, file: Path?, saved: [Path]) -> u8 {
  claim io.save_or_print called or check_is_not_saved failed _
  claim result
    == if io.save_or_print failed _ or check_is_not_saved failed _ {
      3
    } else if report.is_success(outcome) {
      0
    } else {
      1
    }

  // The report never goes to a file that the system says is one of the saved ones.
  claim before io.save_or_print(out, _) {
    if out is some(target) {
      every path in saved { io.is_same_file(target, path) returned false }
    }
  }

  {
    check_is_not_saved(file, saved)
    io.save_or_print(file, add => report.write(plan, outcome, add))
  } catch e {
    // An observation can't be repeated, so its report is worth a second try.
    report.write(plan, outcome, piece => io.print_error(piece.utf8_lossy().trim_suffix("\n")))
    return io.report(3, "cornerturn: can't write the report: {e}")
  }

  if report.is_success(outcome) { 0 } else { 1 }
}

fn describe(file: cli.File, options: Options) -> u8 {
  (plan, Budget { frame_ticks, read_ahead }) = read_plan(file, options)
  _ = choose_storage(plan, frame_ticks, options)
  Console.print("antennas: {plan.antennas.size}, each with {read_ahead} bytes of read-ahead")
  Console.print("ticks in a frame: {frame_ticks}")
  for index, channels in plan.band_channels() {
    name = plan.bands[index].name
    size = frames.frame_bytes(plan.antennas.size, channels.count(), frame_ticks)
    Console.print(
      "band {name}: channels {channels.first} to {channels.end - 1}, {size} bytes a frame"
    )
  }

  0
}

fn emit(reader: demo.Reader) -> u8 {
  reader.emit() catch e {
    // A closed pipe is how a run stops its readers, so end as quietly as SIGPIPE would.
    if e is io.Error(error) and error.reason is :closed { return 141 }
    return io.report(1, "cornerturn emit: {e}")
  }

  0
}

fn check() -> u8 {
  demo.Summary { frames: count, present, missing, wrong } = demo.check() catch e {
    return match e {
      demo.BadStream(bad) => io.report(1, "cornerturn check: {bad.reason}")
      io.Error(error) => io.report(1, "cornerturn check: {error}")
    }
  }

  Console.print("{count} frames: {present} samples present, {missing} missing, {wrong} wrong")
  if wrong == 0 { 0 } else { 1 }
}

fn main() -> u8 {
  action = cli.read<Action>("cornerturn") catch e { return cli.report(e) }
  match action {
    :run(file, options) => run(file, options)
    :describe(file, options) => describe(file, options)
    :emit(reader) => emit(reader)
    :check => check()
  } catch e {
    io.report(2, "cornerturn: {system.unquoted_line(e.message)}")
  }
}
