// cornerturn regroups one stream for each antenna into one stream for each frequency band.
import cli
import io
import sockets
import system
import tasks
import ./budget { Budget }
import ./demo
import ./exchange
import ./frames
import ./overwrites
import ./plan { Plan }
import ./report
import ./setup { Options, Setup }

// Regroups streams from one command per antenna into streams for one command per band.
type Action =
  | run(plan: cli.File, Options)       // run a plan's commands, and report the coverage
  | describe(plan: cli.File, Options)  // check a plan, and show what a run would do
  | emit(demo.Reader)                  // act as a reader, with made-up samples
  | check                              // act as an analysis, and check the made-up samples

Action is cli.Cli

fn run(file: cli.File, options: Options) -> u8 {
  // No command is started on a machine that says it has less than --memory.
  claim before exchange.run {
    last Machine.memory returned answer
      and (answer is not :ok(machine)
        or (setup.parse_size(options.memory) is some(memory) and memory <= machine.total))
  }

  Setup { plan, budget, storage } = setup.prepare_run(file, options)

  // Linux grants buffers that it can't fill, so a shortage would only show in mid-observation.
  if Machine.memory() is :ok(machine) and machine.total < options.allowed_memory() {
    return io.report(102, "cornerturn: --memory is more than this machine's {machine.total} bytes")
  }

  timing = exchange.Timing {
    patience: options.patience,
    grace: options.grace,
    linger: options.linger,
  }

  shutdown_time = timing.shutdown_time(plan, has_spools: storage is not none)
  (exit_code, received) = sockets.until_signal([:int, :term, :hup], shutdown_time, () => {
    outcome = exchange.run(plan, budget, timing, storage, options.restarts) catch e {
      return io.report(1, "cornerturn: can't start the commands: {e.reason}")
    }

    saved = overwrites.saved_files(plan, outcome, storage)
    tasks.uncanceled(forever, () => publish(plan, outcome, options.report?.path(), saved))
  })

  if received is some(signal) { Signals.exit_with_signal(signal) }
  exit_code
}

// Writes the report, and returns the exit code.
fn publish(plan: Plan, outcome: exchange.Outcome, file: Path?, saved: [Path]) -> u8 {
  claim io.save_or_print called or overwrites.check_saved_files_after_run failed _
  claim result
    == if io.save_or_print failed _ or overwrites.check_saved_files_after_run failed _ {
      3
    } else if report.is_success(outcome) {
      0
    } else {
      1
    }

  // The report never goes to a file that the system says is one of the saved ones.
  claim before io.save_or_print(out, _) {
    if out is some(target) {
      every path in saved { io.is_same_file(target, path) returned false }
    }
  }

  {
    overwrites.check_saved_files_after_run(file, saved)
    io.save_or_print(file, add => report.write(plan, outcome, add))
  } catch e {
    // An observation can't be repeated, so its report is worth a second try.
    report.write(plan, outcome, piece => io.print_error(piece.utf8_lossy().trim_suffix("\n")))
    return io.report(3, "cornerturn: can't write the report: {e}")
  }

  if report.is_success(outcome) { 0 } else { 1 }
}

fn describe(file: cli.File, options: Options) -> u8 {
  Setup { plan, budget, .. } = setup.prepare_description(file, options)
  Budget { frame_ticks, read_ahead } = budget
  Console.print("antennas: {plan.antennas.size}, each with {read_ahead} bytes of read-ahead")
  Console.print("ticks in a frame: {frame_ticks}")
  for index, channels in plan.band_channels() {
    name = plan.bands[index].name
    size = frames.frame_bytes(plan.antennas.size, channels.count(), frame_ticks)
    Console.print(
      "band {name}: channels {channels.first} to {channels.end - 1}, {size} bytes a frame"
    )
  }

  0
}

fn emit(reader: demo.Reader) -> u8 {
  reader.emit() catch e {
    // A closed pipe is how a run stops its readers, so end as quietly as SIGPIPE would.
    if e is io.Error(error) and error.reason is :closed { return 141 }
    return io.report(1, "cornerturn emit: {e}")
  }

  0
}

fn check() -> u8 {
  demo.Summary { frames: count, present, missing, wrong } = demo.check() catch e {
    return match e {
      demo.BadStream(bad) => io.report(1, "cornerturn check: {bad.reason}")
      io.Error(error) => io.report(1, "cornerturn check: {error}")
    }
  }

  Console.print("{count} frames: {present} samples present, {missing} missing, {wrong} wrong")
  if wrong == 0 { 0 } else { 1 }
}

fn main() -> u8 {
  action = cli.read<Action>("cornerturn") catch e { return cli.report(e) }
  match action {
    :run(file, options) => run(file, options)
    :describe(file, options) => describe(file, options)
    :emit(reader) => emit(reader)
    :check => check()
  } catch e {
    io.report(2, "cornerturn: {system.unquoted_line(e.message)}")
  }
}
