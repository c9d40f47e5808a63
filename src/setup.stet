// Reads the plan and the options, and refuses those that can't be used, before anything is started.
import cli
import io
import json
import settings
import ./budget { Budget, Shape }
import ./frames
import ./inlets { Restarts }
import ./overwrites { WouldOverwrite }
import ./plan { Count, Plan }
import ./spools { Storage }

pub data Options {
  memory: Text = "64M",           // the most that the buffers may take
  max_frame_ticks: Count = 1024,  // the longest frame to use, if memory allows it
  patience: Patience = 5s,        // how long a silent reader may hold the others up
  restarts: Restarts = 0,         // how often each antenna's reader is run again if it crashes
  grace: Grace = 30s,             // how long each band gets to finish after a signal
  linger: Linger = 10s,           // how long what an analysis leaves running gets to finish
  report: cli.File?,              // where a run saves its report, in place of printing it
  spool: cli.File?,               // a folder for the frames of a slow or dead band
  spool_limit: Text?,             // the most that each band may have there (1G by default)
}

type Patience = Duration where it > 0s
type Grace = Duration where it >= 0s
type Linger = Duration where it >= 0s

pub Options is cli.Cli {
  memory as "--memory SIZE", spool as "--spool DIR", spool_limit as "--spool-limit SIZE"
}

pub data Setup { plan: Plan, budget: Budget, storage: Storage? }

// Nothing was started, because of the plan or the options.
pub data Unusable { message: Text }

// This looks at no file but the plan.
pub fn prepare_description(file: cli.File, options: Options) -> Setup {
  (plan, chosen) = read_plan(file, options)
  Setup { storage: choose_storage(plan, chosen.frame_ticks, options), plan, budget: chosen }
}

// This also checks the files that the run would write.
pub fn prepare_run(file: cli.File, options: Options) -> Setup {
  (plan, chosen) = read_plan(file, options)
  {
    overwrites.check_plan_before_run(options.report, file)
    storage = choose_storage(plan, chosen.frame_ticks, options)
    if storage is some(place) { check_folder(plan, place, options.report) }
    Setup { plan, budget: chosen, storage }
  } catch e {
    match e {
      Unusable(refusal) => fail refusal
      io.Error(error) => fail Unusable { message: "{error.unquoted()}" }
      WouldOverwrite(:plan) => fail Unusable { message: "--report would overwrite the plan" }
      WouldOverwrite(:saved_file(path)) => fail Unusable {
        message: "--report would overwrite {path}",
      }
    }
  }
}

fn read_plan(file: cli.File, options: Options) -> (Plan, Budget) {
  contents = io.read(file.path()) catch e { fail Unusable { message: "{e.unquoted()}" } }
  plan = json.decode_strict<Plan>(contents) catch e {
    fail Unusable { message: "{file.text()}: {e}" }
  }

  chosen = choose_budget(Shape.of(plan, contents.size), options)
  (plan, chosen)
}

pub fn parse_size(text: Str) -> Size? { Size.of(try settings.SizeBase.binary.parse_size(text)) }

pub fn Options.allowed_memory(self) -> Size {
  parse_size(@memory)
    else fail Unusable { message: "--memory has to be a size, such as 512K or 2G" }
}

fn choose_budget(shape: Shape, options: Options) -> Budget {
  memory = options.allowed_memory()
  budget.choose(shape, memory, options.max_frame_ticks) catch e {
    fail Unusable { message: "this plan needs --memory of at least {e.needed} bytes" }
  }
}

// This doesn't look at the folder.
fn choose_storage(plan: Plan, frame_ticks: Count, options: Options) -> Storage? {
  folder = options.spool else {
    if options.spool_limit is not none { fail Unusable { message: "--spool-limit needs --spool" } }
    return none
  }

  limit = parse_size(options.spool_limit else "1G")
    else fail Unusable { message: "--spool-limit has to be a size, such as 512K or 2G" }

  for band in plan.bands {
    if band.name.has('/') {
      fail Unusable { message: "with --spool, band {band.name} can't have a / in its name" }
    }

    size = frames.frame_bytes(plan.antennas.size, band.channels, frame_ticks)
    if limit < size {
      fail Unusable {
        message: "--spool-limit is less than band {band.name}'s frame of {size} bytes",
      }
    }
  }

  Storage { folder: folder.path(), limit }
}

// The folder has to be writable, and each band's saved file has to have its name to itself.
fn check_folder(plan: Plan, storage: Storage, report: cli.File?) {
  storage.check() catch e {
    fail Unusable { message: "can't write in --spool {e.unquoted()}" }
  }

  for band in plan.bands {
    path = storage.saved_path(band.name)
    if io.exists(path) { fail Unusable { message: "{path} is already there" } }
    overwrites.check_saved_file_before_run(report, path)
  }
}
