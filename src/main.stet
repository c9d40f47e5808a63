// cornerturn regroups one stream for each antenna into one stream for each frequency band.
import cli
import io
import json
import system
import ./plan { Plan }

// Regroups streams from one command per antenna into streams for one command per band.
type Action =
  | describe(plan: cli.File)  // check a plan, and show what a run would do

Action is cli.Cli

// Nothing was started, because of the plan or the options.
data Unusable { message: Text }

fn read_plan(file: cli.File) -> Plan {
  contents = io.read(file.path()) catch e { fail Unusable { message: "{e.unquoted()}" } }
  json.decode_strict<Plan>(contents) catch e { fail Unusable { message: "{file.text()}: {e}" } }
}

fn describe(file: cli.File) -> u8 {
  plan = read_plan(file)
  Console.print("{plan.antennas.size.with_noun("antenna", "antennas")}")
  for index, channels in plan.band_channels() {
    Console.print("band {plan.bands[index].name}: channels {channels.first} to {channels.end - 1}")
  }

  0
}

fn main() -> u8 {
  action = cli.read<Action>("cornerturn") catch e { return cli.report(e) }
  match action {
    :describe(file) => describe(file)
  } catch e {
    io.report(2, "cornerturn: {system.unquoted_line(e.message)}")
  }
}
