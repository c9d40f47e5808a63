// A stand-in for sh on the simulated machine, and a way to write plans for it.
import io
import json
import sockets
import tasks
import ./blocks
import ./demo
import ./plan { Antenna, Band, Plan, Stamp }

// A plan of three channels, whose antennas are named a0, a1 and so on.
pub fn plan_of(
  readers: [Str],
  low: Str = "check",
  high: Str = "check",
  from: Stamp = 0,
  until: Stamp? = none,
) -> Text {
  json.encode(Plan {
    antennas: List.filled_by(readers.size, i => Antenna { name: "a{i}", command: readers[i] }),
    bands: [
      Band { name: "low", channels: 1, command: low },
      Band { name: "high", channels: 2, command: high },
    ],
    from,
    until,
  })
}

// Runs a line of these steps, with semicolons between them:
//   emit ANTENNA FIRST TICKS, empty TICK, print WORD, sleep MILLISECONDS, read BYTES, check,
//   sip MILLISECONDS (for each 1,000 bytes), exit CODE
// Or it runs the next of several such lines each time, as in `a0 | exit 3 | exit 0`.
// If the line begins with a name and a colon, the command then stays until it's killed.
pub fn fake_shell(_program: Str) -> u8 {
  [_, line] = Env.args() else panic("expected -c and a line")
  turn = take_turn("{line}")
  (first, rest) = turn.cut(':')
  if rest is some(steps) { run_stubbornly(first, steps) } else { run_steps(first) }
}

// Counts the runs by the size of the file that the line's first word names.
fn take_turn(line: Str) -> Text {
  (name, some(turns)) = line.cut('|') else return line
  path: Path = "./{name.trim()}"
  earlier = (io.read_text(path) catch io.Error { reason: :missing, .. } { "" }) catch _ {
    panic("can't read the count")
  }

  io.save(path, earlier + "x") catch _ { panic("can't save the count") }
  turns.split('|').get(earlier.size) else panic("run too often")
}

// Logs how long it outlives SIGTERM.
fn run_stubbornly(name: Str, steps: Str) -> u8 {
  sockets.receive_signals([:term], signals => {
    _ = run_steps(steps)
    _ = signals.next()
    for tenths in 1..600 {
      if tasks.sleep(100ms) is not :woke { break }
      io.print_error("{name} lasted {100ms * tenths}")
    }
  })

  1
}

fn run_steps(steps: Str) -> u8 {
  for step in steps.split(';') {
    ending = run_step(step.words().list()) catch _ { return 1 }
    if ending is some(code) { return code }
  }

  0
}

fn number(word: Str) -> Int { word.to_int() else panic("expected a number") }

fn run_step(words: [Str]) -> u8? {
  match words {
    ["emit", antenna, first, ticks] => demo.Reader {
      antenna: u32(number(antenna)),
      channels: 3,
      first: number(first),
      ticks: number(ticks),
      drop: [],
    }.emit()
    ["empty", tick] => {
      var block = List<u8>()
      blocks.put_header(edit block, 3, u64(number(tick)), 0)
      io.write_stdout(block)
    }
    ["print", word] => io.write_stdout(word)
    ["sleep", time] => if tasks.sleep(Duration.from_ms(number(time))) is not :woke { return 1 }
    ["read", size] => {
      var input = io.stdin()
      _ = input.fill(number(size))
    }
    ["check"] => {
      summary = demo.check()
      Console.print("band got {summary.present} samples, {summary.wrong} wrong")
    }
    ["sip", time] => while io.read_stdin_chunk() is some(chunk) {
      if tasks.sleep(1us * (number(time) * chunk.size)) is not :woke { return 1 }
    }
    ["exit", code] => return u8(number(code))
    else => panic("unknown step")
  }

  none
}
