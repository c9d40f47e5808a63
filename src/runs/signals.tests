// How a run stops after a signal, how its commands are stopped, and a pause of the program.
import json
import tasks
import unix
import server/scenarios { HostProcess, read_file, run_command, start_command, write_file }
import ../main {
  Small, Table, band_news, bands_got, check_saved, saved_report, signal_after, spooled_run,
  start_plan, with_spool, with_tool,
}
import ../plan { Antenna, Band, Plan }
import ../shell { plan_of }

// Starts a run whose readers never end, with 53 rows for 7 frames, and sends it SIGTERM.
fn interrupted_run(low: Str = "check", options: Str = "--grace 10s") -> HostProcess {
  plan = plan_of(["emit 0 0 50; sleep 9000000", "emit 1 0 3; sleep 9000000"], low)
  process = start_plan(plan, "--max-frame-ticks 8 {options}")
  signal_after(process, 2s)
  process
}

// Starts a run in which each of these bands has about 270,000 bytes to read, and sends it SIGTERM.
fn interrupt_bands(commands: [Text], options: Str) -> HostProcess {
  bands = List.filled_by(3, i => Band { name: "b{i}", channels: 1, command: commands[i] })
  antenna = Antenna { name: "a0", command: "emit 0 0 30000; sleep 9000000" }
  process = start_plan(json.encode(Plan { antennas: [antenna], bands }), options)
  signal_after(process, 5s)
  process
}

// The report's table for these bands, when each has had 100 s of grace.
fn bands_after_grace(commands: [Text], options: Str) -> Table {
  process = interrupt_bands(commands, "--memory 8M --grace 100s --report out {options}")
  expect process.wait_for_exit(310s) == 143
  saved_report().bands
}

// An analysis that pauses before and after its input, and takes `pace` ms for each 250 bytes.
data Analysis { before: Small, pace: u8, after: Small }

fn Analysis.command(self) -> Text {
  "sleep {@before * 1000}; sip {4 * Int(@pace)}; sleep {@after * 1000}"
}

fn Analysis.time_alone(self) -> Duration { 1s * (@before + @after) + 1090ms * @pace }

// What a reader sends before the rows that are wanted. It may be more than its pipe holds.
type Backlog = nothing | early(Small) | repeated(Small)

fn Backlog.command(self) -> Text {
  match self {
    :nothing => "sleep 0"
    :early(size) => "emit 1 0 {size * 250}"
    :repeated(size) => "empty 10000; emit 1 0 {size * 250}"
  }
}

type StopReason = bad_header | reached_until | run_ended
data Stubborn { reason: StopReason, delay: Small }

test "SIGINT, SIGTERM and SIGHUP each end a run with its rows and its report" with scenarios {
  with_tool(() => {
    process = start_plan(plan_of(["emit 0 0 20; sleep 9000000"]))
    signal: unix.SignalKind = each(:int, :term, :hup)
    signal_after(process, 2s, signal)
    expect process.wait_for_exit(2s) == signal.exit_code() and bands_got(process.stdout(), 20)
    expect process.stdout().contains("1 frame, with data from tick 0 to 19")
  })
}

test "after a signal, the bands get all that had been read" with scenarios {
  with_tool(() => {
    process = interrupted_run()
    expect process.wait_for_exit(2s) == 143 and bands_got(process.stdout(), 53)
    expect process.stdout().contains("a0    a1        3      6.0%")
  })
}

test "a signal at any moment after a band's start gives it an end, and a report" with scenarios {
  with_tool(() => {
    readers: List<Str> = ["emit 0 0 20", "sleep 10; emit 1 0 20", "emit 2 5 20"]
    process = start_plan(plan_of(readers, low: "print started; check"), "--max-frame-ticks 8")
    _ = tasks.sleep(1ms * each(0..60))
    has_started = process.stdout().contains("started")
    process.signal(:term)
    expect process.wait_for_exit(1s) is not none
    if has_started {
      expect process.stdout().count(" 0 wrong") == 2 and process.stdout().contains("\na1    a2 ")
    }
  })
}

test "after a signal, a stuck band is stopped when the grace is over" with scenarios {
  with_tool(() => {
    process = interrupted_run(low: "sleep 9000000")
    expect process.wait_for_exit(9s) is none and process.wait_for_exit(5s) == 143
    expect process.stdout().contains("was stopped\nhigh       1-2            7     0  exited")
  })
}

test "with no grace, rows that were never sent count as lost frames" with scenarios {
  with_tool(() => {
    process = interrupted_run(options: "--grace 0s")
    expect process.wait_for_exit(5s) == 143
    expect process.stdout().contains("7 frames, with data from tick 0 to 49")
    expect process.stdout().contains("low        0-0            0     7  was stopped")
  })
}

test "after a signal, a healthy band gets every row, wherever the others get stuck" with scenarios {
  set_time_limit(120s)
  var commands = List<Text>()
  for _ in 0..3 {
    commands.push(each("check", "sleep 9000000", "read 100000; sleep 9000000"))
  }

  with_tool(() => {
    process = interrupt_bands(commands, "--memory 4M --grace 1m")
    expect process.wait_for_exit(4m) == 143
    expect process.stdout().contains("30 frames, with data from tick 0 to 29999")
    expect process.stdout().count("band got 30000 samples, 0 wrong")
      == commands.count(command => command == "check")
  })
}

test "after a signal, a slow band doesn't use up the others' grace" with scenarios {
  with_tool(() => {
    bands = bands_after_grace(
      ["sleep 1000; sip 536", "sip 0", "sip 0; sleep 60000"],
      "--max-frame-ticks 1000",
    )
    expect bands.row("b0").contains("was stopped")
    expect bands.row("b1") == "b1 1-1 30 0 exited with 0"
    expect bands.row("b2") == "b2 2-2 30 0 exited with 0"
  })
}

test "after a signal, a band that could finish by itself does, however slow the others are" (
  analyses: [Analysis; 3],
  is_frame_long: Bool,
  has_spool: Bool,
) with scenarios {
  set_time_limit(120s)
  (frame_ticks, frame_count) = if is_frame_long { (10_000, 3) } else { (1000, 30) }
  (spool, unread) = if has_spool { ("--spool spool", "0 0") } else { ("", "0") }
  with_spool(() => {
    commands = analyses.map(analysis => analysis.command())
    bands = bands_after_grace(commands, "--max-frame-ticks {frame_ticks} {spool}")
    for band, analysis in analyses {
      if analysis.time_alone() < 100s {
        expect bands.rows[band] == "b{band} {band}-{band} {frame_count} {unread} exited with 0"
      }
    }
  })
}

test "after a signal, a band has the grace to work through its spool" with scenarios {
  with_spool(() => {
    process = spooled_run("sleep 14000; check", "--grace 10s --spool-limit {each("20K", "1G")}")
    signal_after(process, 5s)
    expect process.wait_for_exit(10s) == 143 and bands_got(process.stdout(), 15_000)
    expect saved_report().bands.row("high") == "high 1-2 30 0 0 exited with 0"
  })
}

test "after a signal, a stuck band gets one grace, and costs the other nothing" with scenarios {
  with_spool(() => {
    process = spooled_run("sleep 9000000", "--grace 10s --spool-limit {each("20K", "1G")}")
    signal_after(process, 5s)
    expect process.wait_for_exit(9s) is none and process.wait_for_exit(3s) == 143
    expect saved_report().bands.row("low") == "low 0-0 30 0 0 exited with 0"
    expect band_news(process)
      .has("band high: the analysis was stopped, so its frames are being saved")
  })
}

test "with no grace, rows that were never sent are saved" with scenarios {
  with_spool(() => {
    process = interrupted_run(options: "--grace 0s --spool spool --report out")
    expect process.wait_for_exit(5s) == 143
    expect saved_report().bands.row("high") == "high 1-2 0 7 0 was stopped before its input ended"
    expect check_saved().stdout == "7 frames: 106 samples present, 118 missing, 0 wrong\n"
  })
}

test "a reader that is stopped, by a signal or for a dead band, isn't restarted" with scenarios {
  with_tool(() => {
    (low, exit_code) = each(("check", 143), ("sleep 500", 1))
    process = start_plan(plan_of(["a0 | exit 3 | sleep 9000000"], low), "--restarts 5 --report out")
    signal_after(process, 2s)
    expect process.wait_for_exit(2s) == exit_code and read_file("a0") == "xx"
    expect saved_report().antennas.row("a0") == "a0 0 0 0 0 0 was stopped, after 1 restart"
  })
}

test "for whatever reason a reader is stopped, SIGKILL follows SIGTERM by 2 s" (
  readers: [Stubborn; 3],
  run_length: Small,
  is_signaled: Bool,
) with scenarios {
  commands = List.filled_by(3, antenna => {
    step = match readers[antenna].reason {
      :bad_header => "print this-is-not-a-block-header"
      :reached_until => "empty 100"
      :run_ended => "sleep 0"
    }

    "a{antenna}: sleep {readers[antenna].delay * 50}; {step}"
  })

  end_ms = 2100 + run_length * 100
  band = if is_signaled { "check" } else { "sleep {end_ms}" }
  with_tool(() => {
    process = start_plan(plan_of(commands.map(command => command[..]), band, until: 100))
    if is_signaled { signal_after(process, Duration.from_ms(end_ms)) }
    expect process.wait_for_exit(1m) is not none
    for antenna in 0..3 {
      expect process.stderr().contains("a{antenna} lasted 1.9s")
        and not process.stderr().contains("a{antenna} lasted 2.1s")
    }
  })
}

test "a pause of this program changes nothing in the report" (
  backlog: Backlog,
  reader_delay: Small,
  pause_start: Small,
  pause_length: Small,
) with scenarios {
  slower = "sleep {reader_delay * 45}; {backlog.command()}; emit 1 10000 40"
  command = "run plan --max-frame-ticks 8 --patience 2s --report out"
  with_tool(() => {
    write_file("plan", plan_of(["emit 0 10000 40", slower], from: 10_000))
    expect run_command(command).exit_code == 0
    undisturbed = saved_report()

    process = start_command(command)
    signal_after(process, 45ms * pause_start, :stop)
    signal_after(process, 100ms * pause_length, :cont)
    expect process.wait_for_exit(5s) == 0 and bands_got(process.stdout(), 80)
    expect saved_report() == undisturbed
  })
}
