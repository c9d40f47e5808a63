// What the tests in runs/ share. They run the real main on a simulated machine.
import tasks
import unix
import server/scenarios {
  CommandResult, HostProcess, main_host, read_file, read_file_bytes, run_command, start_command,
  write_file,
}
import ./shell { fake_shell, plan_of }

pub fn with_tool(scene: fn()) {
  plan = plan_of(["exit 0", "exit 0"])
  scenarios.run(
    main,
    autostart: false,
    files: [("plan", plan.bytes)],
    other_programs: fake_shell,
    scene,
  )
}

// Runs a scene on a machine with an empty folder named `spool`.
pub fn with_spool(scene: fn()) {
  with_tool(() => {
    main_host().edit_disk(disk => { disk.folders["spool"] = true })
    scene()
  })
}

pub fn run_plan(plan: Str, options: Str = "") -> CommandResult {
  write_file("plan", plan)
  run_command("run plan --max-frame-ticks 8 {options}")
}

pub fn start_plan(plan: Str, options: Str = "") -> HostProcess {
  write_file("plan", plan)
  start_command("run plan {options}")
}

pub fn signal_after(process: HostProcess, delay: Duration, signal: unix.SignalKind = :term) {
  _ = tasks.sleep(delay)
  process.signal(signal)
}

// Starts a run of 15,000 rows, whose high band is sent about four times what its pipe holds.
pub fn spooled_run(high: Str, options: Str = "", frame_ticks: Int = 500) -> HostProcess {
  plan = plan_of(["emit 0 0 15000"], high: high)
  start_plan(plan, "--max-frame-ticks {frame_ticks} --spool spool --report out {options}")
}

// Whether both bands got every channel of this many rows, each with the right value.
pub fn bands_got(stdout: Str, rows: Int) -> Bool {
  [rows, 2 * rows].all(samples => stdout.contains("band got {samples} samples, 0 wrong"))
}

pub fn refusal(message: Str) -> CommandResult {
  CommandResult { exit_code: 2, stderr: "cornerturn: {message}\n" }
}

// The lines that are about a band. A test's runtime adds others for a failed write.
pub fn band_news(process: HostProcess) -> List<Text> {
  process.stderr().lines().filter(line => line.starts_with("band ")).map(line => "{line}")
}

// What `check` makes of the high band's saved file.
pub fn check_saved() -> CommandResult {
  run_command("check", input: read_file_bytes("spool/high.frames") else panic("a file was saved"))
}

pub type Small = Int where 0 <= it <= 40

// A table of the report, with single spaces between its columns.
pub data Table { heading: Text, rows: List<Text> }

fn Table.of(section: Str) -> Table {
  lines = section.lines().map(line => line.words().list().join(" "))
  Table { heading: lines[0], rows: lines[1..] }
}

// The row of the antenna or band with this name.
pub fn Table.row(self, name: Str) -> Text {
  @rows.first_where(row => row.starts_with("{name} ")) else panic("the table has no such row")
}

pub data Report { summary: Text, antennas: Table, bands: Table, pairs: Table }

// The report of a run that had `--report out`.
pub fn saved_report() -> Report {
  saved = read_file("out") else panic("the report was saved")
  [summary, antennas, bands, pairs] = saved.split_text("\n\n") else panic("it has four parts")
  Report { summary, antennas: Table.of(antennas), bands: Table.of(bands), pairs: Table.of(pairs) }
}

test "describe shows each band's channels, and the frame that fits" with scenarios {
  with_tool(() => {
    shown = run_command("describe plan --memory 80K")
    expect shown.exit_code == 0
      and shown.stdout.lines() == [
        "antennas: 2, each with 3949 bytes of read-ahead",
        "ticks in a frame: 81",
        "band low: channels 0 to 0, 1494 bytes a frame",
        "band high: channels 1 to 2, 2790 bytes a frame",
      ]
  })
}

test "memory that is too small, or isn't a size, exits with 2" with scenarios {
  with_tool(() => {
    expect run_command("describe plan --memory 1K") == CommandResult {
      exit_code: 2,
      stderr: "cornerturn: this plan needs --memory of at least 66038 bytes\n",
    }

    expect run_command("describe plan --memory lots").exit_code == 2
  })
}

test "--linger is a time of at least 0s, for both run and describe" with scenarios {
  with_tool(() => {
    action = each("run", "describe")
    for time in ["0s", "1m"] {
      expect run_command("{action} plan --linger {time}").exit_code == 0
    }

    for time in ["soon", "-1s"] {
      refused = run_command("{action} plan --linger {time}")
      expect refused.exit_code == 2 and refused.stdout == "" and refused.stderr.contains("--linger")
    }
  })
}

test "a plan for a larger machine can be described, but not run" with scenarios {
  with_tool(() => {
    expect run_command("describe plan --memory 17G").exit_code == 0
    expect run_command("run plan --memory 17G") == CommandResult {
      exit_code: 102,
      stderr: "cornerturn: --memory is more than this machine's {16 << 30} bytes\n",
    }
  })
}

test "a plan that is missing or wrong exits with 2" with scenarios {
  with_tool(() => {
    expect run_command("describe x")
      == CommandResult { exit_code: 2, stderr: "cornerturn: x: no such file or folder\n" }

    write_file("plan", plan_of(["exit 0", "exit 0"]).replace("a1", "a0"))
    refused = run_command("describe plan")
    expect refused.exit_code == 2 and refused.stderr.contains("two antennas with the same name")
  })
}

test "emit writes a block on each side of a dropout" with scenarios {
  with_tool(() => {
    reader = start_command("emit --antenna 0 --channels 2 --first 5 --ticks 4 --drop 6 1")
    expect reader.wait_for_exit(1s) == 0
    out = reader.stdout_bytes()
    expect out.size == 2 * 20 + 3 * 16
    expect (out.load_le64(8), out.load_le32(16)) == (5, 1)
    expect (out.load_le64(36 + 8), out.load_le32(36 + 16)) == (7, 2)
  })
}

test "check refuses a stream with no end mark" with scenarios {
  with_tool(() => {
    expect run_command("check", input: "DONE").exit_code == 0
    expect run_command("check", input: "")
      == CommandResult { exit_code: 1, stderr: "cornerturn check: the stream was cut short\n" }
  })
}

test "readers that start at different moments are lined up" with scenarios {
  with_tool(() => {
    result = run_plan(plan_of(["emit 0 100 30", "sleep 900; emit 1 90 20; emit 1 120 5"]))
    expect result.exit_code == 0 and bands_got(result.stdout, 55)
  })
}

test "a slow band holds the readers back, and loses nothing" with scenarios {
  with_tool(() => {
    plan = plan_of(["emit 0 0 6000", "emit 1 0 6000"], high: "sleep 20000; check")
    result = run_plan(plan, "--memory 70K")
    expect result.exit_code == 0 and bands_got(result.stdout, 12000)
  })
}

test "a reader that fails is reported, and the others go on" with scenarios {
  with_tool(() => {
    garbage = "emit 1 0 4; print this-is-not-a-block-header; sleep 9000000"
    result = run_plan(plan_of(["emit 0 0 30", garbage, "emit 2 0 9; exit 3", "print ANTB"]))
    expect result.exit_code == 1 and bands_got(result.stdout, 43)
    expect result.stdout.contains("sent something that isn't a block, and was stopped")
    expect result.stdout.contains("ended in the middle of a block, and exited with 0")
    expect result.stderr.contains("antenna a2: the reader exited with 3")
  })
}

test "one failed reader or one broken stream is enough to fail a run" with scenarios {
  with_tool(() => {
    ending = each("exit 3", "print ANTB", "print this-is-not-a-block-header; sleep 9000000")
    result = run_plan(plan_of(["emit 0 0 30", "emit 1 0 4; {ending}"]))
    expect result.exit_code == 1 and bands_got(result.stdout, 34)
  })
}

test "a band that fails after its last frame, or leaves before any, fails the run" with scenarios {
  with_tool(() => {
    failed = run_plan(plan_of(["emit 0 0 30"], high: "check; exit 4"))
    expect failed.exit_code == 1 and bands_got(failed.stdout, 30)

    left = run_plan(plan_of(["sleep 9000000"], low: "exit 0"))
    expect left.exit_code == 1 and left.stdout.contains("0     0  exited with 0 before its input")
  })
}

test "half a block isn't held against a reader that this program cut off" with scenarios {
  with_tool(() => {
    readers: List<Str> = ["emit 0 0 30", "emit 1 0 4; print ANTB; sleep 9000000"]
    result = run_plan(plan_of(readers, until: 20))
    expect result.exit_code == 0 and bands_got(result.stdout, 24)
  })
}

// A simulated pipe doesn't show what its reader left unread, so test/stopping.py checks how many
// frames are reported as lost.
test "a band that dies stops the run, and the other band's stream ends properly" with scenarios {
  with_tool(() => {
    code = each(0, 4)
    result = run_plan(plan_of(["emit 0 0 20; sleep 9000000"], low: "sleep 500; exit {code}"))
    expect result.exit_code == 1 and result.stdout.contains("band got 40 samples, 0 wrong")
    expect result.stdout.contains("exited with {code} before its input ended")
    expect result.stderr == "band low: the analysis exited with {code}, so the run is stopping\n"
  })
}

test "an observation has to have some length" with scenarios {
  with_tool(() => {
    result = run_plan(plan_of(["exit 0"], from: 30, until: 61).replace("61", "30"))
    expect result.exit_code == 2 and result.stderr.contains("`from` to be before `until`")
  })
}

test "a bad --spool-limit or band name is refused, by both run and describe" with scenarios {
  with_spool(() => {
    command = "{each("run", "describe")} plan --max-frame-ticks 10"
    expect run_command("{command} --spool-limit 1G") == refusal("--spool-limit needs --spool")
    expect run_command("{command} --spool spool --spool-limit lots")
      == refusal("--spool-limit has to be a size, such as 512K or 2G")
    expect run_command("{command} --spool spool --spool-limit 375")
      == refusal("--spool-limit is less than band high's frame of 376 bytes")
    expect run_command("{command} --spool spool --spool-limit 376").exit_code == 0

    write_file("plan", plan_of(["exit 0"]).replace("high", "../high"))
    expect run_command("{command} --spool spool")
      == refusal("with --spool, band ../high can't have a / in its name")
    expect run_command(command).exit_code == 0
  })
}

test "--spool-limit is 1G by default" with scenarios {
  with_tool(() => {
    ticks = ((1 << 30) - 36) / 34
    command = "describe plan --memory 16G --spool spool --max-frame-ticks"
    expect run_command("{command} {ticks}").exit_code == 0
    expect run_command("{command} {ticks + 1}").stderr.contains("--spool-limit is less")
  })
}

test "describe shows the same frame with --spool, and doesn't look at the folder" with scenarios {
  with_tool(() => {
    expect run_command("describe plan --memory 80K --spool nowhere --spool-limit 1M")
      == run_command("describe plan --memory 80K")
  })
}

test "a run needs a folder that it can write in" with scenarios {
  with_spool(() => {
    main_host().edit_disk(disk => { disk.denied = ["spool"] })
    for folder in ["nowhere", "plan", "spool"] {
      refused = run_command("run plan --spool {folder}")
      expect refused.exit_code == 2 and refused.stdout == ""
      expect refused.stderr.contains("cornerturn: can't write in --spool {folder}: ")
    }
  })
}

test "--restarts is a whole number from 0 up, for both run and describe" with scenarios {
  with_tool(() => {
    command = "{each("run", "describe")} plan"
    for count in [0, 3, Int.max_value()] {
      expect run_command("{command} --restarts {count}") == run_command(command)
    }

    for count in ["1.5", "-1", "many"] {
      refused = run_command("{command} --restarts {count}")
      expect refused.exit_code == 2 and refused.stdout == ""
      expect refused.stderr.contains("--restarts")
    }
  })
}
