// What the tests in runs/ share. They run the real main on a simulated machine.
import file_details
import tasks
import unix
import server/scenarios {
  CommandResult, HostProcess, main_host, read_file, read_file_bytes, run_command, start_command,
  write_file,
}
import ./shell { fake_shell, plan_of }

pub fn with_tool(scene: fn()) {
  plan = plan_of(["exit 0", "exit 0"])
  scenarios.run(
    main,
    autostart: false,
    files: [("plan", plan.bytes)],
    other_programs: fake_shell,
    scene,
  )
}

// Runs a scene on a machine with an empty folder named `spool`.
pub fn with_spool(scene: fn()) {
  with_tool(() => {
    main_host().edit_disk(disk => { disk.folders["spool"] = true })
    scene()
  })
}

pub fn run_plan(plan: Str, options: Str = "") -> CommandResult {
  write_file("plan", plan)
  run_command("run plan --max-frame-ticks 8 {options}")
}

pub fn start_plan(plan: Str, options: Str = "") -> HostProcess {
  write_file("plan", plan)
  start_command("run plan {options}")
}

pub fn signal_after(process: HostProcess, delay: Duration, signal: unix.SignalKind = :term) {
  _ = tasks.sleep(delay)
  process.signal(signal)
}

// Starts a run of 15,000 rows, whose high band is sent about four times what its pipe holds.
pub fn spooled_run(high: Str, options: Str = "", frame_ticks: Int = 500) -> HostProcess {
  plan = plan_of(["emit 0 0 15000"], high: high)
  start_plan(plan, "--max-frame-ticks {frame_ticks} --spool spool --report out {options}")
}

// Whether both bands got every channel of this many rows, each with the right value.
pub fn bands_got(stdout: Str, rows: Int) -> Bool {
  [rows, 2 * rows].all(samples => stdout.contains("band got {samples} samples, 0 wrong"))
}

pub fn refusal(message: Str) -> CommandResult {
  CommandResult { exit_code: 2, stderr: "cornerturn: {message}\n" }
}

// The lines that are about a band. A test's runtime adds others for a failed write.
pub fn band_news(process: HostProcess) -> List<Text> {
  process.stderr().lines().filter(line => line.starts_with("band ")).map(line => "{line}")
}

// What `check` makes of the high band's saved file.
pub fn check_saved() -> CommandResult {
  run_command("check", input: read_file_bytes("spool/high.frames") else panic("a file was saved"))
}

pub type Small = Int where 0 <= it <= 40

// A table of the report, with single spaces between its columns.
pub data Table { heading: Text, rows: List<Text> }

fn Table.of(section: Str) -> Table {
  lines = section.lines().map(line => line.words().list().join(" "))
  Table { heading: lines[0], rows: lines[1..] }
}

// The row of the antenna or band with this name.
pub fn Table.row(self, name: Str) -> Text {
  @rows.first_where(row => row.starts_with("{name} ")) else panic("the table has no such row")
}

pub data Report { summary: Text, antennas: Table, bands: Table, pairs: Table }

// The report of a run that had `--report out`.
pub fn saved_report() -> Report {
  saved = read_file("out") else panic("the report was saved")
  [summary, antennas, bands, pairs] = saved.split_text("\n\n") else panic("it has four parts")
  Report { summary, antennas: Table.of(antennas), bands: Table.of(bands), pairs: Table.of(pairs) }
}

data Burst { first: Small, ticks: Small, delay_ms: Small }
type Bursts = List<Burst> where it.size <= 3

test "describe shows each band's channels, and the frame that fits" with scenarios {
  with_tool(() => {
    shown = run_command("describe plan --memory 80K")
    expect shown.exit_code == 0
      and shown.stdout.lines() == [
        "antennas: 2, each with 3949 bytes of read-ahead",
        "ticks in a frame: 81",
        "band low: channels 0 to 0, 1494 bytes a frame",
        "band high: channels 1 to 2, 2790 bytes a frame",
      ]
  })
}

test "memory that is too small, or isn't a size, exits with 2" with scenarios {
  with_tool(() => {
    expect run_command("describe plan --memory 1K") == CommandResult {
      exit_code: 2,
      stderr: "cornerturn: this plan needs --memory of at least 66038 bytes\n",
    }

    expect run_command("describe plan --memory lots").exit_code == 2
  })
}

test "--linger is a time of at least 0s, for both run and describe" with scenarios {
  with_tool(() => {
    action = each("run", "describe")
    for time in ["0s", "1m"] {
      expect run_command("{action} plan --linger {time}").exit_code == 0
    }

    for time in ["soon", "-1s"] {
      refused = run_command("{action} plan --linger {time}")
      expect refused.exit_code == 2 and refused.stdout == "" and refused.stderr.contains("--linger")
    }
  })
}

test "a plan for a larger machine can be described, but not run" with scenarios {
  with_tool(() => {
    expect run_command("describe plan --memory 17G").exit_code == 0
    expect run_command("run plan --memory 17G") == CommandResult {
      exit_code: 102,
      stderr: "cornerturn: --memory is more than this machine's {16 << 30} bytes\n",
    }
  })
}

test "a plan that is missing or wrong exits with 2" with scenarios {
  with_tool(() => {
    expect run_command("describe x")
      == CommandResult { exit_code: 2, stderr: "cornerturn: x: no such file or folder\n" }

    write_file("plan", plan_of(["exit 0", "exit 0"]).replace("a1", "a0"))
    refused = run_command("describe plan")
    expect refused.exit_code == 2 and refused.stderr.contains("two antennas with the same name")
  })
}

test "emit writes a block on each side of a dropout" with scenarios {
  with_tool(() => {
    reader = start_command("emit --antenna 0 --channels 2 --first 5 --ticks 4 --drop 6 1")
    expect reader.wait_for_exit(1s) == 0
    out = reader.stdout_bytes()
    expect out.size == 2 * 20 + 3 * 16
    expect (out.load_le64(8), out.load_le32(16)) == (5, 1)
    expect (out.load_le64(36 + 8), out.load_le32(36 + 16)) == (7, 2)
  })
}

test "check refuses a stream with no end mark" with scenarios {
  with_tool(() => {
    expect run_command("check", input: "DONE").exit_code == 0
    expect run_command("check", input: "")
      == CommandResult { exit_code: 1, stderr: "cornerturn check: the stream was cut short\n" }
  })
}

test "readers that start at different moments are lined up" with scenarios {
  with_tool(() => {
    result = run_plan(plan_of(["emit 0 100 30", "sleep 900; emit 1 90 20; emit 1 120 5"]))
    expect result.exit_code == 0 and bands_got(result.stdout, 55)
  })
}

test "a slow band holds the readers back, and loses nothing" with scenarios {
  with_tool(() => {
    plan = plan_of(["emit 0 0 6000", "emit 1 0 6000"], high: "sleep 20000; check")
    result = run_plan(plan, "--memory 70K")
    expect result.exit_code == 0 and bands_got(result.stdout, 12000)
  })
}

test "the report has each antenna, band and pair" with scenarios {
  with_tool(() => {
    plan = plan_of(["emit 0 100 30", "emit 1 90 20; emit 1 108 7", "emit 2 1000 90"])
    expect run_plan(plan, "--report out").exit_code == 0
    expect read_file("out") == """
      18 frames, with data from tick 90 to 1089

      antenna  accepted  missing  early  late  repeated  reader
      a0             30      970      0     0         0  exited with 0
      a1             25      975      0     0         2  exited with 0
      a2             90      910      0     0         0  exited with 0

      band  channels  frames read  lost  analysis
      low        0-0           18     0  exited with 0
      high       1-2           18     0  exited with 0

      pair  with  ticks  coverage
      a0    a1       15      1.5%
      a0    a2        0      0.0%
      a1    a2        0      0.0%

      """
  })
}

test "a reader that fails is reported, and the others go on" with scenarios {
  with_tool(() => {
    garbage = "emit 1 0 4; print this-is-not-a-block-header; sleep 9000000"
    result = run_plan(plan_of(["emit 0 0 30", garbage, "emit 2 0 9; exit 3", "print ANTB"]))
    expect result.exit_code == 1 and bands_got(result.stdout, 43)
    expect result.stdout.contains("sent something that isn't a block, and was stopped")
    expect result.stdout.contains("ended in the middle of a block, and exited with 0")
    expect result.stderr.contains("antenna a2: the reader exited with 3")
  })
}

test "one failed reader or one broken stream is enough to fail a run" with scenarios {
  with_tool(() => {
    ending = each("exit 3", "print ANTB", "print this-is-not-a-block-header; sleep 9000000")
    result = run_plan(plan_of(["emit 0 0 30", "emit 1 0 4; {ending}"]))
    expect result.exit_code == 1 and bands_got(result.stdout, 34)
  })
}

test "a band that fails after its last frame, or leaves before any, fails the run" with scenarios {
  with_tool(() => {
    failed = run_plan(plan_of(["emit 0 0 30"], high: "check; exit 4"))
    expect failed.exit_code == 1 and bands_got(failed.stdout, 30)

    left = run_plan(plan_of(["sleep 9000000"], low: "exit 0"))
    expect left.exit_code == 1 and left.stdout.contains("0     0  exited with 0 before its input")
  })
}

test "half a block isn't held against a reader that this program cut off" with scenarios {
  with_tool(() => {
    readers: List<Str> = ["emit 0 0 30", "emit 1 0 4; print ANTB; sleep 9000000"]
    result = run_plan(plan_of(readers, until: 20))
    expect result.exit_code == 0 and bands_got(result.stdout, 24)
  })
}

test "a run with no samples says so" with scenarios {
  with_tool(() => {
    result = run_command("run plan")
    expect result.exit_code == 0 and result.stdout.contains("no samples were accepted")
  })
}

test "a report that can't be saved goes to standard error" with scenarios {
  with_tool(() => {
    result = run_plan(plan_of(["emit 0 0 8", "emit 1 0 4"]), "--report no-folder/out")
    expect result.exit_code == 3 and result.stderr.contains("a0    a1        4     50.0%\n")
  })
}

// A simulated pipe doesn't show what its reader left unread, so test/stopping.py checks how many
// frames are reported as lost.
test "a band that dies stops the run, and the other band's stream ends properly" with scenarios {
  with_tool(() => {
    code = each(0, 4)
    result = run_plan(plan_of(["emit 0 0 20; sleep 9000000"], low: "sleep 500; exit {code}"))
    expect result.exit_code == 1 and result.stdout.contains("band got 40 samples, 0 wrong")
    expect result.stdout.contains("exited with {code} before its input ended")
    expect result.stderr == "band low: the analysis exited with {code}, so the run is stopping\n"
  })
}

test "an observation has to have some length" with scenarios {
  with_tool(() => {
    result = run_plan(plan_of(["exit 0"], from: 30, until: 61).replace("61", "30"))
    expect result.exit_code == 2 and result.stderr.contains("`from` to be before `until`")
  })
}

test "the report can't overwrite the plan" with scenarios {
  with_tool(() => {
    expect run_command("run plan --report ./plan")
      == CommandResult { exit_code: 2, stderr: "cornerturn: --report would overwrite the plan\n" }
  })
}

// The ticks that are accepted from a reader, and how many of its rows are refused.
data Expected { ticks: Set<Int> = Set(), early: Int = 0, repeated: Int = 0 }

fn expected_of(bursts: Bursts, from: Int, until: Int) -> Expected {
  var expected = Expected {}, time = 0
  for burst in bursts {
    if time >= until or burst.ticks == 0 { continue }
    for tick in burst.first..min(burst.first + burst.ticks, until) {
      if tick < time {
        expected.repeated += 1
      } else if tick < from {
        expected.early += 1
      } else {
        expected.ticks.add(tick)
      }
    }

    time = max(time, burst.first + burst.ticks)
  }

  expected
}

fn command_for(antenna: Int, bursts: Bursts) -> Text {
  steps = bursts.map(b => "sleep {b.delay_ms}; emit {antenna} {b.first} {b.ticks}; ")
  "{steps.join("")}exit 0"
}

test "every figure in the report follows from what the readers sent" (
  readers: [Bursts; 3],
  from: Small,
  length: Small,
) with scenarios {
  until = from + 1 + 2 * length
  commands = List.filled_by(3, antenna => command_for(antenna, readers[antenna]))
  expected = readers.map(bursts => expected_of(bursts, from, until))
  ticks = expected.flat_map(antenna => antenna.ticks.keys())
  (first, last) = (ticks.min() else 0, ticks.max() else -1)
  observed = last + 1 - first
  frame_count = Set.of(ticks.map(tick => (tick - from) / 8)).size
  with_tool(() => {
    plan = plan_of(commands.map(command => command[..]), from: from, until: until)
    result = run_plan(plan, "--report out")
    expect result.exit_code == 0 and bands_got(result.stdout, ticks.size)

    saved = saved_report()
    expect saved.summary
      == if ticks.is_empty() {
        "no samples were accepted"
      } else {
        "{frame_count.with_noun("frame", "frames")}, with data from tick {first} to {last}"
      }

    for a, rows in expected {
      counts = "{rows.ticks.size} {observed - rows.ticks.size} {rows.early} 0 {rows.repeated}"
      expect saved.antennas.rows[a].starts_with("a{a} {counts} ")
    }

    expect saved.bands.rows
      == ["low 0-0 {frame_count} 0 exited with 0", "high 1-2 {frame_count} 0 exited with 0"]
    expect saved.pairs.rows == [(0, 1), (0, 2), (1, 2)].map(((a, b)) => {
      shared = expected[a].ticks.count(tick => expected[b].ticks.has(tick))
      if observed == 0 { return "a{a} a{b} 0 -" }
      "a{a} a{b} {shared} {(F64(shared * 1000 / observed) / 10.0).to_fixed(1)}%"
    })
  })
}

test "a stalled band with room in its spool holds nobody up, and catches up" with scenarios {
  with_spool(() => {
    process = spooled_run("sleep 20000; check", frame_ticks: each(50, 5000, 15_000))
    expect process.wait_for_exit(5s) is none
    expect process.stdout() == "band got 15000 samples, 0 wrong\n"
    expect process.wait_for_exit(1m) == 0 and bands_got(process.stdout(), 15_000)
    expect process.stderr() == ""
  })
}

test "a full spool holds the others up, says so once, and loses nothing" with scenarios {
  with_spool(() => {
    process = spooled_run("sleep 20000; check", "--spool-limit {each("8536", "100K")}")
    expect process.wait_for_exit(5s) is none and process.stdout() == ""
    expect process.stderr() == "band high: its spool is full\n"
    expect process.wait_for_exit(1m) == 0 and bands_got(process.stdout(), 15_000)
    expect process.stderr() == "band high: its spool is full\n"
  })
}

test "a full disk is named once, and costs a running analysis nothing" with scenarios {
  with_spool(() => {
    free_bytes = each(0, 50_000)
    main_host().edit_disk(disk => { disk.free_bytes = free_bytes })
    process = spooled_run("sleep 20000; check")
    expect process.wait_for_exit(5s) is none and process.stdout() == ""
    main_host().edit_disk(disk => { disk.free_bytes += 1000 })  // for the report
    expect process.wait_for_exit(1m) == 0 and bands_got(process.stdout(), 15_000)
    expect band_news(process) == [
      "band high: can't keep its frames on disk: \"spool\": the disk is full",
      "band high: its spool is full",
    ]
  })
}

test "a bad --spool-limit or band name is refused, by both run and describe" with scenarios {
  with_spool(() => {
    command = "{each("run", "describe")} plan --max-frame-ticks 10"
    expect run_command("{command} --spool-limit 1G") == refusal("--spool-limit needs --spool")
    expect run_command("{command} --spool spool --spool-limit lots")
      == refusal("--spool-limit has to be a size, such as 512K or 2G")
    expect run_command("{command} --spool spool --spool-limit 375")
      == refusal("--spool-limit is less than band high's frame of 376 bytes")
    expect run_command("{command} --spool spool --spool-limit 376").exit_code == 0

    write_file("plan", plan_of(["exit 0"]).replace("high", "../high"))
    expect run_command("{command} --spool spool")
      == refusal("with --spool, band ../high can't have a / in its name")
    expect run_command(command).exit_code == 0
  })
}

test "--spool-limit is 1G by default" with scenarios {
  with_tool(() => {
    ticks = ((1 << 30) - 36) / 34
    command = "describe plan --memory 16G --spool spool --max-frame-ticks"
    expect run_command("{command} {ticks}").exit_code == 0
    expect run_command("{command} {ticks + 1}").stderr.contains("--spool-limit is less")
  })
}

test "describe shows the same frame with --spool, and doesn't look at the folder" with scenarios {
  with_tool(() => {
    expect run_command("describe plan --memory 80K --spool nowhere --spool-limit 1M")
      == run_command("describe plan --memory 80K")
  })
}

test "a run needs a folder that it can write in" with scenarios {
  with_spool(() => {
    main_host().edit_disk(disk => { disk.denied = ["spool"] })
    for folder in ["nowhere", "plan", "spool"] {
      refused = run_command("run plan --spool {folder}")
      expect refused.exit_code == 2 and refused.stdout == ""
      expect refused.stderr.contains("cornerturn: can't write in --spool {folder}: ")
    }
  })
}

test "a saved file is never overwritten, by a later run or by the report" with scenarios {
  with_spool(() => {
    expect run_command("run plan --spool spool --report ./spool/high.frames")
      == refusal("--report would overwrite spool/high.frames")
    for harmless in ["high.frames", "spool/thigh.frames"] {
      expect run_command("run plan --spool spool --report {harmless}").exit_code == 0
    }

    write_file("spool/high.frames", "mine")
    expect run_command("run plan --spool spool") == refusal("spool/high.frames is already there")
    expect read_file("spool/high.frames") == "mine"
  })
}

test "a dead band's frames are saved, and the run goes on, even with no band left" with scenarios {
  with_spool(() => {
    low = each("check", "exit 0")
    plan = plan_of(["sleep 500; emit 0 0 20; sleep 60000; emit 0 20 20"], low, high: "exit 3")
    result = run_plan(plan, "--spool spool --report out")
    expect result.exit_code == 1
    expect result.stderr.count(
      "band high: the analysis exited with 3, so its frames are being saved"
    ) == 1
    expect saved_report().bands.heading == "band channels frames read saved lost analysis"
    expect saved_report().bands.row("high") == "high 1-2 0 5 0 exited with 3 before its input ended"
    expect check_saved().stdout == "5 frames: 80 samples present, 0 missing, 0 wrong\n"
  })
}

table Folder | path: Str | to_top: Str {
  top        | "."       | "."
  spool      | "spool"   | ".."
  logs       | "logs"    | ".."
  linked     | "alias"   | ".."
}

data Link { folder: Folder, is_absolute: Bool }
type Chain = List<Link> where 1 <= it.size <= 4

fn make_link(target: Str, at: Str) {
  main_host().edit_disk(disk => {
    with Fs, Disk, FileInfo, FileControl = edit disk {
      file_details.make_symlink(system.any_path(target), system.any_path(at)) catch e {
        panic("can't make a link: {e}")
      }
    }
  })
}

// The link at this place in the chain, or after the last one, the file that they lead to.
fn chain_path(chain: Chain, index: Size, end: Str) -> Text {
  if chain.get(index) is some(link) { "{link.folder.path}/link{index}" } else { end }
}

fn make_chain(chain: Chain, end: Str) {
  for index, link in chain {
    top = if link.is_absolute { "/here" } else { link.folder.to_top }
    make_link("{top}/{chain_path(chain, index + 1, end)}", chain_path(chain, index, end))
  }
}

test "no chain of links takes the report to saved frames, whenever it's made" (chain: Chain)
    with scenarios {
  is_saved_file = each(true, false)
  is_made_in_mid_run = each(false, true)
  end = if is_saved_file { "spool/high.frames" } else { "spool/other" }
  with_spool(() => {
    main_host().edit_disk(disk => { disk.folders["logs"] = true })
    make_link("spool", "alias")
    write_file("plan", plan_of(["sleep 2000; emit 0 0 20"], high: "exit 3"))
    if not is_made_in_mid_run { make_chain(chain, end) }
    process = start_command("run plan --spool spool --report {chain_path(chain, 0, end)}")
    _ = tasks.sleep(1s)
    if is_made_in_mid_run { make_chain(chain, end) }
    exit_code = process.wait_for_exit(1m)

    if is_saved_file and not is_made_in_mid_run {
      expect exit_code == 2 and process.stdout() == ""
      expect process.stderr() == "cornerturn: --report would overwrite spool/high.frames\n"
      return
    }

    expect check_saved().stdout == "1 frames: 40 samples present, 2008 missing, 0 wrong\n"
    report_text = if is_saved_file { process.stderr() } else { read_file(end) else "" }
    expect report_text.contains("1 frame, with data from tick 0 to 19\n")
    expect exit_code == if is_saved_file { 3 } else { 1 }
  })
}

test "a saved file that is full stops the run, and gets no end mark" with scenarios {
  with_spool(() => {
    plan = plan_of(["sleep 500; emit 0 0 36; sleep 9000000"], high: "exit 3")
    result = run_plan(plan, "--spool spool --spool-limit {each(3 * 172, 4 * 172 - 1)} --report out")
    expect result == CommandResult {
      exit_code: 1,
      stdout: "band got 36 samples, 0 wrong\n",
      stderr: """
        band high: the analysis exited with 3, so its frames are being saved
        band high: its spool is full
        band high: the analysis exited with 3, so the run is stopping

        """,
    }

    expect saved_report().bands.row("high") == "high 1-2 0 3 2 exited with 3 before its input ended"
    expect read_file_bytes("spool/high.frames")?.size == 3 * 172
  })
}

test "--restarts is a whole number from 0 up, for both run and describe" with scenarios {
  with_tool(() => {
    command = "{each("run", "describe")} plan"
    for count in [0, 3, Int.max_value()] {
      expect run_command("{command} --restarts {count}") == run_command(command)
    }

    for count in ["1.5", "-1", "many"] {
      refused = run_command("{command} --restarts {count}")
      expect refused.exit_code == 2 and refused.stdout == ""
      expect refused.stderr.contains("--restarts")
    }
  })
}
