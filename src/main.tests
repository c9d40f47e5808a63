// What the tests in runs/ share. They run the real main on a simulated machine.
import tasks
import unix
import server/scenarios {
  CommandResult, HostProcess, main_host, read_file, read_file_bytes, run_command, start_command,
  write_file,
}
import ./shell { fake_shell, plan_of }

pub fn with_tool(scene: fn()) {
  plan = plan_of(["exit 0", "exit 0"])
  scenarios.run(
    main,
    autostart: false,
    files: [("plan", plan.bytes)],
    other_programs: fake_shell,
    scene,
  )
}

// Runs a scene on a machine with an empty folder named `spool`.
pub fn with_spool(scene: fn()) {
  with_tool(() => {
    main_host().edit_disk(disk => { disk.folders["spool"] = true })
    scene()
  })
}

pub fn run_plan(plan: Str, options: Str = "") -> CommandResult {
  write_file("plan", plan)
  run_command("run plan --max-frame-ticks 8 {options}")
}

pub fn start_plan(plan: Str, options: Str = "") -> HostProcess {
  write_file("plan", plan)
  start_command("run plan {options}")
}

pub fn signal_after(process: HostProcess, delay: Duration, signal: unix.SignalKind = :term) {
  _ = tasks.sleep(delay)
  process.signal(signal)
}

// Starts a run of 15,000 rows, whose high band is sent about four times what its pipe holds.
pub fn spooled_run(high: Str, options: Str = "", frame_ticks: Int = 500) -> HostProcess {
  plan = plan_of(["emit 0 0 15000"], high: high)
  start_plan(plan, "--max-frame-ticks {frame_ticks} --spool spool --report out {options}")
}

// Whether both bands got every channel of this many rows, each with the right value.
pub fn bands_got(stdout: Str, rows: Int) -> Bool {
  [rows, 2 * rows].all(samples => stdout.contains("band got {samples} samples, 0 wrong"))
}

pub fn refusal(message: Str) -> CommandResult {
  CommandResult { exit_code: 2, stderr: "cornerturn: {message}\n" }
}

// The lines that are about a band. A test's runtime adds others for a failed write.
pub fn band_news(process: HostProcess) -> List<Text> {
  process.stderr().lines().filter(line => line.starts_with("band ")).map(line => "{line}")
}

// What `check` makes of the high band's saved file.
pub fn check_saved() -> CommandResult {
  run_command("check", input: read_file_bytes("spool/high.frames") else panic("a file was saved"))
}

pub type Small = Int where 0 <= it <= 40

// A table of the report, with single spaces between its columns.
pub data Table { heading: Text, rows: List<Text> }

fn Table.of(section: Str) -> Table {
  lines = section.lines().map(line => line.words().list().join(" "))
  Table { heading: lines[0], rows: lines[1..] }
}

// The row of the antenna or band with this name.
pub fn Table.row(self, name: Str) -> Text {
  @rows.first_where(row => row.starts_with("{name} ")) else panic("the table has no such row")
}

pub data Report { summary: Text, antennas: Table, bands: Table, pairs: Table }

// The report of a run that had `--report out`.
pub fn saved_report() -> Report {
  saved = read_file("out") else panic("the report was saved")
  [summary, antennas, bands, pairs] = saved.split_text("\n\n") else panic("it has four parts")
  Report { summary, antennas: Table.of(antennas), bands: Table.of(bands), pairs: Table.of(pairs) }
}
