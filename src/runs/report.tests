// What the report says, and where it may go.
import file_details
import system
import tasks
import server/scenarios {
  CommandResult, main_host, read_file, run_command, start_command, write_file,
}
import ../main {
  Small, bands_got, check_saved, refusal, run_plan, saved_report, with_spool, with_tool,
}
import ../shell { plan_of }

data Burst { first: Small, ticks: Small, delay_ms: Small }
type Bursts = List<Burst> where it.size <= 3

// The ticks that are accepted from a reader, and how many of its rows are refused.
data Expected { ticks: Set<Int> = Set(), early: Int = 0, repeated: Int = 0 }

fn expected_of(bursts: Bursts, from: Int, until: Int) -> Expected {
  var expected = Expected {}, time = 0
  for burst in bursts {
    if time >= until or burst.ticks == 0 { continue }
    for tick in burst.first..min(burst.first + burst.ticks, until) {
      if tick < time {
        expected.repeated += 1
      } else if tick < from {
        expected.early += 1
      } else {
        expected.ticks.add(tick)
      }
    }

    time = max(time, burst.first + burst.ticks)
  }

  expected
}

fn command_for(antenna: Int, bursts: Bursts) -> Text {
  steps = bursts.map(b => "sleep {b.delay_ms}; emit {antenna} {b.first} {b.ticks}; ")
  "{steps.join("")}exit 0"
}

table Folder | path: Str | to_top: Str {
  top        | "."       | "."
  spool      | "spool"   | ".."
  logs       | "logs"    | ".."
  linked     | "alias"   | ".."
}

data Link { folder: Folder, is_absolute: Bool }
type Chain = List<Link> where 1 <= it.size <= 4

fn make_link(target: Str, at: Str) {
  main_host().edit_disk(disk => {
    with Fs, Disk, FileInfo, FileControl = edit disk {
      file_details.make_symlink(system.any_path(target), system.any_path(at)) catch e {
        panic("can't make a link: {e}")
      }
    }
  })
}

// The link at this place in the chain, or after the last one, the file that they lead to.
fn chain_path(chain: Chain, index: Size, end: Str) -> Text {
  if chain.get(index) is some(link) { "{link.folder.path}/link{index}" } else { end }
}

fn make_chain(chain: Chain, end: Str) {
  for index, link in chain {
    top = if link.is_absolute { "/here" } else { link.folder.to_top }
    make_link("{top}/{chain_path(chain, index + 1, end)}", chain_path(chain, index, end))
  }
}

test "the report has each antenna, band and pair" with scenarios {
  with_tool(() => {
    plan = plan_of(["emit 0 100 30", "emit 1 90 20; emit 1 108 7", "emit 2 1000 90"])
    expect run_plan(plan, "--report out").exit_code == 0
    expect read_file("out") == """
      18 frames, with data from tick 90 to 1089

      antenna  accepted  missing  early  late  repeated  reader
      a0             30      970      0     0         0  exited with 0
      a1             25      975      0     0         2  exited with 0
      a2             90      910      0     0         0  exited with 0

      band  channels  frames read  lost  analysis
      low        0-0           18     0  exited with 0
      high       1-2           18     0  exited with 0

      pair  with  ticks  coverage
      a0    a1       15      1.5%
      a0    a2        0      0.0%
      a1    a2        0      0.0%

      """
  })
}

test "a run with no samples says so" with scenarios {
  with_tool(() => {
    result = run_command("run plan")
    expect result.exit_code == 0 and result.stdout.contains("no samples were accepted")
  })
}

test "every figure in the report follows from what the readers sent" (
  readers: [Bursts; 3],
  from: Small,
  length: Small,
) with scenarios {
  until = from + 1 + 2 * length
  commands = List.filled_by(3, antenna => command_for(antenna, readers[antenna]))
  expected = readers.map(bursts => expected_of(bursts, from, until))
  ticks = expected.flat_map(antenna => antenna.ticks.keys())
  (first, last) = (ticks.min() else 0, ticks.max() else -1)
  observed = last + 1 - first
  frame_count = Set.of(ticks.map(tick => (tick - from) / 8)).size
  with_tool(() => {
    plan = plan_of(commands.map(command => command[..]), from: from, until: until)
    result = run_plan(plan, "--report out")
    expect result.exit_code == 0 and bands_got(result.stdout, ticks.size)

    saved = saved_report()
    expect saved.summary
      == if ticks.is_empty() {
        "no samples were accepted"
      } else {
        "{frame_count.with_noun("frame", "frames")}, with data from tick {first} to {last}"
      }

    for a, rows in expected {
      counts = "{rows.ticks.size} {observed - rows.ticks.size} {rows.early} 0 {rows.repeated}"
      expect saved.antennas.rows[a].starts_with("a{a} {counts} ")
    }

    expect saved.bands.rows
      == ["low 0-0 {frame_count} 0 exited with 0", "high 1-2 {frame_count} 0 exited with 0"]
    expect saved.pairs.rows == [(0, 1), (0, 2), (1, 2)].map(((a, b)) => {
      shared = expected[a].ticks.count(tick => expected[b].ticks.has(tick))
      if observed == 0 { return "a{a} a{b} 0 -" }
      "a{a} a{b} {shared} {(F64(shared * 1000 / observed) / 10.0).to_fixed(1)}%"
    })
  })
}

test "a report that can't be saved goes to standard error" with scenarios {
  with_tool(() => {
    result = run_plan(plan_of(["emit 0 0 8", "emit 1 0 4"]), "--report no-folder/out")
    expect result.exit_code == 3 and result.stderr.contains("a0    a1        4     50.0%\n")
  })
}

test "the report can't overwrite the plan" with scenarios {
  with_tool(() => {
    expect run_command("run plan --report ./plan")
      == CommandResult { exit_code: 2, stderr: "cornerturn: --report would overwrite the plan\n" }
  })
}

test "a saved file is never overwritten, by a later run or by the report" with scenarios {
  with_spool(() => {
    expect run_command("run plan --spool spool --report ./spool/high.frames")
      == refusal("--report would overwrite spool/high.frames")
    for harmless in ["high.frames", "spool/thigh.frames"] {
      expect run_command("run plan --spool spool --report {harmless}").exit_code == 0
    }

    write_file("spool/high.frames", "mine")
    expect run_command("run plan --spool spool") == refusal("spool/high.frames is already there")
    expect read_file("spool/high.frames") == "mine"
  })
}

test "no chain of links takes the report to saved frames, whenever it's made" (chain: Chain)
    with scenarios {
  is_saved_file = each(true, false)
  is_made_in_mid_run = each(false, true)
  end = if is_saved_file { "spool/high.frames" } else { "spool/other" }
  with_spool(() => {
    main_host().edit_disk(disk => { disk.folders["logs"] = true })
    make_link("spool", "alias")
    write_file("plan", plan_of(["sleep 2000; emit 0 0 20"], high: "exit 3"))
    if not is_made_in_mid_run { make_chain(chain, end) }
    process = start_command("run plan --spool spool --report {chain_path(chain, 0, end)}")
    _ = tasks.sleep(1s)
    if is_made_in_mid_run { make_chain(chain, end) }
    exit_code = process.wait_for_exit(1m)

    if is_saved_file and not is_made_in_mid_run {
      expect exit_code == 2 and process.stdout() == ""
      expect process.stderr() == "cornerturn: --report would overwrite spool/high.frames\n"
      return
    }

    expect check_saved().stdout == "1 frames: 40 samples present, 2008 missing, 0 wrong\n"
    report_text = if is_saved_file { process.stderr() } else { read_file(end) else "" }
    expect report_text.contains("1 frame, with data from tick 0 to 19\n")
    expect exit_code == if is_saved_file { 3 } else { 1 }
  })
}
