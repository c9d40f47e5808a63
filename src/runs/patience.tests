// Silent readers, wrong clocks, and a plan's `from` and `until`.
import server/scenarios { run_command, write_file }
import ../main { bands_got, run_plan, saved_report, with_tool }
import ../plan { Stamp }
import ../shell { plan_of }

// Runs these readers in frames of 10 ticks. Returns the report's first line and then a line for
// each antenna, with single spaces: its accepted, missing, early, late and repeated rows.
fn observe(
  readers: [Str],
  patience: Duration,
  from: Stamp = 0,
  until: Stamp? = none,
) -> List<Text> {
  write_file("plan", plan_of(readers, from: from, until: until))
  result = run_command("run plan --max-frame-ticks 10 --patience {patience} --report out")
  expect result.exit_code == 0
  saved = saved_report()
  [saved.summary] + saved.antennas.rows
}

// A healthy reader for ticks 100 to 119, which was started a little before them.
fn early_starter(antenna: Int) -> Text {
  "emit {antenna} 0 10; sleep 3000; emit {antenna} 100 20; sleep 60000"
}

// A reader that sends ten rows at a time, with a pause after each block.
fn steady_reader(antenna: Int, first: Int, blocks: Size, pause_ms: Int) -> Text {
  List.filled_by(blocks, i => "emit {antenna} {first + i * 10} 10; sleep {pause_ms}").join("; ")
}

test "the others go on through a reader's silence, and its late rows are counted" with scenarios {
  with_tool(() => {
    steady = "emit 0 0 24; sleep 3000; emit 0 24 16"
    result = run_plan(plan_of([steady, "emit 1 0 8; sleep 2500; emit 1 8 32"]), "--patience 2s")
    expect result.exit_code == 0 and bands_got(result.stdout, 64)
    expect result.stdout.contains("a1             24       16      0    16         0")
    expect result.stderr == "antenna a1: silent, so going on without it\nantenna a1: back\n"
  })
}

test "a silence is timed from its start, however often the others write" with scenarios {
  with_tool(() => {
    steady = each(steady_reader(0, 0, 10, 300), "emit 0 0 70; sleep 2800; emit 0 70 30")
    expect observe([steady, "sleep 1980; emit 1 0 100"], 2s)[1..]
      == ["a0 100 0 0 0 0 exited with 0", "a1 100 0 0 0 0 exited with 0"]

    expect observe([steady, "sleep 2020; emit 1 0 100"], 2s)[1..]
      == ["a0 100 0 0 0 0 exited with 0", "a1 30 70 0 70 0 exited with 0"]
  })
}

test "a band that stalls for longer than the patience costs no reader a row" with scenarios {
  with_tool(() => {
    readers: List<Str> = ["emit 0 0 3100", "emit 1 0 3000; {steady_reader(1, 3000, 10, 900)}"]
    plan = plan_of(readers, high: "sleep {each(5000, 20_000)}; check")
    result = run_plan(plan, "--patience 1s --memory {each("70K", "1M")}")
    expect result.exit_code == 0 and bands_got(result.stdout, 6200) and result.stderr == ""
  })
}

test "announcing a late start costs a slower reader nothing" with scenarios {
  with_tool(() => {
    expect observe(["sleep 3000; emit 0 0 30", "empty 20; sleep 3000; emit 1 20 10"], 2s) == [
      "3 frames, with data from tick 0 to 29",
      "a0 30 0 0 0 0 exited with 0",
      "a1 10 20 0 0 0 exited with 0",
    ]
  })
}

test "rows that wait for a later frame leave a silent reader behind" with scenarios {
  with_tool(() => {
    expect observe(["sleep 3000; emit 0 0 40", "emit 1 20 10"], 1s) == [
      "2 frames, with data from tick 20 to 39",
      "a0 10 10 0 30 0 exited with 0",
      "a1 10 10 0 0 0 exited with 0",
    ]
  })
}

test "an empty block doesn't take the frames past a reader that was left behind" with scenarios {
  with_tool(() => {
    readers: List<Str> = ["sleep 3000; emit 0 0 30", "emit 1 0 10", "empty 1000; sleep 9000"]
    expect observe(readers, 1s) == [
      "3 frames, with data from tick 0 to 29",
      "a0 20 10 0 10 0 exited with 0",
      "a1 10 20 0 0 0 exited with 0",
      "a2 0 30 0 0 0 exited with 0",
    ]
  })
}

test "a run with `until` ends by itself, even if a reader is silent" with scenarios {
  with_tool(() => {
    readers: List<Str> = ["emit 0 0 900; sleep 9000000", "emit 1 25 10; sleep 9000000"]
    result = run_plan(plan_of(readers, from: 30, until: 61))
    expect result.exit_code == 0 and bands_got(result.stdout, 31 + 5)
    expect result.stdout.contains("4 frames, with data from tick 30 to 60")
  })
}

test "a reader whose clock is past `until` doesn't end the run for the others" with scenarios {
  with_tool(() => {
    readers: List<Str> = [early_starter(0), early_starter(1), "emit 2 5000 10; sleep 60000"]
    expect observe(readers, 2s, from: 100, until: 120) == [
      "2 frames, with data from tick 100 to 119",
      "a0 20 0 10 0 0 reached the end, and was stopped",
      "a1 20 0 10 0 0 reached the end, and was stopped",
      "a2 0 20 0 0 0 reached the end, and was stopped",
    ]
  })
}

test "a reader that is out for the whole observation doesn't end it" with scenarios {
  with_tool(() => {
    readers: List<Str> = [early_starter(0), "emit 1 0 5; empty 120; sleep 60000"]
    expect observe(readers, 1s, from: 100, until: 120) == [
      "2 frames, with data from tick 100 to 119",
      "a0 20 0 10 0 0 reached the end, and was stopped",
      "a1 0 20 5 0 0 reached the end, and was stopped",
    ]
  })
}

test "a silent reader is stopped only after one with rows has reached `until`" with scenarios {
  with_tool(() => {
    readers: List<Str> = [early_starter(0), "sleep 60000", "empty 120; sleep 60000"]
    expect observe(readers, 1s, from: 100, until: 120) == [
      "2 frames, with data from tick 100 to 119",
      "a0 20 0 10 0 0 reached the end, and was stopped",
      "a1 0 20 0 0 0 was stopped",
      "a2 0 20 0 0 0 reached the end, and was stopped",
    ]
  })
}

test "the run ends at once if every reader reaches `until` with no row" with scenarios {
  with_tool(() => {
    started = Clock.monotonic()
    readers: List<Str> = ["emit 0 500 10; sleep 60000", "empty 120; sleep 60000"]
    expect observe(readers, 1m, from: 100, until: 120) == [
      "no samples were accepted",
      "a0 0 0 0 0 0 reached the end, and was stopped",
      "a1 0 0 0 0 0 reached the end, and was stopped",
    ]

    expect Clock.monotonic() - started < 5s
  })
}

test "a reader with rows may reach `until` by an empty block, and end the run" with scenarios {
  with_tool(() => {
    readers: List<Str> = ["sleep 60000", "emit 1 100 5; empty 120; sleep 60000"]
    expect observe(readers, 1s, from: 100, until: 120) == [
      "1 frame, with data from tick 100 to 104",
      "a0 0 5 0 0 0 was stopped",
      "a1 5 0 0 0 0 reached the end, and was stopped",
    ]
  })
}
