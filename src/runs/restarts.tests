// Readers that crash, with --restarts.
import server/scenarios { read_file, run_command, write_file }
import ../main { run_plan, saved_report, with_tool }
import ../shell { plan_of }

// How long it takes to get a healthy reader's 20,000 rows, beside these others.
fn time_beside(others: [Str]) -> Duration {
  healthy: Str = "emit 0 0 20000; sleep 9000000"
  write_file("plan", plan_of([healthy] + others, until: 20_000))
  start = Clock.monotonic()
  _ = run_command("run plan --patience 10ms --restarts 1000000 --report out")
  expect saved_report().antennas.row("a0").starts_with("a0 20000 0 0 0 0 ")
  Clock.monotonic() - start
}

table Crash       | command: Str {
  at_once         | "exit 3"
  after_a_while   | "sleep 20; exit 3"
  in_a_header     | "print ANTB; exit 3"
  after_some_rows | "emit 1 0 5; exit 3"
}

type Crashes = List<Crash> where it.size <= 8

test "a crashed reader is run again, and only the last one's crash fails the run" with scenarios {
  with_tool(() => {
    crashing = "a1 | emit 1 0 5; exit 3 | exit 4 | sleep 900; emit 1 3 27"
    (restarts, line) = each(
      (0, "a1 5 25 0 0 0 exited with 3"),
      (1, "a1 5 25 0 0 0 exited with 4, after 1 restart"),
      (2, "a1 30 0 0 0 2 exited with 0, after 2 restarts"),
      (3, "a1 30 0 0 0 2 exited with 0, after 2 restarts"),
    )

    result = run_plan(plan_of(["emit 0 0 30", crashing]), "--restarts {restarts} --report out")
    expect result.exit_code == Int(restarts < 2) and saved_report().antennas.row("a1") == line
    expect read_file("a1")?.size == min(restarts + 1, 3)
    first = "antenna a1: the reader exited with 3"
    second = "{first}, so it's being restarted\nantenna a1: the reader exited with 4"
    expect result.stderr.trim()
      == [first, second, "{second}, so it's being restarted"][min(restarts, 2)]
  })
}

test "a restart gives a reader no more patience" with scenarios {
  with_tool(() => {
    (delay, counts) = each((400, "30 0 0 0"), (600, "0 30 0 30"))
    plan = plan_of(["emit 0 0 30", "a1 | sleep 1500; exit 3 | sleep {delay}; emit 1 0 30"])
    expect run_plan(plan, "--restarts 1 --patience 2s --report out").exit_code == 0
    expect saved_report().antennas.row("a1") == "a1 {counts} 0 exited with 0, after 1 restart"
  })
}

test "no restart follows `until` or a bad header, even if the frames are behind" with scenarios {
  with_tool(() => {
    (step, ending) = each(
      ("empty 40", "reached the end"),
      ("print this-is-not-a-block-header", "sent something that isn't a block"),
    )

    plan = plan_of(["sleep 1000; emit 0 0 30", "a1 | emit 1 0 30; {step}; exit 3"], until: 40)
    result = run_plan(plan, "--restarts 1 --report out")
    expect result.exit_code == 1 and result.stderr == "antenna a1: the reader exited with 3\n"
    expect saved_report().antennas.row("a1") == "a1 30 0 0 0 0 {ending}, and exited with 3"
  })
}

test "however the other readers crash, a healthy one is read about as fast as beside silent ones" (
  crashes: Crashes,
) with scenarios {
  set_time_limit(120s)
  crashing = crashes.flat_map(crash => [crash.command; 4])
  with_tool(() => {
    undisturbed = time_beside(crashing.map(_ => "sleep 9000000"))
    expect time_beside(crashing) <= undisturbed * 5 / 4
  })
}

test "a reader that crashes once loses no row to those that crash all the time" with scenarios {
  with_tool(() => {
    once: Str = "a21 | emit 21 0 70000; exit 3 | emit 21 70000 30000"
    readers: List<Str> = ["emit 0 0 100000"] + List.filled(20, "exit 3") + [once]
    write_file("plan", plan_of(readers))
    _ = run_command("run plan --patience 200ms --restarts 5 --report out")
    expect saved_report().antennas.row("a21") == "a21 100000 0 0 0 0 exited with 0, after 1 restart"
  })
}
