// Runs with no spool, restart or signal, and the ways in which their commands can fail.
import server/scenarios
import ../main { bands_got, run_plan, with_tool }
import ../shell { plan_of }

test "readers that start at different moments are lined up" with scenarios {
  with_tool(() => {
    result = run_plan(plan_of(["emit 0 100 30", "sleep 900; emit 1 90 20; emit 1 120 5"]))
    expect result.exit_code == 0 and bands_got(result.stdout, 55)
  })
}

test "a slow band holds the readers back, and loses nothing" with scenarios {
  with_tool(() => {
    plan = plan_of(["emit 0 0 6000", "emit 1 0 6000"], high: "sleep 20000; check")
    result = run_plan(plan, "--memory 70K")
    expect result.exit_code == 0 and bands_got(result.stdout, 12000)
  })
}

test "a reader that fails is reported, and the others go on" with scenarios {
  with_tool(() => {
    garbage = "emit 1 0 4; print this-is-not-a-block-header; sleep 9000000"
    result = run_plan(plan_of(["emit 0 0 30", garbage, "emit 2 0 9; exit 3", "print ANTB"]))
    expect result.exit_code == 1 and bands_got(result.stdout, 43)
    expect result.stdout.contains("sent something that isn't a block, and was stopped")
    expect result.stdout.contains("ended in the middle of a block, and exited with 0")
    expect result.stderr.contains("antenna a2: the reader exited with 3")
  })
}

test "one failed reader or one broken stream is enough to fail a run" with scenarios {
  with_tool(() => {
    ending = each("exit 3", "print ANTB", "print this-is-not-a-block-header; sleep 9000000")
    result = run_plan(plan_of(["emit 0 0 30", "emit 1 0 4; {ending}"]))
    expect result.exit_code == 1 and bands_got(result.stdout, 34)
  })
}

test "half a block isn't held against a reader that this program cut off" with scenarios {
  with_tool(() => {
    readers: List<Str> = ["emit 0 0 30", "emit 1 0 4; print ANTB; sleep 9000000"]
    result = run_plan(plan_of(readers, until: 20))
    expect result.exit_code == 0 and bands_got(result.stdout, 24)
  })
}

test "a band that fails after its last frame, or leaves before any, fails the run" with scenarios {
  with_tool(() => {
    failed = run_plan(plan_of(["emit 0 0 30"], high: "check; exit 4"))
    expect failed.exit_code == 1 and bands_got(failed.stdout, 30)

    left = run_plan(plan_of(["sleep 9000000"], low: "exit 0"))
    expect left.exit_code == 1 and left.stdout.contains("0     0  exited with 0 before its input")
  })
}

// A simulated pipe doesn't show what its reader left unread, so test/stopping.py checks how many
// frames are reported as lost.
test "a band that dies stops the run, and the other band's stream ends properly" with scenarios {
  with_tool(() => {
    code = each(0, 4)
    result = run_plan(plan_of(["emit 0 0 20; sleep 9000000"], low: "sleep 500; exit {code}"))
    expect result.exit_code == 1 and result.stdout.contains("band got 40 samples, 0 wrong")
    expect result.stdout.contains("exited with {code} before its input ended")
    expect result.stderr == "band low: the analysis exited with {code}, so the run is stopping\n"
  })
}
