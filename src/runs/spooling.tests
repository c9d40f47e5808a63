// Slow and dead bands, with --spool.
import server/scenarios { CommandResult, main_host, read_file_bytes }
import ../main {
  band_news, bands_got, check_saved, run_plan, saved_report, spooled_run, with_spool,
}
import ../shell { plan_of }

test "a stalled band with room in its spool holds nobody up, and catches up" with scenarios {
  with_spool(() => {
    process = spooled_run("sleep 20000; check", frame_ticks: each(50, 5000, 15_000))
    expect process.wait_for_exit(5s) is none
    expect process.stdout() == "band got 15000 samples, 0 wrong\n"
    expect process.wait_for_exit(1m) == 0 and bands_got(process.stdout(), 15_000)
    expect process.stderr() == ""
  })
}

test "a full spool holds the others up, says so once, and loses nothing" with scenarios {
  with_spool(() => {
    process = spooled_run("sleep 20000; check", "--spool-limit {each("8536", "100K")}")
    expect process.wait_for_exit(5s) is none and process.stdout() == ""
    expect process.stderr() == "band high: its spool is full\n"
    expect process.wait_for_exit(1m) == 0 and bands_got(process.stdout(), 15_000)
    expect process.stderr() == "band high: its spool is full\n"
  })
}

test "a full disk is named once, and costs a running analysis nothing" with scenarios {
  with_spool(() => {
    free_bytes = each(0, 50_000)
    main_host().edit_disk(disk => { disk.free_bytes = free_bytes })
    process = spooled_run("sleep 20000; check")
    expect process.wait_for_exit(5s) is none and process.stdout() == ""
    main_host().edit_disk(disk => { disk.free_bytes += 1000 })  // for the report
    expect process.wait_for_exit(1m) == 0 and bands_got(process.stdout(), 15_000)
    expect band_news(process) == [
      "band high: can't keep its frames on disk: \"spool\": the disk is full",
      "band high: its spool is full",
    ]
  })
}

test "a dead band's frames are saved, and the run goes on, even with no band left" with scenarios {
  with_spool(() => {
    low = each("check", "exit 0")
    plan = plan_of(["sleep 500; emit 0 0 20; sleep 60000; emit 0 20 20"], low, high: "exit 3")
    result = run_plan(plan, "--spool spool --report out")
    expect result.exit_code == 1
    expect result.stderr.count(
      "band high: the analysis exited with 3, so its frames are being saved"
    ) == 1
    expect saved_report().bands.heading == "band channels frames read saved lost analysis"
    expect saved_report().bands.row("high") == "high 1-2 0 5 0 exited with 3 before its input ended"
    expect check_saved().stdout == "5 frames: 80 samples present, 0 missing, 0 wrong\n"
  })
}

test "a saved file that is full stops the run, and gets no end mark" with scenarios {
  with_spool(() => {
    plan = plan_of(["sleep 500; emit 0 0 36; sleep 9000000"], high: "exit 3")
    result = run_plan(plan, "--spool spool --spool-limit {each(3 * 172, 4 * 172 - 1)} --report out")
    expect result == CommandResult {
      exit_code: 1,
      stdout: "band got 36 samples, 0 wrong\n",
      stderr: """
        band high: the analysis exited with 3, so its frames are being saved
        band high: its spool is full
        band high: the analysis exited with 3, so the run is stopping

        """,
    }

    expect saved_report().bands.row("high") == "high 1-2 0 3 2 exited with 3 before its input ended"
    expect read_file_bytes("spool/high.frames")?.size == 3 * 172
  })
}
