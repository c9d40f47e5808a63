#!/usr/bin/env python3
"""How a run ends, with real pipes, signals and process groups."""
import os
import signal
import sys
import time

sys.dont_write_bytecode = True
from helpers import CHECK, after, emit, expect_lines, finish, has_bytes, is_running, start
from helpers import wait_until

# With 8 ticks, a frame of one antenna and one channel has 108 bytes.
SHORT = "--max-frame-ticks 8"
ENDLESS = "--ticks 1000000000000"


def frames_left_in_the_pipe_count_as_lost():
    # The second band waits for the first to see the end, so every write to it has succeeded.
    partial = f"{after('ended')}; dd bs=200 count=1 of=/dev/null status=none"
    bands = [(1, f"{CHECK} && touch ended"), (1, partial)]
    _, report = finish(start([emit(0, 2, "--ticks 20")], bands, SHORT), 1)
    expect_lines(report, "b0 0-0 3 0 exited with 0", "b1 1-1 1 2 exited with 0")


def a_frame_that_lacks_one_byte_is_lost():
    for size, exit_code, counts in [(3 * 108 - 1, 1, "2 1"), (3 * 108, 0, "3 0")]:
        read = f"dd bs={size} count=1 of=/dev/null status=none"
        partial = after(f"ended{size}") + f"; {read}"
        bands = [(1, partial), (1, f"{CHECK} && touch ended{size}")]
        _, report = finish(start([emit(0, 2, "--ticks 20")], bands, SHORT), exit_code)
        expect_lines(report, f"b0 0-0 {counts} exited with 0")


def a_band_that_closes_its_input_counts_as_one_that_hangs():
    bands = [(1, CHECK), (1, "exec <&-; sleep 2")]
    _, report = finish(start([emit(0, 2, "--ticks 20")], bands, "--max-frame-ticks 10"), 1)
    expect_lines(report, "b0 0-0 2 0 exited with 0", "b1 1-1 0 2 exited with 0")


def a_reader_that_ends_badly_fails_the_run():
    for ending, status in [
        ("kill -KILL $$", "was killed by signal 9"),
        ("exec >&-; sleep 0.5; exit 3", "exited with 3"),
    ]:
        _, report = finish(start([f"{emit(0, 1, '--ticks 20')}; {ending}"], [(1, CHECK)]), 1)
        expect_lines(report, f"a0 20 0 0 0 0 {status}")


def a_reader_that_outlasts_the_bands_gets_five_seconds():
    closed = f"{emit(0, 1, '--ticks 20')}; exec >&-"
    _, report = finish(start([f"{closed}; sleep 3.5; exit 3"], [(1, CHECK)]), 1)
    expect_lines(report, "a0 20 0 0 0 0 exited with 3")

    started = time.monotonic()
    slower = f"{closed}; {after('finished')}; sleep 8; exit 3"
    _, report = finish(start([slower], [(1, f"{CHECK} && touch finished")]), 0)
    expect_lines(report, "a0 20 0 0 0 0 was stopped")
    assert time.monotonic() - started >= 5


def what_an_analysis_leaves_running_gets_to_finish():
    band = f"{CHECK}; (sleep 0.5; touch plotted) &"
    finish(start([emit(0, 1, "--ticks 20")], [(1, band)]), 0)
    assert os.path.exists("plotted")


def a_dead_band_stops_an_endless_run():
    bands = [(1, CHECK), (1, "dd bs=108 count=2 iflag=fullblock of=/dev/null status=none; exit 4")]
    _, report = finish(start([emit(0, 2, ENDLESS)], bands, f"{SHORT} --memory 1M"), 1)
    sent = int(report[0].split()[0])
    expect_lines(
        report,
        f"b0 0-0 {sent} 0 exited with 0",
        f"b1 1-1 2 {sent - 2} exited with 4 before its input ended",
    )


def a_signal_ends_a_busy_run_without_loss():
    readers = [emit(antenna, 4, ENDLESS) for antenna in range(3)]
    bands = [(3, CHECK), (1, f"tee seen | {CHECK}")]
    process = start(readers, bands, "--memory 4M --patience 1m")
    wait_until(lambda: has_bytes("seen"))
    process.send_signal(signal.SIGINT)
    printed, report = finish(process, -signal.SIGINT)
    accepted = sum(int(line.split()[1]) for line in report[3:6])
    assert all(line.endswith(" 0 0 0 was stopped") for line in report[3:6]), report
    for width, _ in bands:
        assert f" {accepted * width} samples present" in printed, (printed, report)


def a_hangup_ends_a_run_as_sigterm_does():
    # The first frame shows that the rows have been read. The last four wait for the signal.
    bands = [(1, f"tee before_hangup | {CHECK}"), (1, CHECK)]
    process = start([f"{emit(0, 2, '--ticks 20')}; sleep 300"], bands, "--max-frame-ticks 16")
    wait_until(lambda: has_bytes("before_hangup"))
    process.send_signal(signal.SIGHUP)
    printed, report = finish(process, -signal.SIGHUP)
    assert printed == "2 frames: 20 samples present, 12 missing, 0 wrong\n" * 2, printed
    expect_lines(report, "b0 0-0 2 0 exited with 0", "b1 1-1 2 0 exited with 0")


def a_signal_during_the_start_still_gets_a_report():
    process = start(["sleep 300"] * 200, [(1, f"touch starting; {CHECK}")])
    wait_until(lambda: os.path.exists("starting"))
    process.terminate()
    printed, report = finish(process, -signal.SIGTERM)
    assert printed == "0 frames: 0 samples present, 0 missing, 0 wrong\n", printed
    expect_lines(report, "no samples were accepted", "b0 0-0 0 0 exited with 0")


def stubborn_commands_are_killed_after_the_grace():
    stubborn = "trap '' TERM; sleep 300 & echo $! > {}; wait"
    reader = f"{emit(0, 2, '--ticks 20')}; {stubborn.format('reader')}"
    bands = [(1, f"tee first | {CHECK}"), (1, stubborn.format("band"))]
    process = start([reader], bands, f"{SHORT} --grace 3s")
    wait_until(lambda: all(map(has_bytes, ["reader", "band", "first"])))
    process.terminate()
    _, report = finish(process, -signal.SIGTERM)
    expect_lines(report, "b0 0-0 3 0 exited with 0", "b1 1-1 0 3 was stopped")
    assert not is_running("reader") and not is_running("band")


def a_stubborn_reader_is_killed_while_the_run_goes_on():
    broken = "trap '' TERM; echo $$ > broken; echo this-is-not-a-block-header; exec sleep 300"
    process = start([after("killed"), broken], [(1, CHECK)])
    try:
        wait_until(lambda: has_bytes("broken") and not is_running("broken"))
    finally:
        open("killed", "w").close()
    _, report = finish(process, 1)
    expect_lines(report, "a1 0 0 0 0 0 sent something that isn't a block, and was stopped")


def a_stuck_band_does_not_cost_the_other_its_end():
    # The first frame is more than a pipe holds, so the stuck band keeps back all the rest.
    bands = [(16, f"tee healthy | {CHECK}"), (16, "sleep 300")]
    process = start([emit(0, 32, ENDLESS)], bands, "--memory 4M --grace 3s")
    wait_until(lambda: has_bytes("healthy"))
    process.terminate()
    printed, report = finish(process, -signal.SIGTERM)
    sent, accepted = int(report[0].split()[0]), int(report[3].split()[1])
    assert f" {accepted * 16} samples present" in printed, (printed, report)
    expect_lines(
        report,
        f"b0 0-15 {sent} 0 exited with 0",
        f"b1 16-31 0 {sent} was stopped before its input ended",
    )


def a_second_stuck_band_does_not_either():
    # The narrow band's pipe fills only after the wide one has been stopped.
    bands = [(16, f"tee good | {CHECK}"), (16, "sleep 300"), (1, "sleep 300")]
    reader = f"{emit(0, 33, '--ticks 20000')}; touch sent; sleep 300"
    process = start([reader], bands, "--grace 3s")
    wait_until(lambda: has_bytes("good") and os.path.exists("sent"))
    process.terminate()
    _, report = finish(process, -signal.SIGTERM)
    expect_lines(report, "b0 0-15 20 0 exited with 0")


def a_kill_leaves_nothing_running():
    process = start(["sleep 300 & echo $! > left; wait"], [(1, CHECK)])
    wait_until(lambda: has_bytes("left"))
    process.kill()
    process.wait()
    wait_until(lambda: not is_running("left"))


frames_left_in_the_pipe_count_as_lost()
a_frame_that_lacks_one_byte_is_lost()
a_band_that_closes_its_input_counts_as_one_that_hangs()
a_reader_that_ends_badly_fails_the_run()
a_reader_that_outlasts_the_bands_gets_five_seconds()
what_an_analysis_leaves_running_gets_to_finish()
a_dead_band_stops_an_endless_run()
a_signal_ends_a_busy_run_without_loss()
a_hangup_ends_a_run_as_sigterm_does()
a_signal_during_the_start_still_gets_a_report()
stubborn_commands_are_killed_after_the_grace()
a_stubborn_reader_is_killed_while_the_run_goes_on()
a_stuck_band_does_not_cost_the_other_its_end()
a_second_stuck_band_does_not_either()
a_kill_leaves_nothing_running()
