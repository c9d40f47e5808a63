#!/usr/bin/env python3
"""Readers that crash, with real pipes and processes."""
import os
import signal
import struct
import sys
import time

sys.dont_write_bytecode = True
from helpers import CHECK, emit, expect_lines, finish, has_bytes, in_turn, start, wait_until

SHORT = "--max-frame-ticks 10"

# A stalled band's pipe and the read-ahead then take about 5,500 rows of one channel.
TIGHT = f"{SHORT} --memory 70K"


def after(path):
    return f"until [ -s {path} ]; do sleep 0.05; done"


def the_others_wait_for_a_reader_that_is_slow_to_exit():
    first = f"{emit(1, 1, '--ticks 5')}; exec >&-; sleep 0.5; exit 3"
    slow = in_turn("slow", first, emit(1, 1, "--first 5 --ticks 25"))
    _, report = finish(start([emit(0, 1, "--ticks 30"), slow], [(1, CHECK)], "--restarts 1"), 0)
    expect_lines(report, "a1 30 0 0 0 0 exited with 0, after 1 restart")


def a_reader_that_only_closes_its_output_does_not_keep_the_run_open():
    closed = f"{emit(0, 1, '--ticks 5')}; exec >&-; sleep 300"
    _, report = finish(start([closed], [(1, CHECK)], "--restarts 1"), 0)
    expect_lines(report, "a0 5 0 0 0 0 was stopped")


def it_is_still_restarted_after_the_frames_have_gone_on():
    steady = f"{emit(0, 1, '--ticks 10')}; {after('back')}"
    first = f"{emit(1, 1, '--ticks 5')}; printf ANTB; exec >&-; {after('seen')}; exit 3"
    closing = in_turn("closing", first, f"echo > back; {emit(1, 1, '--first 5 --ticks 25')}")
    options = f"{SHORT} --restarts 1 --patience 1h"
    _, report = finish(start([steady, closing], [(1, f"tee seen | {CHECK}")], options), 0)
    expect_lines(report, "a1 25 5 0 5 0 exited with 0, after 1 restart")


def count_runs(name):
    return os.path.getsize(f"{name}.runs") if has_bytes(f"{name}.runs") else 0


def cut_short(first, ticks):
    """A command for a0 that writes these rows, and crashes in the one after."""
    rows = emit(0, 1, f"--first {first} --ticks {ticks + 1} --block-ticks 77")
    return f"{rows} | head -c -3; exit 3"


def a_full_read_ahead_does_not_delay_a_restart():
    last = f"echo > third; {emit(0, 1, '--first 16000 --ticks 9000')}"
    reader = in_turn("full", cut_short(0, 11000), "exit 4", cut_short(11000, 5000), last)
    band = f"{after('third')}; {CHECK}"
    printed, report = finish(start([reader], [(1, band)], f"{TIGHT} --restarts 3"), 0)
    assert printed == "2500 frames: 25000 samples present, 0 missing, 0 wrong\n", printed
    expect_lines(report, "a0 25000 0 0 0 0 exited with 0, after 3 restarts")


def what_is_still_in_the_pipe_can_rule_a_restart_out():
    for name, tail, ending in [
        ("until", struct.pack("<4sIQI", b"ANTB", 1, 20000, 0), "reached the end"),
        ("garbage", b"?" * 20, "sent something that isn't a block"),
    ]:
        with open("tail", "wb") as file:
            file.write(tail)
        reader = in_turn(name, f"{emit(0, 1, '--ticks 11000')}; cat tail; echo > {name}; exit 3")
        band = f"{after(name)}; sleep 0.5; {CHECK}"
        _, report = finish(start([reader], [(1, band)], f"{TIGHT} --restarts 3", until=20000), 1)
        expect_lines(report, f"a0 11000 0 0 0 0 {ending}, and exited with 3")
        assert count_runs(name) == 1


def start_piling_up(name):
    """Starts a run whose band is stalled, and waits until its reader has used every spare pipe."""
    turns = [cut_short(0, 11000)] + [cut_short(11000 + 100 * i, 100) for i in range(20)]
    with open("reader", "w") as file:  # In the plan, it would count against --memory.
        file.write(in_turn(name, *turns))
    band = f"{after(name)}; {CHECK}"
    process = start([". ./reader"], [(1, band)], f"{TIGHT} --restarts 99")
    wait_until(lambda: count_runs(name) >= 8)
    time.sleep(0.5)
    assert count_runs(name) == 8
    return process


def restarts_wait_once_the_spare_pipes_are_used():
    process = start_piling_up("resumed")
    os.system("echo > resumed")
    printed, report = finish(process, 0)
    assert printed == "1300 frames: 13000 samples present, 0 missing, 0 wrong\n", printed
    expect_lines(report, "a0 13000 0 0 0 0 exited with 0, after 21 restarts")


def a_restart_that_is_waiting_does_not_follow_a_signal():
    process = start_piling_up("signaled")
    process.terminate()
    time.sleep(0.5)
    os.system("echo > signaled")
    _, report = finish(process, -signal.SIGTERM)
    assert report[3].endswith(" exited with 3, after 7 restarts"), report
    assert count_runs("signaled") == 8


the_others_wait_for_a_reader_that_is_slow_to_exit()
a_reader_that_only_closes_its_output_does_not_keep_the_run_open()
it_is_still_restarted_after_the_frames_have_gone_on()
a_full_read_ahead_does_not_delay_a_restart()
what_is_still_in_the_pipe_can_rule_a_restart_out()
restarts_wait_once_the_spare_pipes_are_used()
a_restart_that_is_waiting_does_not_follow_a_signal()
