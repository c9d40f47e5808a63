#!/usr/bin/env python3
"""Readers that crash, with real pipes and processes."""
import os
import random
import shutil
import signal
import struct
import subprocess
import sys
import time

sys.dont_write_bytecode = True
from helpers import CHECK, SINK, after, emit, expect_lines, finish, has_bytes, header, in_turn, once
from helpers import peak_memory, promised_memory, read_bytes, start, wait_until, zeros

SHORT = "--max-frame-ticks 10"

# A stalled band's pipe and the read-ahead then take about 5,500 rows of one channel.
TIGHT = f"{SHORT} --memory 70K"


def the_others_wait_for_a_reader_that_is_slow_to_exit():
    first = f"{emit(1, 1, '--ticks 5')}; exec >&-; sleep 0.5; exit 3"
    slow = in_turn("slow", first, emit(1, 1, "--first 5 --ticks 25"))
    _, report = finish(start([emit(0, 1, "--ticks 30"), slow], [(1, CHECK)], "--restarts 1"), 0)
    expect_lines(report, "a1 30 0 0 0 0 exited with 0, after 1 restart")


def a_reader_that_only_closes_its_output_does_not_keep_the_run_open():
    closed = f"{emit(0, 1, '--ticks 5')}; exec >&-; sleep 300"
    _, report = finish(start([closed], [(1, CHECK)], "--restarts 1"), 0)
    expect_lines(report, "a0 5 0 0 0 0 was stopped")


def it_is_still_restarted_after_the_frames_have_gone_on():
    steady = f"{emit(0, 1, '--ticks 10')}; {after('back')}"
    first = f"{emit(1, 1, '--ticks 5')}; printf ANTB; exec >&-; {once('[ -s seen ]')}; exit 3"
    closing = in_turn("closing", first, f"echo > back; {emit(1, 1, '--first 5 --ticks 25')}")
    options = f"{SHORT} --restarts 1 --patience 1h"
    _, report = finish(start([steady, closing], [(1, f"tee seen | {CHECK}")], options), 0)
    expect_lines(report, "a1 25 5 0 5 0 exited with 0, after 1 restart")


def count_runs(name):
    return os.path.getsize(f"{name}.runs") if has_bytes(f"{name}.runs") else 0


def cut_short(first, ticks):
    """A command for a0 that writes these rows, and crashes in the one after."""
    rows = emit(0, 1, f"--first {first} --ticks {ticks + 1} --block-ticks 77")
    return f"{rows} | head -c -3; exit 3"


def a_full_read_ahead_does_not_delay_a_restart():
    last = f"echo > third; {emit(0, 1, '--first 16000 --ticks 9000')}"
    reader = in_turn("full", cut_short(0, 11000), "exit 4", cut_short(11000, 5000), last)
    band = f"{after('third')}; {CHECK}"
    printed, report = finish(start([reader], [(1, band)], f"{TIGHT} --restarts 3"), 0)
    assert printed == "2500 frames: 25000 samples present, 0 missing, 0 wrong\n", printed
    expect_lines(report, "a0 25000 0 0 0 0 exited with 0, after 3 restarts")


def what_is_still_in_the_pipe_can_rule_a_restart_out():
    for name, tail, ending in [
        ("until", struct.pack("<4sIQI", b"ANTB", 1, 20000, 0), "reached the end"),
        ("garbage", b"?" * 20, "sent something that isn't a block"),
    ]:
        with open("tail", "wb") as file:
            file.write(tail)
        reader = in_turn(name, f"{emit(0, 1, '--ticks 11000')}; cat tail; echo > {name}; exit 3")
        band = f"{after(name)}; sleep 0.5; {CHECK}"
        _, report = finish(start([reader], [(1, band)], f"{TIGHT} --restarts 3", until=20000), 1)
        expect_lines(report, f"a0 11000 0 0 0 0 {ending}, and exited with 3")
        assert count_runs(name) == 1


def start_piling_up(name):
    """Starts a run whose band is stalled, and waits until its reader has used every spare pipe."""
    turns = [cut_short(0, 11000)] + [cut_short(11000 + 100 * i, 100) for i in range(20)]
    with open("reader", "w") as file:  # In the plan, it would count against --memory.
        file.write(in_turn(name, *turns))
    band = f"{after(name)}; {CHECK}"
    process = start([". ./reader"], [(1, band)], f"{TIGHT} --restarts 99")
    wait_until(lambda: count_runs(name) >= 8)
    time.sleep(0.5)
    assert count_runs(name) == 8
    return process


def restarts_wait_once_the_spare_pipes_are_used():
    process = start_piling_up("resumed")
    os.system("echo > resumed")
    printed, report = finish(process, 0)
    assert printed == "1300 frames: 13000 samples present, 0 missing, 0 wrong\n", printed
    expect_lines(report, "a0 13000 0 0 0 0 exited with 0, after 21 restarts")


def a_restart_that_is_waiting_does_not_follow_a_signal():
    process = start_piling_up("signaled")
    process.terminate()
    time.sleep(0.5)
    os.system("echo > signaled")
    _, report = finish(process, -signal.SIGTERM)
    assert report[3].endswith(" exited with 3, after 7 restarts"), report
    assert count_runs("signaled") == 8


def many_readers_crash_at_once_at_any_byte(megabytes):
    rng = random.Random(megabytes)
    block_bytes, rows = 20 + 3 * 16, [0] * 12
    for antenna in range(12):
        turns = []
        for _ in range(10):
            size = rng.randrange(rng.choice([40, 2000, 300_000]))
            stream = emit(antenna, 2, f"--first {rows[antenna]} --ticks 20000 --block-ticks 3")
            turns.append(f"{stream} | head -c {size}; {rng.choice(['exit 3', 'kill -KILL $$'])}")
            rows[antenna] += size // block_bytes * 3 + max(size % block_bytes - 20, 0) // 16
        # A leftover holds the lock, so a new reader only gets it if all of the old one has gone.
        lock = f"exec 9> {antenna}.lock; flock -n 9 || touch overlap; sleep 300 > /dev/null &"
        with open(f"reader{antenna}", "w") as file:
            file.write(f"{lock} {in_turn(f'{megabytes}-{antenna}', *turns)}")

    readers = [f". ./reader{antenna}" for antenna in range(12)]
    options = f"--memory {megabytes}M --restarts 10 --patience 1m"
    process = start(readers, [(2, f"sleep 1; {CHECK}")], options, subprocess.DEVNULL)
    printed, report = finish(process, 0)
    assert f" {sum(rows) * 2} samples present" in printed and not os.path.exists("overlap")
    for antenna, count in enumerate(rows):
        counts = f"{count} {max(rows) - count} 0 0 0"
        expect_lines(report, f"a{antenna} {counts} exited with 0, after 10 restarts")


def endless_crashes_stop_nobody_and_are_all_counted():
    readers = [emit(0, 1, "--ticks 30")] + [f"echo >> loop{i}.runs; exit 3" for i in range(3)]
    options = f"{SHORT} --memory 1M --restarts 1000000000000 --patience 500ms"
    process = start(readers, [(1, f"tee going | {CHECK}")], options, subprocess.DEVNULL)
    try:
        wait_until(lambda: has_bytes("going") and count_runs("loop0") > 300)
        assert peak_memory(process) <= promised_memory(1, 5)
        assert len(os.listdir(f"/proc/{process.pid}/fd")) < 100
    finally:
        process.terminate()
    _, report = finish(process, -signal.SIGTERM)
    for i in range(3):
        line, restarts = report[4 + i], int(report[4 + i].split()[-2])
        # The last reader may have been stopped before it could note its run.
        unnoted = restarts + 1 - count_runs(f"loop{i}")
        assert unnoted == 0 or (unnoted == 1 and "was stopped" in line), line


def endless_crashes_do_not_keep_a_band_from_its_spool():
    readers = [f"{emit(0, 1, '--ticks 6000')}; sleep 300"] + ["exit 3"] * 30
    band = f"sleep 1; head -c 1000000 > /dev/null; echo > fed; {SINK}"
    options = "--restarts 1000000000 --patience 100ms --spool ."
    process = start(readers, [(1, band)], options, subprocess.DEVNULL)
    try:
        wait_until(lambda: has_bytes("fed"))
    finally:
        process.terminate()
    finish(process, -signal.SIGTERM)


def a_stream_stays_open_however_long_its_restart_has_to_wait():
    # Its one row waits for the others, and its repeated ones keep the exchange busy.
    repeat = zeros(1, 0, 10**7)
    busy = f"{emit(0, 1, '--ticks 1')}; {header(1, 10**7, 0)}; until [ -s all ]; do {repeat}; done"
    again = [f"echo >> again.runs; {emit(i, 1, '--ticks 1')}" for i in range(1, 41)]
    crashing = [in_turn(f"turn{i}", f"{after('go')}; exit 3", line) for i, line in enumerate(again)]
    options = "--restarts 1 --patience 1h"
    process = start([busy, *crashing], [(1, CHECK)], options, subprocess.DEVNULL)
    wait_until(lambda: count_runs("turn39") == 1)
    os.system("echo > go")
    wait_until(lambda: count_runs("again") >= 10)
    process.send_signal(signal.SIGSTOP)
    time.sleep(3.5)
    process.send_signal(signal.SIGCONT)
    try:
        wait_until(lambda: count_runs("again") == 40)
    finally:
        os.system("echo > all")
    assert " 41 samples present" in finish(process, 0)[0]


def a_reader_that_outlives_its_tracker_is_not_joined_by_another():
    survivor = f"sleep 0.5; {emit(0, 1, '--ticks 10')}; echo > gone"
    second = f"[ -e gone ] && {emit(0, 1, '--first 10 --ticks 10')}"
    reader = in_turn("orphan", f"({survivor}) & kill -KILL $PPID; wait", second)
    _, report = finish(start([reader], [(1, CHECK)], "--restarts 1"), 0)
    expect_lines(report, "a0 20 0 0 0 0 exited with 0, after 1 restart")


def a_command_that_cannot_be_started_again_leaves_the_run_going():
    os.mkdir("path")
    os.symlink(shutil.which("sh"), "path/sh")
    usual = os.environ["PATH"]
    restore = f"PATH='{usual}'"
    wait = once("grep -q restarted errors")
    readers = [
        f"{restore}; {wait}; {emit(0, 1, '--ticks 30')}",
        f"{restore}; {emit(1, 1, '--ticks 5')}; rm path/sh; exit 3",
    ]
    with open("errors", "w") as errors:
        os.environ["PATH"] = os.path.abspath("path")
        process = start(readers, [(1, CHECK)], "--restarts 5 --patience 1h", errors)
        os.environ["PATH"] = usual
    _, report = finish(process, 1)
    expect_lines(report, "a0 30 0 0 0 0 exited with 0", "a1 5 25 0 0 0 exited with 3")
    said = read_bytes("errors").decode()
    reason = "can't be restarted: no such file or folder"
    assert said == f"antenna a1: the reader exited with 3, and {reason}\n", said


the_others_wait_for_a_reader_that_is_slow_to_exit()
a_reader_that_only_closes_its_output_does_not_keep_the_run_open()
it_is_still_restarted_after_the_frames_have_gone_on()
a_full_read_ahead_does_not_delay_a_restart()
what_is_still_in_the_pipe_can_rule_a_restart_out()
restarts_wait_once_the_spare_pipes_are_used()
a_restart_that_is_waiting_does_not_follow_a_signal()
many_readers_crash_at_once_at_any_byte(megabytes=1)
many_readers_crash_at_once_at_any_byte(megabytes=64)
endless_crashes_stop_nobody_and_are_all_counted()
endless_crashes_do_not_keep_a_band_from_its_spool()
a_stream_stays_open_however_long_its_restart_has_to_wait()
a_reader_that_outlives_its_tracker_is_not_joined_by_another()
a_command_that_cannot_be_started_again_leaves_the_run_going()
