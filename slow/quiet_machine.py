#!/usr/bin/env python3
"""The owner's runs that depend on real speed, so they need four cores with nothing else to do.

Run it in an empty folder, with the built program's path in PROGRAM."""
import os
import signal
import subprocess
import sys
import time

sys.dont_write_bytecode = True
sys.path.insert(0, os.path.join(os.path.dirname(os.path.abspath(__file__)), "..", "test"))
from helpers import SINK, emit, expect_lines, finish, start

# It has a block due every 10 ms, and drops any that is overdue by more than its slack.
LIVE = """
import struct, sys, time

channels, ticks, seconds = map(int, sys.argv[1:4])
slack, start, samples = float(sys.argv[4]), time.monotonic(), bytes(channels * ticks * 8)
for index in range(seconds * 100):
    late = time.monotonic() - start - index / 100
    time.sleep(max(-late, 0))
    if late <= slack:
        sys.stdout.buffer.write(struct.pack("<4sIQI", b"ANTB", channels, index * ticks, ticks))
        sys.stdout.buffer.write(samples)
        sys.stdout.buffer.flush()
"""


def live(channels, ticks, seconds, slack):
    return f"python3 live.py {channels} {ticks} {seconds} {slack}"


def expect_all_rows(process, healthy, rows):
    process.communicate(timeout=300)
    with open("report") as file:
        accepted = [int(line.split()[1]) for line in file.readlines()[3 : 3 + healthy]]
    assert accepted == [rows] * healthy, accepted


def seconds_beside(other, options):
    readers = [emit(i, 1024, "--ticks 100000") for i in range(2)] + [other] * 4
    started = time.monotonic()
    process = start(readers, [(512, SINK)] * 2, options, subprocess.DEVNULL, until=100000)
    expect_all_rows(process, 2, 100000)
    return time.monotonic() - started


def restarts_cost_about_as_much_as_readers_that_loop():
    looping = seconds_beside('while :; do sh -c "exit 3"; done', "")
    restarted = seconds_beside("exit 3", "--restarts 1000000")
    assert restarted < 1.25 * looping, (restarted, looping)


def live_readers_lose_nothing_to_restarts():
    readers = [live(1024, 25, 10, 1)] * 2 + ["exit 3"] * 4
    for restarts in [1000, 1000000]:
        options = f"--restarts {restarts} --patience 500ms"
        process = start(readers, [(512, SINK)] * 2, options, subprocess.DEVNULL, until=25000)
        expect_all_rows(process, 2, 25000)


def live_readers_lose_nothing_to_a_silent_one():
    readers = [live(1024, 25, 16, 1)] * 8 + ["sleep 16"]
    for bands in [4, 64]:
        options = "--memory 4G --patience 10s --spool ."
        process = start(readers, [(1024 // bands, SINK)] * bands, options, subprocess.DEVNULL)
        expect_all_rows(process, 8, 40000)


def a_live_reader_that_is_far_ahead_loses_nothing():
    reader = live(64, 100, 15, 0.5)
    expect_all_rows(start([reader, f"sleep 4.5; {reader}"], [(64, SINK)]), 2, 150000)


def only_the_slow_band_is_stopped():
    bands = [(1, "dd bs=4 of=/dev/null"), (1, SINK)]
    for _ in range(12):
        process = start([emit(0, 2, "--ticks 1000000000")], bands, "--grace 1s", subprocess.DEVNULL)
        time.sleep(1)
        process.terminate()
        _, report = finish(process, -signal.SIGTERM)
        expect_lines(report, f"b1 1-1 {report[0].split()[0]} 0 exited with 0")


with open("live.py", "w") as program:
    program.write(LIVE)
restarts_cost_about_as_much_as_readers_that_loop()
live_readers_lose_nothing_to_restarts()
live_readers_lose_nothing_to_a_silent_one()
a_live_reader_that_is_far_ahead_loses_nothing()
only_the_slow_band_is_stopped()
