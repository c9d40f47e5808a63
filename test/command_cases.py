#!/usr/bin/env python3
"""The owner's cases for `describe`, `check` and a bad plan, with their exact output."""
import struct
import sys

sys.dont_write_bytecode = True
from helpers import SINK, block, expect_command, expect_run, run_cases, write_plan


def describe_starts_nothing():
    antennas = dict.fromkeys(["north", "east", "south"], "echo started >&2")
    write_plan(antennas, {"low": (2, "echo started"), "high": (5, "echo started")})
    output = """antennas: 3, each with 6089 bytes of read-ahead
ticks in a frame: 53
band low: channels 0 to 1, 2739 bytes a frame
band high: channels 2 to 6, 6555 bytes a frame
"""
    expect_command("describe plan.json --memory 100K", 0, output)


def a_misspelled_plan_is_refused():
    write_plan({"north": block(1, 0, 10, 1000000)}, {"all": (1, f"echo started; {SINK}")}, untill=5)
    expect_run("", 2, "", "untill")


def check_counts_wrong_samples_whether_present_or_missing():
    def frame(tick, is_present, samples):
        return struct.pack("<4sIQQIIIB", b"BAND", 1, tick, 0, 1, 0, 2, is_present) + samples

    stream = frame(0, True, b"not made by emit") + frame(1, False, bytes(16)) + b"DONE"
    output = "2 frames: 2 samples present, 2 missing, 4 wrong\n"
    expect_command("check", 1, output, stdin=stream.decode())


run_cases(
    describe_starts_nothing,
    a_misspelled_plan_is_refused,
    check_counts_wrong_samples_whether_present_or_missing,
)
