#!/usr/bin/env python3
"""The owner's runs that depend on real speed, so they need four cores with nothing else to do.

Run it in an empty folder, with the built program's path in PROGRAM."""
import os
import signal
import subprocess
import sys
import time

sys.dont_write_bytecode = True
sys.path.insert(0, os.path.join(os.path.dirname(os.path.abspath(__file__)), "..", "test"))
from helpers import emit, expect_lines, finish, start

SINK = "cat > /dev/null"


def only_the_slow_band_is_stopped():
    bands = [(1, "dd bs=4 of=/dev/null"), (1, SINK)]
    for _ in range(12):
        process = start([emit(0, 2, "--ticks 1000000000")], bands, "--grace 1s", subprocess.DEVNULL)
        time.sleep(1)
        process.terminate()
        _, report = finish(process, -signal.SIGTERM)
        expect_lines(report, f"b1 1-1 {report[0].split()[0]} 0 exited with 0")


only_the_slow_band_is_stopped()
