#!/usr/bin/env python3
"""The owner's cases for --spool, with their exact output."""
import json
import os
import subprocess
import sys

sys.dont_write_bytecode = True
from helpers import PROGRAM, block

SINK = "cat > /dev/null"
ANTENNAS = "antenna  accepted  missing  early  late  repeated  reader"
BANDS = "band  channels  frames read  saved  lost  analysis"
PAIRS = "pair   with   ticks  coverage"


def run(readers, low, high, options, exit_code, output, error=""):
    plan = {
        "antennas": [{"name": n, "command": line} for n, line in zip(["north", "east"], readers)],
        "bands": [
            {"name": "low", "channels": 1, "command": low},
            {"name": "high", "channels": high[0], "command": high[1]},
        ],
    }
    with open("plan.json", "w") as file:
        json.dump(plan, file)
    command = [PROGRAM, "run", "plan.json", "--spool", "spool", *options.split()]
    result = subprocess.run(command, capture_output=True, text=True, timeout=50)
    assert (result.returncode, result.stdout) == (exit_code, output), result
    assert error in result.stderr, result


def take_saved(*names):
    """Checks that these are all that the run left, and returns what cksum says of each."""
    assert sorted(os.listdir("spool")) == [*names, "notes"]
    sums = [subprocess.getoutput(f"cksum < spool/{name}") for name in names]
    for name in names:
        os.remove(f"spool/{name}")
    return sums


def a_slow_band():
    east = f"{block(3, 2500, 5000, 2000000)}; {block(3, 10000, 10000, 3000000)}"
    readers = [block(3, 0, 20000, 1000000), east]
    options = "--max-frame-ticks 100 --memory 512K"
    output = f"""3214506373 687204
200 frames, with data from tick 0 to 19999

{ANTENNAS}
north       20000        0      0     0         0  exited with 0
east        15000     5000      0     0         0  exited with 0

{BANDS}
low        0-0          200      0     0  exited with 0
high       1-2          200      0     0  exited with 0

{PAIRS}
north  east   15000     75.0%
"""
    after_low = "until [ -e low.done ]; do sleep 0.1; done; cksum"
    both = f"1279194861 367204\n{output}"
    run(readers, "cksum; touch low.done", (2, after_low), options, 0, both)
    full = "band high: its spool is full"
    run(readers, SINK, (2, "sleep 2; cksum"), f"{options} --spool-limit 20K", 0, output, full)
    take_saved()


def a_band_that_dies_in_mid_frame():
    pause = "until [ -e died ]; do sleep 0.1; done; sleep 1"
    readers = [f"{block(3, 0, 100, 1000000)}; {pause}; {block(3, 150, 45, 2000000)}"]
    high = (2, "dd bs=1 count=515 of=/dev/null 2> /dev/null; touch died; exit 3")
    output = f"""15 frames, with data from tick 0 to 194

{ANTENNAS}
north         145       50      0     0         0  exited with 0

{BANDS}
low        0-0           15      0     0  exited with 0
high       1-2            2     12     1  exited with 3 before its input ended

{PAIRS}
"""
    saving = "band high: the analysis exited with 3, so its frames are being saved"
    run(readers, SINK, high, "--max-frame-ticks 10", 1, output, saving)
    run(readers, SINK, high, "--max-frame-ticks 10", 2, "", "high.frames")
    assert take_saved("high.frames") == ["3650453267 2476"]


def a_saved_file_that_fills():
    readers = [f"{{ {block(2, 0, 50, 1000000)}; }} > rows; sleep 1; cat rows; exec sleep 60"]
    output = f"""5 frames, with data from tick 0 to 49

{ANTENNAS}
north          50        0      0     0         0  was stopped

{BANDS}
low        0-0            5      0     0  exited with 0
high       1-1            0      3     2  exited with 3 before its input ended

{PAIRS}
"""
    options = "--max-frame-ticks 10 --spool-limit 378"
    run(readers, SINK, (1, "exit 3"), options, 1, output, "band high: its spool is full")
    assert take_saved("high.frames")[0].endswith(" 378")


def every_band_dies():
    readers = [f"{block(2, 0, 20, 1000000)}; sleep 2; {block(2, 20, 20, 2000000)}"]
    output = f"""4 frames, with data from tick 0 to 39

{ANTENNAS}
north          40        0      0     0         0  exited with 0

{BANDS}
low        0-0            1      3     0  exited with 0 before its input ended
high       1-1            0      4     0  exited with 4 before its input ended

{PAIRS}
"""
    low = "dd bs=1 count=126 of=/dev/null 2> /dev/null"
    saving = "band low: the analysis exited with 0, so its frames are being saved"
    run(readers, low, (1, "exit 4"), "--max-frame-ticks 10", 1, output, saving)
    take_saved("high.frames", "low.frames")


def a_limit_below_one_frame():
    readers, options = [block(3, 0, 20, 1000000)], "--max-frame-ticks 10 --spool-limit 205"
    run(readers, f"echo started; {SINK}", (2, SINK), options, 2, "", "--spool-limit")


os.mkdir("spool")
open("spool/notes", "w").close()
a_slow_band()
a_band_that_dies_in_mid_frame()
a_saved_file_that_fills()
every_band_dies()
a_limit_below_one_frame()
