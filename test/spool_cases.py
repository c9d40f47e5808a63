#!/usr/bin/env python3
"""The owner's cases for slow and dead bands and --spool, with their exact output."""
import os
import subprocess
import sys

sys.dont_write_bytecode = True
from helpers import SINK, after, block, expect_run, run_cases, write_plan

SHORT = "--spool spool --max-frame-ticks 10"
ANTENNAS = "antenna  accepted  missing  early  late  repeated  reader"
BANDS = "band  channels  frames read  saved  lost  analysis"
PAIRS = "pair   with   ticks  coverage"


def plan(readers, low, high):
    """Also makes the spool's folder, with a file in it that the run has to leave alone."""
    write_plan(dict(zip(["north", "east"], readers)), {"low": (1, low), "high": high})
    os.makedirs("spool", exist_ok=True)
    open("spool/notes", "w").close()


def expect_saved(*names):
    """Checks that these are all that the run left, and returns what cksum says of each."""
    assert sorted(os.listdir("spool")) == [*names, "notes"]
    return [subprocess.getoutput(f"cksum < spool/{name}") for name in names]


def a_dead_band_with_no_spool_stops_the_run():
    high = (1, "dd bs=1 count=200 of=/dev/null 2> /dev/null; sleep 1; exit 3")
    plan([f"{block(2, 0, 35, 1000000)}; exec sleep 60"], "cksum", high)
    output = f"""3140824675 508
4 frames, with data from tick 0 to 34

{ANTENNAS}
north          35        0      0     0         0  was stopped

band  channels  frames read  lost  analysis
low        0-0            4     0  exited with 0
high       1-1            1     3  exited with 3 before its input ended

{PAIRS}
"""
    stopping = "band high: the analysis exited with 3, so the run is stopping"
    expect_run("--max-frame-ticks 10", 1, output, stopping)


def a_slow_band():
    east = f"{block(3, 2500, 5000, 2000000)}; {block(3, 10000, 10000, 3000000)}"
    readers = [block(3, 0, 20000, 1000000), east]
    options = "--spool spool --max-frame-ticks 100 --memory 512K"
    output = f"""3214506373 687204
200 frames, with data from tick 0 to 19999

{ANTENNAS}
north       20000        0      0     0         0  exited with 0
east        15000     5000      0     0         0  exited with 0

{BANDS}
low        0-0          200      0     0  exited with 0
high       1-2          200      0     0  exited with 0

{PAIRS}
north  east   15000     75.0%
"""
    plan(readers, "cksum; touch low.done", (2, f"{after('low.done')}; cksum"))
    expect_run(options, 0, f"1279194861 367204\n{output}")
    plan(readers, SINK, (2, "sleep 2; cksum"))
    expect_run(f"{options} --spool-limit 20K", 0, output, "band high: its spool is full")
    expect_saved()


def a_band_that_dies_in_mid_frame():
    pause = f"{after('died')}; sleep 1"
    readers = [f"{block(3, 0, 100, 1000000)}; {pause}; {block(3, 150, 45, 2000000)}"]
    high = (2, "dd bs=1 count=515 of=/dev/null 2> /dev/null; touch died; exit 3")
    output = f"""15 frames, with data from tick 0 to 194

{ANTENNAS}
north         145       50      0     0         0  exited with 0

{BANDS}
low        0-0           15      0     0  exited with 0
high       1-2            2     12     1  exited with 3 before its input ended

{PAIRS}
"""
    saving = "band high: the analysis exited with 3, so its frames are being saved"
    plan(readers, SINK, high)
    expect_run(SHORT, 1, output, saving)
    expect_run(SHORT, 2, "", "high.frames")
    assert expect_saved("high.frames") == ["3650453267 2476"]


def a_saved_file_that_fills():
    readers = [f"{{ {block(2, 0, 50, 1000000)}; }} > rows; sleep 1; cat rows; exec sleep 60"]
    output = f"""5 frames, with data from tick 0 to 49

{ANTENNAS}
north          50        0      0     0         0  was stopped

{BANDS}
low        0-0            5      0     0  exited with 0
high       1-1            0      3     2  exited with 3 before its input ended

{PAIRS}
"""
    plan(readers, SINK, (1, "exit 3"))
    expect_run(f"{SHORT} --spool-limit 378", 1, output, "band high: its spool is full")
    assert expect_saved("high.frames")[0].endswith(" 378")


def every_band_dies():
    readers = [f"{block(2, 0, 20, 1000000)}; sleep 2; {block(2, 20, 20, 2000000)}"]
    output = f"""4 frames, with data from tick 0 to 39

{ANTENNAS}
north          40        0      0     0         0  exited with 0

{BANDS}
low        0-0            1      3     0  exited with 0 before its input ended
high       1-1            0      4     0  exited with 4 before its input ended

{PAIRS}
"""
    low = "dd bs=1 count=126 of=/dev/null 2> /dev/null"
    saving = "band low: the analysis exited with 0, so its frames are being saved"
    plan(readers, low, (1, "exit 4"))
    expect_run(SHORT, 1, output, saving)
    expect_saved("high.frames", "low.frames")


def a_limit_below_one_frame():
    plan([block(3, 0, 20, 1000000)], f"echo started; {SINK}", (2, SINK))
    expect_run(f"{SHORT} --spool-limit 205", 2, "", "--spool-limit")
    expect_saved()


run_cases(
    a_dead_band_with_no_spool_stops_the_run,
    a_slow_band,
    a_band_that_dies_in_mid_frame,
    a_saved_file_that_fills,
    every_band_dies,
    a_limit_below_one_frame,
)
