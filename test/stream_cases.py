#!/usr/bin/env python3
"""The owner's cases for lining the readers' streams up, with their exact output."""
import sys

sys.dont_write_bytecode = True
from helpers import SINK, after, block, expect_run, header, run_cases, write_plan, zeros


def a_reader_stays_far_ahead():
    north = [zeros(64, 0, 44000), "touch n1", after("e1")]
    north += [zeros(64, 44000, 19000), "touch n2", after("e2"), zeros(64, 63000, 11000), "touch n3"]
    east = [after("n1"), zeros(64, 0, 19000), "sleep 0.3; touch e1", after("n2")]
    east += [zeros(64, 19000, 11000), "sleep 0.3; touch e2", after("n3"), zeros(64, 30000, 44000)]
    output = """76698184
73 frames, with data from tick 0 to 73999

antenna  accepted  missing  early  late  repeated  reader
north       74000        0      0     0         0  exited with 0
east        74000        0      0     0         0  exited with 0

band  channels  frames read  lost  analysis
all       0-63           73     0  exited with 0

pair   with   ticks  coverage
north  east   74000    100.0%
"""
    write_plan({"north": "; ".join(north), "east": "; ".join(east)}, {"all": (64, "wc -c")})
    expect_run("", 0, output)


def broken_streams_keep_their_whole_rows():
    antennas = {
        "north": block(2, 0, 30, 1000000),
        "east": f"{header(2, 0, 30)}; seq 2000000 2000024",
        "south": f"{block(2, 0, 10, 3000000)}; {header(3, 10, 10)}; exec sleep 60",
        "west": f"{block(2, 5, 20, 4000000)}; {header(2, 2**62 + 1, 1)}; exec sleep 60",
    }
    write_plan(antennas, {"all": (2, "cksum")})
    output = """1858693167 2152
3 frames, with data from tick 0 to 29

antenna  accepted  missing  early  late  repeated  reader
north          30        0      0     0         0  exited with 0
east           12       18      0     0         0  ended in the middle of a block, and exited with 0
south          10       20      0     0         0  sent a block with the wrong number of channels, and was stopped
west           20       10      0     0         0  sent a time stamp above 2^62, and was stopped

band  channels  frames read  lost  analysis
all        0-1            3     0  exited with 0

pair   with   ticks  coverage
north  east      12     40.0%
north  south     10     33.3%
north  west      20     66.6%
east   south     10     33.3%
east   west       7     23.3%
south  west       5     16.6%
"""
    expect_run("--max-frame-ticks 10", 1, output)


def a_long_gap_is_skipped():
    antennas = {
        "north": f"{block(3, 1000, 12, 1000000)}; {block(3, 10**12, 8, 2000000)}",
        "east": f"{block(3, 1010, 10, 3000000)}; {block(3, 10**12 + 4, 2, 4000000)}",
    }
    write_plan(antennas, {"low": (1, SINK), "high": (2, "cksum")}, **{"from": 1003})
    output = """4121516911 1508
4 frames, with data from tick 1003 to 1000000000007

antenna  accepted       missing  early  late  repeated  reader
north          17  999999998988      3     0         0  exited with 0
east           12  999999998993      0     0         0  exited with 0

band  channels  frames read  lost  analysis
low        0-0            4     0  exited with 0
high       1-2            4     0  exited with 0

pair   with          ticks  coverage
north  east              4      0.0%
"""
    expect_run("--max-frame-ticks 10", 0, output)


run_cases(a_reader_stays_far_ahead, broken_streams_keep_their_whole_rows, a_long_gap_is_skipped)
