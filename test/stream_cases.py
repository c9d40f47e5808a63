#!/usr/bin/env python3
"""The owner's cases for lining the readers' streams up, with their exact output."""
import sys

sys.dont_write_bytecode = True
from helpers import after, expect_run, run_cases, write_plan, zeros


def a_reader_stays_far_ahead():
    north = [zeros(64, 0, 44000), "touch n1", after("e1")]
    north += [zeros(64, 44000, 19000), "touch n2", after("e2"), zeros(64, 63000, 11000), "touch n3"]
    east = [after("n1"), zeros(64, 0, 19000), "sleep 0.3; touch e1", after("n2")]
    east += [zeros(64, 19000, 11000), "sleep 0.3; touch e2", after("n3"), zeros(64, 30000, 44000)]
    output = """76698184
73 frames, with data from tick 0 to 73999

antenna  accepted  missing  early  late  repeated  reader
north       74000        0      0     0         0  exited with 0
east        74000        0      0     0         0  exited with 0

band  channels  frames read  lost  analysis
all       0-63           73     0  exited with 0

pair   with   ticks  coverage
north  east   74000    100.0%
"""
    write_plan({"north": "; ".join(north), "east": "; ".join(east)}, {"all": (64, "wc -c")})
    expect_run("", 0, output)


run_cases(a_reader_stays_far_ahead)
