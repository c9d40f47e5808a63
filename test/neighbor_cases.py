#!/usr/bin/env python3
"""The owner's cases for what one antenna, band or file mustn't cost another, with exact output."""
import json
import os
import subprocess
import sys

sys.dont_write_bytecode = True
from helpers import PROGRAM, block, header


def run(antennas, bands, options, exit_code, output, error=""):
    plan = {
        "antennas": [{"name": name, "command": line} for name, line in antennas.items()],
        "bands": [{"name": n, "channels": width, "command": line} for n, width, line in bands],
    }
    with open("plan.json", "w") as file:
        json.dump(plan, file)
    command = [PROGRAM, "run", "plan.json", *options.split()]
    result = subprocess.run(command, capture_output=True, text=True, timeout=50)
    assert (result.returncode, result.stdout) == (exit_code, output), result
    assert error in result.stderr, result


def zeros(channels, first, ticks):
    return f"{header(channels, first, ticks)}; head -c {channels * ticks * 8} /dev/zero"


def after(path):
    return f"until [ -e {path} ]; do sleep 0.05; done"


def crashing_readers_do_not_starve_a_healthy_one():
    north = f"{header(64, 0, 240000)}; timeout 7 head -c 122880000 /dev/zero; touch sent"
    antennas = {"north": north} | {f"dead{i}": "[ -e sent ] || exit 3" for i in range(1, 5)}
    options = "--max-frame-ticks 1000 --patience 100ms --restarts 1000000 --report report.txt"
    error = "antenna dead4: the reader exited with 3, so it's being restarted"
    run(antennas, [("all", 64, "wc -c")], options, 0, "615608644\n", error)


def restarts_stay_prompt():
    crash = "echo >> east.runs; [ $(wc -l < east.runs) -gt 100 ] || exit 3"
    antennas = {"north": block(1, 0, 30, 1000000), "east": f"{crash}; {block(1, 0, 30, 2000000)}"}
    output = """1934318574 652
3 frames, with data from tick 0 to 29

antenna  accepted  missing  early  late  repeated  reader
north          30        0      0     0         0  exited with 0
east           30        0      0     0         0  exited with 0, after 100 restarts

band  channels  frames read  lost  analysis
all        0-0            3     0  exited with 0

pair   with   ticks  coverage
north  east      30    100.0%
"""
    options = "--max-frame-ticks 10 --patience 1m --restarts 1000"
    run(antennas, [("all", 1, "cksum")], options, 0, output)


def a_reader_stays_far_ahead():
    north = [zeros(64, 0, 44000), "touch n1", after("e1")]
    north += [zeros(64, 44000, 19000), "touch n2", after("e2"), zeros(64, 63000, 11000), "touch n3"]
    east = [after("n1"), zeros(64, 0, 19000), "sleep 0.3; touch e1", after("n2")]
    east += [zeros(64, 19000, 11000), "sleep 0.3; touch e2", after("n3"), zeros(64, 30000, 44000)]
    output = """76698184
73 frames, with data from tick 0 to 73999

antenna  accepted  missing  early  late  repeated  reader
north       74000        0      0     0         0  exited with 0
east        74000        0      0     0         0  exited with 0

band  channels  frames read  lost  analysis
all       0-63           73     0  exited with 0

pair   with   ticks  coverage
north  east   74000    100.0%
"""
    run({"north": "; ".join(north), "east": "; ".join(east)}, [("all", 64, "wc -c")], "", 0, output)


def a_report_that_is_a_link():
    os.mkdir("spool")
    os.mkdir("logs")
    open("spool/notes", "w").close()
    os.symlink("spool/high.frames", "near")
    os.symlink("../near", "logs/far")
    os.symlink("spool/report.txt", "fine")

    antennas = {"north": block(2, 0, 50, 1000000)}
    bands = [("low", 1, "cat > /dev/null"), ("high", 1, "exit 3")]
    options = "--max-frame-ticks 10 --spool spool --report"
    run(antennas, bands, f"{options} near", 2, "", "--report")
    run(antennas, bands, f"{options} logs/far", 2, "", "--report")
    saving = "band high: the analysis exited with 3, so its frames are being saved"
    run(antennas, bands, f"{options} fine", 1, "", saving)
    assert sorted(os.listdir("spool")) == ["high.frames", "notes", "report.txt"]
    assert subprocess.getoutput("cksum < spool/high.frames") == "2268212670 634"
    with open("spool/report.txt") as report:
        assert report.readline() == "5 frames, with data from tick 0 to 49\n"


crashing_readers_do_not_starve_a_healthy_one()
restarts_stay_prompt()
a_reader_stays_far_ahead()
a_report_that_is_a_link()
