#!/usr/bin/env python3
"""The owner's cases for what one antenna, band or file mustn't cost another, with exact output."""
import json
import os
import subprocess
import sys

sys.dont_write_bytecode = True
from helpers import PROGRAM, block


def run(antennas, bands, options, exit_code, output, error=""):
    plan = {
        "antennas": [{"name": name, "command": line} for name, line in antennas.items()],
        "bands": [{"name": n, "channels": width, "command": line} for n, width, line in bands],
    }
    with open("plan.json", "w") as file:
        json.dump(plan, file)
    command = [PROGRAM, "run", "plan.json", *options.split()]
    result = subprocess.run(command, capture_output=True, text=True, timeout=50)
    assert (result.returncode, result.stdout) == (exit_code, output), result
    assert error in result.stderr, result


def a_report_that_is_a_link():
    os.mkdir("spool")
    os.mkdir("logs")
    open("spool/notes", "w").close()
    os.symlink("spool/high.frames", "near")
    os.symlink("../near", "logs/far")
    os.symlink("spool/report.txt", "fine")

    antennas = {"north": block(2, 0, 50, 1000000)}
    bands = [("low", 1, "cat > /dev/null"), ("high", 1, "exit 3")]
    options = "--max-frame-ticks 10 --spool spool --report"
    run(antennas, bands, f"{options} near", 2, "", "--report")
    run(antennas, bands, f"{options} logs/far", 2, "", "--report")
    saving = "band high: the analysis exited with 3, so its frames are being saved"
    run(antennas, bands, f"{options} fine", 1, "", saving)
    assert sorted(os.listdir("spool")) == ["high.frames", "notes", "report.txt"]
    assert subprocess.getoutput("cksum < spool/high.frames") == "2268212670 634"
    with open("spool/report.txt") as report:
        assert report.readline() == "5 frames, with data from tick 0 to 49\n"


a_report_that_is_a_link()
