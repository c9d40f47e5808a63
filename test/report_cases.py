#!/usr/bin/env python3
"""The owner's cases for --report, with their exact output."""
import os
import subprocess
import sys

sys.dont_write_bytecode = True
from helpers import SINK, block, expect_run, run_cases, write_plan


def a_report_that_is_a_link():
    os.mkdir("spool")
    os.mkdir("logs")
    open("spool/notes", "w").close()
    os.symlink("spool/high.frames", "near")
    os.symlink("../near", "logs/far")
    os.symlink("spool/report.txt", "fine")

    write_plan({"north": block(2, 0, 50, 1000000)}, {"low": (1, SINK), "high": (1, "exit 3")})
    options = "--max-frame-ticks 10 --spool spool --report"
    expect_run(f"{options} near", 2, "", "--report")
    expect_run(f"{options} logs/far", 2, "", "--report")
    saving = "band high: the analysis exited with 3, so its frames are being saved"
    expect_run(f"{options} fine", 1, "", saving)
    assert sorted(os.listdir("spool")) == ["high.frames", "notes", "report.txt"]
    assert subprocess.getoutput("cksum < spool/high.frames") == "2268212670 634"
    with open("spool/report.txt") as report:
        assert report.readline() == "5 frames, with data from tick 0 to 49\n"


def a_report_that_cannot_be_written_goes_to_standard_error():
    write_plan({"north": block(1, 0, 25, 1000000)}, {"all": (1, "cksum")})
    options = "--max-frame-ticks 10 --report nowhere/report.txt"
    expect_run(options, 3, "2144078153 382\n", "3 frames, with data from tick 0 to 24")


run_cases(a_report_that_is_a_link, a_report_that_cannot_be_written_goes_to_standard_error)
