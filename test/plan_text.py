#!/usr/bin/env python3
"""However much text a plan has, a run with the least --memory that it allows keeps the promise."""
import re
import subprocess
import sys

sys.dont_write_bytecode = True
from helpers import MEGABYTE, PROGRAM, peak_memory, promised_memory, watch_until_exit, write_plan

broken = []


def least_memory():
    command = [PROGRAM, "describe", "plan.json", "--memory", "1"]
    refusal = subprocess.run(command, capture_output=True, text=True).stderr
    return int(re.search(r"at least (\d+) bytes", refusal)[1])


def run(case, antennas, bands, comment="", indent=None):
    readers = dict.fromkeys(antennas, f"true #{comment}")
    write_plan(readers, dict.fromkeys(bands, (1, "cat")), indent)
    memory = least_memory()
    promised = promised_memory(memory / MEGABYTE, len(antennas) + len(bands))

    # The report is printed, is saved, or can't be saved.
    for options, exit_code in [([], 0), (["--report", "report"], 0), (["--report", "no/file"], 3)]:
        command = [PROGRAM, "run", "plan.json", "--memory", str(memory), *options]
        process = subprocess.Popen(command, stdout=subprocess.DEVNULL, stderr=subprocess.DEVNULL)
        [peak] = watch_until_exit(process, peak_memory, every=0.001)
        assert process.returncode == exit_code, (case, options, process.returncode)
        if peak > promised:
            broken.append(f"{case} {options}: {(peak - promised) / MEGABYTE:.1f}M too much")


def names(count, size=1):
    return [str(i).ljust(size, "x") for i in range(count)]


run("one long antenna name", names(20) + names(1, 300_000), names(1))
run("one long band name", names(1), names(100) + names(1, 100_000))
run("two huge antenna names", names(2, 5_000_000), names(1))
run("a huge band name", names(1), names(1, 5_000_000))
run("many long names", names(1), names(100, 100_000))
run("escapes", names(100), names(1), comment="\1" * 100_000)
run("white space", names(2), names(1), indent=500_000)

assert not broken, "\n".join(broken)
