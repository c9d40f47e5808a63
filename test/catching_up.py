#!/usr/bin/env python3
"""A healthy reader is still read while the frames that a silent one held up go out.

Time is measured in the bytes that the program has written, so a busy machine changes nothing."""
import itertools
import os
import subprocess
import sys

sys.dont_write_bytecode = True
from helpers import MEGABYTE, SINK, after, finish, has_bytes, make_empty_folder, save_pid, start
from helpers import wait_until

ANTENNAS, CHANNELS, TICKS = 8, 256, 16384
BACKLOG = ANTENNAS * CHANNELS * TICKS * 8
starved = []

# It gets ahead, and waits for the frames to move. It then notes how much the program has written by
# the time that it has read 2M more.
HEALTHY = f"""
import fcntl, os, struct, sys, time

def write(first, ticks):
    sys.stdout.buffer.write(struct.pack("<4sIQI", b"ANTB", {CHANNELS}, first, ticks))
    sys.stdout.buffer.write(bytes(ticks * {CHANNELS} * 8))
    sys.stdout.buffer.flush()

def written():
    with open(f"/proc/{{open('pid').read()}}/io") as counts:
        return int(dict(line.split() for line in counts)["wchar:"])

write(0, {TICKS})
fcntl.fcntl(1, fcntl.F_SETPIPE_SZ, {MEGABYTE})
open("ahead", "w").close()
while not os.path.exists("pid") or written() < {MEGABYTE}:
    time.sleep(0.001)
write({TICKS}, {3 * MEGABYTE // (CHANNELS * 8)})
os.write(os.open("written", os.O_WRONLY | os.O_CREAT), b"%d" % written())
"""

# It keeps its patience with empty blocks, until the other is ahead.
SILENT = f"""
import os, struct, time

tick = 0
while not os.path.exists("ahead"):
    tick += 1
    os.write(1, struct.pack("<4sIQI", b"ANTB", {CHANNELS}, tick, 0))
    time.sleep(0.2)
while not os.path.exists("written"):
    time.sleep(0.05)
"""


def expect_to_be_read(other, bands, options, exit_code=0):
    make_empty_folder("spool")
    for name in {"ahead", "pid", "written"} & set(os.listdir()):
        os.remove(name)
    readers = ["python3 healthy.py", other] + ["true"] * (ANTENNAS - 2)
    widths = [(CHANNELS // len(bands), line) for line in bands]
    process = start(readers, widths, f"--memory 512M {options}", subprocess.DEVNULL)
    save_pid(process)
    wait_until(lambda: has_bytes("written"))
    finish(process, exit_code)
    with open("written") as file:
        share = int(file.read()) / BACKLOG
    if share > 0.75:
        starved.append(f"{share:.0%} went first: {len(bands)} of `{bands[0]}`, {options}")


def patience_runs_out_with_a_spool():
    expect_to_be_read("python3 silent.py", [SINK] * 4, "--patience 3s --spool spool")


def wherever_the_frames_go():
    ends = after("ahead")
    stalled = f"{after('written', every=0.2)}; {SINK}"
    spool = "--spool spool"
    ways = [(SINK, "", 0), (SINK, spool, 0), (stalled, spool, 0), ("exit 3", spool, 1)]
    for way, count, frame_ticks in itertools.product(ways, [1, 32], [4, 1024]):
        band, options, exit_code = way
        options = f"{options} --max-frame-ticks {frame_ticks} --patience 1h"
        expect_to_be_read(ends, [band] * count, options, exit_code)


for name, program in [("healthy.py", HEALTHY), ("silent.py", SILENT)]:
    with open(name, "w") as file:
        file.write(program)
patience_runs_out_with_a_spool()
wherever_the_frames_go()
assert not starved, "\n".join(starved)
