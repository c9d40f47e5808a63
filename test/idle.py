#!/usr/bin/env python3
"""While there's nothing to move, the program leaves the processor to the analyses."""
import os
import sys
import time

sys.dont_write_bytecode = True
from helpers import SINK, cpu_seconds, emit, start, wait_until

busy = []


def expect_idle(reader="sleep 300", band=SINK, options="", copies=1):
    """Runs this reader and this band beside a healthy one of each."""
    readers = [emit(0, 1 + copies, "--ticks 100000"), f"touch started; {reader}"]
    bands = [(1, SINK)] + [(1, band)] * copies
    process = start(readers, bands, f"--memory {copies}M --patience 500ms {options}")
    wait_until(lambda: os.path.exists("started"))
    before = cpu_seconds(process)
    time.sleep(1.5)
    used = cpu_seconds(process) - before
    assert process.poll() is None
    process.kill()
    process.wait()
    os.remove("started")
    if used > 0.25:
        busy.append(f"{used:.2f} s with the reader `{reader}` and the band `{band}` {options}")


# The ways that a command can do nothing, with its pipe open or closed.
for stall in ["sleep 300", "kill -STOP $$", "kill -TTIN 0", "sleep 300 &"]:
    for command in [stall, f"exec <&- >&-; {stall}"]:
        expect_idle(reader=command, band="sleep 300")
        expect_idle(band=command)

# A spool with room, a full one, and a band that is being saved.
expect_idle(band="sleep 300", options="--spool .")
expect_idle(band="sleep 300", options="--spool . --spool-limit 100K")
expect_idle(band="sleep 300", options="--spool . --spool-limit 100K", copies=100)
expect_idle(band="sleep 0.8", options="--spool .")

# A reader that could yet be restarted, and a restart that has to wait for the band.
expect_idle(reader="exec >&-; sleep 300", options="--restarts 1")
expect_idle(f"{emit(1, 2, '--ticks 3000')}; exit 3", "sleep 300", "--restarts 1000")

assert not busy, "\n".join(busy)
