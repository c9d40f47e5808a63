#!/usr/bin/env python3
"""Fills every buffer, at many sizes, and compares the real peak with the promise."""
import os
import sys
import time

sys.dont_write_bytecode = True
from helpers import MEGABYTE, SINK, after, expect_lines, finish, peak_memory, promised_memory, start
from helpers import wait_until, watch_until_exit, zeros

broken = []


def has_stopped_growing(process):
    before = peak_memory(process)
    time.sleep(0.1)
    return peak_memory(process) == before


def fill(antennas, widths, megabytes, comment_bytes=0):
    """The first band reads nothing until the buffers are full, and --memory alone limits them."""
    channels = sum(widths)
    ticks = int(1.1 * megabytes * MEGABYTE) // (antennas * channels * 8)
    reader = f"{zeros(channels, 0, ticks)} #{'x' * comment_bytes}"
    bands = [(width, f"exec {SINK}") for width in widths]
    bands[0] = (widths[0], f"{after('full')}; exec {SINK}")
    options = f"--memory {megabytes}M --max-frame-ticks {2**32 - 1} --patience 2m"
    process = start([reader] * antennas, bands, options)

    # Most of the memory has to be used, so the promise can't be kept by giving up the buffers.
    wait_until(lambda: peak_memory(process) > 0.9 * megabytes * MEGABYTE)
    wait_until(lambda: has_stopped_growing(process))
    peak = peak_memory(process)
    open("full", "w").close()
    peak = max(peak, *watch_until_exit(process, peak_memory))
    os.remove("full")
    expect_lines(finish(process, 0)[1], f"a0 {ticks} 0 0 0 0 exited with 0")

    excess = peak - promised_memory(megabytes, antennas + len(widths))
    if excess > 0:
        broken.append(f"{antennas} antennas at {megabytes}M: {excess / MEGABYTE:.1f}M too much")


# The buffers grow from under 100K to over 32M, by steps that aren't round numbers.
for step in range(28):
    fill(8, [8, 24, 32], int(4 * 1.21**step))

# Many buffers each waste a little: the antennas', those of the flags, and the bands'.
for megabytes in [24, 48, 400]:
    fill(900, [1], megabytes)
fill(1, [1] * 400, 64)
fill(4, [16] * 24, 500)

# The plan is in memory too, and a command can be far longer than its allowance.
for comment_bytes in [400, 9_000, 100_000]:
    fill(100, [4], 128, comment_bytes)

assert not broken, "\n".join(broken)
