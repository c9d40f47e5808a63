#!/usr/bin/env python3
"""Large runs, in which the program has to stay within its memory."""
import os
import sys
import time

sys.dont_write_bytecode = True
from helpers import CHECK, MEGABYTE, SINK, after, emit, expect_lines, finish, peak_memory
from helpers import promised_memory, start, wait_until, watch_until_exit, zeros


def run(readers, bands, megabytes):
    process = start(readers, bands, f"--memory {megabytes}M --patience 2m")
    started = time.monotonic()
    [peak] = watch_until_exit(process, peak_memory)
    print(f"{time.monotonic() - started:.1f} s, peak {peak / MEGABYTE:.1f}M of {megabytes}M")
    assert peak <= promised_memory(megabytes, len(readers) + len(bands))
    return finish(process, 0)


def a_slow_band_and_a_late_reader():
    """A gigabyte passes through 32M, while everything that could pile up is given time to."""
    readers = [emit(i, 512, "--ticks 16000") for i in range(16)]
    readers[0] = f"sleep 1; {readers[0]}"
    printed, _ = run(readers, [(64, CHECK)] * 7 + [(64, f"sleep 2; {CHECK}")], 32)
    assert printed.count(f" {16 * 16000 * 64} samples present") == 8, printed


def a_reader_writes_ahead_of_a_stalled_band():
    """It gets 4M ahead, which fits in its memory, but not the 20M that doesn't."""
    first, rest = emit(0, 1, "--ticks 500000"), emit(0, 1, "--first 500000 --ticks 2000000")
    band = f"{after('resumed')}; {CHECK}"
    process = start([f"{first}; touch ahead; {rest}; touch ended"], [(1, band)], "--memory 8M")
    try:
        wait_until(lambda: os.path.exists("ahead"))
        time.sleep(1)
        assert not os.path.exists("ended")
    finally:
        open("resumed", "w").close()
    assert " 2500000 samples present" in finish(process, 0)[0]


def many_pipes():
    readers = [emit(i, 128, f"--first {i} --ticks 1000") for i in range(256)]
    printed, report = run(readers, [(2, CHECK)] * 64, 64)
    assert printed.count(f" {256 * 1000 * 2} samples present") == 64, printed
    expect_lines(report, "a0 a255 745 59.3%")


def a_block_far_larger_than_memory():
    _, report = run([zeros(128, 0, 500_000)], [(128, SINK)], 1)
    expect_lines(report, "a0 500000 0 0 0 0 exited with 0")


def gigabytes_of_buffers():
    for antennas, ticks, megabytes in [(64, 8000, 512), (64, 8000, 1024), (256, 3000, 2048)]:
        readers = [emit(i, 1024, f"--ticks {ticks}") for i in range(antennas)]
        _, report = run(readers, [(64, SINK)] * 16, megabytes)
        expect_lines(report, f"a0 a{antennas - 1} {ticks} 100.0%")


def more_memory_than_the_machine_has():
    """Each buffer would fit by itself, so the kernel grants them all."""
    total = os.sysconf("SC_PHYS_PAGES") * os.sysconf("SC_PAGE_SIZE")
    process = start(["touch started"] * 16, [(1, CHECK)], f"--memory {total + MEGABYTE}")
    assert process.wait(timeout=60) == 102 and not os.path.exists("started")


more_memory_than_the_machine_has()
a_slow_band_and_a_late_reader()
a_reader_writes_ahead_of_a_stalled_band()
many_pipes()
a_block_far_larger_than_memory()
gigabytes_of_buffers()
