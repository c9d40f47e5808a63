#!/usr/bin/env python3
"""However much is spooled, the program stays within its memory, and a band within its disk."""
import os
import shutil
import sys

sys.dont_write_bytecode = True
from helpers import CHECK, MEGABYTE, SINK, after, emit, expect_lines, finish, once, peak_memory
from helpers import promised_memory, start, watch_until_exit, zeros


def disk_used(process):
    """The size of the files in the folder, including those that are open and have no name."""
    folder, descriptors = os.path.realpath("spool"), f"/proc/{process.pid}/fd"
    sizes = {}
    try:
        # Saved files come first, so that bytes which move to one meanwhile aren't counted twice.
        for entry in [*os.scandir(folder), *os.scandir(descriptors)]:
            if os.path.realpath(entry).startswith(f"{folder}/"):
                sizes[entry.stat().st_ino] = entry.stat().st_size
    except (FileNotFoundError, PermissionError, ProcessLookupError):
        pass  # A file has just been closed, or the program has ended.
    return sum(sizes.values())


def run(reader, bands, megabytes, limit_megabytes, exit_code):
    """Returns what the bands printed, the report, and the most that was seen on the disk."""
    os.mkdir("spool")
    options = f"--memory {megabytes}M --spool spool --spool-limit {limit_megabytes}M"
    with open("errors", "w") as errors:
        process = start([reader], bands, f"{options} --max-frame-ticks {2**32 - 1}", errors)
    memory, disk = watch_until_exit(process, peak_memory, disk_used)
    assert memory <= promised_memory(megabytes, 1 + len(bands)), memory
    shutil.rmtree("spool")
    if os.path.exists("b0.done"):
        os.remove("b0.done")
    return *finish(process, exit_code), disk


def whole_streams_are_spooled_and_then_read_or_saved():
    wait = after("b0.done", every=0.2)  # Up to 200 bands do this at once.
    for pairs, ticks, megabytes in [(1, 16_000_000, 1), (1, 16_000_000, 64), (100, 100_000, 4)]:
        bands = [(1, f"{SINK}; touch b0.done")]
        bands += [(1, f"{wait}; {SINK}"), (1, f"{wait}; exit 3")] * pairs
        _, report, _ = run(zeros(len(bands), 0, ticks), bands, megabytes, 1024, 1)
        frames = report[0].split()[0]
        expect_lines(
            report,
            f"b1 1-1 {frames} 0 0 exited with 0",
            f"b2 2-2 0 {frames} 0 exited with 3 before its input ended",
        )


def a_long_run_goes_through_a_spool_that_is_never_empty():
    slow = f"(for i in $(seq 80); do sleep 0.02; head -c 1M; done; cat) | {CHECK}"
    printed, _, disk = run(emit(0, 1, "--ticks 10000000"), [(1, slow)], 1, 4, 0)
    assert " 10000000 samples present" in printed, printed
    assert 4 * MEGABYTE <= disk <= 9 * MEGABYTE, disk


def a_band_dies_with_a_full_spool():
    band = once("grep -q 'spool is full' errors") + "; sleep 0.5; exit 3"
    _, _, disk = run(zeros(1, 0, 4_000_000_000), [(1, band)], 64, 32, 1)
    assert 32 * MEGABYTE <= disk <= 65 * MEGABYTE, disk


whole_streams_are_spooled_and_then_read_or_saved()
a_long_run_goes_through_a_spool_that_is_never_empty()
a_band_dies_with_a_full_spool()
