#!/usr/bin/env python3
"""What an analysis read, and then its saved file, against the stream of a healthy run."""
import os
import random
import resource
import signal
import sys

sys.dont_write_bytecode = True
from helpers import MEGABYTE, after, emit, finish, make_empty_folder, once, read_bytes, read_lines
from helpers import start, wait_until

ENLARGE_PIPE = "python3 -c 'import fcntl; fcntl.fcntl(0, fcntl.F_SETPIPE_SZ, 1 << 20)'"


class Observation:
    """Band b0 is healthy. Each of the others has one channel too, and reads part of its stream."""

    def __init__(self, others, frame_ticks, frames):
        self.frame, self.frames = 36 + 9 * frame_ticks, frames
        self.reader = emit(0, others + 1, f"--ticks {frame_ticks * frames}")
        self.options = f"--max-frame-ticks {frame_ticks} --memory 256M"
        bands = [(1, f"cat > b{band}.read") for band in range(others + 1)]
        finish(start([self.reader], bands, self.options), 0)
        self.streams = [read_bytes(f"b{band}.read") for band in range(others + 1)]

    def start(self, commands, options="", reader_end="", file_limit=resource.RLIM_INFINITY):
        def limit_files():
            resource.setrlimit(resource.RLIMIT_FSIZE, (file_limit, resource.RLIM_INFINITY))

        make_empty_folder("spool")
        for name in os.listdir():
            if name.endswith((".read", ".done")):
                os.remove(name)
        lines = ["cat > b0.read; touch b0.done", *commands]
        bands = [(1, f"ulimit -f unlimited; {line}") for line in lines]
        options = f"{self.options} --spool spool {options}"
        with open("errors", "w") as errors:
            return start([self.reader + reader_end], bands, options, errors, limit_files)

    def check(self, process, exit_code, room=1 << 30):
        """Each file has to hold the earliest untouched frames that fit in `room` bytes."""
        report, files = finish(process, exit_code)[1], {}
        for band, stream in enumerate(self.streams):
            seen = read_bytes(f"b{band}.read")
            assert stream.startswith(seen), band
            whole = len(seen) // self.frame
            first = min(-(-len(seen) // self.frame), self.frames)
            saved = min(self.frames - first, room // self.frame)
            counts = f"b{band} {band}-{band} {whole} {saved} {self.frames - whole - saved} "
            assert report[6 + band].startswith(counts), (counts, report)
            if saved:
                end = b"DONE" if first + saved == self.frames else b""
                files[f"b{band}.frames"] = stream[first * self.frame :][: saved * self.frame] + end
        assert read_bytes("b0.read") == self.streams[0]
        assert {name: read_bytes(f"spool/{name}") for name in os.listdir("spool")} == files
        return report


def take(band, size):
    return f"dd bs=64K count={size} iflag=count_bytes,fullblock status=none > b{band}.read"


def news(band):
    prefix = f"band b{band}: "
    lines = read_lines("errors")
    return [line.removeprefix(prefix) for line in lines if line.startswith(prefix)]


def bands_die_anywhere_in_their_streams():
    """They die together, with frames in their pipes and their spools, or still to come."""
    draw = random.Random(1)
    for frame_ticks, frames in [(1, 3), (1, 40_000), (100, 2000), (7300, 30), (150_000, 3)]:
        observation = Observation(24, frame_ticks, frames)
        frame, end = observation.frame, observation.frame * frames
        sizes = [0, 1, frame - 1, frame, end - frame, end - frame + 1, end, end + 1, end + 4]
        sizes += [draw.randrange(end) for _ in range(15)]
        waits = ["true", after("b0.done"), f"{ENLARGE_PIPE}; {after('b0.done')}"]
        commands = [
            f"{draw.choice(waits)}; {take(band, size)}; sleep {draw.choice([0, 0.2])}; exit 3"
            for band, size in enumerate(sizes, 1)
        ]
        observation.check(observation.start(commands), 1)
        for band, size in enumerate(sizes, 1):
            if size <= end - frame:
                assert news(band) == ["the analysis exited with 3, so its frames are being saved"]
            elif size > end:
                assert news(band) == []


def an_end_mark_in_the_pipe_does_not_count_against_the_limit():
    observation = Observation(1, 10, 5)
    for limit in [4 * observation.frame, 4 * observation.frame - 1]:
        band = f"{after('b0.done')}; {take(1, 1)}"
        process = observation.start([band], f"--spool-limit {limit}")
        assert observation.check(process, 1, limit)[7].endswith(" exited with 0")
        assert ("its spool is full" in news(1)) == (limit < 4 * observation.frame)


def bands_that_are_stopped_have_their_frames_saved():
    observation = Observation(2, 100, 1000)
    commands = [f"{take(1, 5000)}; touch b1.done; sleep 300"]
    commands += [f"trap '' TERM; {take(2, 0)}; touch b2.done; sleep 300"]
    for limit in [200_000, MEGABYTE]:
        # What follows the rows is more than a pipe holds, so they have all been read after it.
        repeat = f"; {observation.reader}; touch a0.done; sleep 300"
        process = observation.start(commands, f"--grace 3s --spool-limit {limit}", repeat)
        wait_until(lambda: all(os.path.exists(f"{name}.done") for name in ["a0", "b1", "b2"]))
        process.terminate()
        report = observation.check(process, -signal.SIGTERM, limit)
        assert report[7].endswith(" was stopped before its input ended"), report
        assert news(1).count("its spool is full") == (limit < MEGABYTE), news(1)


def a_failed_write_costs_a_running_analysis_nothing():
    observation = Observation(1, 100, 1000)
    slow = once("grep -q 'spool is full' errors") + "; cat > b1.read"
    observation.check(observation.start([slow], file_limit=10_000), 0)
    failure = "can't keep its frames on disk: \"spool\": it's too large"
    assert news(1) == [failure, "its spool is full"], news(1)


def a_failed_write_leaves_whole_frames():
    observation = Observation(1, 100, 50)
    process = observation.start([f"{after('b0.done')}; {take(1, 1000)}"], file_limit=10_000)
    observation.check(process, 1, room=10_000)
    failure = "can't keep its frames on disk: \"spool/b1.frames\": it's too large"
    assert news(1)[1:] == [failure, "its spool is full"], news(1)


def a_spool_that_cannot_be_read_back_leaves_no_gap():
    observation = Observation(1, 100, 1000)
    # It ignores SIGTERM, so that it gets to record all that it read.
    slow = f"trap '' TERM; {after('cut.done')}; cat > b1.read"
    process = observation.start([slow])
    wait_until(lambda: os.path.exists("b0.done"))
    for entry in os.scandir(f"/proc/{process.pid}/fd"):
        if os.path.realpath(entry).startswith(os.path.realpath("spool") + "/"):
            os.truncate(entry, 0)
    open("cut.done", "w").close()
    report = finish(process, 1)[1]
    seen, stream = read_bytes("b1.read"), observation.streams[1]
    saved = read_bytes("spool/b1.frames") if os.listdir("spool") else b""
    assert stream.startswith(seen) and len(saved) % observation.frame == 0
    assert stream.startswith(saved, len(seen) + -len(seen) % observation.frame)
    whole, kept = len(seen) // observation.frame, len(saved) // observation.frame
    assert report[7].startswith(f"b1 1-1 {whole} {kept} {1000 - whole - kept} was stopped"), report
    assert sum(line.startswith("can't keep its frames") for line in news(1)) == 1, news(1)


bands_die_anywhere_in_their_streams()
an_end_mark_in_the_pipe_does_not_count_against_the_limit()
bands_that_are_stopped_have_their_frames_saved()
a_failed_write_costs_a_running_analysis_nothing()
a_failed_write_leaves_whole_frames()
a_spool_that_cannot_be_read_back_leaves_no_gap()
