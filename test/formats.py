#!/usr/bin/env python3
"""Checks the bytes on real pipes, with a reader and a band that follow README.md alone."""
import os
import random
import struct
import sys

sys.dont_write_bytecode = True
from helpers import CHECK, after, emit, expect_lines, finish, save_pid, start

ANTENNAS = 5
WIDTHS = [1, 7, 4]
CHANNELS = sum(WIDTHS)
chance = random.Random(1)


def write_stream(path):
    """Writes blocks with gaps between them, and returns each tick's row."""
    rows = {}
    tick = 1_800_000_000_000_000_000 + chance.randrange(2000)
    with open(path, "wb") as file:
        for _ in range(40):
            ticks = chance.choice([0, 1, 30, 900])
            file.write(struct.pack("<4sIQI", b"ANTB", CHANNELS, tick, ticks))
            for tick in range(tick, tick + ticks):
                is_zero = chance.random() < 0.1
                rows[tick] = bytes(CHANNELS * 8) if is_zero else chance.randbytes(CHANNELS * 8)
                file.write(rows[tick])
            tick += chance.choice([1, 1, 2, 500, 5000])
    return rows


def read_band(path, first_channel, width):
    """Returns each antenna's samples by tick."""
    found = [{} for _ in range(ANTENNAS)]
    lengths, end = set(), None
    with open(path, "rb") as file:
        while (magic := file.read(4)) != b"DONE":
            ticks, first, skipped, *shape = struct.unpack("<IQQIII", file.read(32))
            assert (magic, shape) == (b"BAND", [ANTENNAS, first_channel, width])
            assert first - skipped == (first if end is None else end)
            for slot, flag in enumerate(file.read(ANTENNAS * ticks)):
                samples = file.read(width * 8)
                if flag == 1:
                    found[slot // ticks][first + slot % ticks] = samples
                else:
                    assert flag == 0 and samples == b"\xff" * (width * 8)
            lengths.add(ticks)
            end = first + ticks
        assert file.read() == b"" and len(lengths) == 1
    return found


def every_sample_arrives(sent, memory):
    # The readers start at different moments, and write pieces that split rows and headers.
    readers = [f"sleep 0.{i}; dd if=in{i} bs={37 + i * 999} status=none" for i in range(ANTENNAS)]
    bands = [(width, f"cat > out{i}") for i, width in enumerate(WIDTHS)]
    _, report = finish(start(readers, bands, f"--memory {memory} --patience 1m"), 0)
    for band, width in enumerate(WIDTHS):
        first = sum(WIDTHS[:band])
        part = slice(first * 8, (first + width) * 8)
        expected = [{tick: row[part] for tick, row in rows.items()} for rows in sent]
        assert read_band(f"out{band}", first, width) == expected

    span = max(map(max, sent)) + 1 - min(map(min, sent))
    for b in range(ANTENNAS):
        for a in range(b):
            shared = len(sent[a].keys() & sent[b].keys())
            expect_lines(report, f"a{a} a{b} {shared} {shared * 1000 // span / 10}%")


def a_hung_reader_is_left_behind():
    # The second reader wakes only once the band has seen the first one's last frame.
    wake = after("woken")
    readers = [emit(0, 1, "--ticks 80"), f"{wake}; {emit(1, 1, '--ticks 100')}"]
    ten_frames = "dd bs=180 count=10 iflag=fullblock status=none"
    band = f"({ten_frames}; touch woken; cat) | {CHECK}"
    printed, report = finish(start(readers, [(1, band)], "--max-frame-ticks 8 --patience 2s"), 0)
    assert printed == "13 frames: 100 samples present, 108 missing, 0 wrong\n", printed
    expect_lines(report, "a1 20 80 0 80 0 exited with 0", "a0 a1 0 0.0%")


def a_pause_of_the_program_costs_no_rows(channels):
    # The second reader stops the program while it's being waited for, and writes in the meantime.
    wake = after("pid")
    first, second = (emit(antenna, channels, "--ticks 80") for antenna in range(2))
    paused = f"kill -STOP $(cat pid); {second} & sleep 6; kill -CONT $(cat pid); wait"
    readers = [f"{wake}; {first}", f"{wake}; sleep 0.3; {paused}"]
    process = start(readers, [(channels, CHECK)], "--max-frame-ticks 8 --patience 5s")
    save_pid(process)
    printed, _ = finish(process, 0)
    os.remove("pid")
    assert printed == f"10 frames: {160 * channels} samples present, 0 missing, 0 wrong\n", printed


streams = [write_stream(f"in{i}") for i in range(ANTENNAS)]
every_sample_arrives(streams, "72K")
every_sample_arrives(streams, "64M")
a_hung_reader_is_left_behind()
a_pause_of_the_program_costs_no_rows(channels=1)
a_pause_of_the_program_costs_no_rows(channels=32768)  # A row is four times what a pipe holds.
