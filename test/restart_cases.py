#!/usr/bin/env python3
"""The owner's cases for --restarts, with their exact output."""
import sys

sys.dont_write_bytecode = True
from helpers import after, block, expect_run, header, in_turn, run_cases, write_plan

SHORT = "--max-frame-ticks 10"


def report(checksum, frames, north, east, pair):
    return f"""{checksum}
{frames} frames, with data from tick 0 to {frames * 10 - 1}

antenna  accepted  missing  early  late  repeated  reader
north          {north}
east           {east}

band  channels  frames read  lost  analysis
all        0-1            {frames}     0  exited with 0

pair   with   ticks  coverage
north  east      {pair}
"""


def plan(north, east, band="cksum", **window):
    """East's reader runs the next of its commands each time that it's started."""
    write_plan({"north": north, "east": in_turn("east", *east)}, {"all": (2, band)}, **window)


def skipped_ticks_are_missing():
    north = block(2, 0, 40, 1030000)
    east = [
        f"{block(2, 0, 13, 1010000)}; exit 3",
        block(2, 17, 23, 1020000),
        block(2, 40, 10, 1040000),
    ]
    output = report(
        "3246915985 1508",
        4,
        "40        0      0     0         0  exited with 0",
        "36        4      0     0         0  exited with 0, after 1 restart",
        "36     90.0%",
    )
    error = "antenna east: the reader exited with 3, so it's being restarted"
    plan(north, east)
    expect_run(f"{SHORT} --restarts 3", 0, output, error)
    expect_run(f"{SHORT} --restarts 1.5", 2, "", "--restarts")


def ticks_that_are_sent_again_are_repeated():
    east = [f"{block(2, 0, 25, 1050000)}; exec sh -c 'kill -9 $$'", block(2, 18, 22, 1060000)]
    output = report(
        "2578051362 1508",
        4,
        "40        0      0     0         0  exited with 0",
        "40        0      0     0         7  exited with 0, after 1 restart",
        "40    100.0%",
    )
    error = "antenna east: the reader was killed by signal 9, so it's being restarted"
    plan(block(2, 0, 40, 1070000), east)
    expect_run(f"{SHORT} --restarts 1", 0, output, error)


def crashes_in_a_row_and_in_a_header_keep_the_whole_rows():
    east = [
        f"{header(2, 0, 30)}; seq 2000000 2000024; exit 3",
        f"{block(2, 15, 5, 3000000)}; printf ANTB; exit 3",
        block(2, 18, 12, 4000000),
    ]
    output = report(
        "779802057 1132",
        3,
        "30        0      0     0         0  exited with 0",
        "27        3      0     0         2  exited with 0, after 2 restarts",
        "27     90.0%",
    )
    plan(block(2, 0, 30, 1000000), east)
    expect_run(f"{SHORT} --restarts 2", 0, output)


def the_last_readers_crash_fails_the_run():
    east = [f"{block(2, 10 * i, 5, 1080000 + 10000 * i)}; exit {3 + i}" for i in range(3)]
    east.append(block(2, 30, 5, 1120000))
    output = report(
        "2263179488 1508",
        4,
        "40        0      0     0         0  exited with 0",
        "15       25      0     0         0  exited with 5, after 2 restarts",
        "15     37.5%",
    )
    error = "antenna east: the reader exited with 4, so it's being restarted"
    plan(block(2, 0, 40, 1110000), east)
    expect_run(f"{SHORT} --restarts 2", 1, output, error)


def each_antenna_has_its_own_restarts():
    north = in_turn("north", "exit 1", "exit 1", block(2, 0, 30, 1130000))
    east = [f"{block(2, 0, 10, 1140000)}; exit 3", block(2, 10, 20, 1150000)]
    output = report(
        "2018052982 1132",
        3,
        "30        0      0     0         0  exited with 0, after 2 restarts",
        "30        0      0     0         0  exited with 0, after 1 restart",
        "30    100.0%",
    )
    plan(north, east)
    expect_run(f"{SHORT} --restarts 2", 0, output)


def a_new_reader_that_is_silent_is_left_behind():
    north = f"{after('back')}; {block(2, 0, 30, 1160000)}"
    east = [
        f"{block(2, 0, 10, 1170000)}; exit 3",
        f"touch back; {after('got')}; {block(2, 10, 30, 1180000)}",
    ]
    band = "dd bs=1 count=1128 of=/dev/null 2> /dev/null; touch got; cksum"
    output = report(
        "3097599970 380",
        4,
        "30       10      0     0         0  exited with 0",
        "20       20      0    20         0  exited with 0, after 1 restart",
        "10     25.0%",
    )
    error = "antenna east: silent, so going on without it"
    plan(north, east, band)
    expect_run(f"{SHORT} --patience 500ms --restarts 1", 0, output, error)


def a_reader_that_reaches_until_is_the_last():
    east = [f"{block(2, 0, 10, 1200000)}; exit 3", f"{block(2, 20, 15, 1210000)}; exec sleep 60"]
    output = report(
        "328101363 1132",
        3,
        "30        0      0     0         0  reached the end, and was stopped",
        "20       10      0     0         0  reached the end, and was stopped, after 1 restart",
        "20     66.6%",
    )
    plan(f"{block(2, 0, 30, 1190000)}; exec sleep 60", east, until=30)
    expect_run(f"{SHORT} --restarts 3", 0, output)


def a_reader_that_sends_a_bad_header_is_the_last():
    garbage = "echo this is not the header of a block; exec sleep 60"
    east = [f"{block(2, 0, 10, 1220000)}; {garbage}", block(2, 10, 20, 1240000)]
    output = report(
        "4172047237 1132",
        3,
        "30        0      0     0         0  exited with 0",
        "10       20      0     0         0  sent something that isn't a block, and was stopped",
        "10     33.3%",
    )
    plan(block(2, 0, 30, 1230000), east)
    expect_run(f"{SHORT} --restarts 3", 1, output)


def crashing_readers_do_not_starve_a_healthy_one():
    north = f"{header(64, 0, 240000)}; timeout 7 head -c 122880000 /dev/zero; touch sent"
    antennas = {"north": north} | {f"dead{i}": "[ -e sent ] || exit 3" for i in range(1, 5)}
    options = "--max-frame-ticks 1000 --patience 100ms --restarts 1000000 --report report.txt"
    error = "antenna dead4: the reader exited with 3, so it's being restarted"
    write_plan(antennas, {"all": (64, "wc -c")})
    expect_run(options, 0, "615608644\n", error)


def restarts_stay_prompt():
    crash = "echo >> east.runs; [ $(wc -l < east.runs) -gt 100 ] || exit 3"
    antennas = {"north": block(1, 0, 30, 1000000), "east": f"{crash}; {block(1, 0, 30, 2000000)}"}
    output = """1934318574 652
3 frames, with data from tick 0 to 29

antenna  accepted  missing  early  late  repeated  reader
north          30        0      0     0         0  exited with 0
east           30        0      0     0         0  exited with 0, after 100 restarts

band  channels  frames read  lost  analysis
all        0-0            3     0  exited with 0

pair   with   ticks  coverage
north  east      30    100.0%
"""
    write_plan(antennas, {"all": (1, "cksum")})
    expect_run(f"{SHORT} --patience 1m --restarts 1000", 0, output)


run_cases(
    skipped_ticks_are_missing,
    ticks_that_are_sent_again_are_repeated,
    crashes_in_a_row_and_in_a_header_keep_the_whole_rows,
    the_last_readers_crash_fails_the_run,
    each_antenna_has_its_own_restarts,
    a_new_reader_that_is_silent_is_left_behind,
    a_reader_that_reaches_until_is_the_last,
    a_reader_that_sends_a_bad_header_is_the_last,
    crashing_readers_do_not_starve_a_healthy_one,
    restarts_stay_prompt,
)
