#!/usr/bin/env python3
"""What becomes of the processes that a command leaves running. The simulator has none of those."""
import itertools
import multiprocessing
import os
import signal
import sys
import tempfile
import time

sys.dont_write_bytecode = True
from helpers import SINK, emit, expect_lines, finish, has_bytes, is_running, once, read_lines, start
from helpers import wait_until

READER = emit(0, 2, "--ticks 20")
KILLED = ", and its leftovers were killed"


def begin(commands, options="", reader=READER):
    """Starts a run in frames of 10 ticks, with one channel for each band."""
    bands = [(1, command) for command in commands]
    with open("log", "w") as log:
        return start([reader], bands, f"--max-frame-ticks 10 {options}", log)


def log_after_a_kill():
    """In a development build, Stet's runtime adds a line of its own about the kill."""
    lines = read_lines("log")
    return [line for line in lines if not line.startswith("Exec: a child started with group")]


def a_plot_that_is_cut_short_fails_the_run():
    plot = f"{SINK}; echo half > plot; sleep 13; echo whole > plot"
    started = time.monotonic()
    _, report = finish(begin([SINK, f"bash -c 'tee >({plot}) > raw.out'"]), 1)
    assert time.monotonic() - started >= 10 and read_lines("plot") == ["half"]
    expect_lines(report, "b0 0-0 2 0 exited with 0", f"b1 1-1 2 0 exited with 0{KILLED}")
    assert log_after_a_kill() == ["band b1: its leftovers were killed"], read_lines("log")


def each_band_is_named_once_after_how_its_shell_ended():
    bands = [f"{SINK}; sleep 60 &", "sleep 60 & exit 4"]
    _, report = finish(begin(bands, "--linger 1s", reader="exec sleep 60"), 1)
    expect_lines(
        report,
        f"b0 0-0 0 0 exited with 0{KILLED}",
        f"b1 1-1 0 0 exited with 4 before its input ended{KILLED}",
    )
    assert sorted(log_after_a_kill()) == [
        "band b0: its leftovers were killed",
        "band b1: its leftovers were killed",
        "band b1: the analysis exited with 4, so the run is stopping",
    ], read_lines("log")


# What a job does, the ways to leave it running, and the ways that the shell can then end.
QUICK = "sleep 0.2"
WORKS = [QUICK, "sleep 300", "kill -STOP $$"]
LEAVINGS = ["{} &", "setsid {} &", "( ({} &) &);", "trap '' TERM HUP; {} &", "{} | cat &"]
GOOD_ENDING = f"{SINK}; {{}} exit 0"
ENDINGS = [GOOD_ENDING, f"{SINK}; {{}} exit 4", f"{SINK}; {{}} kill -KILL $$", "{} exit 0"]


def a_band_is_blamed_just_when_its_work_was_cut_short(leaving, ending, work, is_signaled):
    with open("job", "w") as job:
        job.write(f"echo $$ > left; {work}; touch whole")
    band = "touch started; " + ending.format(leaving.format("sh job"))
    reader = f"{READER}; sleep 300" if is_signaled else READER
    process = begin([SINK, band], "--linger 3s", reader)
    if is_signaled:
        wait_until(lambda: os.path.exists("started"))
        process.terminate()
    process.wait(60)

    is_cut_short = not os.path.exists("whole")
    assert is_cut_short == (work != QUICK) and not is_running("left")
    exit_code = 0 if ending == GOOD_ENDING and not is_cut_short else 1
    _, report = finish(process, -signal.SIGTERM if is_signaled else exit_code)
    blamed = ["b1"] if is_cut_short else []
    assert [line.split()[0] for line in report if line.endswith(KILLED)] == blamed, report
    said = [line for line in log_after_a_kill() if "leftovers" in line]
    assert said == [f"band {name}: its leftovers were killed" for name in blamed], said


def the_run_goes_on_as_soon_as_they_have_gone(seconds):
    started = time.monotonic()
    process = begin([SINK, f"{SINK}; (sleep {seconds}; echo plotted) &"], "--linger 1m")
    printed, report = finish(process, 0)
    assert printed == "plotted\n" and read_lines("log") == [] and time.monotonic() - started < 40
    expect_lines(report, "b0 0-0 2 0 exited with 0", "b1 1-1 2 0 exited with 0")


def a_band_with_none_is_never_blamed(band):
    for _ in range(20):
        _, report = finish(begin([SINK, band], "--linger 0s"), 0)
        expect_lines(report, "b0 0-0 2 0 exited with 0", "b1 1-1 2 0 exited with 0")
        assert read_lines("log") == [], read_lines("log")


def the_grace_limits_the_wait(leftover):
    process = begin([SINK, f"{SINK}; {leftover} & echo $! > left"], "--linger 1h --grace 3s")
    wait_until(lambda: has_bytes("left"))
    signaled = time.monotonic()
    process.terminate()
    _, report = finish(process, -signal.SIGTERM)
    assert 3 <= time.monotonic() - signaled < 30 and not is_running("left")
    expect_lines(report, "b0 0-0 2 0 exited with 0", "b1 1-1 2 0 was stopped")
    assert read_lines("log") == ["stopping, once the bands have finished"], read_lines("log")


def what_a_reader_leaves_is_killed_at_once(leaving):
    # The helper holds the reader's output, and --linger is only for the analyses.
    helper = leaving.format("sh -c 'echo $$ > left; sleep 3; touch survived; sleep 60'")
    reader = f"{READER}; {helper} {once('[ -s left ]')}"
    _, report = finish(begin([SINK, SINK], "--linger 1m", reader), 0)
    assert not os.path.exists("survived") and not is_running("left")
    expect_lines(report, "a0 20 0 0 0 0 exited with 0", "b1 1-1 2 0 exited with 0")


CASES = [
    (a_plot_that_is_cut_short_fails_the_run,),
    (each_band_is_named_once_after_how_its_shell_ended,),
    (the_run_goes_on_as_soon_as_they_have_gone, 2),
    (the_run_goes_on_as_soon_as_they_have_gone, 13),
    (a_band_with_none_is_never_blamed, SINK),
    (a_band_with_none_is_never_blamed, f"true & cat | {SINK}; wait"),
    (the_grace_limits_the_wait, "sleep 300"),
    (the_grace_limits_the_wait, "trap '' TERM; setsid sleep 300"),
    *itertools.product([what_a_reader_leaves_is_killed_at_once], LEAVINGS),
    *itertools.product(
        [a_band_is_blamed_just_when_its_work_was_cut_short], LEAVINGS, ENDINGS, WORKS, [False, True]
    ),
]


def run_case(index):
    test, *arguments = CASES[index]
    os.chdir(tempfile.mkdtemp(dir=TOP))
    try:
        test(*arguments)
    except AssertionError as error:
        raise AssertionError(test.__name__, arguments, *error.args) from error


# The cases mostly wait, so they run side by side, each in a folder of its own.
TOP = os.getcwd()
with multiprocessing.get_context("fork").Pool(24) as pool:
    pool.map(run_case, range(len(CASES)), chunksize=1)
