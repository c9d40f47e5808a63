#!/usr/bin/env python3
"""Readers that crash, with real pipes and processes."""
import sys

sys.dont_write_bytecode = True
from helpers import CHECK, emit, expect_lines, finish, in_turn, start

SHORT = "--max-frame-ticks 10"


def after(path):
    return f"until [ -s {path} ]; do sleep 0.05; done"


def the_others_wait_for_a_reader_that_is_slow_to_exit():
    first = f"{emit(1, 1, '--ticks 5')}; exec >&-; sleep 0.5; exit 3"
    slow = in_turn("slow", first, emit(1, 1, "--first 5 --ticks 25"))
    _, report = finish(start([emit(0, 1, "--ticks 30"), slow], [(1, CHECK)], "--restarts 1"), 0)
    expect_lines(report, "a1 30 0 0 0 0 exited with 0, after 1 restart")


def a_reader_that_only_closes_its_output_does_not_keep_the_run_open():
    closed = f"{emit(0, 1, '--ticks 5')}; exec >&-; sleep 300"
    _, report = finish(start([closed], [(1, CHECK)], "--restarts 1"), 0)
    expect_lines(report, "a0 5 0 0 0 0 was stopped")


def it_is_still_restarted_after_the_frames_have_gone_on():
    steady = f"{emit(0, 1, '--ticks 10')}; {after('back')}"
    first = f"{emit(1, 1, '--ticks 5')}; printf ANTB; exec >&-; {after('seen')}; exit 3"
    closing = in_turn("closing", first, f"echo > back; {emit(1, 1, '--first 5 --ticks 25')}")
    options = f"{SHORT} --restarts 1 --patience 1h"
    _, report = finish(start([steady, closing], [(1, f"tee seen | {CHECK}")], options), 0)
    expect_lines(report, "a1 25 5 0 5 0 exited with 0, after 1 restart")


the_others_wait_for_a_reader_that_is_slow_to_exit()
a_reader_that_only_closes_its_output_does_not_keep_the_run_open()
it_is_still_restarted_after_the_frames_have_gone_on()
