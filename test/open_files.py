#!/usr/bin/env python3
"""When open files run out, nothing but saved frames is left in the spool's folder."""
import os
import resource
import subprocess
import sys

sys.dont_write_bytecode = True
from helpers import SINK, emit, finish, make_empty_folder, start


def start_with_limit(open_files, reader, bands, options, file_bytes=resource.RLIM_INFINITY):
    def limit_files():
        resource.setrlimit(resource.RLIMIT_NOFILE, (open_files, open_files))
        resource.setrlimit(resource.RLIMIT_FSIZE, (file_bytes, file_bytes))

    make_empty_folder("spool")
    return start([reader], bands, f"--spool spool {options}", subprocess.DEVNULL, limit_files)


def slow_bands_use_up_the_files():
    bands = [(1, f"sleep 2; {SINK}")] * 3 + [(1, "sleep 1; exit 3")]
    finish(start_with_limit(50, emit(0, 4, "--ticks 300000"), bands, "--spool-limit 3M"), 1)
    assert os.listdir("spool") == ["b3.frames"], len(os.listdir("spool"))


def at_every_limit_a_file_is_left_just_if_it_has_saved_frames():
    """The frames of 90,036 bytes fit in a file, or not even one does. The dead band reads a byte of
    the first, so that its file is only made once the spools have had their chance."""
    bands = [(1, f"sleep 0.3; {SINK}")] * 2
    bands += [(1, "sleep 0.1; dd bs=1 count=1 of=/dev/null")]
    options = "--max-frame-ticks 10000 --spool-limit 1M"
    reports = 0
    for open_files in range(8, 72):
        for file_bytes in [resource.RLIM_INFINITY, 70_000]:
            reader = emit(0, 3, "--ticks 100000")
            process = start_with_limit(open_files, reader, bands, options, file_bytes)
            process.communicate(timeout=60)
            saved = 0
            if os.path.exists("report"):
                reports += 1
                saved = int(finish(process, 1)[1][8].split()[3])
            left = os.listdir("spool")
            assert left == (["b2.frames"] if saved else []), (open_files, file_bytes, left[:3])
    assert reports > 40, reports


slow_bands_use_up_the_files()
at_every_limit_a_file_is_left_just_if_it_has_saved_frames()
