#!/usr/bin/env python3
"""When open files run out, nothing but saved frames is left in the spool's folder."""
import os
import resource
import shutil
import subprocess
import sys

sys.dont_write_bytecode = True
from helpers import emit, finish, start


def start_with_limit(open_files, reader, bands, options):
    def limit_files():
        resource.setrlimit(resource.RLIMIT_NOFILE, (open_files, open_files))

    shutil.rmtree("spool", ignore_errors=True)
    os.mkdir("spool")
    return start([reader], bands, f"--spool spool {options}", subprocess.DEVNULL, limit_files)


def slow_bands_use_up_the_files():
    bands = [(1, "sleep 2; cat > /dev/null")] * 3 + [(1, "sleep 1; exit 3")]
    finish(start_with_limit(50, emit(0, 4, "--ticks 300000"), bands, "--spool-limit 3M"), 1)
    assert os.listdir("spool") == ["b3.frames"], len(os.listdir("spool"))


slow_bands_use_up_the_files()
