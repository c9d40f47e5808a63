"""What the scripts share. They run in an empty folder, with the built program in PROGRAM."""
import json
import os
import shlex
import shutil
import struct
import subprocess
import time

PROGRAM = os.environ["PROGRAM"]
SELF = shlex.quote(PROGRAM)
CHECK = f"{SELF} check"
SINK = "cat > /dev/null"
MEGABYTE = 1 << 20


def emit(antenna, channels, options):
    return f"{SELF} emit --antenna {antenna} --channels {channels} {options}"


def header(channels, first, ticks):
    """A command that writes a block's header."""
    fields = "".join(f"\\{byte:o}" for byte in struct.pack("<IQI", channels, first, ticks))
    return f"printf 'ANTB{fields}'"


def block(channels, first, ticks, number):
    """A command that writes a block, whose samples are lines that count up from `number`."""
    return f"{header(channels, first, ticks)}; seq {number} {number + channels * ticks - 1}"


def zeros(channels, first, ticks):
    """A command that writes a block of zeros, however large."""
    return f"{header(channels, first, ticks)}; head -c {channels * ticks * 8} /dev/zero"


def once(condition, every=0.05):
    """A command that waits until this other one succeeds, and tries it every so many seconds."""
    return f"until {condition}; do sleep {every}; done"


def after(path, every=0.05):
    """A command that waits until this file exists."""
    return once(f"[ -e {path} ]", every)


def in_turn(name, *lines):
    """A command that runs the next of these each time, and adds a line to NAME.runs."""
    cases = " ".join(f"{turn + 1}) {line};;" for turn, line in enumerate(lines))
    return f"echo >> {name}.runs; case $(wc -l < {name}.runs) in {cases} esac"


def write_plan(antennas, bands, indent=None, **window):
    """Writes plan.json, given each antenna's command and each band's width and command, by name."""
    plan = {
        "antennas": [{"name": name, "command": line} for name, line in antennas.items()],
        "bands": [
            {"name": name, "channels": width, "command": line}
            for name, (width, line) in bands.items()
        ],
    }
    with open("plan.json", "w") as file:
        json.dump(plan | window, file, indent=indent)


def expect_command(arguments, exit_code, output, error="", stdin=""):
    """Runs the program, which has to print just `output`, with `error` in its standard error."""
    command = [PROGRAM, *arguments.split()]
    result = subprocess.run(command, input=stdin, capture_output=True, text=True, timeout=50)
    assert (result.returncode, result.stdout) == (exit_code, output), result
    assert error in result.stderr, result


def expect_run(options, exit_code, output, error=""):
    """Runs the plan that `write_plan` wrote."""
    expect_command(f"run plan.json {options}", exit_code, output, error)


def run_cases(*cases):
    """Calls each function in an empty folder of its own."""
    for case in cases:
        os.mkdir(case.__name__)
        os.chdir(case.__name__)
        case()
        os.chdir("..")


def start(readers, bands, options="", stderr=None, preexec_fn=None, **window):
    """Starts a run of antennas a0, a1 ... and bands b0, b1 ..., each a width and a command."""
    write_plan(
        {f"a{i}": line for i, line in enumerate(readers)},
        {f"b{i}": band for i, band in enumerate(bands)},
        **window,
    )
    if os.path.exists("report"):
        os.remove("report")
    command = [PROGRAM, "run", "plan.json", "--report", "report", *options.split()]
    return subprocess.Popen(
        command, stdout=subprocess.PIPE, stderr=stderr, text=True, preexec_fn=preexec_fn
    )


def finish(process, exit_code):
    """Returns what the bands printed, and the report's lines with single spaces."""
    printed, _ = process.communicate(timeout=120)
    report = [" ".join(line.split()) for line in read_lines("report")]
    assert process.returncode == exit_code, (process.returncode, report)
    return printed, report


def expect_lines(report, *lines):
    for line in lines:
        assert line in report, (line, report)


def wait_until(condition):
    deadline = time.monotonic() + 60
    while not condition():
        assert time.monotonic() < deadline, "timed out"
        time.sleep(0.02)


def is_running(pid_file):
    with open(pid_file) as file:
        return os.path.exists(f"/proc/{int(file.read())}/exe")


def read_bytes(path):
    with open(path, "rb") as file:
        return file.read()


def read_lines(path):
    return read_bytes(path).decode().splitlines()


def make_empty_folder(path):
    shutil.rmtree(path, ignore_errors=True)
    os.mkdir(path)


def save_pid(process):
    """Tells the commands the program's id, in a file `pid` that is never seen half written."""
    with open("new-pid", "w") as file:
        file.write(str(process.pid))
    os.rename("new-pid", "pid")


def has_bytes(path):
    return os.path.exists(path) and os.path.getsize(path) > 0


def promised_memory(megabytes, commands):
    """The bound that README.md gives for this --memory."""
    return (megabytes + 5) * MEGABYTE + commands * (12 << 10)


def peak_memory(process):
    """The most that the program has had resident so far, or 0 once it has exited."""
    with open(f"/proc/{process.pid}/status") as status:
        return sum(int(line.split()[1]) << 10 for line in status if line.startswith("VmHWM"))


def watch_until_exit(process, *gauges, every=0.005):
    """Returns the most that each gauge, such as `peak_memory`, showed while the program ran."""
    peaks = [0] * len(gauges)
    while process.poll() is None:
        peaks = [max(peak, gauge(process)) for peak, gauge in zip(peaks, gauges)]
        time.sleep(every)
    return peaks


def cpu_seconds(process):
    with open(f"/proc/{process.pid}/stat") as stat:
        fields = stat.read().rpartition(")")[2].split()
    return (int(fields[11]) + int(fields[12])) / os.sysconf("SC_CLK_TCK")
