# cornerturn

Regroups streams from one command per antenna into streams for one command per frequency band. It
lines the antennas up in time, flags what's missing, stays within a memory limit, and ends with a
coverage table for each pair of antennas. It runs on Linux.

    stet build
    tmp/main describe demo/plan.json --memory 1M   # shows the frame that fits, and runs nothing
    tmp/main run demo/plan.json

The demo's readers are `tmp/main emit`, which makes up samples, and its analyses are
`tmp/main check`, which verifies each one. After a line from each analysis, it prints:

    11 frames, with data from tick 1000 to 10999

    antenna  accepted  missing  early  late  repeated  reader
    north       10000        0      0     0         0  exited with 0
    east         7500     2500      0     0         0  exited with 0
    south        7000     3000      0     0         0  exited with 0

    band  channels  frames read  lost  analysis
    low       0-15           11     0  exited with 0
    high     16-63           11     0  exited with 0

    pair   with   ticks  coverage
    north  east    7500     75.0%
    north  south   7000     70.0%
    east   south   4500     45.0%

The counts are in ticks. A *tick* is one step of the clock that all readers share, and a *row* is an
antenna's samples for one tick. A row is refused as `early` if it's before the plan's `from`, `late`
if its frame has gone, and `repeated` if its reader's time had already passed it. `missing` and
`coverage` are out of all the ticks from the first accepted row to the last.

## The plan

    {
      "antennas": [{"name": "north", "command": "read-antenna 1"}],
      "bands": [
        {"name": "low", "channels": 16, "command": "correlate > low.out"},
        {"name": "high", "channels": 48, "command": "correlate > high.out"}
      ],
      "from": 1000,
      "until": 9000
    }

Commands are run by `sh -c`. Bands take consecutive channels from 0, and every reader sends them
all. `from` and `until` are optional, and limit the run to those ticks, not including `until`.

| Option | Default | Meaning |
|-|-|-|
| `--memory` | 64M | The most that the buffers take, with their rounding to whole pages, and the text of any very long commands. The program adds up to 5M, and 12K for each command. The commands' own memory and the kernel's pipes aren't counted. |
| `--max-frame-ticks` | 1024 | Frames are this long, or as long as fits. Spare memory lets the readers write ahead. |
| `--patience` | 5s | How long a silent reader may hold the others up. Frames then go without it until it's back. Keep it above the time between a reader's blocks, and make it long to replay files. |
| `--grace` | 30s | After SIGINT, SIGTERM or SIGHUP the readers are stopped, and the bands get this long to finish what had been read. |
| `--report` | | Saves the report in this file, in place of printing it. |

A slow band slows the readers, and loses nothing. If a band dies, the run stops, and the other bands
get a proper end. The exit code is 0 for a good run, even with dropouts, 1 if a command failed, a
stream was broken or a band left frames unread, 2 for a bad plan or option, 3 if the report
couldn't be written, and 102 if the machine doesn't have `--memory`. After a signal, the program
reports and then ends by that signal.

## Silent readers and wrong clocks

An antenna makes the others use up patience only if it has a row of its own waiting to go out, or
has reached `until` with at least one row accepted. In the second case the run ends, even if some
readers are silent. A reader that reaches `until` with no row accepted is stopped, and counts as one
that has ended. Once every reader has ended or reached `until`, the run ends at once.

The stamps can't always tell whose clock is right, so this rule has limits:
- A wrong clock that lands inside the observation is believed. Its rows are accepted, and can get
  the others' rows refused as late, or their readers stopped.
- If nobody with an accepted row reaches `until`, a silent reader keeps the run open.

## The streams

Numbers are little-endian, with no padding. A sample is 8 bytes: two 32-bit floats, real and
imaginary.

**A reader writes blocks** of any length to its standard output. A gap between blocks is a dropout.
A block of 0 ticks says that nothing earlier will come, so the others needn't wait. It has no row, so
by itself it never starts anybody's patience.

    "ANTB"  u32 channels  u64 first tick (at most 2^62)  u32 ticks
    samples[ticks][channels]

**An analysis reads frames,** all of one size, from its standard input, and then the four bytes
`DONE`. A stream without those was cut short.

    "BAND"  u32 ticks  u64 first tick  u64 skipped ticks
            u32 antennas  u32 first channel  u32 channels
    u8 present[antennas][ticks]
    samples[antennas][ticks][channels]

Antennas are in the plan's order. Where `present` is 0 and not 1, the samples' bytes are all 0xff,
which is NaN. A frame with no antenna at all isn't sent, and the next one counts its ticks as
skipped.

## What's proved, and what's tested

Proved, for calls that don't panic:
- The bands' channels cover all the channels, with no gap or overlap.
- A row is accepted just when it's new, within `from` and `until`, and in the frame being filled. It
  is then stored unchanged at its own tick. Every row that's taken from a stream is counted.
- A tick that's passed over is flagged as missing, and filled with 0xff.
- A band's frame is its header, the flags, and that band's channels of each stored row. The flags
  are the same for every band.
- A frame counts as complete only when each reader has passed it, ended or used up its patience.
- While no antenna has a row waiting, and none has reached `until` with a row accepted, waiting uses
  up nobody's patience, and the aligner neither moves the frame on nor cuts a reader off.
- Each frame adds to a pair's coverage just the ticks at which both antennas are flagged present.
- By the program's own count of its buffers, the frame fits `--memory`, and is the longest that does
  up to `--max-frame-ticks`. What the allocator adds to a buffer is a measured figure, so the real
  peak is only tested.
- A run isn't judged a success if a band failed, or was counted as reading too few frames.

Only tested: parsing the blocks, telling whether a whole row is waiting, moving from frame to frame,
timing the silences, the report's text, that each band's frames go to its own command, and
everything to do with pipes, processes and signals. The aligner is compared with a simple model on
generated streams, which also check that only an antenna with rows can cost another its rows or its
reader. The scripts in test/ check the formats with a separate implementation, the count of unread
frames, and the real peak memory from 1M to 2G, with up to 900 antennas or 400 bands.

Checked at run time: a stored row is never overwritten, and no reader's buffer outgrows its share.
