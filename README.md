# cornerturn

A radio observatory gets its data one antenna at a time, but analyzes it one frequency band at a
time. cornerturn does the regrouping in between. It runs a *reader* command for each antenna, which
writes all of that antenna's frequencies, and an *analysis* command for each band, which reads that
band from all the antennas.

On the way, it lines the antennas up in time, flags whatever is missing, and stays within a memory
limit. It ends with a report of how much of the observation each pair of antennas covered. It runs
on Linux.

## A first run

The demo needs no telescope. Its three readers are `tmp/main emit`, which makes up samples, and its
two analyses are `tmp/main check`, which verifies each one. Run this from the project's top:

    stet build
    tmp/main run demo/plan.json

Each analysis prints a line, in either order, and then comes the report:

    11 frames: 392000 samples present, 148672 missing, 0 wrong
    11 frames: 1176000 samples present, 446016 missing, 0 wrong
    11 frames, with data from tick 1000 to 10999

    antenna  accepted  missing  early  late  repeated  reader
    north       10000        0      0     0         0  exited with 0
    east         7500     2500      0     0         0  exited with 0
    south        7000     3000      0     0         0  exited with 0

    band  channels  frames read  lost  analysis
    low       0-15           11     0  exited with 0
    high     16-63           11     0  exited with 0

    pair   with   ticks  coverage
    north  east    7500     75.0%
    north  south   7000     70.0%
    east   south   4500     45.0%

A *tick* is one step of the clock that all readers share, and a *row* is an antenna's samples for
one tick. A *frame* holds every antenna's rows for a stretch of ticks, and each analysis gets its own
band's part of it.

In the demo, east starts late, and south has a dropout and ends early, so both have missing ticks.
`missing` and `coverage` are out of all the ticks from the first accepted row to the last. A row is
refused as `early` if it's before the plan's `from`, `late` if its frame has gone, and `repeated` if
its reader's time had already passed it.

## Running your own commands

A plan is a JSON file that names the antennas and the bands, and gives each a command for `sh -c`.
"The streams" says what those commands have to write and read.

    {
      "antennas": [{"name": "north", "command": "read-antenna 1"}],
      "bands": [
        {"name": "low", "channels": 16, "command": "correlate > low.out"},
        {"name": "high", "channels": 48, "command": "correlate > high.out"}
      ],
      "from": 1000,
      "until": 9000
    }

Bands take consecutive channels from 0, and every reader sends them all. `from` and `until` are
optional, and limit the run to those ticks, not including `until`.

`describe` checks a plan, and shows what a run would do without starting anything:

    $ tmp/main describe demo/plan.json --memory 1M
    antennas: 3, each with 156115 bytes of read-ahead
    ticks in a frame: 151
    band low: channels 0 to 15, 58473 bytes a frame
    band high: channels 16 to 63, 174441 bytes a frame

A reader's *read-ahead* holds the bytes that it has sent for later frames, headers included. It takes
the memory that the frames leave, and the reader can always fill all that `describe` gives.

`run` and `describe` take the same options:

| Option | Default | Meaning |
|-|-|-|
| `--memory` | 64M | The most that the buffers take, with their rounding to whole pages, and any very long text in the plan. The program's process adds up to 5M, and 12K for each command. For what isn't counted, see "Limits". |
| `--max-frame-ticks` | 1024 | Frames are this long, or as long as fits in `--memory`. |
| `--patience` | 5s | How long a silent reader may hold the others up. See "Silent readers". |
| `--restarts` | 0 | How many times each antenna's command may be run again after its reader crashes. See "Restarting readers". |
| `--grace` | 30s | How long each band gets to finish after a signal. See "How a run ends". |
| `--linger` | 10s | How long the processes that an analysis leaves running get to finish. See "How a run ends". |
| `--report` | | A file to save the report in, in place of printing it. |
| `--spool` | | A folder for the frames of a slow or dead band. See "Spooling". |
| `--spool-limit` | 1G | The most bytes of frames that each band may have spooled or saved. It has to hold a frame of every band. |

## How a run ends

A run ends once every reader has ended or reached `until`, and the analyses have finished. Without
`--spool`, a slow band slows the readers and loses nothing, and a band that dies stops the run. The
other bands then get a proper end.

After SIGINT, SIGTERM or SIGHUP, the readers are stopped, and each band has `--grace` to finish what
had been read, or is stopped. Its grace only runs while the program is waiting for it to read or to
exit, so a slow band uses up nobody else's. The program then reports, and ends by that signal.

An analysis's *leftovers* are the processes still running when its shell ends, such as the plot in
`tee >(plot)`. The run goes on as soon as they've gone, and kills those that outlast `--linger`. The
band's line in the report then ends with `, and its leftovers were killed`, and standard error names
the band. After a signal, `--grace` limits this wait too, and a band that this program stopped just
says so. A reader's leftovers are killed at once, and don't fail the run.

| Exit code | Meaning |
|-|-|
| 0 | The run was good, even if it had dropouts, or this program stopped some readers. |
| 1 | A command failed, a stream was broken, a band left frames unread, or its leftovers were killed. |
| 2 | The plan or an option was refused, and nothing was started. |
| 3 | The report couldn't be written, so it went to standard error. |
| 102 | The machine has less memory than `--memory`. |

## Silent readers

A silent reader may hold the others up for `--patience`. Frames then go without it until it's back.
Keep that above the time between a reader's blocks, and make it long to replay files.

An antenna makes the others use up patience only if it has a row of its own waiting to go out, or
has reached `until` with at least one row accepted. In the second case the run ends, even if some
readers are silent. A reader that reaches `until` with no row accepted is stopped, and counts as one
that has ended.

## Restarting readers

With `--restarts N`, a reader that exits with a code other than 0, or is killed by a signal, is run
again, up to N times for each antenna, and standard error says so. That's straight away, except that
while samples are flowing, restarts take turns and get about a tenth of the time. A reader isn't
restarted if it had reached `until`, sent a bad header or been stopped by this program, or once the
run is stopping. If its command can't be started again, standard error says why, and the run goes on
without it.

The new reader starts with a header, and its blocks follow the old one's last whole row, even if the
crash came in the middle of a block. Ticks that it skips are missing, and those that it sends again
are repeated. The others wait for it as for any silent reader, with the patience that the antenna had
left. They also wait up to 3 s for a reader that has closed its output, in case it's about to crash.

    antenna  accepted  missing  early  late  repeated  reader
    east           36        4      0     0         0  exited with 0, after 1 restart

The counts cover all of an antenna's readers, and only the last one can fail the run.

## Spooling

With `--spool DIR`, a slow or dead analysis holds up neither the readers nor the other bands. DIR has
to be a folder that can be written, with no `NAME.frames` in it for any band, and no band's name may
have a `/`. A `--report` that leads to one of those files, through any chain of links, is refused. If
a link made during the run leads it to saved frames, it goes to standard error, with exit code 3.

**A slow band's** frames wait on disk, and its analysis gets the same stream as without `--spool`. If
its spool fills, standard error says so once, and the band slows the exchange but loses nothing.

**When an analysis ends or is stopped,** the frames of which it read no byte, and all later ones, are
saved in `DIR/NAME.frames`, followed by `DONE`. So `correlate < DIR/high.frames` can finish the job.
A frame that it read part of is lost, and with no frame to save there's no file. If a frame doesn't
fit `--spool-limit`, the run stops, the band's remaining frames are lost, and its file gets no `DONE`.
After a signal, each band has `--grace` to work through its spool.

    band  channels  frames read  saved  lost  analysis
    low        0-0           15      0     0  exited with 0
    high       1-2            2     12     1  exited with 3 before its input ended

The three counts add up to the run's frames. Frames that were left unread fail the run, even if they
were all saved.

If a write to the disk fails, or open files run out, standard error gives the reason once, and the
spool counts as full. A spool's files have no names, so `df` shows them and `ls` doesn't, and only
saved files are ever left behind.

## The streams

Your own readers and analyses have to follow these formats. Numbers are little-endian, with no
padding. A sample is 8 bytes, which are two 32-bit floats, the real part and then the imaginary.

**A reader writes blocks** of any length to its standard output. A gap between blocks is a dropout.
A block of 0 ticks says that nothing earlier will come, so the others needn't wait. It has no row, so
by itself it never starts anybody's patience.

    "ANTB"  u32 channels  u64 first tick (at most 2^62)  u32 ticks
    samples[ticks][channels]

**An analysis reads frames,** all of one size, from its standard input, and then the four bytes
`DONE`. A stream without those was cut short.

    "BAND"  u32 ticks  u64 first tick  u64 skipped ticks
            u32 antennas  u32 first channel  u32 channels
    u8 present[antennas][ticks]
    samples[antennas][ticks][channels]

Frames start at `from` plus a multiple of their length, and antennas are in the plan's order. Where
`present` is 0 and not 1, the samples' bytes are all 0xff, which is NaN. A frame with no antenna at
all isn't sent, and the next one counts its ticks as skipped. The first frame's `skipped` is 0,
however long after `from` it starts.

## Limits

**Silence and clocks**
- Live readers can lose rows if `--patience` outlasts their read-ahead, since they then have to wait.
  In one run, a 6 s dropout cost the healthy antennas 31% of their rows, and nothing with
  `--patience 500ms`.
- The stamps can't always tell whose clock is right. A wrong clock that lands inside the observation
  is believed. Its rows are accepted, and can get the others' rows refused as late, or their readers
  stopped.
- If nobody with an accepted row reaches `until`, a silent reader keeps the run open.
- Empty blocks that move forward restore patience, so an antenna with no rows can delay a frame
  while another antenna's rows are waiting. A reader that is silent for `--patience` during that
  delay can lose the frames that queued up behind it, which it might otherwise have made.

**The report**
- If every reader quits early, the report shows nothing missing, even with `until`.
- Rows that are still in a reader's pipe at a signal aren't counted.
- A saved file that's removed during the run still counts as saved.
- `--report` replaces its file, even one that the analyses print to. If that's a named pipe, the
  program waits for its reader.

**Commands**
- Only a pipeline's last command is judged. So in `reader | filter`, a crash of the reader goes
  unseen.
- Commands can't use the terminal. One that tries, as ssh does for a password, is paused.
- Nothing that a command started outlives the program, with two exceptions that are beyond it. One
  is a process that it has no right to kill, as under sudo. The other is what a command had started,
  if somebody sends SIGKILL to the `stet-exec` process that tracks it.
- If standard error blocks, as after Ctrl-S, the next line that is logged holds up the whole run.
- A pause of the program, as by Ctrl-Z, or a backlog of many gigabytes can use up a band's `--grace`.
- `check` doesn't compare one frame with the next, so it passes one that's repeated or left out.

**Restarts**
- A restarted reader that starts over can be left behind, since repeated rows don't restore its
  patience. Its new rows are then late.
- Error text that a reader prints to its standard output in mid-block is taken for samples.
- If an antenna's read-ahead is full, as behind a stalled band, what its old reader left unread is
  moved to spare pipes, each of which takes two file descriptors. An antenna has at most 8 of those,
  and a restart that needs the last of them waits until the exchange has caught up. So a reader that
  enlarged its pipe can have even its first restart wait.

**The disk**
- A band's files take at most twice `--spool-limit`, plus 1M, unless a privileged analysis makes its
  pipe larger than 8M.
- Saving copies frames out of the spool, so it needs free room of about an eighth of that limit. If
  the disk is already full when an analysis dies, its spooled frames are lost.
- The exchange waits for each write, so the `--spool` folder has to be fast enough for the bands that
  fall behind.

**Memory**

`--memory` doesn't count the commands, the processes that track them, the kernel's pipes, or a spool
in a tmpfs. For a limit on the whole machine or a container, add up these parts:

| Part | Takes | For 256 antennas and 16 bands |
|-|-|-|
| The buffers | `--memory` | 64M by default |
| The rest of the program's process | 5M, and 12K for each command | 9M |
| The processes that track the commands | about 250K for each command | 67M |
| The pipes | 64K for each command, unless it enlarges its own | 17M |
| Spare pipes, with `--restarts` | 64K for each restart, up to 512K for each antenna | up to 128M |
| The commands themselves | whatever they need | |

The bound and these figures were measured on x86-64, with 4K pages and 2M transparent huge pages set
to `madvise`. They may not hold with other settings, so run test/memory.py there, by
`stet test --scripts --only memory`.

## What's proved, and what's only tested

In short, it's proved that each accepted row is in just one frame, unchanged and at its own tick,
that every band is given its own channels of those frames with the same flags for what's missing,
and that the report's coverage follows from the frames. How real pipes, processes, signals and disks
behave is only tested, and so are timing and peak memory. `stet prove` checks the proofs, and
`stet test --scripts` runs the tests.

The *aligner* is the part of the program that turns the readers' bytes into frames. The proofs follow
a row from the bytes that it's given to the bytes that are written to a band's pipe. They share two
gaps:
- They're about calls that return, so they don't rule out a panic, a hang or a slow run.
- They hold for the settings that each part of the program is given. It's only tested that those are
  your options and your plan's `from` and `until`, and that the sizes chosen for frames and buffers
  are the ones used to fill, count and save them.

**Proved of the rows:**
- However a stream is cut up, each row gets the tick that its block's header gives it. A header is
  refused just when it doesn't start with `ANTB`, has the wrong number of channels, or has a time
  stamp above 2^62.
- With good headers, a stream is broken just when its last reader ends it in the middle of a block.
  Telling that from a stream that this program cut off is only tested.
- A row is accepted just when it's new, within `from` and `until`, and in the frame being filled. A
  refused one is counted as early, late or repeated, whichever it is. If a stream is read to its
  end, its counts add up to its whole rows.
- An antenna's accepted rows are just those in the frames sent, and then those in the frame being
  filled: each once, unchanged and at its own tick. When the report is written, all are in frames
  that it counts.

**Proved of the frames:**
- They go out in order with no overlap, all of one size, at `from` plus a multiple of their length.
  Each one's `skipped` is the ticks since the one before.
- The bands' channels cover all the channels, with no gap or overlap.
- At the places that "The streams" gives, a band's frame has a 1 and that band's channels for each
  row, and a 0 and bytes of 0xff for each tick with no row. So all bands get the same flags.
- Every band is given every frame for as long as it's running or being saved. What's written to its
  pipe is its part of those frames, in order, and `DONE` comes only after every accepted row.

**Proved of spooling.** With `--spool`, every proof about a band's bytes assumes that they come back
unchanged and in order from its spool, or from a dead analysis's pipe. That is only tested.
- The bytes that are kept for a saved file are the band's stream, with no gap or change, from the
  first frame of which the analysis is counted as having read no byte. A file that gets `DONE` has
  all the rest of the stream, and one that is full keeps a whole number of frames.
- By the program's own count, neither a spool nor a saved file ever has more than `--spool-limit`
  of frames. A spool's files can take more, by at most an eighth of the limit, or 64K if that's larger.
- The report is only written once the system has said that its file is none of the saved ones. That
  it's asked about the right files is only tested.

**Proved of restarts:**
- An antenna's rows are the whole rows of each of its readers in turn, so no row has bytes of two.
  Finding the byte at which one reader's output ends and the next one's begins is only tested.
- A restart leaves the antenna's counts and patience as they were.
- An antenna's command is started again only when its reader is recorded as ended, with its output
  closed. Each such start that succeeds adds one to the count that the report is given, which never
  passes `--restarts`.
- An antenna never keeps more than 8 spare pipes.

**Proved of silent readers.** An antenna is *waiting* if it has a row to go out and nothing more for
this frame, or has reached `until` with a row accepted. Another antenna's reader *holds it up* if
that reader's stream is open, hasn't passed the frame, has no whole row ready and has patience left.
- Just the readers that hold an antenna up lose patience, each by the whole of the wait that's
  counted. They have room for more input, and get one last read when their patience runs out.
- However long the program was paused, one wait counts for at most half of the patience that's left,
  or 10 ms if that's more.
- Once past `from`, a reader gets all its patience back whenever its time moves forward. Repeated
  rows give it none.
- Asked for a frame that has a row, the aligner sends it just when an antenna is waiting and nobody
  holds it up. So it never waits for a reader that it knows has ended, or that has no patience left.
- Moving to the next frame never makes a row late that the aligner had been given. That leaves out
  rows still in a pipe. It cuts readers off only once an antenna with an accepted row has reached
  `until`.

**Proved of the report and the exit code:**
- The observed ticks run from the first accepted row to the last. `accepted` is an antenna's rows in
  the frames, and `missing` is the observed ticks at which it has none.
- A pair's `ticks` are those at which both have a row. Its percentage is rounded down, and reads
  100.0% just when neither antenna misses an observed tick.
- A run is judged a success just when, by what was recorded, no antenna's last reader failed, no
  stream was broken, and every band stayed to the end, read every frame, exited with 0 and had no
  leftovers killed. Every band was then given every accepted row. A reader that this program stopped
  doesn't count as failed, whatever its exit code.
- The exit code chosen is 3 if the report can't be written, and otherwise 0 for a success and 1 for
  any other run. That the program then exits with it is only tested.
- When an analysis ends by itself, the system is asked whether its leftovers were killed, and its
  band is judged by that answer. That the answer is right is only tested.

**Proved of memory:** by the program's own count of its buffers, the length that it chooses for
frames is the longest that fits `--memory`, up to `--max-frame-ticks`. No run starts on a machine
that says it has less than `--memory`. An open stream always has room for its whole read-ahead, less
the bytes that are still waiting in it.

**Only tested:**
- The event loop: that it reads each pipe and passes the bytes on under the right antenna, times the
  waits, keeps asking for frames and writing them, and ends. So it's only tested that a real run
  goes on `--patience` after a reader falls silent, that a slow band or a pause of the program costs
  a healthy reader no rows, and that the program is idle while nothing moves.
- That a healthy reader keeps being read while others are restarted, or held-up frames go out. It's
  proved that one step starts at most one reader, or writes at most 64K to a band, but not that the
  readers are read between the steps.
- That after a signal, a band that keeps up gets every frame and `DONE`, and that the run ends.
- That over a whole run, an antenna with no rows never gets another's rows refused, except by
  delaying a frame, as "Limits" describes. The proofs are about single steps.
- That each band's pipe leads to its own command, how many frames a band read, how each command
  ended, how long its leftovers get, and everything else to do with processes and signals.
- Which readers are restarted and how soon, that what they left unread comes back in order, and the
  report's words for the restarts.
- That a spool with room holds nobody up, that the files on disk have the bytes that were meant for
  them, the room that a band's files take together, that no other file is left, and the refusals.
- The report's layout: its first line, the bands' table, the columns of refused rows, and that each
  figure is beside the right name.
- The real peak memory, since what the allocator adds to a buffer is a measured figure.

On drawn streams with silences, windows, restarts and interruptions, the aligner is compared step by
step with a plain one, src/reference.tests: every sample, count and wait has to be the same. The
whole report is checked on drawn readers too. The scripts in test/ check the formats with a separate
implementation, the ways that a run can end, and the real peak memory from 1M to 2G, with up to 900
antennas or 400 bands. test/saving.py ends many analyses at once, at any byte of their streams, and
compares what they read and their saved files with a healthy run. test/restarts.py crashes many
readers at once, at any byte, and checks every sample that comes through. The runs with live readers
need four idle cores, so they're in slow/quiet_machine.py, which `stet test` doesn't run.

**Checked at run time:** a stored row is never overwritten, no frame is sent with no row in it, a
band's channels lie within a row, no reader's buffer outgrows its share, and nothing follows `DONE`.

## For programmers

NOTES.md has the rules that must always hold, and the finer ones that this page leaves out.

| Where | What's there |
|-|-|
| src/main.stet, setup.stet and overwrites.stet | The commands, and the plans, options and report files that they refuse. |
| src/exchange.stet and exchange/ | The event loop, and its work for the readers, the bands, the log and the run's end. |
| src/inlets.stet and outlets.stet | One antenna's readers and their pipes, and one band's analysis, spool and saved file. |
| src/aligner.stet | The code that turns the readers' bytes into frames, and never calls the system. |
| src/runs/ | Tests of whole runs on a simulated machine, by subject. Their helpers are in src/main.tests. |
| test/ and slow/ | Scripts that try the built program. Their helpers are in test/helpers.py. |
