# Reviews

## 2027-01-08, at 0603d0f

**Tried.** The owner's 31 cases, and about 1,970 drawn runs checked against a separate model. Those
mixed crashes at any byte, bad headers, `from` and `until`, little memory or patience, slow and dead
bands, spools and signals. No sample, flag or count of rows or frames was wrong. Also tried by hand:
extreme options and stamps, nohup, a pause, SIGKILL, stubborn leftovers, limits on file size and
descriptors, links, two runs sharing a spool, a run inside a run, and readers that crash endlessly.
Not tried: a disk that's really full, a power cut, and peak memory.

### Bugs, worst first

**1. Readers that keep crashing hold up the healthy antennas, and cost live ones their data.**
- Input: two antennas run `tmp/main emit --antenna N --channels 1024 --ticks 100000`, and four run
  `exit 3`, as if they had lost their link. Two bands of 512 channels run `cat > /dev/null`, and
  `until` is 100000. Run it with `--restarts 1000000`.
- Right: about as fast as with four silent readers. The ticket says that the others wait for a
  restarted reader "as for any silent reader", and rule 6 that a dead antenna doesn't stop them.
- Seen: 133 s, and 132 s on a second try, on 4 cores. It takes 6 s with `--restarts 0`, and 12 s if
  the four loop by themselves (`while :; do sh -c "exit 3"; done`), so it isn't just a busy machine.
- Live: in place of `emit`, each healthy reader sent a block of 25 ticks every 10 ms for 10 s
  (20 MB/s), and dropped any that it couldn't write within 1 s. `until` was 25000, and `--patience`
  500ms. They lost nothing with `--restarts 0`, 18% of their rows with `--restarts 1000`, and 73% with
  `--restarts 1000000`. At that rate, one or two crashing antennas cost them nothing.

**2. A `--report` that is a link to a band's saved file destroys the saved frames.**
- Input: `mkdir sp; ln -s sp/b0.frames r`, and run with `--spool sp --report r`. The one antenna runs
  `tmp/main emit --antenna 0 --channels 1 --ticks 5000`, and band `b0`, of 1 channel, runs `exit 3`.
- Right: refused with exit code 2, as NOTES.md says of a `--report` that names that file. It is
  refused when the link is to the folder instead.
- Seen: the report says 5 frames saved and 0 lost, but sp/b0.frames holds only the report's text. Its
  46,264 bytes are gone, with no warning.

**3. A restart that needs just the eighth spare pipe waits for a stalled band.** This one is small.
- Input: `--restarts 8 --memory 70000 --max-frame-ticks 100`, a band of 1 channel that runs
  `sleep 5; cat > /dev/null`, and this reader:

      echo >> runs; n=$(wc -l < runs)
      tmp/main emit --antenna 0 --channels 1 --first ${n}0000 --ticks $((n == 1 ? 9000 : 10))
      sleep .1; exit 3

- Right: 9 runs in about a second. What each crashed reader leaves fits one pipe, and README.md and
  NOTES.md say that a restart waits only if it needs more than 8.
- Seen: 8 runs after 4 s, in three tries of three. The ninth came only once the band had woken.

### For the owner to decide

Each of these was seen and could hurt, but is documented, or could fairly be wanted.
- **A restarted reader that starts over can gain nothing.** Repeated rows don't restore patience. One
  that took 7 s to resend ticks 0 to 6999 was called silent, and its 3,000 new rows were all late.
  The exit code was 0.
- **A reader that prints its error to standard output in mid-block** has the text accepted as
  samples. Once it's restarted, nothing says that the block was cut short, and the exit code is 0.
- **A reader that closes its output long before it crashes** isn't restarted if it's the only
  antenna. With a crash 4 s later the run fails. With one due 9 s later, it "was stopped", and the
  exit code is 0.
- **A reader with a pipe of 1M** can have even its first restart wait for a stalled band.
- **If a reader's tracking process gets SIGKILL,** a helper that doesn't hold its output is still
  running when the next reader starts. Rule 12 doesn't give that exception.
- **A saved file that's removed or emptied during the run** still counts in full. The report said 10
  saved and 0 lost, with no file, or with one that no longer began with a frame.
- **A saved file that can't grow loses the frames that were spooled.** With files limited to 200,000
  bytes, 77 of 98 frames were lost. The report and standard error say so.
- **One row from a wrong clock can cost the whole observation,** with exit code 0. A row at tick 10^9
  made all 1,000 rows late of a reader that took longer than `--patience` to start. A row just before
  `until` got such a reader stopped.
- **An antenna that sends only empty blocks can cost another its rows.** A reader with two silences
  had 25 of 30 rows late beside it, and 10 without it.
- **A run can stay open until it gets a signal,** behind an analysis that closed its input, or a
  silent reader when nobody reaches `until`. Standard error says nothing of the analysis.
