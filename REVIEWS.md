# Reviews

## 2027-01-08, at 0603d0f

**Tried.** The owner's 31 cases, and about 1,970 drawn runs checked against a separate model. Those
mixed crashes at any byte, bad headers, `from` and `until`, little memory or patience, slow and dead
bands, spools and signals. No sample, flag or count of rows or frames was wrong. Also tried by hand:
extreme options and stamps, nohup, a pause, SIGKILL, stubborn leftovers, limits on file size and
descriptors, links, two runs sharing a spool, a run inside a run, and readers that crash endlessly.
Not tried: a disk that's really full, a power cut, and peak memory.

### Bugs, worst first

**1. Readers that keep crashing hold up the healthy antennas, and cost live ones their data.**
- Input: two antennas run `tmp/main emit --antenna N --channels 1024 --ticks 100000`, and four run
  `exit 3`, as if they had lost their link. Two bands of 512 channels run `cat > /dev/null`, and
  `until` is 100000. Run it with `--restarts 1000000`.
- Right: about as fast as with four silent readers. The ticket says that the others wait for a
  restarted reader "as for any silent reader", and rule 6 that a dead antenna doesn't stop them.
- Seen: 133 s, and 132 s on a second try, on 4 cores. It takes 6 s with `--restarts 0`, and 12 s if
  the four loop by themselves (`while :; do sh -c "exit 3"; done`), so it isn't just a busy machine.
- Live: in place of `emit`, each healthy reader sent a block of 25 ticks every 10 ms for 10 s
  (20 MB/s), and dropped any that it couldn't write within 1 s. `until` was 25000, and `--patience`
  500ms. They lost nothing with `--restarts 0`, 18% of their rows with `--restarts 1000`, and 73% with
  `--restarts 1000000`. At that rate, one or two crashing antennas cost them nothing.

**2. A `--report` that is a link to a band's saved file destroys the saved frames.**
- Input: `mkdir sp; ln -s sp/b0.frames r`, and run with `--spool sp --report r`. The one antenna runs
  `tmp/main emit --antenna 0 --channels 1 --ticks 5000`, and band `b0`, of 1 channel, runs `exit 3`.
- Right: refused with exit code 2, as NOTES.md says of a `--report` that names that file. It is
  refused when the link is to the folder instead.
- Seen: the report says 5 frames saved and 0 lost, but sp/b0.frames holds only the report's text. Its
  46,264 bytes are gone, with no warning.

**3. A restart that needs just the eighth spare pipe waits for a stalled band.** This one is small.
- Input: `--restarts 8 --memory 70000 --max-frame-ticks 100`, a band of 1 channel that runs
  `sleep 5; cat > /dev/null`, and this reader:

      echo >> runs; n=$(wc -l < runs)
      tmp/main emit --antenna 0 --channels 1 --first ${n}0000 --ticks $((n == 1 ? 9000 : 10))
      sleep .1; exit 3

- Right: 9 runs in about a second. What each crashed reader leaves fits one pipe, and README.md and
  NOTES.md say that a restart waits only if it needs more than 8.
- Seen: 8 runs after 4 s, in three tries of three. The ninth came only once the band had woken.

### For the owner to decide

Each of these was seen and could hurt, but is documented, or could fairly be wanted.
- **A restarted reader that starts over can gain nothing.** Repeated rows don't restore patience. One
  that took 7 s to resend ticks 0 to 6999 was called silent, and its 3,000 new rows were all late.
  The exit code was 0.
- **A reader that prints its error to standard output in mid-block** has the text accepted as
  samples. Once it's restarted, nothing says that the block was cut short, and the exit code is 0.
- **A reader that closes its output long before it crashes** isn't restarted if it's the only
  antenna. With a crash 4 s later the run fails. With one due 9 s later, it "was stopped", and the
  exit code is 0.
- **A reader with a pipe of 1M** can have even its first restart wait for a stalled band.
- **If a reader's tracking process gets SIGKILL,** a helper that doesn't hold its output is still
  running when the next reader starts. Rule 12 doesn't give that exception.
- **A saved file that's removed or emptied during the run** still counts in full. The report said 10
  saved and 0 lost, with no file, or with one that no longer began with a frame.
- **A saved file that can't grow loses the frames that were spooled.** With files limited to 200,000
  bytes, 77 of 98 frames were lost. The report and standard error say so.
- **One row from a wrong clock can cost the whole observation,** with exit code 0. A row at tick 10^9
  made all 1,000 rows late of a reader that took longer than `--patience` to start. A row just before
  `until` got such a reader stopped.
- **An antenna that sends only empty blocks can cost another its rows.** A reader with two silences
  had 25 of 30 rows late beside it, and 10 without it.
- **A run can stay open until it gets a signal,** behind an analysis that closed its input, or a
  silent reader when nobody reaches `until`. Standard error says nothing of the analysis.

## 2027-01-08, at 68afe01

The code is the same as in the review above, so its bugs are still open. This one looked elsewhere.

**Tried.** Peak memory, which kept README.md's bound in all 11 runs: `--memory` from 72K to 6G, 2,000
antennas, 1,500 spooled bands, rows of 16M, 14,000 restarts and 12 million frames. Live readers with
delays, silences and spools of up to 4G. Signals while a band is slow but not stuck. A real terminal,
with a hang-up, Ctrl-C, Ctrl-Z and Ctrl-S. Closed or full standard streams, blocked and ignored
signals, SIGTERM to the whole tree, and what the commands inherit. Every printable character in a
band's name, odd paths for `--spool` and `--report`, odd JSON and sizes, and `emit` and `check`.
Not tried: a disk that's really full, a power cut, and a user other than root.

Below, a *live* reader has a block due every 10 ms, and skips any that's overdue by more than its
*slack* because an earlier write blocked. The machine had 4 cores.

### Bugs, worst first

**1. After a signal, a band that's slow gets a healthy band stopped too, and its frames are lost.**
- Input: one antenna runs `tmp/main emit --antenna 0 --channels 2 --ticks 1000000000`. Of two bands
  of 1 channel, `b0` runs `dd bs=4 of=/dev/null`, and `b1` runs `cat > /dev/null`. Run it with
  `--grace 1s`, and send SIGTERM after 1 s.
- Right: `b0` is stopped, and `b1` gets all 3,991 frames and `DONE`. NOTES.md says that the bands
  that hold up a frame are stopped, and "the rest get the grace again". That did happen in 20 runs of
  20 when `b0` was `sleep 20`, and read nothing.
- Seen: in 20 runs of 40, both were stopped when the first grace ran out:

      band  channels  frames read  lost  analysis
      b0         0-0         1931  2060  was stopped before its input ended
      b1         1-1         1937  2054  was stopped before its input ended

- It was 37 of 40 when `b0` was a Python loop that read a frame and slept for 1 ms. With the default
  grace of 30 s, `--memory 512M` and `bs=1`, it was 6 of 16.

**2. With `--spool`, giving up on a silent antenna stalls the healthy readers, and live ones lose
data.** It takes a large read-ahead.
- Input: eight live readers send 25 ticks of 1,024 channels a block (20 MB/s each) for 16 s, with 1 s
  of slack. A ninth antenna runs `sleep 16`. Four bands of 256 channels run `cat > /dev/null`. Run it
  with `--memory 4G --patience 10s --spool sp`.
- Right: no row is missing, as without `--spool`. Rule 6 says that a silent antenna doesn't stop the
  others. Neither the read-ahead nor a spool was full, and the peak memory was 1.7G.
- Seen: in three runs of three, the readers' writes blocked for 2.4 to 3.1 s just as the patience ran
  out, and they lost 10% to 14% of their rows. The exit code was 0. In three runs without `--spool`,
  the longest write took about 0.2 s, and nothing was lost. Nor was anything lost with `--spool` when
  the ninth reader exited at once.
- With the default patience and `--memory 2G`, the stall was 1.3 to 1.5 s. With one reader of 5 MB/s
  and the default memory, it was only 0.04 s.

**3. A reader is blocked well short of the read-ahead that `describe` gives.**
- Input: two live readers send 100 ticks of 64 channels a block (5.12 MB/s) for 15 s, with 0.5 s of
  slack. Both begin at tick 0, but the second is delayed by 4.5 s. One band runs `cat > /dev/null`,
  and there are no options.
- Right: no row is missing. `describe` says that each antenna has 32,390,050 bytes of read-ahead, and
  the first reader is only 23 MB ahead. The delay is within the patience.
- Seen: in three runs of three, the first reader's writes blocked for up to 1.3 s, and it lost 9% to
  11% of its rows. The exit code was 0, and the program printed no warning. Nothing was lost at under
  half of the stated read-ahead, with a delay of 3 s or with `--memory 96M`. Neither README.md nor
  NOTES.md says that only a part of it can be counted on.

### For the owner to decide

Each of these was seen and could hurt, but is documented, or could fairly be wanted.
- **If every reader quits early, the report shows nothing missing.** With `until` at 100000, two
  readers that exited with 0 at tick 1000 got 0 missing, 100.0% coverage and exit code 0.
- **A signal drops the rows that a finished reader left in its pipe, without counting them.** Behind
  a stalled band, a reader that had sent 12,000 rows showed 6,855 accepted, 0 in every other column,
  and "exited with 0".
- **A crash early in a shell pipeline goes unseen.** With `reader | filter`, a reader that exited
  with 3 wasn't restarted. With `correlate | gzip > out`, an analysis that read everything and exited
  with 3 didn't fail the run. Both runs exited with 0.
- **A standard error that blocks stops the whole exchange, even with `--spool`.** After Ctrl-S, the
  line about a silent antenna kept every frame from the band.
- **A command that uses the terminal is paused.** A reader that read /dev/tty, as ssh does for a
  password, counted as silent, with exit code 0. Under `stty tostop`, an analysis that printed kept
  the run open. The one warning names no command, and its advice is for a programmer.
- **Ctrl-Z uses up `--grace`.** After a pause of 4 s with `--grace 3s`, a band that was ready to read
  was stopped, and lost 8 of 15 frames.
- **`--report log > log` destroys what the analyses printed,** with no warning.
- **With `--spool`, a `--report` that's a named pipe with no reader keeps the program waiting,** even
  after two SIGTERMs.
- **`check` doesn't compare one frame with the next.** It exits with 0 if a frame is repeated or left
  out, or if a second stream follows `DONE`.
