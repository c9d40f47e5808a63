# Notes

## Open questions about the spec
None.

## Rules that must always hold
1. Every accepted sample goes to exactly one band, under its own antenna, time and channel.
2. Missing data is always flagged, and never looks like a measured zero.
3. All bands agree on which antennas were present in a frame.
4. A sample that is refused is counted, and a band that lost frames is reported.
5. The program's peak memory stays within the bound that README.md gives, at every `--memory` and
   whatever the commands do, however much is spooled. This outranks a prompt restart.
6. One dead or silent antenna doesn't stop the others.
7. The coverage table counts just the ticks at which both antennas of a pair were present.
8. An antenna that never has a row accepted never gets another's rows refused, or another's reader
   stopped, whatever it sends.
   - This doesn't cover a frame that it only delays while another antenna's rows are waiting.
9. A run in which this program killed any part of an analysis is never a success, and its report
   shows which band. Two such runs have no report:
   - If a command can't be started when the run begins, those that had started are killed, and the
     exit code is 1.
   - A second Ctrl-C ends the program at once, and its commands with it.
10. Nothing that a command started is still running when the program has ended, except:
    - a process that the program has no right to kill, as under sudo
    - what a command had started, if somebody sends SIGKILL to the process that tracks it.
11. What an analysis read, followed by its saved file, is its band's stream in order. No frame is
    repeated or changed, and any that's missing is counted as lost.
    - This doesn't cover a saved file that somebody removes or changes during the run.
12. An antenna never has two readers running at once, and its command is never run more than
    `--restarts` + 1 times.
    - A process that escapes rule 10, under sudo or a killed tracker, can still be running when the
      next reader starts. If it holds the old reader's output open, the restart waits for it.
13. Every restart is counted in the report.
14. The report never overwrites a band's saved frames.
15. While its read-ahead has room, a healthy reader keeps being read, whatever the other readers do.
    While held-up frames go out, it waits at most for one frame to be put together in memory, or for
    one write of 64K.
    - If standard error blocks, as after Ctrl-S, the next line that is logged holds up the whole
      exchange, even with `--spool`.
    - No reader is read until all the commands have been started.
16. After a signal, a band that keeps up gets every frame and `DONE`, whatever the other bands do. A
    band *keeps up* if it could read what's left, and exit, within `--grace`.
    - A pause of this program, as by Ctrl-Z, uses up the grace of a band that it was waiting for.
    - Even a fast band is waited for a little (about 0.4 s for each GB, with `cat`), so a huge
      backlog can use up a small `--grace`.
    - Without `--spool`, any bands that are left are stopped after `--grace` plus 2 s, times one more
      than the number of bands. Only a pause, or the work on a huge backlog, can take that long.

## Other rules

Readers and time:
- The last frame is padded with missing ticks.
- A slow reader slows the whole exchange, and loses nothing. Only one that has gone silent is left
  behind, and time spent waiting for a slow band is never held against one that has data ready.
- Time stamps are trusted, since a tick has no fixed length. A reader whose clock is far behind
  holds the others up, and one that jumps far ahead loses its later rows. A plan's `from` and
  `until` limit the harm to the other antennas.
- Frames skip a gap only while a whole row is waiting beyond it, or an antenna with an accepted row
  has reached `until`.
- Late rows restore a reader's patience, and early rows don't.
- A reader is stopped when it sends a bad header or its time reaches `until`, and its later rows
  aren't counted. The whole rows of a block that was cut short are kept.
- Without `until`, a run lasts as long as any reader's output is open, even a silent one's. A reader
  that outlasts the bands gets 5 s to exit.

Analyses and stopping:
- An analysis that hangs, or closes its input and keeps running, keeps the run open until the
  operator sends a signal.
- An analysis counts as running until its leftovers have gone. So if its shell dies in mid-run and
  leaves some, up to `--linger` passes before the run stops, or its frames start to be saved. If its
  grace runs out first, they're stopped with it, and its line says "was stopped".
- SIGKILL always follows SIGTERM by 2 s.
- No band is sent anything while one that is out of grace is being stopped.

Memory:
- A run compares `--memory` with all of the machine's memory, or its container's limit, and not with
  what's free. Swap doesn't count, and `describe` doesn't compare.
- Beyond 512 bytes, a name and its command count three times against `--memory`, and the longest
  name eight times for each command. A plan's white space and escapes count once, beyond 512 bytes
  for each command.

With `--restarts`:
- After a crash, any part of a row or a header is dropped, and that doesn't fail the run.
- All that a crashed reader wrote decides whether it reached `until` or sent a bad header, even what
  is still waiting for a later frame. Less than a header's 20 bytes is never a bad header.
- A reader that has closed its output counts as ended once the 3 s of waiting for its crash are
  over. If it crashes later it's still restarted, unless the last frame has gone.
- The run is *stopping*, so nothing is restarted, after a signal, once a band's samples have nowhere
  to go, and once the silent readers have been stopped at `until`.
- Each crashed reader gets its turn, but one that ran for a while goes ahead of those that crashed at
  once. A restart that is waiting keeps the stream open, and uses up patience as any silence does. If
  the run stops first, the crashed reader is the last, and fails the run.
- A restart that can't be started isn't counted, or tried again.

With `--spool`:
- A frame goes to the spool only when it would hold up the next frame, or the other bands' `DONE`.
  `--spool-limit` doesn't count what's in the band's pipe, or the one frame that waits in memory.
- A band's line says "before its input ended" if any of its frames hadn't reached its pipe.
- "Its frames are being saved" is said of an analysis that left before its input ended, even if no
  frame follows, and of any other that left a whole frame unread.
- "Its spool is full" is said once for a band, even if its spool fills and then its saved file does.
  A full file that stops the run also gets the line "so the run is stopping".
- After a failed write, a spool is tried again whenever a frame is waiting, so it recovers if the
  disk does. A saved file isn't, since it would have a gap. A `NAME.frames` that appears during the
  run isn't overwritten, and counts as a failed write.
- If a spool can't be read back, its analysis is stopped, and the frames from there on are lost.
- A band's name that is too long for a file is refused. `describe` makes every refusal that doesn't
  need DIR.
- A `--report` whose links a save wouldn't follow, as when they pass through /proc or a missing
  folder, isn't refused at the start. If that's still so at the end, the exit code is 3.
- After a signal, saving takes as long as it needs, whatever `--grace` is.
- Saved files aren't synced, so a power cut soon after a run can damage them. A failure that a disk
  only reports when the file is closed is named, but doesn't change the count of saved frames.
- If the program is killed, its spools vanish, and a saved file may end in part of a frame.
