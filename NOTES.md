# Notes

## Open questions about the spec
None.

## Rules that must always hold
1. Every accepted sample goes to exactly one band, under its own antenna, time and channel.
2. Missing data is always flagged, and never looks like a measured zero.
3. All bands agree on which antennas were present in a frame.
4. A sample that is refused is counted, and a band that lost frames is reported.
5. The program's peak memory stays within the bound that README.md gives, at every `--memory` and
   whatever the commands do, however much is spooled.
6. One dead or silent antenna doesn't stop the others.
7. The coverage table counts just the ticks at which both antennas of a pair were present.
8. An antenna that never has a row accepted never gets another's rows refused, or another's reader
   stopped, whatever it sends. This doesn't cover a frame that it only delays while another
   antenna's rows are waiting.
9. A run in which this program killed any part of an analysis is never a success, and its report
   shows which band.
10. Nothing that a command started is still running when the program has ended.
11. What an analysis read, followed by its saved file, is its band's stream in order. No frame is
    repeated or changed, and any that's missing is counted as lost.
12. An antenna never has two readers running at once, and its command is never run more than
    `--restarts` + 1 times.
13. Every restart is counted in the report.
14. The report never overwrites a band's saved frames.
15. While its read-ahead has room, a healthy reader keeps being read, whatever the other readers do.
16. After a signal, a band that keeps up gets every frame and `DONE`, whatever the other bands do.

## Other rules
- Frames start at `from` plus a multiple of the frame's length, and the last one is padded.
- Each frame flags every antenna at every tick, so a partial frame loses nothing.
- When a dead analysis's samples have nowhere to go, the run stops. That's at once without
  `--spool`, and otherwise when its saved file can't take a frame.
- A slow command never costs data. Unless its spool has room, it slows the whole exchange, and only a
  reader that has gone silent is left behind. An analysis that hangs keeps the run open until the
  operator sends a signal.
- An analysis that closes its input but keeps running counts as one that hangs. Its unread frames
  fail the run, whether they're lost or saved.
- Time stamps are trusted, since a tick has no fixed length. A reader whose clock is far behind
  holds the others up, and one that jumps far ahead loses its later rows. A plan's `from` and
  `until` limit the harm to the other antennas.
- An antenna with a row waiting uses up the others' patience only once it has passed the frame, or
  ended. A header or part of a row isn't a row.
- Frames skip a gap only while a row is waiting beyond it, or an antenna with an accepted row has
  reached `until`.
- While held-up frames go out, the readers are read between the writes. The longest that they wait is
  for one frame to be put together in memory, or for one write of 64K.
- Time spent waiting for a slow band is never held against a reader that has data ready.
- A pause of this program, as by Ctrl-Z, costs a reader at most half of the patience that it had
  left, or its last 10 ms.
- Late rows and empty blocks show that a reader is alive, and restore its patience. Repeated and
  early rows don't.
- A reader that sends a bad header is stopped, and isn't restarted. The whole rows of a block that
  was cut short are kept.
- Without `until`, a run lasts as long as any reader's output is open, even a silent one's.
- With `until`, a reader is stopped when its time gets there. Its later rows aren't counted.
- A reader that this program stopped doesn't fail the run, unless its stream was broken.
- When a reader's shell exits, whatever it left running is killed.
- An analysis counts as running until its leftovers have gone. So if its shell dies in mid-run and
  leaves some, up to `--linger` passes before the run stops, or its frames start to be saved.
- Leftovers that are still running when their band's grace runs out are stopped with it, so its line
  says "was stopped".
- If a command can't be started when the run begins, those that had started are killed. The exit
  code is 1, with no report.
- A reader that outlasts the bands gets 5 s to exit. SIGKILL always follows SIGTERM by 2 s.
- A band *keeps up* after a signal if it could read what's left, and exit, within `--grace`.
- No band is sent anything while one that is out of grace is being stopped.
- Without `--spool`, any bands that are left are stopped after `--grace` plus 2 s, times one more than
  the number of bands. Only this program's own work on a huge backlog can take that long.
- A second Ctrl-C ends the program at once, with no report.
- `--memory` doesn't count the processes that track the commands.
- A run compares `--memory` with all of the machine's memory, or its container's limit, and not with
  what's free. Swap doesn't count, and `describe` doesn't compare.
- Beyond 512 bytes, a name and its command count three times against `--memory`, and the longest
  name eight times for each command. A plan's white space and escapes count once, beyond 512 bytes
  for each command.
- Coverage is rounded down, so 100.0% means that nothing is missing.

With `--restarts`:
- After a crash in the middle of a block, that block ends at its last whole row, and any part of a
  row or a header is dropped. The new reader starts with a header. That doesn't fail the run.
- Rule 5 outranks a prompt restart. While an antenna's read-ahead is full, what its crashed readers
  left unread waits in at most 8 pipes. If that takes all 8, the restart waits until the exchange has
  caught up.
- All that a crashed reader wrote decides whether it reached `until` or sent a bad header, even what
  is still waiting for a later frame. Less than a header's 20 bytes is never a bad header.
- A reader that closes its output, and could yet be restarted, counts as silent for up to 3 s, and
  then as ended. If it crashes later it's still restarted, unless the last frame has gone.
- A crashed reader is restarted only once its output has closed, since whatever holds that open is
  still running.
- The run is stopping after a signal, once a band's samples have nowhere to go, and once the silent
  readers have been stopped at `until`.
- Readers are restarted one at a time, and each gets its turn. One that ran for a while goes ahead of
  those that crashed at once. A restart that is waiting keeps the stream open, and uses up patience as
  any silence does. If the run stops first, the crashed reader is the last, and fails the run.
- A restart that can't be started isn't counted, or tried again.

With `--spool`:
- A frame goes to the spool only when it would hold up the next frame, or the other bands' `DONE`.
  `--spool-limit` doesn't count what's in the band's pipe, or the one frame that waits in memory.
- A band's line says "before its input ended" if any of its frames hadn't reached its pipe.
- "Its frames are being saved" is said of an analysis that left before its input ended, even if no
  frame follows, and of any other that left a whole frame unread.
- "Its spool is full" is said once for a band, even if its spool fills and then its saved file does.
  A full file that stops the run also gets the line "so the run is stopping".
- After a failed write, a spool is tried again whenever a frame is waiting, so it recovers if the
  disk does. A saved file isn't, since it would have a gap.
- If a spool can't be read back, its analysis is stopped, and the frames from there on are lost.
- A `NAME.frames` that appears during the run isn't overwritten. That counts as a failed write.
- A band's name that is too long for a file is refused. `describe` makes every refusal that doesn't
  need DIR.
- A `--report` whose links a save wouldn't follow, as when they pass through /proc or a missing
  folder, isn't refused at the start. If that's still so at the end, the exit code is 3.
- After a signal, saving takes as long as it needs, whatever `--grace` is.
- Saved files aren't synced, so a power cut soon after a run can damage them. A failure that a disk
  only reports when the file is closed is named, but doesn't change the count of saved frames.
- If the program is killed, its spools vanish, and a saved file may end in part of a frame.
