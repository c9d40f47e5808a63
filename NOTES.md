# Notes

## Open questions about the spec
- **What does "present in a frame" mean for an antenna that has only part of it?** Each frame flags
  every antenna at every tick, so a partial frame loses nothing.
- **What happens when an analysis command dies?** Its samples would have nowhere to go, so the run
  stops. An observatory might prefer to keep the other bands going.
- **May a slow command cost data?** No. A slow reader or band slows the whole exchange, and only a
  reader that has gone silent is left behind.

## Rules that must always hold
1. Every accepted sample goes to exactly one band, under its own antenna, time and channel.
2. Missing data is always flagged, and never looks like a measured zero.
3. All bands agree on which antennas were present in a frame.
4. A sample that is refused is counted, and a band that lost frames is reported.
5. The buffers fit the memory that I allowed, whatever the commands do.
6. One dead or silent antenna doesn't stop the others.
7. The coverage table counts just the ticks at which both antennas of a pair were present.
