// Times the turns of the event loop, for the readers' patience, the bands' grace and the restarts.

pub type Stopwatch {
  pub readonly looked_at: MonotonicTime,  // when the pipes were last looked at
  pub readonly moved_at: MonotonicTime,   // when bytes last moved
}

// The time from one look at the pipes to the next.
pub data Lap {
  time: Duration,
  idle_time: Duration,  // the end of it, in which no bytes moved
}

pub fn Stopwatch.new(now: MonotonicTime) -> Stopwatch {
  Stopwatch { looked_at: now, moved_at: now }
}

pub fn Stopwatch.note_movement(edit self, now: MonotonicTime) { @moved_at = now }

// Ends a lap, and begins the next.
pub fn Stopwatch.lap(edit self, now: MonotonicTime) -> Lap {
  start = replace(edit @looked_at, now)
  Lap { time: now - start, idle_time: now - max(start, @moved_at) }
}
