// Spaces restarts out, since nothing is read or written while a command is being started.

// While bytes keep moving, they get this many times as long as a restart took.
const busy_share = 9

// A restart that seems to take longer was probably caught by a pause of this program.
const longest_cost = 50ms

pub type Pacer {
  end: MonotonicTime,   // of the latest restart
  cost: Duration = 0s,  // how long that took, with the exits since
}
  claim @cost <= longest_cost

pub fn Pacer.new(now: MonotonicTime) -> Pacer { Pacer { end: now } }

pub fn Pacer.note_restart(edit self, start: MonotonicTime, end: MonotonicTime) {
  @end = end
  @cost = min(end - start, longest_cost)
}

// Seeing to a reader's exit holds the bytes up too.
pub fn Pacer.note_exit(edit self, time: Duration) { @cost = min(@cost + time, longest_cost) }

// When the next restart may be. It needn't wait for the bytes' share once they have stopped moving.
pub fn Pacer.next_turn(self, moved_at: MonotonicTime) -> MonotonicTime {
  min(@end + @cost * busy_share, moved_at + @cost)
}
