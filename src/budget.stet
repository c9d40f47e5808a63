// Chooses the frame's length, and the size of each buffer, to fit the memory that's allowed.
import ./blocks { sample_bytes }
import ./coverage
import ./frames
import ./plan { Count, Plan }

// How much is read from a pipe at a time. It's what Linux lets a pipe hold by default.
pub const read_bytes = 64 << 10

pub data Shape { antennas: Count, bands: Count, channels: Count }

pub fn Shape.of(plan: Plan) -> Shape {
  Shape { antennas: plan.antennas.size, bands: plan.bands.size, channels: plan.channels() }
}

pub data Budget {
  frame_ticks: Count,
  read_ahead: Size,  // the bytes of each reader's stream that may wait for a later frame
}

pub data TooLittleMemory { needed: i128 }

// Everything but the read-ahead: the frame being filled, the one being sent, and the coverage.
fn Shape.working_bytes(self, ticks: Count) -> i128 {
  slots = i128(@antennas) * ticks
  samples = slots * @channels * sample_bytes
  filling = samples + slots
  sending = samples + @bands * (slots + frames.header_bytes)
  filling + sending + coverage.memory_needed(@antennas) + read_bytes
}

// The least memory in which frames can have this many ticks, with a frame of read-ahead.
pub fn Shape.memory_needed(self, ticks: Count) -> i128 {
  @working_bytes(ticks) + @antennas * blocks.min_capacity(@channels, ticks)
}

// Takes the longest frame that fits. What's left over goes to read-ahead, which lets live readers
// keep writing while the exchange waits for a silent one.
pub fn choose(shape: Shape, memory: Size, max_ticks: Count) -> Budget {
  claim fails == (shape.memory_needed(1) > memory)
  claim if succeeds {
    result.frame_ticks <= max_ticks
      and result.read_ahead >= blocks.min_capacity(shape.channels, result.frame_ticks)
      and shape.working_bytes(result.frame_ticks) + shape.antennas * result.read_ahead <= memory
  }

  claim if succeeds and result.frame_ticks < max_ticks {
    shape.memory_needed(result.frame_ticks + 1) > memory
  }

  needed = shape.memory_needed(1)
  if needed > memory { fail TooLittleMemory { needed } }

  // Each further tick costs the same.
  per_tick = shape.memory_needed(2) - needed
  frame_ticks = Int(min(1 + (memory - needed) / per_tick, i128(max_ticks)))
  read_ahead = Int((memory - shape.working_bytes(frame_ticks)) / shape.antennas)
  Budget { frame_ticks, read_ahead }
}
