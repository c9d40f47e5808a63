// A made-up reader, and an analysis that checks its samples. They let a plan be tried with no
// telescope.
import cli
import io
import tasks
import ./blocks { sample_bytes }
import ./frames
import ./lanes
import ./plan { Count, Stamp }

pub data Reader {
  antenna: u32,               // its position in the plan, from 0
  channels: Count,            // how many channels all the bands have
  first: Stamp = 0,           // the tick to start at
  ticks: Size,                // how long to run, including dropouts
  block_ticks: Count = 100,   // the most ticks in a block
  drop: List<(Stamp, Size)>,  // leave out LENGTH ticks from TICK on
  pause: Duration = 0s,       // how long to sleep after each block
} where first + ticks <= plan.max_stamp, "--first and --ticks reach past 2^62"

pub Reader is cli.Cli { drop as "--drop TICK LENGTH" }

// Noise from -1 to 1 that depends on the antenna, the tick and the channel, as two floats.
fn sample(antenna: Int, tick: u64, channel: Int) -> u64 {
  seed = (tick *% 0x9e37_79b9_7f4a_7c15) +% (u64(antenna) << 32) +% u64(channel)
  noise = (seed ^ (seed >> 29)) *% 0xbf58_476d_1ce4_e5b9
  part(noise >> 40) | (part((noise >> 16) & 0xff_ffff) << 32)
}

fn part(bits24: u64) -> u64 { u64((F32(bits24) / 8388608.0 - 1.0).bits()) }

// The first tick from `from` on that isn't in a dropout.
fn Reader.skip_dropouts(self, from: Int) -> Int {
  var tick = from
  for (start, length) in @drop.sorted() {
    if start <= tick { tick = max(tick, start + length) }
  }

  tick
}

pub fn Reader.emit(self) {
  end = @first + @ticks
  var first = @skip_dropouts(@first), out = List<u8>()
  while first < end {
    var until = min(first + @block_ticks, end)
    for (start, _) in @drop {
      if start > first { until = min(until, start) }
    }

    blocks.put_header(edit out, u32(@channels), u64(first), u32(until - first))
    for tick in first..until {
      for channel in 0..@channels { out.put_le64(sample(@antenna, u64(tick), channel)) }
      if out.size >= 64 << 10 or tick == until - 1 {
        io.write_stdout(out)
        out.clear()
      }
    }

    if @pause > 0s and tasks.sleep(@pause) is not :woke { fail NoAnswer {} }
    first = @skip_dropouts(until)
  }
}

pub data Summary { frames: Int = 0, present: Int = 0, missing: Int = 0, wrong: Int = 0 }
pub data BadStream { reason: LogLine }

// Reads frames from standard input, and compares each sample with the one that `emit` makes.
pub fn check() -> Summary {
  var input = io.stdin(), summary = Summary {}
  loop {
    need(edit input, frames.end_mark.size)
    if input.buffered().starts_with(frames.end_mark) { return summary }

    need(edit input, frames.header_bytes)
    size = frame_size(input.buffered())
    need(edit input, size)
    summary.add(input.buffered()[..size])
    input.skip(size)
  }
}

fn need(edit input: io.Reader, size: Size) {
  if input.fill(size) < size { fail BadStream { reason: "the stream was cut short" } }
}

fn frame_size(header: [u8]) -> Size {
  match [24, 32, 4].map(at => Count.of(header.load_le32(at))) {
    [some(antennas), some(channels), some(ticks)] if header.starts_with(frames.magic) => {
      Size.of(frames.frame_bytes(antennas, channels, ticks))
        else fail BadStream { reason: "a frame is too large" }
    }
    else => fail BadStream { reason: "the input isn't a frame" }
  }
}

fn Summary.add(edit self, frame: [u8]) {
  (ticks, first_tick) = (Int(frame.load_le32(4)), frame.load_le64(8))
  (first_channel, channels) = (Int(frame.load_le32(28)), Int(frame.load_le32(32)))
  flags = frame[frames.header_bytes..][..frame.load_le32(24) * ticks]
  var at = frames.header_bytes + flags.size
  for slot, flag in flags {
    (antenna, tick) = (slot / ticks, first_tick +% u64(slot % ticks))
    for channel in first_channel..first_channel + channels {
      expected = if flag == 1 { sample(antenna, tick, channel) } else { missing_sample }
      @wrong += Int(frame.load_le64(at) != expected)
      at += sample_bytes
    }

    if flag == 1 { @present += channels } else { @missing += channels }
  }

  @frames += 1
}

const missing_sample = [lanes.filler; sample_bytes].load_le64(0)
