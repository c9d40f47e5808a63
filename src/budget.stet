// Chooses the frame's length, and the size of each buffer, to fit the memory that's allowed.
import ./blocks { sample_bytes }
import ./coverage
import ./frames
import ./plan { Count, Plan }

// A *piece* is the most that is read or written at a time, for a pipe or a file. It's what Linux
// lets a pipe hold by default, and so little that no reader has to wait long for it.
pub const piece_bytes = 64 << 10

const small_buffer = 8 << 10
const huge_page = 2 << 20

// What the allocator adds to a buffer, and to one that's in huge pages.
const buffer_slack = 6 << 10
const huge_buffer_slack = buffer_slack + (64 << 10)

// How much of a name and its command is part of README.md's allowance for each command.
const free_text_bytes = 512

// The plan's file, the plan that's read from it, and the exchange's own.
const plan_copies = 3

// The report's cells, its table as that grows, and what's made of it on the way out. This was
// measured, and test/plan_text.py checks it.
const report_copies = 8

pub data Shape {
  antennas: Count,
  channels: Count,
  band_widths: List<Count>,
  text_memory: TextMemory = 0,
}

type TextMemory = i128 where it >= 0

pub fn Shape.of(plan: Plan, file_bytes: Size = 0) -> Shape {
  Shape {
    antennas: plan.antennas.size,
    channels: plan.channels(),
    band_widths: plan.bands.map(band => band.channels),
    text_memory: text_memory(plan, file_bytes),
  }
}

// What the plan's text takes, beyond what's free.
fn text_memory(plan: Plan, file_bytes: Size) -> TextMemory {
  names = plan.antennas.map(antenna => antenna.name.size) + plan.bands.map(band => band.name.size)
  texts = plan.antennas.map(antenna => antenna.name.size + antenna.command.size)
    + plan.bands.map(band => band.name.size + band.command.size)

  long_text = texts.sum(size => max(size - free_text_bytes, 0))
  spaces_and_escapes = max(file_bytes - texts.sum(size => size + free_text_bytes), 0)

  // The report pads every name to the longest.
  widest = names.max() else panic("a plan has an antenna")
  report = i128(names.size) * max(widest - free_text_bytes, 0)
  report_copies * report + plan_copies * long_text + spaces_and_escapes
}

pub data Budget {
  frame_ticks: Count,
  read_ahead: Size,  // the bytes of each reader's stream that may wait for a later frame
}

pub data TooLittleMemory { needed: i128 }

// The most resident memory that a full buffer of this size takes. These figures were measured from
// Stet's allocator, and test/memory.py checks them.
fn footprint(size: i128) -> i128 {
  claim result >= size

  // What a small one wastes is part of README.md's allowance for each command.
  if size <= small_buffer { return size }
  if size < huge_page { return size + buffer_slack }

  // A large one is in huge pages, and gets the whole of the last one if it needs half of it.
  nearest_pages = (size + huge_page / 2) / huge_page
  max(size, nearest_pages * huge_page) + huge_buffer_slack
}

// A lane's rows and flags.
fn Shape.lane_bytes(self, ticks: Count) -> i128 {
  footprint(i128(ticks) * @channels * sample_bytes) + footprint(ticks)
}

// Everything but the read-ahead: the frame being filled, the one being sent, the coverage and the
// plan.
fn Shape.working_bytes(self, ticks: Count) -> i128 {
  filling = @antennas * @lane_bytes(ticks)
  sending = @band_widths.sum(width => footprint(frames.frame_bytes(@antennas, width, ticks)))
  filling + sending + coverage.memory_needed(@antennas) + piece_bytes + @text_memory
}

// The least memory in which frames can have this many ticks, with a frame of read-ahead.
pub fn Shape.memory_needed(self, ticks: Count) -> i128 {
  @working_bytes(ticks) + @antennas * footprint(blocks.min_capacity(@channels, ticks))
}

proof fn footprint_grows(size: i128, larger: i128) {
  require 0 <= size <= larger
  claim footprint(size) <= footprint(larger)
}

// So if a frame doesn't fit, no longer one does.
pub proof fn longer_frames_need_more(shape: Shape, ticks: Count, more_ticks: Count) {
  require ticks <= more_ticks
  claim shape.memory_needed(ticks) <= shape.memory_needed(more_ticks)

  footprint_grows(ticks, more_ticks)
  footprint_grows(
    i128(ticks) * shape.channels * sample_bytes,
    i128(more_ticks) * shape.channels * sample_bytes,
  )
  footprint_grows(
    blocks.min_capacity(shape.channels, ticks),
    blocks.min_capacity(shape.channels, more_ticks),
  )
  prove every width in shape.band_widths {
    footprint(frames.frame_bytes(shape.antennas, width, ticks))
      <= footprint(frames.frame_bytes(shape.antennas, width, more_ticks))
  } by {
    footprint_grows(
      frames.frame_bytes(shape.antennas, width, ticks),
      frames.frame_bytes(shape.antennas, width, more_ticks),
    )
  }

  prove shape.lane_bytes(ticks) <= shape.lane_bytes(more_ticks)
  prove shape.working_bytes(ticks) <= shape.working_bytes(more_ticks)
}

// Takes the longest frame that fits. What's left over goes to read-ahead, which lets live readers
// keep writing while the exchange waits for a silent one.
pub fn choose(shape: Shape, memory: Size, max_ticks: Count) -> Budget {
  claim fails == (shape.memory_needed(1) > memory)
  claim if succeeds {
    result.frame_ticks <= max_ticks
      and result.read_ahead >= blocks.min_capacity(shape.channels, result.frame_ticks)
      and shape.working_bytes(result.frame_ticks) + shape.antennas * footprint(result.read_ahead)
        <= memory
  }

  claim if succeeds and result.frame_ticks < max_ticks {
    shape.memory_needed(result.frame_ticks + 1) > memory
  }

  needed = shape.memory_needed(1)
  if needed > memory { fail TooLittleMemory { needed } }

  frame_ticks = max_ticks.partition_point(ticks => shape.memory_needed(ticks + 1) <= memory)
  least = Int(blocks.min_capacity(shape.channels, frame_ticks))
  share = Int((memory - shape.working_bytes(frame_ticks)) / shape.antennas)
  spare = (share - least).partition_point(more => footprint(least + more + 1) <= share)
  Budget { frame_ticks, read_ahead: least + spare }
}
