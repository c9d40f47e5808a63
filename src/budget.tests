const array = Shape { antennas: 64, channels: 1024, band_widths: List.filled(16, 64) }

test "less memory gives shorter frames" {
  expect choose(array, 64 << 20, 1024).frame_ticks == 31
  expect choose(array, 4 << 30, 1024).frame_ticks == 1024
}

test "the memory that a refusal asks for is just enough" {
  needed = array.memory_needed(1)
  expect choose(array, Int(needed) - 1, 1024) fails TooLittleMemory { needed }
  expect choose(array, Int(needed), 1024).frame_ticks == 1
}

test "the buffers that are really made fit" (antennas: Count, low: u16, high: u16, memory: Size) {
  widths: List<Count> = [Int(low) + 1, Int(high) + 1]
  shape = Shape { antennas, channels: widths.sum(), band_widths: widths }
  chosen = choose(shape, memory, plan.max_count) catch _ { return }
  lanes = i128(antennas) * chosen.frame_ticks * (shape.channels * sample_bytes + 1)
  outgoing = widths.sum(width => frames.frame_bytes(antennas, width, chosen.frame_ticks))
  expect lanes + outgoing + i128(antennas) * chosen.read_ahead <= memory
}

test "the largest plan is refused without overflow" {
  bands = each(1, 65_537)
  band_widths = List<Count>.filled(bands, plan.max_count / bands)
  largest = Shape { antennas: plan.max_count, channels: plan.max_count, band_widths }
  expect choose(largest, 1 << 56, plan.max_count) fails TooLittleMemory { .. }
}
