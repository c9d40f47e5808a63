// Counts the ticks at which both antennas of each pair were present.
import ./frames { Frame }

// Holds a count for each pair of antennas, and for each antenna paired with itself.
pub type Coverage { shared: List<List<Int>> }
  claim every a, row in @shared { row.size == a + 1 }

// What a Coverage takes, with an allowance for each row's own bookkeeping.
pub fn memory_needed(antennas: Size) -> i128 {
  i128(antennas) * (antennas + 1) / 2 * 8 + antennas * 64
}

pub fn Coverage.new(antennas: Size) -> Coverage {
  claim result.antennas() == antennas
  claim every a in 0..antennas {
    every b in 0..=a { result.ticks(a, b) == 0 }
  }

  Coverage { shared: List.filled_by(antennas, a => List.filled(a + 1, 0)) }
}

pub fn Coverage.antennas(self) -> Size { @shared.size }

pub fn Coverage.ticks(self, a: Size, b: Size) -> Int { @shared[max(a, b)][min(a, b)] }

pub fn Coverage.add(edit self, frame: Frame) {
  require frame.lanes.size == @antennas()
  claim @antennas() == (old self).antennas()
  claim every a in 0..@antennas() {
    every b in 0..=a {
      @ticks(a, b)
        == (old self).ticks(a, b) + both_present(frame.lanes[a].present, frame.lanes[b].present)
    }
  }

  for a, edit row in @shared {
    for b, edit ticks in row {
      ticks += count_both(frame.lanes[a].present, frame.lanes[b].present)
    }
  }
}

pub spec fn both_present(first: [Bool], second: [Bool]) -> Int {
  range_list(0, min(first.size, second.size)).count(slot => first[slot] and second[slot])
}

simd fn count_both(first: [Bool], second: [Bool]) -> Int {
  require first.size == second.size
  claim result == both_present(first, second)

  var count = 0
  for slot in 0..first.size { count += Int(first[slot] & second[slot]) }
  count
}
