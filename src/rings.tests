type Step = add(List<u8>) | remove_first(u8) | truncate(u8) | overwrite(u8, List<u8>)

test "a ring holds what a list would, wherever it wraps" (steps: List<Step>, capacity: u8) {
  var ring = Ring.new(capacity % 32), list = List<u8>()
  for step in steps {
    match step {
      :add(bytes) => {
        fitting = bytes.first_items(ring.capacity - list.size)
        ring.add(fitting)
        list.extend(fitting)
      }
      :remove_first(count) => {
        ring.remove_first(count % (list.size + 1))
        list.remove_range(0, count % (list.size + 1))
      }
      :truncate(size) => {
        ring.truncate(size % (list.size + 1))
        list.truncate(size % (list.size + 1))
      }
      :overwrite(place, bytes) => {
        at = place % (list.size + 1)
        fitting = bytes.first_items(list.size - at)
        ring.overwrite(at, fitting)
        list[at..at + fitting.size].copy_from(fitting)
      }
    }

    expect ring.size() == list.size and ring.room() == ring.capacity - list.size
    for from in 0..=list.size {
      for to in from..=list.size {
        (first, second) = ring.parts(from, to)
        expect first + second == list[from..to]
      }
    }
  }
}
