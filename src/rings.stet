// A queue of bytes in a buffer of one size, all of which can be used at any time.

// Moving more than this at once would keep the readers waiting.
const most_to_move = 1 << 20

// The bytes run from `start` to the buffer's end, and then from its front up to `wrapped`.
pub type Ring { pub readonly capacity: Size, buffer: List<u8>, start: Size = 0, wrapped: Size = 0 }
  where wrapped <= start <= buffer.size <= capacity and (wrapped == 0 or buffer.size == capacity)

pub spec fn Ring.contents(self) -> [u8] {
  opaque

  claim result.size == @size()

  @buffer[@start..] + @buffer[..@wrapped]
}

pub fn Ring.new(capacity: Size) -> Ring {
  claim result.capacity == capacity and result.contents() == []

  var buffer = List<u8>()
  buffer.reserve(capacity)
  Ring { capacity, buffer }
}

pub fn Ring.size(self) -> Size { @buffer.size - @start + @wrapped }

pub fn Ring.room(self) -> Size { @capacity - @size() }

pub fn Ring.add(edit self, bytes: [u8]) {
  require bytes.size <= @room()
  claim @contents() == (old self).contents() + bytes

  // A few bytes go back to the front, so a queue that stays short only touches a little memory.
  // That waits until it frees as many as it moves.
  if @wrapped == 0 and @size() <= min(@start, most_to_move) {
    @buffer.remove_range(0, replace(edit @start, 0))
  }

  at_end = min(bytes.size, @capacity - @buffer.size)
  @buffer.extend(bytes[..at_end])
  wrapped = @wrapped + bytes.size - at_end
  @buffer[@wrapped..wrapped].copy_from(bytes[at_end..])
  @wrapped = wrapped
}

// The bytes from `from` up to `to`, in two parts.
pub fn Ring.parts(self, from: Size, to: Size) -> ([u8], [u8]) {
  require from <= to <= @size()
  claim result.0 + result.1 == @contents()[from..to]

  front = @buffer[@start..]
  (
    front[min(from, front.size)..min(to, front.size)],
    @buffer[max(from - front.size, 0)..max(to - front.size, 0)],
  )
}

pub fn Ring.overwrite(edit self, at: Size, bytes: [u8]) {
  require at + bytes.size <= @size()
  spec before = (old self).contents()
  claim @contents() == before[..at] + bytes + before[at + bytes.size..]

  place = @start + at
  at_end = (@buffer.size - place).clamp(0, bytes.size)
  @buffer[min(place, @buffer.size)..][..at_end].copy_from(bytes[..at_end])
  @buffer[max(place - @buffer.size, 0)..][..bytes.size - at_end].copy_from(bytes[at_end..])
}

pub fn Ring.remove_first(edit self, count: Size) {
  require count <= @size()
  claim @contents() == (old self).contents()[count..]

  if @start + count <= @buffer.size {
    @start += count
  } else {
    @start += count - @buffer.size
    @buffer.truncate(replace(edit @wrapped, 0))
  }
}

// Keeps just the first `size` bytes.
pub fn Ring.truncate(edit self, size: Size) {
  require size <= @size()
  claim @contents() == (old self).contents()[..size]

  @wrapped = max(@start + size - @buffer.size, 0)
  @buffer.truncate(@start + size)
}
