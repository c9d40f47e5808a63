// A queue on disk, for the part of a band's stream that its analysis isn't ready for.
import file_changes
import io
import tasks
import ./budget { read_bytes }

// A full spool is in about this many files, so the disk gets its room back in as many steps.
const segments_when_full = 8

pub data Storage {
  folder: Path,
  limit: Size,  // the most bytes of frames that each band may keep there
}

fn Storage.segment_bytes(self) -> Size { max(@limit / segments_when_full, read_bytes) }

// Its file has no name, so nothing is left in the folder, however the program ends.
type Segment { file: io.File, size: Size }

pub type Spool {
  pub readonly storage: Storage,
  segments: List<Segment> = [],
  start: Size = 0,  // how much of the first segment has been removed
  pub readonly size: Size = 0,
  pub readonly contents: ProofOnly<List<u8>> = proof_only([]),
}
  claim @size == @contents.size and @size <= @storage.limit

  // However much has passed through, its files take at most a segment more than it holds.
  claim @segments.sum(segment => segment.size) == @start + @size
  claim @start <= @storage.segment_bytes()

  claim every segment in @segments { 0 < segment.size <= @storage.segment_bytes() }
  claim if @segments.first() is some(first) { @start < first.size }

pub fn Spool.new(storage: Storage) -> Spool { Spool { storage } }

pub fn Spool.room(self) -> Size { @storage.limit - @size }

// Adds a piece from the start of `bytes`, and returns its size. That's 0 only if the spool is full.
pub fn Spool.add(edit self, bytes: [u8]) -> Size {
  require not bytes.is_empty()
  claim if succeeds {
    result <= bytes.size and @contents == old @contents + bytes[..result]
  }

  claim if succeeds { (result == 0) == (old @size == @storage.limit) }
  claim if fails { @contents == old @contents }

  piece = bytes.first_items(min(@room(), read_bytes))
  if piece.is_empty() { return 0 }

  if edit @segments.last() is some(last) and last.size + piece.size <= @storage.segment_bytes() {
    last.file.write_at(last.size, piece)
    last.size += piece.size
  } else {
    file = tasks.uncanceled(forever, () => file_changes.create_unnamed(@storage.folder))
    file.write_at(0, piece)
    @segments.push(Segment { file, size: piece.size })
  }

  @size += piece.size
  @contents = proof_only(@contents + piece)
  piece.size
}

// Replaces `piece` with some of the oldest bytes, which stay in the spool.
pub fn Spool.peek(self, edit piece: List<u8>) {
  require @size > 0
  claim if succeeds { 0 < piece.size <= @size }

  first = @segments[0]
  size = min(first.size - @start, read_bytes)
  piece.truncate(size)
  piece.grow_to(size, 0)
  count = tasks.uncanceled(forever, () => first.file.read_at(@start, edit piece))
  if count < size { fail first.file.error(:changed) }
}

// Removes the oldest bytes, up to as many as `peek` gave.
pub fn Spool.remove(edit self, count: Size) {
  require @segments.first() is some(first) and @start + count <= first.size
  claim @contents == (old @contents)[count..]

  @contents = proof_only(@contents[count..])
  @size -= count
  @start += count
  if @start == @segments[0].size {
    _ = @segments.remove(0)
    @start = 0
  }
}
