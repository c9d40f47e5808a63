// A queue on disk, for the part of a band's stream that its analysis isn't ready for.
import io
import tasks
import uuid
import ./budget { piece_bytes }

// A full spool is in about this many files, so the disk gets its room back in as many steps.
const segments_when_full = 8

pub data Storage {
  folder: Path,
  limit: Size,  // the most bytes of frames that each band may keep there
}

pub fn saved_name(band: Str) -> Text { "{band}.frames" }

pub fn Storage.saved_path(self, band: Str) -> Path { "{@folder}/{saved_name(band)}" }

// Fails unless files can be made in the folder.
pub fn Storage.check(self) {
  _ = @create_unnamed() catch e { fail @blame(e) }
}

// A spool's file has no name for the operator to look for, so a failure names the folder.
fn Storage.blame(self, failure: io.Error) -> io.Error { io.error(@folder, failure.reason) }

// The folder is opened first, so that removing the name takes no descriptor. With only one left,
// `file_changes.create_unnamed` makes a file that it can't remove.
fn Storage.create_unnamed(self) -> io.File {
  folder = io.Folder.open_to_edit(@folder)
  name = "tmp-{uuid.v4(Random.bytes(16))}"
  file = folder.create_new(name, none, mode: 0o600)
  folder.remove(name, durable: false)
  file
}

fn Storage.segment_bytes(self) -> Size { max(@limit / segments_when_full, piece_bytes) }

// Its file has no name, so nothing is left in the folder, however the program ends.
type Segment { file: io.File, size: Size }

pub type Spool {
  pub readonly storage: Storage,
  segments: List<Segment> = [],
  start: Size = 0,  // how much of the first segment has been removed
  pub readonly size: Size = 0,
  pub readonly failure: io.Error? = none,  // the latest
  pub readonly contents: ProofOnly<List<u8>> = proof_only([]),
}
  claim @size == @contents.size and @size <= @storage.limit

  // However much has passed through, its files take at most a segment more than it holds.
  claim @segments.sum(segment => segment.size) == @start + @size
  claim @start <= max(@storage.limit / 8, 64 << 10)

  claim every segment in @segments { 0 < segment.size <= @storage.segment_bytes() }
  claim if @segments.first() is some(first) { @start < first.size }

pub fn Spool.new(storage: Storage) -> Spool { Spool { storage } }

pub fn Spool.room(self) -> Size { @storage.limit - @size }

// Adds a piece from the start of `bytes`, and returns its size. That's 0 if the spool is full, or
// can't be written.
pub fn Spool.add(edit self, bytes: [u8]) -> Size {
  claim result <= bytes.size and @contents == old @contents + bytes[..result]
  claim result > 0 or bytes.is_empty() or @size == @storage.limit or @failure is not none

  piece = bytes.first_items(min(@room(), piece_bytes))
  if piece.is_empty() { return 0 }
  @store(piece) catch e {
    @failure = @storage.blame(e)
    return 0
  }

  piece.size
}

fn Spool.store(edit self, piece: [u8]) {
  proved require 0 < piece.size <= min(@room(), piece_bytes)

  if edit @segments.last() is some(last) and last.size + piece.size <= @storage.segment_bytes() {
    last.file.write_at(last.size, piece)
    last.size += piece.size
  } else {
    file = tasks.uncanceled(forever, () => @storage.create_unnamed())
    file.write_at(0, piece)
    @segments.push(Segment { file, size: piece.size })
  }

  @size += piece.size
  @contents = proof_only(@contents + piece)
}

// Replaces `piece` with some of the oldest bytes, which stay in the spool. Returns false if they
// can't be read.
pub fn Spool.peek(edit self, edit piece: List<u8>) -> Bool {
  require @size > 0
  claim if result { 0 < piece.size <= @size }

  size = min(@segments[0].size - @start, piece_bytes)
  piece.truncate(size)
  piece.grow_to(size, 0)
  @segments[0].read(@start, edit piece) catch e {
    @failure = @storage.blame(e)
    return false
  }

  true
}

fn Segment.read(self, at: Size, edit piece: [u8]) {
  count = tasks.uncanceled(forever, () => @file.read_at(at, edit piece))
  if count < piece.size { fail @file.error(:changed) }
}

// Removes the oldest bytes, up to as many as `peek` gave.
pub fn Spool.remove(edit self, count: Size) {
  require @segments.first() is some(first) and @start + count <= first.size
  claim @contents == (old @contents)[count..]

  @contents = proof_only(@contents[count..])
  @size -= count
  @start += count
  if @start == @segments[0].size {
    _ = @segments.remove(0)
    @start = 0
  }
}
