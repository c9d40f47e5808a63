// The file that keeps a band's frames once its analysis has ended.
import io
import system { FsError }
import tasks
import ./frames

// A file is `full` once a frame didn't fit the limit, or couldn't be written.
pub type State = open | ended | full

pub type FrameBytes = Size where it > 0

pub type SavedFile {
  path: Path,
  pub readonly limit: Size,
  pub readonly frame_bytes: FrameBytes,
  pub readonly first: Size,     // where the file starts in the band's stream
  pub readonly position: Size,  // where the next byte that's added is in that stream
  file: io.File? = none,        // made by the first write
  pub readonly size: Size = 0,  // without the end mark
  pub readonly state: State = :open,
  pub readonly failure: io.Error? = none,    // the first
  pub readonly stream: ProofOnly<List<u8>>,  // what the analysis read, and then all that was added
  pub readonly contents: ProofOnly<List<u8>> = proof_only([]),
}
  claim @position == @stream.size and @size == @contents.size

  // It has the stream from the start of a frame, with no gap. Until it's full, it has all of that.
  claim @first % @frame_bytes == 0
  claim every pub method { @first == old @first }
  claim @size == 0 or (@first + @size <= @position and @contents == @stream[@first..@first + @size])
  claim @state is :full or @size == max(@position - @first, 0)

  // No frame is begun unless all of it fits, and one that can't be finished is taken back.
  claim @size <= @limit - @limit % @frame_bytes
  claim if @state is :full { @size % @frame_bytes == 0 }

// The first bytes to add are those that follow what the analysis read.
pub fn SavedFile.new(
  path: Path,
  limit: Size,
  frame_bytes: FrameBytes,
  bytes_read: Size,
  stream: ProofOnly<List<u8>>,
) -> SavedFile {
  proved require stream.size == bytes_read

  // It starts with the first frame of which the analysis read no byte.
  claim result.first - frame_bytes < bytes_read <= result.first

  first = bytes_read.round_up(frame_bytes)
  SavedFile { path, limit, frame_bytes, first, position: bytes_read, stream }
}

pub fn SavedFile.frame_count(self) -> Size { @size / @frame_bytes }

// Takes the next bytes of the band's stream, and keeps those of the frames that belong in the file.
pub fn SavedFile.add(edit self, bytes: [u8]) {
  require @state is not :ended
  claim @stream == old @stream + bytes and @state is not :ended

  // It only turns a frame away that doesn't fit, or can't be written.
  claim @state == old @state
    or (@state is :full
      and (@failure is not none or @position - @first > @limit - @limit % @frame_bytes))

  var at = 0
  while at < bytes.size {
    // No write spans two frames, so one that fails costs no earlier frame.
    count = min(bytes.size - at, @frame_bytes - @position % @frame_bytes)
    @add_within_frame(bytes[at..at + count])
    at += count
  }
}

fn SavedFile.add_within_frame(edit self, piece: [u8]) {
  proved require @state is not :ended
  proved require 0 < piece.size <= @frame_bytes - @position % @frame_bytes

  // The file starts at a frame, so no piece lies on both sides of that.
  prove if @position < @first { @position + piece.size <= @first }

  if @state is :open and @position >= @first {
    if @size < @limit - @limit % @frame_bytes and @write(piece) {
      @size += piece.size
      @contents = proof_only(@contents + piece)
    } else {
      @give_up()
    }
  }

  @position += piece.size
  @stream = proof_only(@stream + piece)
}

// Call this once the band's last frame has been added.
pub fn SavedFile.end(edit self) {
  if @state is not :open { return }
  if @size > 0 and not @write(frames.end_mark) { return @give_up() }
  @state = :ended
  @close()
}

// Keeps the whole frames that it has, and takes no more.
pub fn SavedFile.give_up(edit self, cause: FsError? = none) {
  if @state is not :open { return }
  if cause is some(reason) { @failure = io.error(@path, reason) }
  @size -= @size % @frame_bytes
  @contents = proof_only(@contents[..@size])
  @state = :full
  @close()
}

fn SavedFile.write(edit self, bytes: [u8]) -> Bool {
  {
    if @file is none {
      @file = tasks.uncanceled(forever, () => io.create_new(@path, none))
    }

    if @file is some(file) { file.write_at(@size, bytes) }
  } catch e {
    @failure = e
    return false
  }

  true
}

fn SavedFile.close(edit self) {
  // A removal takes a descriptor, and the file's may be the only one to be had.
  claim before io.remove { io.File.close called }

  file = @file.take() else return
  if @state is :full and @size > 0 {
    tasks.uncanceled(forever, () => file.resize(@size)) catch e { @failure = @failure else e }
  }

  // Some network disks only report a failed write now.
  file.close() catch e { @failure = @failure else e }
  if @size == 0 {
    tasks.uncanceled(forever, () => io.remove(@path, durable: false)) catch e {
      @failure = @failure else e
    }
  }
}
