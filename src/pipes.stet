// A pipe that this program writes to. It leads to a band's analysis, or holds bytes for later.
import exec
import net
import ./budget

pub type Pipe {
  write_end: net.Conn,
  // Keeping this open shows what the command left unread. A write can't tell, since it succeeds as
  // soon as the pipe has the bytes.
  read_end: net.Conn,
  pub readonly bytes_written: Int = 0,
  bytes_drained: Int = 0,
  pub readonly written: ProofOnly<List<u8>> = proof_only([]),  // all that it has taken
}
  claim @bytes_written == @written.size

pub fn Pipe.new() -> Pipe {
  match take Exec.pipe() {
    :ok(read_end, write_end) => Pipe { write_end, read_end }
    :failed(cause) => fail cause
  }
}

// The end that a command reads.
pub fn Pipe.output(self) -> net.ConnId { @read_end.id() }

pub fn Pipe.room(self) -> exec.Awaited { :writable(@write_end.id()) }

// Writes as many bytes as there's room for, and returns how many.
pub fn Pipe.write(edit self, bytes: [u8]) -> Size {
  claim result <= bytes.size and @written == old @written + bytes[..result]
  claim Net.write_some.calls.size == 1
  claim every Net.write_some(_, sent) returned answer {
    sent == bytes and (answer is not :sent(count) or count == result)
  }

  :sent(count) = Net.write_some(@write_end, bytes) else {
    panic("the pipe can't break while this program holds both ends")
  }

  @written = proof_only(@written + bytes[..count])
  @bytes_written += count
  count
}

pub fn Pipe.close(self) { Net.close(@write_end) }

// Takes back some of what was written.
pub fn Pipe.read(edit self, edit into: List<u8>, limit: Size) {
  :ok(count) = Net.read_some(@read_end, edit into, limit) else panic("it has bytes left")
  @bytes_drained += count
}

pub fn Pipe.is_drained(self) -> Bool { @bytes_drained == @bytes_written }

// Closes the pipe, and passes on what was left in it.
pub fn Pipe.drain<E>(edit self, handle: fn([u8]) fails E) {
  @close()

  // The command may have made its pipe larger, so only a piece is held at a time.
  var piece = List<u8>()
  while Net.read_some(@read_end, edit piece, budget.piece_bytes) is :ok(count) and count > 0 {
    @bytes_drained += count
    handle(piece)
    piece.clear()
  }
}

// Moves what was left in the pipe to new ones. Where a frame starts in it is only known once it has
// all been counted, and this way that takes neither memory nor room on the disk.
pub fn Pipe.move_unread(edit self) -> List<Pipe> {
  var spares = List<Pipe>()
  @drain(piece => {
    var moved = 0
    while moved < piece.size {
      var spare = Pipe.new()
      moved += spare.write(piece[moved..])
      spare.close()
      spares.push(spare)
    }
  })

  spares
}

// How many bytes the command read. Call this after it has ended.
pub fn Pipe.count_bytes_read(edit self) -> Int {
  @drain(_ => {})
  @bytes_written - @bytes_drained
}
