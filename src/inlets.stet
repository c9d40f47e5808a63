// An antenna's reader, and the pipe that it writes to.
import net
import ./processes { Process }

pub type Inlet {
  pub process: Process,
  pub is_logged_silent: Bool = false,
  pipe: net.ConnId?,  // until it has been closed
}

pub fn Inlet.start(line: Str) -> Inlet {
  (process, pipe) = processes.start_reader(line)
  Inlet { process, pipe }
}

// The pipe that the stream's next bytes will come from, unless it has all been read.
pub fn Inlet.source(self) -> net.ConnId? { @pipe }

// Puts the stream's next bytes in `chunk`, if any have arrived.
pub fn Inlet.read(edit self, edit chunk: List<u8>, limit: Size) {
  chunk.clear()
  pipe = @pipe else return
  if Net.read_some(pipe, edit chunk, limit) is :closed | :broken {
    Net.close(pipe)
    @pipe = none
  }
}

// Reads no more, and stops the reader unless it had closed its output.
pub fn Inlet.abandon(edit self) {
  pipe = @pipe.take() else return

  // The signal comes first, so that the reader isn't blamed for dying of the closed pipe.
  @process.ask_to_stop()
  Net.close(pipe)
}
