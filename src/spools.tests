import system { FakeDisk }

with Fs, Disk, FileInfo, FileControl = FakeDisk.new()

type Amount = Int where 1 <= it <= 150_000
type Step = add(Amount) | remove(Amount) | add_to_full_disk(Amount)
type Steps = List<Step> where it.size <= 12

// A stream in which bytes that are out of place show.
fn stream(from: Int, size: Size) -> List<u8> { List.filled_by(size, i => u8((from + i) % 251)) }

// Removes up to this many bytes, which have to be the next of the stream.
fn Spool.expect_next(edit self, edit removed: Int, most: Size) {
  var piece = List<u8>()
  expect @peek(edit piece)
  expect piece == stream(removed, piece.size)
  @remove(min(piece.size, most))
  removed += min(piece.size, most)
}

test "a spool gives back just what it took, whichever writes fail" (limit: Amount, steps: Steps) {
  var spool = Spool.new(Storage { folder: ".", limit }), added = 0, removed = 0
  for step in steps {
    match step {
      :add(size) => added += spool.add(stream(added, size))
      :remove(size) => if added > removed { spool.expect_next(edit removed, size) }
      :add_to_full_disk(size) => {
        Fs.free_bytes = size / 3
        added += spool.add(stream(added, size))
        Fs.free_bytes = 1 << 30
      }
    }

    expect spool.size == added - removed and spool.size <= limit
  }

  while removed < added { spool.expect_next(edit removed, limit) }
  expect Fs.open_count() == 0 and io.list_names(".").is_empty()
}

test "a spool that is never empty gives its room back to the disk" {
  limit = each(45, 100_000, 600_000)
  Fs.free_bytes = limit + max(limit / 8, 64 << 10)
  var spool = Spool.new(Storage { folder: ".", limit }), added = 0, removed = 0
  while removed < 3 * limit + 100_000 {
    while spool.room() > 0 {
      added += spool.add(stream(added, min(limit, 30_000)))
      expect spool.failure is none
    }

    spool.expect_next(edit removed, limit - 1)
  }
}
