import system { FakeDisk }

with Fs, Disk, FileInfo, FileControl = FakeDisk.new()

// Six frames of ten bytes.
const whole: List<u8> = List.filled_by(60, i => u8(i))

fn save(limit: Size, bytes_read: Size, piece_bytes: Size) -> SavedFile {
  var saved = SavedFile.new("saved", limit, 10, bytes_read, proof_only(whole[..bytes_read]))
  for piece in whole[bytes_read..].chunks(piece_bytes) { saved.add(piece) }
  saved.end()
  saved
}

test "the file has the earliest untouched frames that fit the limit and the disk" {
  (limit, free_bytes) = (each(10, 29, 30, 60), each(0, 9, 10, 25, 33, 34, 100))
  bytes_read = each(0, 1, 29, 30, 51, 60)
  Fs.free_bytes = free_bytes
  saved = save(limit, bytes_read, each(7, 60))

  untouched = [0, 1, 2, 3, 4, 5].filter(frame => frame * 10 >= bytes_read)
  kept = untouched.first_items(min(limit, free_bytes) / 10)
  bytes = kept.flat_map(frame => copy whole[frame * 10..frame * 10 + 10])
  is_whole = untouched.is_empty() or (kept == untouched and bytes.size + 4 <= free_bytes)
  expect saved.frame_count() == kept.size and saved.state == if is_whole { :ended } else { :full }
  expect io.exists("saved") == not kept.is_empty()
  expect kept.is_empty() or io.read("saved") == concat([bytes, if is_whole { "DONE" } else { "" }])
}

test "frames aren't saved after a gap, though the disk has room again" {
  var saved = SavedFile.new("saved", 60, 10, 0, proof_only([]))
  Fs.free_bytes = 15
  saved.add(whole[..30])
  Fs.free_bytes = 100
  saved.add(whole[30..])
  saved.end()
  expect io.read("saved") == whole[..10] and saved.failure?.reason == :full
}

test "a file that has appeared meanwhile is left alone" {
  io.save("saved", "mine")
  saved = save(60, 0, 60)
  expect saved.frame_count() == 0 and saved.failure?.reason == :exists
  expect io.read_text("saved") == "mine"
}
