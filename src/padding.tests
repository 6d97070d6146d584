import system { FakeDisk }

with Fs, Disk, FileInfo, FileControl = FakeDisk.new()

test "a file that isn't being written is read as it is, wherever its zeros are" {
  sizes = [each(0, 3), each(0, 1, 300_000), each(0, 1, 300_000), each(0, 1, 300_000)]
  var bytes = List<u8>()
  for at, size in sizes { bytes.grow_by(size, u8(1 - at % 2)) }
  io.save("log", bytes)
  start = min(each(0, 2), bytes.size)
  end = max(bytes.size + each(-1, 0, 1), start)
  var seen = List<u8>()
  read(io.open("log"), start, end, chunk => seen.extend(chunk))
  expect seen == bytes[start..min(end, bytes.size)]
}
