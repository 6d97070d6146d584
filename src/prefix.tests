import system { FakeDisk }

with Fs, Disk, FileInfo, FileControl = FakeDisk.new()

fn file_with(text: Str) -> io.File {
  io.save("log", text)
  io.open("log")
}

test "a prefix is the same whether it's read in one go or in two" {
  file = file_with("abcdef")
  var seen = List<u8>()
  first = Prefix {}.read_on(file, each(0..=5), chunk => seen.extend(chunk))
  expect first.read_on(file, 5, chunk => seen.extend(chunk)) == Prefix {}.read_on(file, 5, _ => {})
  expect seen == "abcde".bytes
}

test "a prefix begins only the files that have its bytes" {
  known = Prefix {}.read_on(file_with("abc"), 3, _ => {})
  expect known.begins(file_with(each("abc", "abcd")))
  expect not known.begins(file_with(each("", "ab", "xbc", "abxc")))
}

test "a prefix is the same whether it's read from one file or from two" {
  whole = Prefix {}.read_on(file_with("abcdef"), 6, _ => {})
  first = Prefix {}.read_on(file_with("abcd"), each(2..=4), _ => {})
  expect first.read_on(file_with("cdefg"), 6, start: 2, _ => {}) == whole
}
