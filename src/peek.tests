import system { FakeDisk }
import ./trace { Catalog, Trace }

with Fs, Disk, FileInfo, FileControl = FakeDisk.new()

fn file_with(text: Str) -> io.File {
  io.save("log", text)
  io.open("log")
}

fn numbers_in(file: io.File, start: Size, end: Size) -> List<Int> {
  var all = List<Int>()
  for_each_number(file, start, end, number => all.push(number))
  all
}

test "lines are found wherever the blocks end" {
  padding = "0".repeat(each(0, 252, 253, 254, 255, 256, 767, 200_000))
  first = "{padding}7 x\n"
  text = "{first}{padding}8\n9 {padding}"
  file = file_with(text)
  expect number_at(file, 0, text.size) == 7 and second_line(file, text.size) == first.size
  expect number_at(file, first.size, text.size) == 8 and numbers_in(file, 0, text.size) == [7, 8]
}

test "only the opening number accepts an unfinished line, and only the first whole one skips junk" {
  (text, start, first_whole) = each<(Str, Opening, Number?)>(
    ("7 x\n8\n", :number(7), 7),
    ("7 unfinished", :number(7), none),
    ("7", :undecided, none),
    ("\0\0", :undecided, none),
    ("", :undecided, none),
    ("junk\n8\n", :junk, 8),
    ("junk\n8 unfinished", :junk, none),
  )
  file = file_with(text)
  expect opening(file, text.size) == start
  expect (opening_number(file, text.size) == 7) == (start is :number(_))
  expect first_whole_number(file, text.size) == first_whole
}

test "nothing outside the bounds is looked at" {
  file = file_with("12 x\n34 y\n")
  expect second_line(file, 4) is none and number_at(file, 0, 2) is none
  expect numbers_in(file, 0, 4).is_empty() and numbers_in(file, 0, 9) == [12]
  expect numbers_in(file, 4, 10) == [34] and numbers_in(file, 6, 10).is_empty()
}

test "a file that's shorter than its noted length has changed" {
  expect second_line(file_with("12"), 3) fails io.Error { reason: :changed, .. }
}

test "a line's number is the one that a trace finds" {
  word = each("", "0", "007", "-6", "+6", "6x", "9223372036854775807", "9223372036854775808")
  line = "{word}{each("", " x", "\tx", "\r", ":")}\n"
  var catalog = Catalog.of([]), traced = Trace.after(numbers.Numbers.new(), 0)
  traced.add(line, edit catalog)
  expect (number_at(file_with(line), 0, line.size) else numbers.before_any)
    == traced.log.numbers.last()
  expect find_number(file_with("junk\n{line}"), 0, line.size + 5, _ => true)
    == traced.log.numbers.first()
}
