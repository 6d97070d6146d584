// Looks at single lines of a file, and reads little else. Nothing at or past `end` is looked at.
import io
import ./numbers { Number }

// A search reads twice as much each time, since most lines are short and some are huge.
const first_block_size = 256
const largest_block_size = 65536

fn read(file: io.File, start: Size, end: Size) -> List<u8> {
  file.read_exact(start, end - start) else fail file.error(:changed)
}

fn find(file: io.File, start: Size, end: Size, find_in: fn([u8]) -> Int?) -> Size? {
  var at = start, block_size = first_block_size
  while at < end {
    block = read(file, at, min(at + block_size, end))
    if find_in(block) is some(offset) { return Size(at + offset) }
    at += block.size
    block_size = min(block_size * 2, largest_block_size)
  }

  none
}

fn find_last_newline(file: io.File, start: Size, end: Size) -> Size? {
  var at = end, block_size = first_block_size
  while at > start {
    block = read(file, max(at - block_size, start), at)
    at -= block.size
    if block.find_last('\n') is some(offset) { return at + offset }
    block_size = min(block_size * 2, largest_block_size)
  }

  none
}

// Returns where the second line starts, or none if the file has no whole line.
pub fn second_line(file: io.File, end: Size) -> Size? {
  (try find(file, 0, end, block => block.find('\n'))) + 1
}

// Returns the number that the line at `start` begins with. The line needn't be finished.
pub fn number_at(file: io.File, start: Size, end: Size) -> Number? {
  after = try find(file, start, end, block => block.find_where(byte => not byte.is_digit()))
  word = read(file, start, after + 1)
  if word.last() is not some(' ' | '\t' | '\r' | '\n') { return none }
  Number.of(try word[..word.size - 1].parse_digits(10))
}

// Returns the number of the last whole line, unless that can't be found from `start` on.
pub fn last_number(file: io.File, start: Size, end: Size) -> Number? {
  last = try find_last_newline(file, start, end)
  if find_last_newline(file, start, last) is some(before) {
    return number_at(file, before + 1, end)
  }

  if start == 0 { number_at(file, 0, end) } else { none }
}
