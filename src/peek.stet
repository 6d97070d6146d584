// Looks for lines in a file, and reads little past the one that's wanted. Nothing at or past `end`
// is looked at.
//
// A file's first number can mean two things. `opening_number` accepts an unfinished line, and gives
// up at junk. `first_whole_number` waits for a whole line, and passes over junk.
import io
import ./numbers { Number }

// A search reads twice as much each time, since most lines are short and some are huge.
const first_block_size = 256
const largest_block_size = 65536

// Fails if another file has taken the name.
pub fn open_listed(top: io.Folder, listed: io.Entry) -> io.File {
  file = top.open(listed.name)
  if not file.stat().is_same_file(listed.stat) { fail file.error(:changed) }
  file
}

fn read(file: io.File, start: Size, end: Size) -> List<u8> {
  file.read_exact(start, end - start) else fail file.error(:changed)
}

fn find(file: io.File, start: Size, end: Size, find_in: fn([u8]) -> Int?) -> Size? {
  var at = start, block_size = first_block_size
  while at < end {
    block = read(file, at, min(at + block_size, end))
    if find_in(block) is some(offset) { return Size(at + offset) }
    at += block.size
    block_size = min(block_size * 2, largest_block_size)
  }

  none
}

// Returns where the line after the one at `start` begins.
fn next_line(file: io.File, start: Size, end: Size) -> Size? {
  (try find(file, start, end, block => block.find('\n'))) + 1
}

// Returns where the second line starts, or none if the file has no whole line.
pub fn second_line(file: io.File, end: Size) -> Size? { next_line(file, 0, end) }

// Returns the number that the line at `start` begins with. The line needn't be finished.
pub fn number_at(file: io.File, start: Size, end: Size) -> Number? {
  after = try find(file, start, end, block => block.find_where(byte => not byte.is_digit()))
  number_of(read(file, start, after + 1))
}

// Returns the number that the file's very first line begins with, even if that line is unfinished.
// It never changes as the file grows, so it tells which file this is, whatever its name.
pub fn opening_number(file: io.File, end: Size) -> Number? { number_at(file, 0, end) }

// Returns the number of the first whole line that has one, and passes over any junk before it. It
// tells where the file's records begin, even if the file is damaged.
pub fn first_whole_number(file: io.File, end: Size) -> Number? {
  find_number(file, 0, end, _ => true)
}

// The opening number, or why there's none. An `undecided` first line may yet get one.
pub type Opening = number(Number) | junk | undecided

// Padding may be overwritten at any time, so a line is junk only if it has no number once it's
// whole.
pub fn opening(file: io.File, end: Size) -> Opening {
  if opening_number(file, end) is some(number) { return :number(number) }
  if second_line(file, end) is none { return :undecided }
  if opening_number(file, end) is some(number) { :number(number) } else { :junk }
}

const blank = ascii_set(" \t\r\n")

fn number_of(line: [u8]) -> Number? {
  Number.of(try line[..line.find_in_or_end(blank)].parse_digits(10))
}

// Returns the number of the first whole line that's wanted, even if it follows a damaged one.
// Unless `start` is 0, the line that it's in is left out.
pub fn find_number(
  file: io.File,
  start: Size,
  end: Size,
  is_wanted: fn(Number) -> Bool,
) -> Number? {
  scan(file, start, end, number => if is_wanted(number) { :stop } else { :go_on })
}

// Passes on the number of every line that `find_number` would try.
pub fn for_each_number(file: io.File, start: Size, end: Size, visit: fn(Number)) {
  _ = scan(file, start, end, number => {
    visit(number)
    :go_on
  })
}

type Next = go_on | stop

// Returns the number that `visit` stopped at.
fn scan(file: io.File, start: Size, end: Size, visit: fn(Number) -> Next) -> Number? {
  var at = if start == 0 { start } else { try next_line(file, start, end) }
  var block_size = first_block_size
  while at < end {
    block = read(file, at, min(at + block_size, end))
    block_size = min(block_size * 2, largest_block_size)
    if block.find_last('\n') is some(last) {
      for line in block[..last].split('\n') {
        if number_of(line) is some(number) and visit(number) is :stop { return number }
      }

      at += last + 1
    } else {
      next = try next_line(file, at + block.size, end)
      if number_at(file, at, end) is some(number) and visit(number) is :stop { return number }
      at = next
    }
  }

  none
}
