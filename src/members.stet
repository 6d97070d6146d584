// Compares each of a rotated log's files with the log's copy. A file's name changes with each
// rotation, so it's known by the number of its first record.
import io
import system
import ./manifest { Entry, Piece }
import ./numbers { Number }
import ./peek
import ./prefix { Check, Prefix }

// A file that can't be given a place, so that nothing can be added to its log.
pub data BadFile { name: Text, problem: Problem }
pub type Problem = unreadable(io.Error) | no_record | begins_later_than_log

// A file that was listed and is missing has just been renamed or deleted.
pub fn BadFile.of(name: Str, e: io.Error) -> BadFile {
  reason = if e.reason is :missing { system.FsError.changed } else { e.reason }
  BadFile { name, problem: :unreadable(io.Error { ..e, reason }) }
}

pub fn BadFile.changed(top: io.Folder, name: Str) -> BadFile {
  BadFile.of(name, top.error(name, :changed))
}

// How a file compares with its log's copy.
pub type Content =
  | unfinished    // It has no whole line.
  | copied(Size)  // It's the file that this piece was copied from.
  | earlier       // All its records are below the copy's first.
  | later         // It begins after the copy's last record, if it has a number at all.
  | overlapping

// One of a log's files, with its noted length. `has_grown` says that it's longer than that by
// now. `first` is its opening number, and only LOG itself can have lines and no `first`.
pub data Member {
  name: Text,
  length: Size,
  first: Number?,
  content: Content,
  stat: io.Stat,
  has_grown: Bool,
}

// Returns the file's first number, if that's after the copy.
pub fn Member.new_first(self) -> Number? {
  if @content is :later { @first } else { none }
}

// Fails if another file has taken the name. That may have the inode of one that was deleted.
pub fn Member.open(self, top: io.Folder) -> io.File {
  file = top.open(@name)
  if not file.stat().is_same_file(@stat) or peek.opening_number(file, @length) != @first {
    fail file.error(:changed)
  }

  file
}

// A log's copy, and how closely its files are to be compared with that.
pub data Copied { log: Str, entry: read Entry, pieces: List<Piece>, check: Check }

pub fn Copied.examine(self, top: io.Folder, noted: io.Entry) -> Member {
  file = top.open(noted.name)
  length = Size(noted.stat.size)
  stat = file.stat()
  if not stat.is_same_file(noted.stat) or stat.size < length { fail file.error(:changed) }

  opening = peek.opening(file, length)
  first: Number? = if opening is :number(number) { number } else { none }
  is_part = noted.name != @log
  content = if opening is :undecided {
    Content.unfinished
  } else {
    @content_of(file, length, first, is_part)
  }

  if is_part and first is none and content is not :unfinished {
    fail BadFile { name: noted.name, problem: :no_record }
  }

  Member { name: noted.name, length, first, content, stat, has_grown: stat.size > length }
}

fn Copied.content_of(self, file: io.File, length: Size, first: Number?, is_part: Bool) -> Content {
  // A quick run reads little of an old file, however long its first line is.
  if first is some(number) {
    if manifest.find_piece(@pieces, number) is some(piece) and @is_in(piece, file, length) {
      return :copied(piece)
    }

    if is_part and @is_before_copy(number) { return @older_content(file, length) }
  }

  second = peek.second_line(file, length) else return :unfinished

  // If the first line is garbled, the next may show that the file reuses copied numbers.
  number = first else peek.number_at(file, second, length) else return :later
  if number > @entry.numbers.last() { return :later }
  if @is_before_copy(number) { @older_content(file, length) } else { :overlapping }
}

// The file begins before the copy. So would a copied one whose first number had been lowered, or
// one whose writer had started its numbers again.
fn Copied.older_content(self, file: io.File, length: Size) -> Content {
  start = if @check is :quick { max(length - prefix.tail_size, 0) } else { 0 }
  reaching = peek.find_number(file, start, length, number => not @is_before_copy(number))
  if reaching is none { :earlier } else { :overlapping }
}

fn Copied.is_before_copy(self, number: Number) -> Bool {
  @entry.numbers.first() is some(first) and number < first
}

// Whether the file has this piece. Only the last piece may have more after it.
fn Copied.is_in(self, piece: Size, file: io.File, length: Size) -> Bool {
  Piece { end, tail_checksum, .. } = @pieces[piece]
  before = @before(piece)
  size = end.size - before.size
  if length < size or (length > size and not @is_last(piece)) { return false }

  // A tail that differs settles nothing, since its checksum may have come from a damaged copy.
  if @check is :quick and prefix.tail_checksum(file, size) == tail_checksum { return true }
  before.read_on(file, end.size, before.size, _ => {}) == end
}

pub fn Copied.before(self, piece: Size) -> Prefix {
  if piece == 0 { Prefix {} } else { @pieces[piece - 1].end }
}

pub fn Copied.is_last(self, piece: Size) -> Bool { piece == @pieces.size - 1 }

pub fn Copied.last_number_in(self, piece: Size) -> Int {
  next = @pieces.get(piece + 1) else return @entry.numbers.last()
  @entry.numbers.through(next.first - 1).last()
}

// Whether the file goes on past the copy.
pub fn Copied.has_more(self, file: Member) -> Bool {
  :copied(piece) = file.content else return file.content is :later
  file.length > @pieces[piece].end.size - @before(piece).size
}
