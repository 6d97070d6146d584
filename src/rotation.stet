// Puts a rotated log's files in order, and finds where its copy ends in them. A file's name changes
// with each rotation, so it's known by the number of its first record.
import io
import ./manifest { Entry, Piece }
import ./numbers { Number }
import ./peek
import ./prefix { Check, Prefix }

// What the command line asks for.
pub data Options { is_rotated: Bool = false, allows_gaps: Bool = false }

// A file that can't be given a place, so that nothing can be added to its log.
pub data BadFile { name: Text, problem: Problem }
pub type Problem = unreadable(io.Error) | no_record

// How a file compares with its log's copy.
pub type Content =
  | unfinished    // It has no whole line.
  | copied(Size)  // It's the file that this piece was copied from.
  | overlapping   // It's no such file, and yet it doesn't begin after the copy's last record.
  | later

// One of a log's files, with its noted length. Only LOG itself can have lines and no `first`.
pub data Member { name: Text, length: Size, first: Number?, content: Content }

pub type Plan =
  | rewritten
  // These files are to be traced in turn. The first begins at the log's byte `start`.
  | follow(start: Size, files: List<Member>)

// A log's copy, and how closely its files are to be compared with that.
data Copied { log: Str, entry: read Entry, pieces: List<Piece>, check: Check }

pub fn plan(top: io.Folder, log: Str, files: [io.Entry], entry: Entry, check: Check) -> Plan {
  // A log that's known to have been rewritten may still have the same tails.
  copied = Copied {
    log,
    entry,
    pieces: entry.all_pieces(),
    check: if entry.is_rewritten { :full } else { check },
  }

  members = files.map(noted => copied.examine(top, noted) catch io.Error(e) {
    fail BadFile { name: noted.name, problem: :unreadable(e) }
  })

  copied.arrange(members.sorted_by(file => (file.name == log, file.first else 0)))
}

fn Copied.examine(self, top: io.Folder, noted: io.Entry) -> Member {
  file = top.open(noted.name)
  length = Size(noted.stat.size)
  first = peek.number_at(file, 0, length)
  content = @content_of(file, length, first)
  if first is none and content is not :unfinished and noted.name != @log {
    fail BadFile { name: noted.name, problem: :no_record }
  }

  Member { name: noted.name, length, first, content }
}

fn Copied.content_of(self, file: io.File, length: Size, first: Number?) -> Content {
  if first is some(number)
      and manifest.find_piece(@pieces, number) is some(piece)
      and @is_in(piece, file, length) {
    return :copied(piece)
  }

  if peek.second_line(file, length) is none { return :unfinished }
  if first is some(number) and number <= @entry.numbers.last() { :overlapping } else { :later }
}

// Whether the file has this piece. Only the last piece may have more after it.
fn Copied.is_in(self, piece: Size, file: io.File, length: Size) -> Bool {
  Piece { end, tail_checksum, .. } = @pieces[piece]
  before = @before(piece)
  size = end.size - before.size
  if length < size or (length > size and not @is_last(piece)) { return false }
  if @check is :quick { return prefix.tail_checksum(file, size) == tail_checksum }
  before.read_on(file, end.size, before.size, _ => {}) == end
}

fn Copied.before(self, piece: Size) -> Prefix {
  if piece == 0 { Prefix {} } else { @pieces[piece - 1].end }
}

fn Copied.is_last(self, piece: Size) -> Bool { piece == @pieces.size - 1 }

// `files` are in the order that they're joined.
fn Copied.arrange(self, files: [Member]) -> Plan {
  var start = @entry.copied.size, rest = List<Member>()
  for file in files {
    match file.content {
      :unfinished => {}
      :copied(piece) => if @is_last(piece) {
        if not rest.is_empty() { return :rewritten }
        start = @before(piece).size
        rest.push(file)
      } else if file.name == @log {
        return :rewritten
      }
      :overlapping => return :rewritten
      :later => rest.push(file)
    }
  }

  :follow(start, rest)
}

// Why a log can't go on into its next file.
pub type Halt =
  | torn               // The file before ends in an unfinished line.
  | gap(next: Number)  // The next file's first number jumps.

// `last` is the number of the record before the file. One that doesn't rise is left to the trace.
pub fn halt_before(file: Member, last: Int, is_torn: Bool, allows_gaps: Bool) -> Halt? {
  if is_torn { return :torn }
  first = try file.first
  if last == numbers.before_any or first - 1 <= last or allows_gaps { none } else { :gap(first) }
}
