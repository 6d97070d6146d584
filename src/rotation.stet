// Puts a rotated log's files in order, and finds where its copy ends in them. A file's name changes
// with each rotation, so it's known by the number of its first record.
import io
import system
import ./excluded_files { ExcludedRecord }
import ./manifest { Entry, Piece }
import ./numbers { Number }
import ./parts { Family }
import ./peek
import ./prefix { Check, Prefix }
import ./rewrites { Standing }

// What the command line asks for.
pub data Options { is_rotated: Bool = false, allows_gaps: Bool = false }

// A file that can't be given a place, so that nothing can be added to its log.
pub data BadFile { name: Text, problem: Problem }
pub type Problem = unreadable(io.Error) | no_record | begins_later_than_log

// A file that was listed and is missing has just been renamed or deleted.
pub fn BadFile.of(name: Str, e: io.Error) -> BadFile {
  reason = if e.reason is :missing { system.FsError.changed } else { e.reason }
  BadFile { name, problem: :unreadable(io.Error { ..e, reason }) }
}

// How a file compares with its log's copy.
pub type Content =
  | unfinished    // It has no whole line.
  | copied(Size)  // It's the file that this piece was copied from.
  | earlier       // All its records are below the copy's first.
  | later         // It begins after the copy's last record, if it has a number at all.
  | overlapping

// One of a log's files, with its noted length. Only LOG itself can have lines and no `first`.
// `excluded_before` is the highest record in an excluded file that a jump to this one might skip.
pub data Member {
  name: Text,
  length: Size,
  first: Number?,
  content: Content,
  stat: io.Stat,
  has_grown: Bool,
  excluded_before: ExcludedRecord? = none,
}

// Fails if another file has taken the name. That may have the inode of one that was deleted.
pub fn Member.open(self, top: io.Folder) -> io.File {
  file = top.open(@name)
  if not file.stat().is_same_file(@stat) or peek.number_at(file, 0, @length) != @first {
    fail file.error(:changed)
  }

  file
}

pub type Plan =
  | removed  // It has only parts from before the copy.
  | rewritten
  // These files are to be traced in turn. The first begins at the log's byte `start`.
  | follow(start: Size, files: List<Member>)

// A log's copy, and how closely its files are to be compared with that.
data Copied { log: Str, entry: read Entry, pieces: List<Piece>, check: Check }

pub fn plan(
  top: io.Folder,
  log: Str,
  family: Family,
  entry: Entry,
  check: Check,
  allows_gaps: Bool,
) -> Plan {
  if not family.is_settled { fail BadFile.of(log, top.error(log, :changed)) }

  standing = Standing.of(entry)
  copied = Copied { log, entry, pieces: entry.all_pieces(), check: standing.check(check) }
  examined = family.files.map(noted => copied.examine(top, noted) catch io.Error(e) {
    fail BadFile.of(noted.name, e)
  })

  // A jump can't be undone, so none is taken on a quick look at a part that seems to be older.
  may_jump = allows_gaps and examined.any(file => file.content is :later)
  if may_jump and copied.check is :quick and examined.any(file => file.content is :earlier) {
    return plan(top, log, family, entry, :full, allows_gaps)
  }

  var files = copied.in_order(examined)

  // A writer may have finished one part and begun the next while their lengths were being noted.
  // The end of the first would then be passed over.
  newest = files.last_where(file => file.content is not :unfinished)?.name
  for file in files {
    if file.has_grown and file.name != log and file.name != newest {
      fail BadFile.of(file.name, top.error(file.name, :changed))
    }
  }

  if allows_gaps or entry.copied.size == 0 { note_excluded(edit files, top, family.excluded) }
  arranged = copied.arrange(files)
  if arranged is not :follow(_, _) { return arranged }
  if standing.must_be_put_back and copied.is_rewritten_with(top, files, family.excluded) {
    return :rewritten
  }

  copied.check_own_file_is_last(top, files, family)
  arranged
}

// This reads the excluded files whole, so it's only for a log that may begin or jump.
fn note_excluded(edit files: [Member], top: io.Folder, excluded: [io.Entry]) {
  firsts = files.filter(file => file.content is :later).filter_map(file => file.first).sorted()
  if firsts.is_empty() { return }
  highest = excluded_files.highest_below(top, excluded, firsts)
  for edit file in files {
    if file.content is :later and file.first is some(number) {
      file.excluded_before = highest[firsts.partition_point(first => first < number)]
    }
  }
}

// LOG is joined last, even if it's excluded, so a part that began later would be copied past it.
fn Copied.check_own_file_is_last(self, top: io.Folder, files: [Member], family: Family) {
  part = files.last_where(file => file.name != @log and @has_more(file)) else return
  included = family.files.first_where(file => file.name == @log)
  own = included else family.excluded.first_where(file => file.name == @log) else return

  // Its writer may have added to it, and moved on to the part, since it was listed.
  own_first = {
    file = peek.open_listed(top, own)
    peek.find_number(file, 0, file.size(), _ => true)
  } catch e {
    // An excluded file that can't be read stops its log only at a beginning or a jump.
    if included is none { return }
    fail BadFile.of(@log, e)
  }

  if own_first is some(low) and part.first is some(high) and low < high {
    fail BadFile { name: part.name, problem: :begins_later_than_log }
  }
}

// Whether the file goes on past the copy.
fn Copied.has_more(self, file: Member) -> Bool {
  :copied(piece) = file.content else return file.content is :later
  file.length > @pieces[piece].end.size - @before(piece).size
}

// Excluding the file that shows a rewrite doesn't put the log back. One that can't be read may be
// it.
fn Copied.is_rewritten_with(self, top: io.Folder, files: [Member], excluded: [io.Entry]) -> Bool {
  var all = copy files
  for noted in excluded {
    all.push(@examine(top, noted) catch failure {
      match failure {
        BadFile(_) => continue
        io.Error(_) => return true
      }
    })
  }

  @arrange(@in_order(all)) is :rewritten
}

fn Copied.examine(self, top: io.Folder, noted: io.Entry) -> Member {
  file = top.open(noted.name)
  length = Size(noted.stat.size)
  stat = file.stat()
  if not stat.is_same_file(noted.stat) or stat.size < length { fail file.error(:changed) }

  // Padding may be overwritten at any time, so a line has no number only if that's so once it's
  // whole.
  var first = peek.number_at(file, 0, length)
  is_unfinished = first is none and peek.second_line(file, length) is none
  if first is none and not is_unfinished { first = peek.number_at(file, 0, length) }

  is_part = noted.name != @log
  content = if is_unfinished {
    Content.unfinished
  } else {
    @content_of(file, length, first, is_part)
  }

  if is_part and first is none and content is not :unfinished {
    fail BadFile { name: noted.name, problem: :no_record }
  }

  Member { name: noted.name, length, first, content, stat, has_grown: stat.size > length }
}

fn Copied.content_of(self, file: io.File, length: Size, first: Number?, is_part: Bool) -> Content {
  // A quick run reads little of an old file, however long its first line is.
  if first is some(number) {
    if manifest.find_piece(@pieces, number) is some(piece) and @is_in(piece, file, length) {
      return :copied(piece)
    }

    if is_part and @is_before_copy(number) { return @older_content(file, length) }
  }

  second = peek.second_line(file, length) else return :unfinished

  // If the first line is garbled, the next may show that the file reuses copied numbers.
  number = first else peek.number_at(file, second, length) else return :later
  if number > @entry.numbers.last() { return :later }
  if @is_before_copy(number) { @older_content(file, length) } else { :overlapping }
}

// The file begins before the copy. So would a copied one whose first number had been lowered, or
// one whose writer had started its numbers again.
fn Copied.older_content(self, file: io.File, length: Size) -> Content {
  start = if @check is :quick { max(length - prefix.tail_size, 0) } else { 0 }
  reaching = peek.find_number(file, start, length, number => not @is_before_copy(number))
  if reaching is none { :earlier } else { :overlapping }
}

fn Copied.is_before_copy(self, number: Number) -> Bool {
  @entry.numbers.first() is some(first) and number < first
}

// Whether the file has this piece. Only the last piece may have more after it.
fn Copied.is_in(self, piece: Size, file: io.File, length: Size) -> Bool {
  Piece { end, tail_checksum, .. } = @pieces[piece]
  before = @before(piece)
  size = end.size - before.size
  if length < size or (length > size and not @is_last(piece)) { return false }

  // A tail that differs settles nothing, since its checksum may have come from a damaged copy.
  if @check is :quick and prefix.tail_checksum(file, size) == tail_checksum { return true }
  before.read_on(file, end.size, before.size, _ => {}) == end
}

fn Copied.before(self, piece: Size) -> Prefix {
  if piece == 0 { Prefix {} } else { @pieces[piece - 1].end }
}

fn Copied.is_last(self, piece: Size) -> Bool { piece == @pieces.size - 1 }

fn Copied.last_number_in(self, piece: Size) -> Int {
  next = @pieces.get(piece + 1) else return @entry.numbers.last()
  @entry.numbers.through(next.first - 1).last()
}

// Leaves out the parts from before the copy, and puts the other files in the order that they're
// joined. Of two parts that begin alike, one that was copied comes first.
fn Copied.in_order(self, files: [Member]) -> List<Member> {
  files
    .filter(file => file.name == @log or file.content is not :earlier)
    .sorted_by(file => (file.name == @log, file.first else 0, file.content is not :copied(_)))
}

fn Copied.arrange(self, files: [Member]) -> Plan {
  if files.is_empty() { return :removed }

  // `found` is the latest piece whose file has been met. `rest` begins with the last piece's file,
  // if that's there, unless one before it is damaged.
  var found: Size? = none, start = @entry.copied.size, rest = List<Member>(), has_stray = false
  for file in files {
    if file.content is :unfinished { continue }
    if file.content is :later {
      rest.push(file)
    } else if file.content is :copied(piece)
        and found != piece
        and (file.name != @log or @is_last(piece)) {
      found = piece
      if not @is_last(piece) { continue }
      if rest.is_empty() { start = @before(piece).size }
      rest.push(file)
    } else if found is some(piece) and @is_stray(file, after: piece) {
      has_stray = true
      rest.push(file)
    } else {
      return :rewritten
    }
  }

  // Deleting the files that showed a log to be rewritten doesn't put it back.
  is_put_back = found is some(piece) and @is_last(piece) and not has_stray
  if Standing.of(@entry).must_be_put_back and not is_put_back { return :rewritten }
  :follow(start, rest)
}

// Whether a file that doesn't begin after the copy is only out of order, and follows this piece's
// file with a number that doesn't rise. Any other may be an edited one, or reuses copied numbers.
fn Copied.is_stray(self, file: Member, after: Size) -> Bool {
  if file.name == @log { return file.content is :earlier and @is_last(after) }
  file.first is some(first) and first <= @last_number_in(after)
}

// Why a log can't go on into its next file.
pub type Halt =
  | torn  // The file before ends in an unfinished line.
  // The next file's first number jumps, or is above a held first record or one that's `excluded`.
  | gap(next: Number, excluded: ExcludedRecord?)

// `last` is the number of the record before the file. One that doesn't rise is left to the trace.
// If there's no such record, the log may begin anywhere up to a first one that an earlier run held.
pub fn halt_before(
  file: Member,
  last: Int,
  held_first: Number?,
  is_torn: Bool,
  allows_gaps: Bool,
) -> Halt? {
  if is_torn { return :torn }
  first = try file.first
  if file.excluded_before is some(record) and record.number > last { return :gap(first, record) }
  jumps = if last == numbers.before_any { first > (try held_first) } else { first - 1 > last }
  if jumps and not allows_gaps { :gap(first, none) } else { none }
}
