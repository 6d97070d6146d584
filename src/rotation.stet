// Puts a rotated log's files in order, and finds where its copy ends in them.
import io
import ./excluded_files { ExcludedRecord }
import ./manifest { Entry }
import ./members { BadFile, Copied, Member }
import ./numbers { Number }
import ./parts { Family }
import ./peek
import ./prefix { Check }
import ./rewrites { Standing }

// What the command line asks for.
pub data Options { is_rotated: Bool = false, allows_gaps: Bool = false }

pub type Plan =
  | removed  // It has only parts from before the copy.
  | rewritten
  // These files are to be traced in turn. The first begins at the log's byte `start`.
  | follow(start: Size, files: List<Member>)

pub fn plan(
  top: io.Folder,
  log: Str,
  family: Family,
  entry: Entry,
  check: Check,
  allows_gaps: Bool,
) -> Plan {
  if not family.is_settled { fail BadFile.of(log, top.error(log, :changed)) }

  standing = Standing.of(entry)
  copied = Copied { log, entry, pieces: entry.all_pieces(), check: standing.check(check) }
  examined = family.files.map(noted => copied.examine(top, noted) catch io.Error(e) {
    fail BadFile.of(noted.name, e)
  })

  // A jump can't be undone, so none is taken on a quick look at a part that seems to be older.
  may_jump = allows_gaps and examined.any(file => file.content is :later)
  if may_jump and copied.check is :quick and examined.any(file => file.content is :earlier) {
    return plan(top, log, family, entry, :full, allows_gaps)
  }

  var files = in_order(copied, examined)

  // A writer may have finished one part and begun the next while their lengths were being noted.
  // The end of the first would then be passed over.
  newest = files.last_where(file => file.content is not :unfinished)?.name
  for file in files {
    if file.has_grown and file.name != log and file.name != newest {
      fail BadFile.of(file.name, top.error(file.name, :changed))
    }
  }

  if allows_gaps or entry.copied.size == 0 { note_excluded(edit files, top, family.excluded) }
  arranged = arrange(copied, files)
  if arranged is not :follow(_, _) { return arranged }
  if standing.must_be_put_back and is_rewritten_with(copied, top, files, family.excluded) {
    return :rewritten
  }

  check_own_file_is_last(copied, top, files, family)
  arranged
}

// This reads the excluded files whole, so it's only for a log that may begin or jump.
fn note_excluded(edit files: [Member], top: io.Folder, excluded: [io.Entry]) {
  firsts = files.filter(file => file.content is :later).filter_map(file => file.first).sorted()
  if firsts.is_empty() { return }
  highest = excluded_files.highest_below(top, excluded, firsts)
  for edit file in files {
    if file.content is :later and file.first is some(number) {
      file.excluded_before = highest[firsts.partition_point(first => first < number)]
    }
  }
}

// LOG is joined last, even if it's excluded, so a part that began later would be copied past it.
fn check_own_file_is_last(copied: Copied, top: io.Folder, files: [Member], family: Family) {
  part = files.last_where(file => file.name != copied.log and copied.has_more(file)) else return
  included = family.files.first_where(file => file.name == copied.log)
  own = included else family.excluded.first_where(file => file.name == copied.log) else return

  // Its writer may have added to it, and moved on to the part, since it was listed.
  own_first = {
    file = peek.open_listed(top, own)
    peek.find_number(file, 0, file.size(), _ => true)
  } catch e {
    // An excluded file that can't be read stops its log only at a beginning or a jump.
    if included is none { return }
    fail BadFile.of(copied.log, e)
  }

  if own_first is some(low) and part.first is some(high) and low < high {
    fail BadFile { name: part.name, problem: :begins_later_than_log }
  }
}

// Excluding the file that shows a rewrite doesn't put the log back. One that can't be read may be
// it.
fn is_rewritten_with(
  copied: Copied,
  top: io.Folder,
  files: [Member],
  excluded: [io.Entry],
) -> Bool {
  var all = copy files
  for noted in excluded {
    all.push(copied.examine(top, noted) catch failure {
      match failure {
        BadFile(_) => continue
        io.Error(_) => return true
      }
    })
  }

  arrange(copied, in_order(copied, all)) is :rewritten
}

// Leaves out the parts from before the copy, and puts the other files in the order that they're
// joined. Of two parts that begin alike, one that was copied comes first.
fn in_order(copied: Copied, files: [Member]) -> List<Member> {
  files
    .filter(file => file.name == copied.log or file.content is not :earlier)
    .sorted_by(file => (file.name == copied.log, file.first else 0, file.content is not :copied(_)))
}

fn arrange(copied: Copied, files: [Member]) -> Plan {
  if files.is_empty() { return :removed }

  // `found` is the latest piece whose file has been met. `rest` begins with the last piece's file,
  // if that's there, unless one before it is damaged.
  var found: Size? = none
  var start = copied.entry.copied.size
  var rest = List<Member>()
  var has_stray = false
  for file in files {
    if file.content is :unfinished { continue }
    if file.content is :later {
      rest.push(file)
    } else if file.content is :copied(piece)
        and found != piece
        and (file.name != copied.log or copied.is_last(piece)) {
      found = piece
      if not copied.is_last(piece) { continue }
      if rest.is_empty() { start = copied.before(piece).size }
      rest.push(file)
    } else if found is some(piece) and is_stray(copied, file, after: piece) {
      has_stray = true
      rest.push(file)
    } else {
      return :rewritten
    }
  }

  // Deleting the files that showed a log to be rewritten doesn't put it back.
  is_put_back = found is some(piece) and copied.is_last(piece) and not has_stray
  if Standing.of(copied.entry).must_be_put_back and not is_put_back { return :rewritten }
  :follow(start, rest)
}

// Whether a file that doesn't begin after the copy is only out of order, and follows this piece's
// file with a number that doesn't rise. Any other may be an edited one, or reuses copied numbers.
fn is_stray(copied: Copied, file: Member, after: Size) -> Bool {
  if file.name == copied.log { return file.content is :earlier and copied.is_last(after) }
  file.first is some(first) and first <= copied.last_number_in(after)
}

// Why a log can't go on into its next file.
pub type Halt =
  | torn  // The file before ends in an unfinished line.
  // The next file's first number jumps, or is above a held first record or one that's `excluded`.
  | gap(next: Number, excluded: ExcludedRecord?)

// `last` is the number of the record before the file. One that doesn't rise is left to the trace.
// If there's no such record, the log may begin anywhere up to a first one that an earlier run held.
pub fn halt_before(
  file: Member,
  last: Int,
  held_first: Number?,
  is_torn: Bool,
  allows_gaps: Bool,
) -> Halt? {
  if is_torn { return :torn }
  first = try file.first
  if file.excluded_before is some(record) and record.number > last { return :gap(first, record) }
  jumps = if last == numbers.before_any { first > (try held_first) } else { first - 1 > last }
  if jumps and not allows_gaps { :gap(first, none) } else { none }
}
