// Puts a rotated log's files in order, and finds where its copy ends in them.
import io
import ./excluded_files { ExcludedRecord }
import ./manifest { Entry }
import ./members { BadFile, Copied, Member }
import ./numbers { Number }
import ./parts { Family }
import ./peek
import ./rewrites { Standing }
import ./run_options { RunOptions }

// A file that's to be traced. `excluded_before` is the highest record in an excluded file that a
// jump to this one might skip.
pub data PlannedFile { member: Member, excluded_before: ExcludedRecord? }

pub type Plan =
  | blocked(BadFile)
  | removed  // It has only parts from before the copy.
  | rewritten
  // These files are to be traced in turn. The first begins at the log's byte `start`.
  | follow(start: Size, files: List<PlannedFile>)

// A log gets one warning, from the first of these steps that finds something wrong:
// 1. Its files have to be usable, and at rest. A rewrite is remembered, so none is looked for until
//    they are.
// 2. It has to have some file that isn't from before the copy. If not, it's removed.
// 3. The files have to begin with the copy, and have to put back a log that was rewritten before.
// 4. No part may begin later than LOG. This follows 3, since a rewrite has to keep new references
//    from being met.
// Gaps and damage come after all of these, as they're found while the files are traced.
pub fn plan(top: io.Folder, log: Str, family: Family, entry: Entry, options: RunOptions) -> Plan {
  standing = Standing.of(entry)
  copied = Copied { log, entry, pieces: entry.all_pieces(), check: standing.check(options.check) }

  files = reliable_files(copied, top, family, options.allows_gaps) catch bad {
    return :blocked(bad)
  }

  if files.is_empty() { return :removed }
  (start, rest) = find_end_of_copy(copied, files) else return :rewritten
  if standing.must_be_put_back and not is_put_back(copied, top, files, family.excluded) {
    return :rewritten
  }

  if misplaced_file(copied, top, files, family) is some(bad) { return :blocked(bad) }

  // Excluded files have to be read whole, so that's only done for a log that may begin or jump.
  may_skip = options.allows_gaps or entry.copied.size == 0
  :follow(start, with_excluded_records(rest, top, if may_skip { family.excluded[..] } else { [] }))
}

// Returns the log's files in order. Fails if one can't be used, or if the log rotated while it was
// being listed, which could leave records out of the listing in either of two ways.
fn reliable_files(
  copied: Copied,
  top: io.Folder,
  family: Family,
  allows_gaps: Bool,
) -> List<Member> {
  // A file that was being renamed may have been missed. Opening the others would then blame one of
  // them, so this comes first.
  if not family.is_settled { fail BadFile.changed(top, copied.log) }
  files = in_order(copied.log, examine_all(copied, top, family.files, allows_gaps))

  // A writer may have finished one part and begun the next between the noting of their lengths.
  newest = files.last_where(file => file.content is not :unfinished)?.name
  grown =
    files.first_where(file => file.has_grown and file.name != copied.log and file.name != newest)
  if grown is some(part) { fail BadFile.changed(top, part.name) }
  files
}

// A jump can't be undone, so none is taken on a quick look at a part that seems to be older.
fn examine_all(
  copied: Copied,
  top: io.Folder,
  listed: [io.Entry],
  allows_gaps: Bool,
) -> List<Member> {
  files = examine_each(copied, top, listed)
  may_jump = allows_gaps and files.any(file => file.content is :later)
  is_unsure = copied.check is :quick and files.any(file => file.content is :earlier)
  if may_jump and is_unsure {
    examine_each(Copied { ..copied, check: :full }, top, listed)
  } else {
    files
  }
}

fn examine_each(copied: Copied, top: io.Folder, listed: [io.Entry]) -> List<Member> {
  listed.map(file => copied.examine(top, file) catch io.Error(e) { fail BadFile.of(file.name, e) })
}

// Leaves out the parts from before the copy, and puts the other files in the order that they're
// joined. Of two parts that begin alike, one that was copied comes first.
fn in_order(log: Str, files: [Member]) -> List<Member> {
  files
    .filter(file => file.name == log or file.content is not :earlier)
    .sorted_by(file => (file.name == log, file.first else 0, file.content is not :copied(_)))
}

// Returns the files that are left to trace, and the log's byte that the first begins at. That's the
// last piece's file, if it's there, unless one before it is damaged. Returns none if the files
// don't begin with the copy.
fn find_end_of_copy(copied: Copied, files: [Member]) -> (Size, List<Member>)? {
  // `found` is the latest piece whose file has been met.
  var found: Size? = none, start = copied.entry.copied.size, rest = List<Member>()
  for file in files {
    if file.content is :unfinished { continue }
    if piece_in(copied, file) is some(piece) and found != piece {
      found = piece
      if not copied.is_last(piece) { continue }
      if rest.is_empty() { start = copied.before(piece).size }
    } else if file.content is not :later and not is_stray(copied, file, after: try found) {
      return none
    }

    rest.push(file)
  }

  (start, rest)
}

// Returns the piece that was copied from this file. LOG is joined last, so it can't be the file of
// any other piece than the last.
fn piece_in(copied: Copied, file: Member) -> Size? {
  :copied(piece) = file.content else return none
  if file.name != copied.log or copied.is_last(piece) { piece } else { none }
}

// Whether a file that doesn't begin after the copy is only out of order, and follows this piece's
// file with a number that doesn't rise. Any other may be an edited one, or reuses copied numbers.
fn is_stray(copied: Copied, file: Member, after: Size) -> Bool {
  if file.name == copied.log { return file.content is :earlier and copied.is_last(after) }
  file.first is some(first) and first <= copied.last_number_in(after)
}

// Whether the file with the copy's last record is there, and no file is at odds with the copy. An
// excluded one that can't be read may be, and one that doesn't begin with a record isn't.
fn is_put_back(copied: Copied, top: io.Folder, files: [Member], excluded: [io.Entry]) -> Bool {
  var pieces = Set<Size>()
  if not files.all(file => fits(copied, file, edit pieces)) { return false }
  if not pieces.any(piece => copied.is_last(piece)) { return false }
  excluded.all(listed => {
    file = copied.examine(top, listed) catch failure { return failure is BadFile(_) }
    fits(copied, file, edit pieces)
  })
}

// Whether the file has no copied number, or else has a piece that no other has. `pieces` has those
// that have been met.
fn fits(copied: Copied, file: Member, edit pieces: Set<Size>) -> Bool {
  match file.content {
    :unfinished | :later => true
    :earlier => file.name != copied.log
    :copied(_) => piece_in(copied, file) is some(piece) and pieces.add(piece)
    :overlapping => false
  }
}

// LOG is joined last, even if it's excluded, so a part that began later would be copied past it.
// Returns such a part, or LOG if that can't be read to tell.
fn misplaced_file(copied: Copied, top: io.Folder, files: [Member], family: Family) -> BadFile? {
  part = try files.last_where(file => file.name != copied.log and copied.has_more(file))
  included = family.files.first_where(file => file.name == copied.log)
  own = included else try family.excluded.first_where(file => file.name == copied.log)

  // Its writer may have added to it, and moved on to the part, since it was listed. So this looks
  // past its noted length. Junk at its start mustn't hide its records either.
  own_first = {
    file = peek.open_listed(top, own)
    peek.first_whole_number(file, file.size())
  } catch e {
    // An excluded file that can't be read stops its log only at a beginning or a jump.
    return if included is none { none } else { BadFile.of(copied.log, e) }
  }

  is_later = own_first is some(low) and part.first is some(high) and low < high
  if is_later { BadFile { name: part.name, problem: :begins_later_than_log } } else { none }
}

// Pairs each file that begins after the copy with the highest excluded record below it.
fn with_excluded_records(
  take files: List<Member>,
  top: io.Folder,
  excluded: [io.Entry],
) -> List<PlannedFile> {
  firsts = files.filter_map(file => file.new_first()).sorted()
  highest = excluded_files.highest_below(top, excluded, firsts)
  var planned = List<PlannedFile>()
  for member in take files {
    excluded_before = if member.new_first() is some(number) {
      highest[firsts.partition_point(first => first < number)]
    } else {
      none
    }

    planned.push(PlannedFile { member, excluded_before })
  }

  planned
}

// Why a log can't go on into its next file.
pub type Halt =
  | torn  // The file before ends in an unfinished line.
  // The next file's first number jumps, or is above a held first record or one that's `excluded`.
  | gap(next: Number, excluded: ExcludedRecord?)

// `last` is the number of the record before the file. One that doesn't rise is left to the trace.
// If there's no such record, the log may begin anywhere up to a first one that an earlier run held.
pub fn halt_before(
  file: PlannedFile,
  last: Int,
  held_first: Number?,
  is_torn: Bool,
  allows_gaps: Bool,
) -> Halt? {
  if is_torn { return :torn }
  first = try file.member.first
  if file.excluded_before is some(record) and record.number > last { return :gap(first, record) }
  jumps = if last == numbers.before_any { first > (try held_first) } else { first - 1 > last }
  if jumps and not allows_gaps { :gap(first, none) } else { none }
}
