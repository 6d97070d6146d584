// The terms in which the claims on reading a log are stated. None of this runs.
part of reading

// The log was read from the end of the earlier copy to that of `seen`. Every finished line in that
// was taken, unless one is damaged.
pub spec fn is_traced(log: Log, traced: Traced, known: Numbers, start: Int) -> Bool {
  traced.excerpt.known == known
    and traced.excerpt.start == start
    and traced.excerpt.end() == traced.end
    and start + traced.bytes_read.size == traced.seen.size
    and traced.excerpt.is_taken_from(traced.bytes_read, log.numbers, traced.damage)
    and trace.is_numbered(log, traced.excerpt)
}

// Each file was read to exactly its noted length, and the next begins there. The first reaches back
// to the earlier copy, which has this size, and the last reaches to `seen`.
pub spec fn are_joined(
  stretches: [Stretch],
  copied: Int,
  seen: Int,
  lengths: Map<Text, Size>,
) -> Bool {
  (every stretch in stretches {
    lengths.get(stretch.file) is some(length) and stretch.seen.size == stretch.start + length
  })
    and (every at in 1..stretches.size { stretches[at].start == stretches[at - 1].seen.size })
    and if stretches.size == 0 {
      seen == copied
    } else {
      stretches[0].start <= copied and stretches[stretches.size - 1].seen.size == seen
    }
}

// A file that begins in the bytes that were read does so at the end of a line. Unless gaps are
// allowed, its first number is no more than one above some record before it. If there are none,
// it's no later than a first record that was held.
spec fn follows_on(stretch: Stretch, entry: Entry, bytes_read: [u8], allows_gaps: Bool) -> Bool {
  offset = stretch.start - entry.copied.size
  if offset < 0 { return true }
  offset <= bytes_read.size and is_next(stretch.first, entry, bytes_read[..offset], allows_gaps)
}

spec fn is_next(first: Number?, entry: Entry, before: [u8], allows_gaps: Bool) -> Bool {
  if not records.is_whole(before) { return false }
  number = first else return true
  allows_gaps
    or ((entry.held_first is not some(held) or number <= held) and every other: Int {
      not entry.numbers.includes(other) and not records.has_record(before, other)
    })
    or any other: Int {
      (entry.numbers.includes(other) or records.has_record(before, other)) and number <= other + 1
    }
}

// Before a file that begins in the bytes that were read, the log has reached the highest record
// that was found in an excluded file below it.
spec fn skips_no_excluded(
  file: PlannedFile,
  stretch: Stretch,
  entry: Entry,
  bytes_read: [u8],
) -> Bool {
  offset = stretch.start - entry.copied.size
  record = file.excluded_before else return true
  if offset < 0 or file.member.first is none or record.number < 0 { return true }
  offset <= bytes_read.size and any other: Int {
    (entry.numbers.includes(other) or records.has_record(bytes_read[..offset], other))
      and record.number <= other
  }
}
