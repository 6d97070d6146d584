// The terms in which a survey's claims are stated. None of this runs.
part of survey

// The whole records that were read beyond the earlier copy. A log that wasn't traced has none.
pub spec fn Source.excerpt(self) -> Excerpt {
  if @finding is :traced(traced) { return traced.excerpt }
  Excerpt { known: @copied_numbers(), start: @copied_size(), bytes: [] }
}

pub spec fn Source.copied_size(self) -> Int { @earlier?.copied.size else 0 }

pub spec fn Source.copied_numbers(self) -> Numbers { @earlier?.numbers else Numbers.new() }

spec fn Source.counts_as_rewritten(self) -> Bool {
  @finding is :differs(_)
    or (@earlier is some(entry)
      and entry.is_rewritten
      and (@finding is not :part_name or not entry.pieces.is_empty()))
}

// The log was read from the end of the earlier copy to that of `seen`. Every finished line in that
// was taken, unless one is damaged.
spec fn is_traced(log: Log, traced: Traced, known: Numbers, start: Int) -> Bool {
  traced.excerpt.known == known
    and traced.excerpt.start == start
    and traced.excerpt.end() == traced.end
    and start + traced.bytes_read.size == traced.seen.size
    and traced.excerpt.is_taken_from(traced.bytes_read, log.numbers, traced.damage)
    and trace.is_numbered(log, traced.excerpt)
}

// Each file was read to exactly its noted length, and the next begins there. The first reaches back
// to the earlier copy, which has this size, and the last reaches to `seen`.
spec fn are_joined(stretches: [Stretch], copied: Int, seen: Int, lengths: Map<Text, Size>) -> Bool {
  (every stretch in stretches {
    lengths.get(stretch.file) is some(length) and stretch.seen.size == stretch.start + length
  })
    and (every at in 1..stretches.size { stretches[at].start == stretches[at - 1].seen.size })
    and if stretches.size == 0 {
      seen == copied
    } else {
      stretches[0].start <= copied and stretches[stretches.size - 1].seen.size == seen
    }
}

// If the log was traced, that was in the file of its own name, to exactly its noted length.
pub spec fn Source.is_one_file(self, lengths: Map<Text, Size>) -> Bool {
  @finding is not :traced(traced) or lengths.get(@name) == traced.seen.size
}

// A file that begins in the bytes that were read does so at the end of a line. Unless gaps are
// allowed, its first number is no more than one above some record before it. If there are none,
// it's no later than a first record that was held.
spec fn follows_on(stretch: Stretch, entry: Entry, bytes_read: [u8], allows_gaps: Bool) -> Bool {
  offset = stretch.start - entry.copied.size
  if offset < 0 { return true }
  offset <= bytes_read.size and is_next(stretch.first, entry, bytes_read[..offset], allows_gaps)
}

spec fn is_next(first: Number?, entry: Entry, before: [u8], allows_gaps: Bool) -> Bool {
  if not records.is_whole(before) { return false }
  number = first else return true
  allows_gaps
    or ((entry.held_first is not some(held) or number <= held) and every other: Int {
      not entry.numbers.includes(other) and not records.has_record(before, other)
    })
    or any other: Int {
      (entry.numbers.includes(other) or records.has_record(before, other)) and number <= other + 1
    }
}

// Before a file that begins in the bytes that were read, the log has reached the highest record
// that was found in an excluded file below it.
spec fn skips_no_excluded(
  file: PlannedFile,
  stretch: Stretch,
  entry: Entry,
  bytes_read: [u8],
) -> Bool {
  offset = stretch.start - entry.copied.size
  record = file.excluded_before else return true
  if offset < 0 or file.member.first is none or record.number < 0 { return true }
  offset <= bytes_read.size and any other: Int {
    (entry.numbers.includes(other) or records.has_record(bytes_read[..offset], other))
      and record.number <= other
  }
}

// A log that wasn't traced adds nothing. Its copied records can be referred to, unless it has been
// rewritten.
spec fn is_surveyed(log: Log, source: Source, lengths: Map<Text, Size>) -> Bool {
  if source.finding is :traced(traced) {
    is_traced(log, traced, source.copied_numbers(), source.copied_size())
      and are_joined(traced.stretches, source.copied_size(), traced.seen.size, lengths)
  } else {
    log.references.is_empty() and every number: Int {
      log.numbers.includes(number)
        == (source.copied_numbers().includes(number) and not source.counts_as_rewritten())
    }
  }
}

spec fn are_surveyed(logs: [Log], sources: [Source], lengths: Map<Text, Size>) -> Bool {
  logs.size == sources.size
    and every log in 0..logs.size { is_surveyed(logs[log], sources[log], lengths) }
}

// The references that the cut was chosen from are those in the bytes that were read. `names` has
// each log's name.
spec fn are_linked(logs: [Log], sources: [Source], names: [Text]) -> Bool {
  logs.size == sources.size and every log in 0..logs.size {
    are_references_of(logs[log].references, sources[log].excerpt().bytes, names)
  }
}

// Each log that was noted or copied before has one source, which has its entry in the earlier copy.
spec fn covers(sources: [Source], lengths: Map<Text, Size>, earlier: Manifest) -> Bool {
  (every source in sources { source.earlier == earlier.logs.get(source.name) })
    and (every name, _ in lengths {
      any source in sources { source.name == name }
    })
    and (every name, _ in earlier.logs {
      any source in sources { source.name == name }
    })
    and every second in 0..sources.size {
      every first in 0..second { sources[first].name != sources[second].name }
    }
}

pub spec fn Survey.has_in_cut(self, name: Text) -> Bool {
  any source in @sources { source.name == name and source.is_in_cut() }
}

// The entry has the log's size in the new cut, and the numbers of the records in that many bytes.
// It also has any first record that's held.
pub spec fn Survey.is_entry_for(self, log: Size, entry: Entry) -> Bool {
  log < @sources.size
    and entry.copied.size == @stop(log)
    and entry.numbers == @kept_numbers(log)
    and entry.held_first == @held_first(log)
}

// The manifest has an entry for each log in the new cut, and no others.
pub spec fn Survey.is_described_by(self, next: Manifest) -> Bool {
  (every log in 0..@sources.size {
    if @sources[log].is_in_cut() {
      next.logs.get(@sources[log].name) is some(entry) and @is_entry_for(log, entry)
    }
  }) and every name, _ in next.logs { @has_in_cut(name) }
}
