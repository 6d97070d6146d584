// The terms in which a trace's claims are stated. None of this runs.
part of trace

// `bytes` are the whole records that follow the byte `start` of a log, and `known` has the numbers
// of the records before them.
pub spec data Excerpt { known: Numbers, start: Int, bytes: List<u8> }

// Whether the record is one of those that end by the byte `stop`.
pub spec fn Excerpt.has_record(self, number: Int, stop: Int) -> Bool {
  @known.includes(number) or records.has_record(@bytes_to(stop), number)
}

pub spec fn Excerpt.end(self) -> Int { @start + @bytes.size }

pub spec fn Excerpt.bytes_to(self, stop: Int) -> [u8] {
  if @start <= stop <= @end() { @bytes[..stop - @start] } else { [] }
}

pub spec fn Excerpt.is_boundary(self, stop: Int) -> Bool {
  @start <= stop <= @end() and records.is_whole(@bytes_to(stop))
}

// Cutting the bytes at the reference's offset keeps just the records that are below its own.
spec fn is_placed(reference: Reference, numbers: Numbers, excerpt: Excerpt) -> Bool {
  excerpt.is_boundary(reference.offset)
    and numbers.includes(reference.record)
    and not excerpt.known.includes(reference.record)
    and every number: Int {
      excerpt.has_record(number, reference.offset)
        == (numbers.includes(number) and number < reference.record)
    }
}

// The log has the numbers of these records and no others, and says where its references are.
pub spec fn is_numbered(log: Log, excerpt: Excerpt) -> Bool {
  excerpt.is_boundary(excerpt.end())
    and (every line in records.lines(excerpt.bytes) { records.number_of(line) is not none })
    and (every number: Int {
      log.numbers.includes(number) == excerpt.has_record(number, excerpt.end())
    })
    and every reference in log.references { is_placed(reference, log.numbers, excerpt) }
}

// The reference says what the word at this position of the line does. `logs` has each log's name.
pub spec fn is_read_at(reference: Reference, line: [u8], at: Int, logs: [Text]) -> Bool {
  records.number_of(line) == reference.record
    and records.target_at(line, at) is some(target)
    and logs.get(reference.target) == target.name
    and reference.number == target.number
}

pub spec fn is_read_from(reference: Reference, line: [u8], logs: [Text]) -> Bool {
  any at in 0..line.size { is_read_at(reference, line, at, logs) }
}

pub spec fn misses_none(references: [Reference], line: [u8], end: Int, logs: [Text]) -> Bool {
  every at in 0..end {
    if records.has_reference_at(line, at) {
      any reference in references { is_read_at(reference, line, at, logs) }
    }
  }
}

// These are all the references in the bytes, and no others.
pub spec fn are_references_of(references: [Reference], bytes: [u8], logs: [Text]) -> Bool {
  (every line in records.lines(bytes) { misses_none(references, line, line.size, logs) })
    and every reference in references {
      any line in records.lines(bytes) { is_read_from(reference, line, logs) }
    }
}

// The line can't be the next record of a log that has these numbers.
spec fn is_damaged(line: [u8], numbers: Numbers) -> Bool {
  record = records.number_of(line) else return true
  records.has_bad_reference(line)
    or any number: Int { numbers.includes(number) and number >= record }
}

// The log has these bytes as far as the first line that's damaged, or else that's unfinished.
pub spec fn Excerpt.is_taken_from(self, bytes: [u8], numbers: Numbers, damage: Damage?) -> Bool {
  if not @bytes.is_prefix_of(bytes) { return false }
  (line, after) = bytes[@bytes.size..].cut('\n')
  if damage is none { after is none } else { after is not none and is_damaged(line, numbers) }
}

// The trace has been given these bytes. It has all of an unfinished line that may become a record.
pub spec fn Trace.has_read(self, bytes: [u8]) -> Bool {
  if @damage is not none { return @excerpt.is_taken_from(bytes, @log.numbers, @damage) }
  kept = @excerpt.bytes + @unfinished_line
  if @unfinished_line.is_empty() or @unfinished_line[0] is '0'..='9' { return bytes == kept }
  kept.is_prefix_of(bytes) and not bytes[kept.size..].has('\n')
}

proof fn one_more_record(earlier: Log, log: Log, excerpt: Excerpt, line: [u8], record: Int) {
  require is_numbered(earlier, excerpt) and not line.has('\n')
  require records.number_of(line) == record
  require every number: Int {
    if earlier.numbers.includes(number) { number < record }
  }

  require every number: Int {
    log.numbers.includes(number) == (earlier.numbers.includes(number) or number == record)
  }

  require every reference in log.references {
    earlier.references.has(reference)
      or (reference.record == record and reference.offset == excerpt.end())
  }

  claim is_numbered(log, Excerpt { ..excerpt, bytes: excerpt.bytes + line + ['\n'] })

  longer = Excerpt { ..excerpt, bytes: excerpt.bytes + line + ['\n'] }
  records.one_line(line)
  records.lines_join(excerpt.bytes, line + ['\n'])
  prove every stop in excerpt.start..=excerpt.end() {
    longer.bytes_to(stop) == excerpt.bytes_to(stop)
  }
}

pub proof fn more_logs(references: [Reference], bytes: [u8], logs: [Text], more: [Text]) {
  require are_references_of(references, bytes, logs) and logs.is_prefix_of(more)

  claim are_references_of(references, bytes, more)
}

proof fn more_references(
  earlier: [Reference],
  references: [Reference],
  bytes: [u8],
  line: [u8],
  logs: [Text],
) {
  require records.is_whole(bytes) and not line.has('\n')
  require are_references_of(earlier, bytes, logs) and earlier.is_prefix_of(references)
  require misses_none(references, line, line.size, logs)
  require every reference in references {
    earlier.has(reference) or is_read_from(reference, line, logs)
  }

  claim are_references_of(references, bytes + line + ['\n'], logs)

  records.one_line(line)
  records.lines_join(bytes, line + ['\n'])
}
