// The terms in which a survey's claims are stated. None of this runs.
part of survey

// The whole records that were read beyond the earlier copy. A log that wasn't traced has none.
pub spec fn Source.excerpt(self) -> Excerpt {
  if @finding is :traced(traced) { return traced.excerpt }
  Excerpt { known: @copied_numbers(), start: @copied_size(), bytes: [] }
}

pub spec fn Source.copied_size(self) -> Int { @earlier?.copied.size else 0 }

pub spec fn Source.copied_numbers(self) -> Numbers { @earlier?.numbers else Numbers.new() }

spec fn Source.counts_as_rewritten(self) -> Bool {
  @finding is :rewritten or (@earlier is some(entry) and entry.is_rewritten)
}

// The log was read from the end of the earlier copy to exactly its noted length. Every finished
// line in that was taken, unless one is damaged.
spec fn is_traced(log: Log, traced: Traced, known: Numbers, start: Int, length: Int) -> Bool {
  traced.excerpt.known == known
    and traced.excerpt.start == start
    and traced.excerpt.end() == traced.end
    and traced.seen.size == length
    and start + traced.bytes_read.size == length
    and traced.excerpt.is_taken_from(traced.bytes_read, traced.damage)
    and trace.is_numbered(log, traced.excerpt)
}

// A log that wasn't traced adds nothing. Its copied records can be referred to, unless it has been
// rewritten.
spec fn is_surveyed(log: Log, source: Source, lengths: Map<Text, Size>) -> Bool {
  if source.finding is :traced(traced) {
    lengths.get(source.name) is some(length)
      and is_traced(log, traced, source.copied_numbers(), source.copied_size(), length)
  } else {
    log.references.is_empty() and every number: Int {
      log.numbers.includes(number)
        == (source.copied_numbers().includes(number) and not source.counts_as_rewritten())
    }
  }
}

spec fn are_surveyed(logs: [Log], sources: [Source], lengths: Map<Text, Size>) -> Bool {
  logs.size == sources.size
    and every log in 0..logs.size { is_surveyed(logs[log], sources[log], lengths) }
}
