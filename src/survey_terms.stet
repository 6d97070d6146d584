// The terms in which a survey's claims are stated. None of this runs.
part of survey

// The whole records that were read beyond the earlier copy. A log that wasn't traced has none.
pub spec fn Source.excerpt(self) -> Excerpt {
  if @finding is :traced(traced) { return traced.excerpt }
  Excerpt { known: @copied_numbers(), start: @copied_size(), bytes: [] }
}

pub spec fn Source.copied_size(self) -> Int { @earlier?.copied.size else 0 }

pub spec fn Source.copied_numbers(self) -> Numbers { @earlier?.numbers else Numbers.new() }

spec fn Source.counts_as_rewritten(self) -> Bool {
  @finding is :differs(_)
    or (@earlier is some(entry)
      and entry.is_rewritten
      and (@finding is not :part_name or not entry.pieces.is_empty()))
}

// If the log was traced, that was in the file of its own name, to exactly its noted length.
pub spec fn Source.is_one_file(self, lengths: Map<Text, Size>) -> Bool {
  @finding is not :traced(traced) or lengths.get(@name) == traced.seen.size
}

// A log that wasn't traced adds nothing. Its copied records can be referred to, unless it has been
// rewritten.
spec fn is_surveyed(log: Log, source: Source, lengths: Map<Text, Size>) -> Bool {
  if source.finding is :traced(traced) {
    is_traced(log, traced, source.copied_numbers(), source.copied_size())
      and are_joined(traced.stretches, source.copied_size(), traced.seen.size, lengths)
  } else {
    log.references.is_empty() and every number: Int {
      log.numbers.includes(number)
        == (source.copied_numbers().includes(number) and not source.counts_as_rewritten())
    }
  }
}

spec fn are_surveyed(logs: [Log], sources: [Source], lengths: Map<Text, Size>) -> Bool {
  logs.size == sources.size
    and every log in 0..logs.size { is_surveyed(logs[log], sources[log], lengths) }
}

// The references that the cut was chosen from are those in the bytes that were read. `names` has
// each log's name.
spec fn are_linked(logs: [Log], sources: [Source], names: [Text]) -> Bool {
  logs.size == sources.size and every log in 0..logs.size {
    are_references_of(logs[log].references, sources[log].excerpt().bytes, names)
  }
}

// Each log that was noted or copied before has one source, which has its entry in the earlier copy.
spec fn covers(sources: [Source], lengths: Map<Text, Size>, earlier: Manifest) -> Bool {
  (every source in sources { source.earlier == earlier.logs.get(source.name) })
    and (every name, _ in lengths {
      any source in sources { source.name == name }
    })
    and (every name, _ in earlier.logs {
      any source in sources { source.name == name }
    })
    and every second in 0..sources.size {
      every first in 0..second { sources[first].name != sources[second].name }
    }
}

pub spec fn Survey.has_in_cut(self, name: Text) -> Bool {
  any source in @sources { source.name == name and source.is_in_cut() }
}

// The entry has the log's size in the new cut, and the numbers of the records in that many bytes.
// It also has any first record that's held.
pub spec fn Survey.is_entry_for(self, log: Size, entry: Entry) -> Bool {
  log < @sources.size
    and entry.copied.size == @stop(log)
    and entry.numbers == @kept_numbers(log)
    and entry.held_first == @held_first(log)
}

// The manifest has an entry for each log in the new cut, and no others.
pub spec fn Survey.is_described_by(self, next: Manifest) -> Bool {
  (every log in 0..@sources.size {
    if @sources[log].is_in_cut() {
      next.logs.get(@sources[log].name) is some(entry) and @is_entry_for(log, entry)
    }
  }) and every name, _ in next.logs { @has_in_cut(name) }
}
