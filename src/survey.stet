// Notes the lengths of the logs, traces what has been added to each, and chooses the cut. It only
// reads.
part survey_terms

import io
import ./cut { Hold, Log }
import ./excluded_files { Span }
import ./findings { Finding }
import ./listing { Listing }
import ./manifest { Entry, Manifest }
import ./names
import ./numbers { Number, Numbers }
import ./parts { Families }
import ./reading { Reader, are_joined, is_traced }
import ./records
import ./rewrites { Standing }
import ./run_options { RunOptions }
import ./trace { Catalog, Excerpt, are_references_of }

// `excluded_spans` has the latest records of a rotated log that are in its excluded parts.
pub data Source { name: Text, earlier: Entry?, finding: Finding, excluded_spans: List<Span> = [] }

// `sources`, `logs` and `cut` have an item for each log that's in the tree, is in the earlier copy
// or is referred to.
pub type Survey {
  pub readonly sources: List<Source>,
  pub readonly logs: List<Log>,
  pub readonly cut: List<Hold?>,
  pub readonly listing: Listing,
  pub readonly is_rotated: Bool,
  pub readonly families: Families,
  pub readonly earlier: ProofOnly<Manifest>,
}
  claim covers(@sources, @listing.lengths, @earlier)
  claim are_surveyed(@logs, @sources, @listing.lengths)
  claim @is_rotated or every source in @sources { source.is_one_file(@listing.lengths) }
  claim are_linked(@logs, @sources, @sources.map(source => source.name))
  claim cut.is_consistent(@logs, @cut) and cut.are_explained(@logs, @cut)
  claim cut.is_latest(@logs, @cut)

pub fn Survey.of(top: io.Folder, earlier: Manifest, options: RunOptions = RunOptions {}) -> Survey {
  claim never uses files except [files.read]
  claim if succeeds { identical(result.listing.exclusions, options.exclusions) }
  claim if succeeds { identical(result.earlier, earlier) }
  claim if succeeds {
    result.is_rotated == (options.is_rotated or earlier.is_rotated)
  }

  claim if succeeds {
    Listing.of.calls.size == 1
      and any Listing.of(_, _) returned listing { identical(result.listing, listing) }
  }

  Survey.within(Listing.of(top, options.exclusions), top, earlier, options)
}

// Traces each log up to the length in the listing, whatever has happened to it since.
fn Survey.within(
  take listing: Listing,
  top: io.Folder,
  earlier: Manifest,
  options: RunOptions,
) -> Survey {
  claim if succeeds { identical(result.earlier, earlier) }
  claim if succeeds { identical(result.listing, old listing) }
  claim if succeeds {
    result.is_rotated == (options.is_rotated or earlier.is_rotated)
  }

  var catalog = Catalog.of((listing.lengths.keys() + earlier.logs.keys()).sorted())
  var copied_folders = Set<Text>()
  for name, _ in earlier.logs { copied_folders.extend(names.folders_above(name)) }
  is_rotated = options.is_rotated or earlier.is_rotated
  families = if is_rotated { listing.families(top, earlier) } else { Families.empty() }
  reader = Reader { top, lengths: listing.lengths, options }

  // Tracing adds to the catalog when it meets a reference to a log that isn't there.
  var sources = List<Source>(), logs = List<Log>()
  while sources.size < catalog.names.size {
    invariant are_surveyed(logs, sources, listing.lengths)
    invariant is_rotated or every source in sources { source.is_one_file(listing.lengths) }
    invariant are_linked(logs, sources, catalog.names)
    invariant sources.size <= catalog.names.size
    invariant every log in 0..sources.size { sources[log].name == catalog.names[log] }
    invariant every source in sources { source.earlier == earlier.logs.get(source.name) }
    invariant every name, _ in listing.lengths { catalog.names.has(name) }
    invariant every name, _ in earlier.logs { catalog.names.has(name) }

    spec names_before = catalog.names
    name = copy catalog.names[sources.size]
    entry = earlier.logs.get(name) else Entry {}
    has_file =
      listing.lengths.has(name) or (families.by_log.has(name) and not listing.skipped.has(name))
    (finding, traced_log) = if families.has_part(name) and not listing.has_folder(name) {
      (Finding.part_name, none)
    } else if not has_file {
      failure = listing.failure_at(name)
      (if failure is some(e) { Finding.unreadable(e) } else { Finding.absent }, none)
    } else if copied_folders.has(name)
        or names.folders_above(name).any(folder => earlier.logs.has(folder)) {
      (Finding.name_taken, none)
    } else if is_rotated {
      reader.trace_rotated(name, families.by_log[name], entry, edit catalog) catch bad {
        (Finding.bad_file(bad), none)
      }
    } else {
      reader.trace_plain(name, entry, edit catalog) catch e {
        (if e.reason is :missing { Finding.absent } else { Finding.unreadable(e) }, none)
      }
    }

    prove every log in 0..logs.size {
      are_references_of(logs[log].references, sources[log].excerpt().bytes, catalog.names)
    } by {
      trace.more_logs(
        logs[log].references,
        sources[log].excerpt().bytes,
        names_before,
        catalog.names,
      )
    }

    logs.push(traced_log else untraced_log(entry, finding))
    excluded_spans = families.by_log.get(name)
        .map(family => excluded_files.latest_spans(top, name, family, options.check))
      else []
    sources.push(Source { name, earlier: earlier.logs.get(name), finding, excluded_spans })
  }

  prove sources.map(source => source.name) == catalog.names
  Survey {
    sources,
    cut: cut.latest(logs),
    logs,
    listing,
    is_rotated,
    families,
    earlier: proof_only(earlier),
  }
}

fn untraced_log(entry: Entry, finding: Finding) -> Log {
  standing = rewrites.next(Standing.of(entry), finding)
  Log {
    numbers: if standing.meets_references { entry.numbers } else { Numbers.new() },
    references: [],
  }
}

// Returns the size of a log in the new cut.
pub fn Survey.stop(self, log: Size) -> Size {
  require log < @sources.size

  // It's at the end of a record, and not below the earlier copy.
  claim @sources[log].excerpt().is_boundary(result) and result >= @sources[log].copied_size()

  // Whatever is added is within the length that was noted, or for a rotated log, within that of the
  // last file that was traced.
  claim if result > @sources[log].copied_size() and not @is_rotated {
    @listing.lengths.get(@sources[log].name) is some(length) and result <= length
  }

  claim if result > @sources[log].copied_size() {
    @sources[log].finding is :traced(traced)
      and traced.stretches.last() is some(last)
      and @listing.lengths.get(last.file) is some(length)
      and result <= last.start + length
  }

  source = @sources[log]
  :traced(traced) = source.finding else return source.earlier?.copied.size else 0
  @cut[log]?.blocked.offset else traced.end
}

// Returns the numbers of a log's records in the new cut.
pub fn Survey.kept_numbers(self, log: Size) -> Numbers {
  require log < @sources.size

  // They're the records that were copied before, and those in the bytes up to the stop.
  claim every number: Int {
    result.includes(number)
      == (@sources[log].copied_numbers().includes(number)
        or records.has_record(@sources[log].excerpt().bytes_to(@stop(log)), number))
  }

  // Of the records that may be referred to, they're just those that the cut keeps.
  claim every number: Int {
    if @logs[log].numbers.includes(number) {
      result.includes(number) == cut.is_before_stop(@cut, log, number)
    }
  }

  source = @sources[log]
  if source.finding is not :traced(_) { return source.earlier?.numbers else Numbers.new() }
  hold = @cut[log] else return @logs[log].numbers
  @logs[log].numbers.through(hold.blocked.record - 1)
}

// Returns the lowest record that this run or an earlier one has traced in a log, unless the new cut
// has some of that log.
pub fn Survey.held_first(self, log: Size) -> Number? {
  require log < @sources.size

  // Until some of the log is copied, no record that has been seen in it is forgotten.
  claim if @stop(log) == 0 {
    every number: Int {
      if @logs[log].numbers.includes(number) or @sources[log].earlier?.held_first == number {
        result is some(first) and first <= number
      }
    }
  }

  if @stop(log) > 0 { return none }
  traced = @logs[log].numbers.first()
  before = @sources[log].earlier?.held_first else return traced
  min(before, traced else before)
}

// Whether a pattern keeps this record from being traced.
pub fn Survey.excludes(self, source: Source, number: Number) -> Bool {
  if source.excluded_spans.any(span => span.first <= number <= span.last) { return true }
  if source.earlier is not none { return @listing.exclusions.covers(source.name) }
  @listing.excludes(source.name)
}

pub fn Survey.parts_of(self, log: Str) -> List<Text> {
  family = @families.by_log.get(log) else return []
  family.files.map(file => file.name).filter(name => name != log)
}

// A log has a file in the new cut, even an empty one, unless it has never been read.
pub fn Source.is_in_cut(self) -> Bool { @earlier is not none or @finding is :traced(_) }

// The log's standing once this run is done.
pub fn Source.standing(self) -> Standing {
  rewrites.next(Standing.of(@earlier else Entry {}), @finding)
}
