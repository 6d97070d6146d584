// Notes the lengths of the logs, traces what has been added to each, and chooses the cut. It only
// reads.
part survey_terms

import io
import ./cut { Hold, Log }
import ./excluded_files { Span }
import ./listing { Listing }
import ./manifest { Entry, Manifest }
import ./members { BadFile }
import ./names
import ./numbers { Number, Numbers }
import ./padding
import ./parts { Families, Family }
import ./prefix { Check, Prefix }
import ./records
import ./rewrites { Difference, Standing }
import ./rotation { Halt, PlannedFile }
import ./run_options { RunOptions }
import ./trace { Catalog, Damage, Excerpt, Trace, are_references_of }

// A file that a log was traced in. It begins at the log's byte `start`, and `seen` is the log up to
// the file's noted length. `whole` is the log up to the last whole record in that. `first` is the
// number that the file begins with, if the log is rotated.
pub data Stretch { file: Text, start: Size, seen: Prefix, whole: Prefix, first: Number? = none }

// `seen` is the log as far as it was read, and `end` is where its last whole record ends.
// `bytes_read` are those between the earlier copy's end and that of `seen`. `halt` says why a
// rotated log's later files were left out, unless that was `damage`.
pub data Traced {
  stretches: List<Stretch>,
  seen: Prefix,
  end: Size,
  damage: Damage?,
  halt: Halt?,
  bytes_read: ProofOnly<List<u8>>,
  excerpt: ProofOnly<Excerpt>,
}

pub type Finding =
  | traced(Traced)
  | absent
  | unreadable(io.Error)
  | differs(Difference)  // The log no longer begins with what was copied from it.
  | name_taken  // The copy has a log where this one needs a folder, or the other way around.
  | part_name  // The name is that of a part of a rotated log.
  | bad_file(BadFile)

// `excluded_spans` has the latest records of a rotated log that are in its excluded parts.
pub data Source { name: Text, earlier: Entry?, finding: Finding, excluded_spans: List<Span> = [] }

// `sources`, `logs` and `cut` have an item for each log that's in the tree, is in the earlier copy
// or is referred to.
pub type Survey {
  pub readonly sources: List<Source>,
  pub readonly logs: List<Log>,
  pub readonly cut: List<Hold?>,
  pub readonly listing: Listing,
  pub readonly is_rotated: Bool,
  pub readonly families: Families,
  pub readonly earlier: ProofOnly<Manifest>,
}
  claim covers(@sources, @listing.lengths, @earlier)
  claim are_surveyed(@logs, @sources, @listing.lengths)
  claim @is_rotated or every source in @sources { source.is_one_file(@listing.lengths) }
  claim are_linked(@logs, @sources, @sources.map(source => source.name))
  claim cut.is_consistent(@logs, @cut) and cut.are_explained(@logs, @cut)
  claim cut.is_latest(@logs, @cut)

pub fn Survey.of(top: io.Folder, earlier: Manifest, options: RunOptions = RunOptions {}) -> Survey {
  claim never uses files except [files.read]
  claim if succeeds { identical(result.listing.exclusions, options.exclusions) }
  claim if succeeds { identical(result.earlier, earlier) }
  claim if succeeds {
    result.is_rotated == (options.is_rotated or earlier.is_rotated)
  }

  claim if succeeds {
    Listing.of.calls.size == 1
      and any Listing.of(_, _) returned listing { identical(result.listing, listing) }
  }

  Survey.within(Listing.of(top, options.exclusions), top, earlier, options)
}

// Traces each log up to the length in the listing, whatever has happened to it since.
fn Survey.within(
  take listing: Listing,
  top: io.Folder,
  earlier: Manifest,
  options: RunOptions,
) -> Survey {
  claim if succeeds { identical(result.earlier, earlier) }
  claim if succeeds { identical(result.listing, old listing) }
  claim if succeeds {
    result.is_rotated == (options.is_rotated or earlier.is_rotated)
  }

  var catalog = Catalog.of((listing.lengths.keys() + earlier.logs.keys()).sorted())
  var copied_folders = Set<Text>()
  for name, _ in earlier.logs { copied_folders.extend(names.folders_above(name)) }
  is_rotated = options.is_rotated or earlier.is_rotated
  families = if is_rotated { listing.families(top, earlier) } else { Families.empty() }

  // Tracing adds to the catalog when it meets a reference to a log that isn't there.
  var sources = List<Source>(), logs = List<Log>()
  while sources.size < catalog.names.size {
    invariant are_surveyed(logs, sources, listing.lengths)
    invariant is_rotated or every source in sources { source.is_one_file(listing.lengths) }
    invariant are_linked(logs, sources, catalog.names)
    invariant sources.size <= catalog.names.size
    invariant every log in 0..sources.size { sources[log].name == catalog.names[log] }
    invariant every source in sources { source.earlier == earlier.logs.get(source.name) }
    invariant every name, _ in listing.lengths { catalog.names.has(name) }
    invariant every name, _ in earlier.logs { catalog.names.has(name) }

    spec names_before = catalog.names
    name = copy catalog.names[sources.size]
    entry = earlier.logs.get(name) else Entry {}
    has_file =
      listing.lengths.has(name) or (families.by_log.has(name) and not listing.skipped.has(name))
    (finding, traced_log) = if families.has_part(name) and not listing.has_folder(name) {
      (Finding.part_name, none)
    } else if not has_file {
      failure = listing.failure_at(name)
      (if failure is some(e) { Finding.unreadable(e) } else { Finding.absent }, none)
    } else if copied_folders.has(name)
        or names.folders_above(name).any(folder => earlier.logs.has(folder)) {
      (Finding.name_taken, none)
    } else if is_rotated {
      family = families.by_log[name]
      trace_rotated(top, name, family, listing.lengths, entry, options, edit catalog) catch bad {
        (Finding.bad_file(bad), none)
      }
    } else {
      trace_log(top, name, listing.lengths[name], entry, options.check, edit catalog) catch e {
        (if e.reason is :missing { Finding.absent } else { Finding.unreadable(e) }, none)
      }
    }

    prove every log in 0..logs.size {
      are_references_of(logs[log].references, sources[log].excerpt().bytes, catalog.names)
    } by {
      trace.more_logs(
        logs[log].references,
        sources[log].excerpt().bytes,
        names_before,
        catalog.names,
      )
    }

    logs.push(traced_log else untraced_log(entry, finding))
    excluded_spans = families.by_log.get(name)
        .map(family => excluded_files.latest_spans(top, name, family, options.check))
      else []
    sources.push(Source { name, earlier: earlier.logs.get(name), finding, excluded_spans })
  }

  prove sources.map(source => source.name) == catalog.names
  Survey {
    sources,
    cut: cut.latest(logs),
    logs,
    listing,
    is_rotated,
    families,
    earlier: proof_only(earlier),
  }
}

fn trace_log(
  top: io.Folder,
  name: Str,
  length: Size,
  entry: Entry,
  check: Check,
  edit catalog: Catalog,
) -> (Finding, Log?) {
  claim (old catalog.names).is_prefix_of(catalog.names)
  claim if succeeds {
    if result.0 is :traced(traced) {
      result.1 is some(log)
        and is_traced(log, traced, entry.numbers, entry.copied.size)
        and traced.seen.size == length
        and entry.copied.size <= length
        and traced.stretches.size == 1
        and traced.stretches[0].file == name
        and traced.stretches[0].start == 0
        and traced.stretches[0].seen == traced.seen
        and are_references_of(log.references, traced.excerpt.bytes, catalog.names)
    } else {
      result.1 is none
    }
  }

  file = top.open(name)
  if length < entry.copied.size or not begins_with_copy(file, entry, check) {
    return (:differs(Difference.of(file, length, entry)), none)
  }

  var trace = Trace.after(entry.numbers, entry.copied.size)
  (seen, whole) = trace_file(edit trace, file, 0, length, entry.copied, edit catalog)
  (:traced(Traced.of(trace, [Stretch { file: name, start: 0, seen, whole }], seen)), trace.log)
}

fn trace_rotated(
  top: io.Folder,
  name: Str,
  family: Family,
  lengths: Map<Text, Size>,
  entry: Entry,
  options: RunOptions,
  edit catalog: Catalog,
) -> (Finding, Log?) {
  claim (old catalog.names).is_prefix_of(catalog.names)
  claim if succeeds {
    if result.0 is :traced(traced) {
      result.1 is some(log)
        and is_traced(log, traced, entry.numbers, entry.copied.size)
        and are_joined(traced.stretches, entry.copied.size, traced.seen.size, lengths)
        and are_references_of(log.references, traced.excerpt.bytes, catalog.names)
    } else {
      result.1 is none
    }
  }

  match rotation.plan(top, name, family, entry, options) {
    :blocked(bad) => (:bad_file(bad), none)
    :removed => (:absent, none)
    :rewritten => (:differs(:unexplained), none)
    :follow(start, files) => {
      (traced, log) =
        trace_joined(top, files, start, lengths, entry, options.allows_gaps, edit catalog)
      (:traced(traced), log)
    }
  }
}

// Traces the files as one log, of which the first file begins at the byte `first_start`.
fn trace_joined(
  top: io.Folder,
  files: [PlannedFile],
  first_start: Size,
  lengths: Map<Text, Size>,
  entry: Entry,
  allows_gaps: Bool,
  edit catalog: Catalog,
) -> (Traced, Log) {
  require first_start <= entry.copied.size

  claim (old catalog.names).is_prefix_of(catalog.names)
  claim if succeeds {
    is_traced(result.1, result.0, entry.numbers, entry.copied.size)
      and are_joined(result.0.stretches, entry.copied.size, result.0.seen.size, lengths)
      and are_references_of(result.1.references, result.0.excerpt.bytes, catalog.names)
  }

  // No record is made from the ends of two files, and no jump between them is taken unasked.
  claim if succeeds {
    every stretch in result.0.stretches {
      follows_on(stretch, entry, result.0.bytes_read, allows_gaps)
    }
  }

  // Nor is one taken, even if gaps are allowed, past a record that was found in an excluded file.
  claim if succeeds {
    every at, stretch in result.0.stretches {
      at < files.size and skips_no_excluded(files[at], stretch, entry, result.0.bytes_read)
    }
  }

  // The files are taken in turn, and one is left out only for a reason that's reported.
  claim if succeeds {
    result.0.stretches.size <= files.size
      and (every at, stretch in result.0.stretches {
        stretch.file == files[at].member.name and stretch.first == files[at].member.first
      })
      and (result.0.stretches.size == files.size
        or result.0.damage is not none
        or result.0.halt is not none)
  }

  var trace = Trace.after(entry.numbers, entry.copied.size)
  var stretches = List<Stretch>(), seen = entry.copied, halt: Halt? = none
  for position, planned in files {
    invariant trace.excerpt.known == entry.numbers and trace.excerpt.start == entry.copied.size
    invariant entry.copied.size + trace.bytes_read.size == seen.size
    invariant stretches.size == position and halt is none

    if trace.damage is not none { break }
    file = planned.member
    start = if stretches.is_empty() { first_start } else { seen.size }
    if start == seen.size {
      is_torn = trace.end < seen.size
      halt = rotation.halt_before(
        planned,
        trace.log.numbers.last(),
        entry.held_first,
        is_torn,
        allows_gaps,
      )
      if halt is not none { break }
    }

    length = lengths[file.name]
    (longer, whole) = trace_file(
      edit trace,
      file.open(top),
      start,
      length,
      seen,
      edit catalog,
    ) catch e {
      fail BadFile.of(file.name, e)
    }

    seen = longer
    stretches.push(Stretch { file: file.name, start, seen, whole, first: file.first })
  }

  (Traced.of(trace, stretches, seen, halt), trace.log)
}

// Gives the trace the bytes that follow `from`, in a file that begins at the log's byte `start` and
// has this noted length. Returns the log up to there, and up to its last whole record.
fn trace_file(
  edit trace: Trace,
  file: io.File,
  start: Size,
  length: Size,
  from: Prefix,
  edit catalog: Catalog,
) -> (Prefix, Prefix) {
  proved require trace.has_read(trace.bytes_read)
  proved require are_references_of(trace.log.references, trace.excerpt.bytes, catalog.names)
  claim (old catalog.names).is_prefix_of(catalog.names)
  claim if succeeds {
    trace.excerpt.known == old trace.excerpt.known
      and trace.excerpt.start == old trace.excerpt.start
      and trace.has_read(trace.bytes_read)
      and are_references_of(trace.log.references, trace.excerpt.bytes, catalog.names)
  }

  // It's read to exactly its noted length.
  claim if succeeds {
    result.0.size == start + length
      and (old trace.bytes_read).is_prefix_of(trace.bytes_read)
      and trace.bytes_read.size - (old trace.bytes_read).size == result.0.size - from.size
  }

  var seen = from, whole = from
  padding.read(file, from.size - start, length, chunk => {
    // The trace goes on from where it was, and has taken in each chunk so far.
    invariant trace.excerpt.known == old trace.excerpt.known
      and trace.excerpt.start == old trace.excerpt.start
      and (old trace.bytes_read).is_prefix_of(trace.bytes_read)
      and trace.has_read(trace.bytes_read)
      and trace.bytes_read.size - (old trace.bytes_read).size == seen.size - from.size

    // New names only go at the catalog's end, so earlier references keep their meaning.
    invariant (old catalog.names).is_prefix_of(catalog.names)
      and are_references_of(trace.log.references, trace.excerpt.bytes, catalog.names)

    trace.add(chunk, edit catalog)
    taken = max(trace.end - seen.size, 0)
    seen = seen.followed_by(chunk[..taken])
    if taken > 0 { whole = seen }
    seen = seen.followed_by(chunk[taken..])
  })

  if seen.size != start + length { fail file.error(:changed) }
  (seen, whole)
}

fn Traced.of(
  trace: Trace,
  take stretches: List<Stretch>,
  seen: Prefix,
  halt: Halt? = none,
) -> Traced {
  Traced {
    stretches,
    seen,
    end: trace.end,
    damage: trace.damage,
    halt,
    bytes_read: trace.bytes_read,
    excerpt: trace.excerpt,
  }
}

// A sound log may not have the same tail, since the tail's checksum comes from the copy, which may
// have been damaged.
fn begins_with_copy(file: io.File, entry: Entry, check: Check) -> Bool {
  trusts_tail = Standing.of(entry).check(check) is :quick
  (trusts_tail and prefix.tail_checksum(file, entry.copied.size) == entry.tail_checksum)
    or entry.copied.begins(file)
}

fn untraced_log(entry: Entry, finding: Finding) -> Log {
  standing = rewrites.next(Standing.of(entry), finding)
  Log {
    numbers: if standing.meets_references { entry.numbers } else { Numbers.new() },
    references: [],
  }
}

// Returns the size of a log in the new cut.
pub fn Survey.stop(self, log: Size) -> Size {
  require log < @sources.size

  // It's at the end of a record, and not below the earlier copy.
  claim @sources[log].excerpt().is_boundary(result) and result >= @sources[log].copied_size()

  // Whatever is added is within the length that was noted, or for a rotated log, within that of the
  // last file that was traced.
  claim if result > @sources[log].copied_size() and not @is_rotated {
    @listing.lengths.get(@sources[log].name) is some(length) and result <= length
  }

  claim if result > @sources[log].copied_size() {
    @sources[log].finding is :traced(traced)
      and traced.stretches.last() is some(last)
      and @listing.lengths.get(last.file) is some(length)
      and result <= last.start + length
  }

  source = @sources[log]
  :traced(traced) = source.finding else return source.earlier?.copied.size else 0
  @cut[log]?.blocked.offset else traced.end
}

// Returns the numbers of a log's records in the new cut.
pub fn Survey.kept_numbers(self, log: Size) -> Numbers {
  require log < @sources.size

  // They're the records that were copied before, and those in the bytes up to the stop.
  claim every number: Int {
    result.includes(number)
      == (@sources[log].copied_numbers().includes(number)
        or records.has_record(@sources[log].excerpt().bytes_to(@stop(log)), number))
  }

  // Of the records that may be referred to, they're just those that the cut keeps.
  claim every number: Int {
    if @logs[log].numbers.includes(number) {
      result.includes(number) == cut.is_before_stop(@cut, log, number)
    }
  }

  source = @sources[log]
  if source.finding is not :traced(_) { return source.earlier?.numbers else Numbers.new() }
  hold = @cut[log] else return @logs[log].numbers
  @logs[log].numbers.through(hold.blocked.record - 1)
}

// Returns the lowest record that this run or an earlier one has traced in a log, unless the new cut
// has some of that log.
pub fn Survey.held_first(self, log: Size) -> Number? {
  require log < @sources.size

  // Until some of the log is copied, no record that has been seen in it is forgotten.
  claim if @stop(log) == 0 {
    every number: Int {
      if @logs[log].numbers.includes(number) or @sources[log].earlier?.held_first == number {
        result is some(first) and first <= number
      }
    }
  }

  if @stop(log) > 0 { return none }
  traced = @logs[log].numbers.first()
  before = @sources[log].earlier?.held_first else return traced
  min(before, traced else before)
}

// Whether a pattern keeps this record from being traced.
pub fn Survey.excludes(self, source: Source, number: Number) -> Bool {
  if source.excluded_spans.any(span => span.first <= number <= span.last) { return true }
  if source.earlier is not none { return @listing.exclusions.covers(source.name) }
  @listing.excludes(source.name)
}

pub fn Survey.parts_of(self, log: Str) -> List<Text> {
  family = @families.by_log.get(log) else return []
  family.files.map(file => file.name).filter(name => name != log)
}

// A log has a file in the new cut, even an empty one, unless it has never been read.
pub fn Source.is_in_cut(self) -> Bool { @earlier is not none or @finding is :traced(_) }

// The log's standing once this run is done.
pub fn Source.standing(self) -> Standing {
  rewrites.next(Standing.of(@earlier else Entry {}), @finding)
}
