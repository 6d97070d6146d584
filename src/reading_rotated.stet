// Traces a rotated log's files as one log.
part of reading

// Fails with a `BadFile` if one of the log's files can't be read as it was listed.
pub fn Reader.trace_rotated(
  self,
  name: Str,
  family: Family,
  entry: Entry,
  edit catalog: Catalog,
) -> (Finding, Log?) {
  claim (old catalog.names).is_prefix_of(catalog.names)
  claim if succeeds {
    if result.0 is :traced(traced) {
      result.1 is some(log)
        and is_traced(log, traced, entry.numbers, entry.copied.size)
        and are_joined(traced.stretches, entry.copied.size, traced.seen.size, @lengths)
        and are_references_of(log.references, traced.excerpt.bytes, catalog.names)
    } else {
      result.1 is none
    }
  }

  match rotation.plan(@top, name, family, entry, @options) {
    :blocked(bad) => (:bad_file(bad), none)
    :removed => (:absent, none)
    :rewritten => (:differs(:unexplained), none)
    :follow(start, files) => {
      (traced, log) = @trace_joined(files, start, entry, edit catalog)
      (:traced(traced), log)
    }
  }
}

// Traces the files as one log, of which the first file begins at the byte `first_start`.
fn Reader.trace_joined(
  self,
  files: [PlannedFile],
  first_start: Size,
  entry: Entry,
  edit catalog: Catalog,
) -> (Traced, Log) {
  require first_start <= entry.copied.size

  claim (old catalog.names).is_prefix_of(catalog.names)
  claim if succeeds {
    is_traced(result.1, result.0, entry.numbers, entry.copied.size)
      and are_joined(result.0.stretches, entry.copied.size, result.0.seen.size, @lengths)
      and are_references_of(result.1.references, result.0.excerpt.bytes, catalog.names)
  }

  // No record is made from the ends of two files, and no jump between them is taken unasked.
  claim if succeeds {
    every stretch in result.0.stretches {
      follows_on(stretch, entry, result.0.bytes_read, @options.allows_gaps)
    }
  }

  // Nor is one taken, even if gaps are allowed, past a record that was found in an excluded file.
  claim if succeeds {
    every at, stretch in result.0.stretches {
      at < files.size and skips_no_excluded(files[at], stretch, entry, result.0.bytes_read)
    }
  }

  // The files are taken in turn, and one is left out only for a reason that's reported.
  claim if succeeds {
    result.0.stretches.size <= files.size
      and (every at, stretch in result.0.stretches {
        stretch.file == files[at].member.name and stretch.first == files[at].member.first
      })
      and (result.0.stretches.size == files.size
        or result.0.damage is not none
        or result.0.halt is not none)
  }

  var trace = Trace.after(entry.numbers, entry.copied.size)
  var stretches = List<Stretch>(), seen = entry.copied, halt: Halt? = none
  for position, planned in files {
    invariant trace.excerpt.known == entry.numbers and trace.excerpt.start == entry.copied.size
    invariant entry.copied.size + trace.bytes_read.size == seen.size
    invariant stretches.size == position and halt is none

    if trace.damage is not none { break }
    file = planned.member
    start = if stretches.is_empty() { first_start } else { seen.size }
    if start == seen.size {
      is_torn = trace.end < seen.size
      halt = rotation.halt_before(
        planned,
        trace.log.numbers.last(),
        entry.held_first,
        is_torn,
        @options.allows_gaps,
      )
      if halt is not none { break }
    }

    length = @lengths[file.name]
    (longer, whole) = trace_file(
      edit trace,
      file.open(@top),
      start,
      length,
      seen,
      edit catalog,
    ) catch e {
      fail BadFile.of(file.name, e)
    }

    seen = longer
    stretches.push(Stretch { file: file.name, start, seen, whole, first: file.first })
  }

  (traced_by(trace, stretches, seen, halt), trace.log)
}
