// Traces what has been added to a log since it was last copied, up to the lengths that were noted.
part reading_rotated, reading_terms

import io
import ./cut { Log }
import ./findings { Finding, Stretch, Traced }
import ./manifest { Entry }
import ./members { BadFile }
import ./numbers { Number, Numbers }
import ./padding
import ./parts { Family }
import ./prefix { Check, Prefix }
import ./records
import ./rewrites { Difference, Standing }
import ./rotation { Halt, PlannedFile }
import ./run_options { RunOptions }
import ./trace { Catalog, Trace, are_references_of }

// What's the same for every log in a run.
pub data Reader { top: read io.Folder, lengths: read Map<Text, Size>, options: read RunOptions }

// Traces a log that's the one file of its own name. Fails if that can't be read.
pub fn Reader.trace_plain(self, name: Str, entry: Entry, edit catalog: Catalog) -> (Finding, Log?) {
  claim (old catalog.names).is_prefix_of(catalog.names)
  claim if succeeds {
    if result.0 is :traced(traced) {
      result.1 is some(log)
        and is_traced(log, traced, entry.numbers, entry.copied.size)
        and @lengths.get(name) == traced.seen.size
        and entry.copied.size <= traced.seen.size
        and traced.stretches.size == 1
        and traced.stretches[0].file == name
        and traced.stretches[0].start == 0
        and traced.stretches[0].seen == traced.seen
        and are_references_of(log.references, traced.excerpt.bytes, catalog.names)
    } else {
      result.1 is none
    }
  }

  length = @lengths[name]
  file = @top.open(name)
  if length < entry.copied.size or not begins_with_copy(file, entry, @options.check) {
    return (:differs(Difference.of(file, length, entry)), none)
  }

  var trace = Trace.after(entry.numbers, entry.copied.size)
  (seen, whole) = trace_file(edit trace, file, 0, length, entry.copied, edit catalog)
  (:traced(traced_by(trace, [Stretch { file: name, start: 0, seen, whole }], seen)), trace.log)
}

// Gives the trace the bytes that follow `from`, in a file that begins at the log's byte `start` and
// has this noted length. Returns the log up to there, and up to its last whole record.
fn trace_file(
  edit trace: Trace,
  file: io.File,
  start: Size,
  length: Size,
  from: Prefix,
  edit catalog: Catalog,
) -> (Prefix, Prefix) {
  proved require trace.has_read(trace.bytes_read)
  proved require are_references_of(trace.log.references, trace.excerpt.bytes, catalog.names)
  claim (old catalog.names).is_prefix_of(catalog.names)
  claim if succeeds {
    trace.excerpt.known == old trace.excerpt.known
      and trace.excerpt.start == old trace.excerpt.start
      and trace.has_read(trace.bytes_read)
      and are_references_of(trace.log.references, trace.excerpt.bytes, catalog.names)
  }

  // It's read to exactly its noted length.
  claim if succeeds {
    result.0.size == start + length
      and (old trace.bytes_read).is_prefix_of(trace.bytes_read)
      and trace.bytes_read.size - (old trace.bytes_read).size == result.0.size - from.size
  }

  var seen = from, whole = from
  padding.read(file, from.size - start, length, chunk => {
    // The trace goes on from where it was, and has taken in each chunk so far.
    invariant trace.excerpt.known == old trace.excerpt.known
      and trace.excerpt.start == old trace.excerpt.start
      and (old trace.bytes_read).is_prefix_of(trace.bytes_read)
      and trace.has_read(trace.bytes_read)
      and trace.bytes_read.size - (old trace.bytes_read).size == seen.size - from.size

    // New names only go at the catalog's end, so earlier references keep their meaning.
    invariant (old catalog.names).is_prefix_of(catalog.names)
      and are_references_of(trace.log.references, trace.excerpt.bytes, catalog.names)

    trace.add(chunk, edit catalog)
    taken = max(trace.end - seen.size, 0)
    seen = seen.followed_by(chunk[..taken])
    if taken > 0 { whole = seen }
    seen = seen.followed_by(chunk[taken..])
  })

  if seen.size != start + length { fail file.error(:changed) }
  (seen, whole)
}

fn traced_by(
  trace: Trace,
  take stretches: List<Stretch>,
  seen: Prefix,
  halt: Halt? = none,
) -> Traced {
  Traced {
    stretches,
    seen,
    end: trace.end,
    damage: trace.damage,
    halt,
    bytes_read: trace.bytes_read,
    excerpt: trace.excerpt,
  }
}

// A sound log may not have the same tail, since the tail's checksum comes from the copy, which may
// have been damaged.
fn begins_with_copy(file: io.File, entry: Entry, check: Check) -> Bool {
  trusts_tail = Standing.of(entry).check(check) is :quick
  (trusts_tail and prefix.tail_checksum(file, entry.copied.size) == entry.tail_checksum)
    or entry.copied.begins(file)
}
