// Notes the lengths of the logs, traces what has been added to each, and chooses the cut. It only
// reads.
part survey_questions, survey_terms

import io
import ./cut { Hold, Log }
import ./excluded_files { Span }
import ./findings { Finding }
import ./listing { Listing }
import ./manifest { Entry, Manifest }
import ./numbers { Number, Numbers }
import ./parts { Families }
import ./reading { Reader, are_joined, is_traced }
import ./records
import ./rewrites { Standing }
import ./roles { Role, Roles }
import ./run_options { RunOptions }
import ./trace { Catalog, Excerpt, are_references_of }

// `excluded_spans` has the latest records of a rotated log that are in its excluded parts.
pub data Source { name: Text, earlier: Entry?, finding: Finding, excluded_spans: List<Span> = [] }

// A log has a file in the new cut, even an empty one, unless it has never been read.
pub fn Source.is_in_cut(self) -> Bool { @earlier is not none or @finding is :traced(_) }

// The log's standing once this run is done.
pub fn Source.standing(self) -> Standing {
  rewrites.next(Standing.of(@earlier else Entry {}), @finding)
}

// `sources`, `logs` and `cut` have an item for each log that's in the tree, is in the earlier copy
// or is referred to.
pub type Survey {
  pub readonly sources: List<Source>,
  pub readonly logs: List<Log>,
  pub readonly cut: List<Hold?>,
  pub readonly listing: Listing,
  pub readonly is_rotated: Bool,
  pub readonly families: Families,
  pub readonly earlier: ProofOnly<Manifest>,
}
  claim covers(@sources, @listing.lengths, @earlier)
  claim are_surveyed(@logs, @sources, @listing.lengths)
  claim @is_rotated or every source in @sources { source.is_one_file(@listing.lengths) }
  claim are_linked(@logs, @sources, @sources.map(source => source.name))
  claim cut.is_consistent(@logs, @cut) and cut.are_explained(@logs, @cut)
  claim cut.is_latest(@logs, @cut)

pub fn Survey.of(top: io.Folder, earlier: Manifest, options: RunOptions = RunOptions {}) -> Survey {
  claim never uses files except [files.read]
  claim if succeeds { identical(result.listing.exclusions, options.exclusions) }
  claim if succeeds { identical(result.earlier, earlier) }
  claim if succeeds {
    result.is_rotated == (options.is_rotated or earlier.is_rotated)
  }

  claim if succeeds {
    Listing.of.calls.size == 1
      and any Listing.of(_, _) returned listing { identical(result.listing, listing) }
  }

  Survey.within(Listing.of(top, options.exclusions), top, earlier, options)
}

// Traces each log up to the length in the listing, whatever has happened to it since.
fn Survey.within(
  take listing: Listing,
  top: io.Folder,
  earlier: Manifest,
  options: RunOptions,
) -> Survey {
  claim if succeeds { identical(result.earlier, earlier) }
  claim if succeeds { identical(result.listing, old listing) }
  claim if succeeds {
    result.is_rotated == (options.is_rotated or earlier.is_rotated)
  }

  var catalog = Catalog.of((listing.lengths.keys() + earlier.logs.keys()).sorted())
  is_rotated = options.is_rotated or earlier.is_rotated
  families = if is_rotated { listing.families(top, earlier) } else { Families.empty() }
  roles = Roles.of(listing, families, earlier, is_rotated)
  reader = Reader { top, lengths: listing.lengths, options }

  // Tracing adds to the catalog when it meets a reference to a log that isn't there.
  var sources = List<Source>(), logs = List<Log>()
  while sources.size < catalog.names.size {
    invariant are_surveyed(logs, sources, listing.lengths)
    invariant is_rotated or every source in sources { source.is_one_file(listing.lengths) }
    invariant are_linked(logs, sources, catalog.names)
    invariant sources.size <= catalog.names.size
    invariant every log in 0..sources.size { sources[log].name == catalog.names[log] }
    invariant every source in sources { source.earlier == earlier.logs.get(source.name) }
    invariant every name, _ in listing.lengths { catalog.names.has(name) }
    invariant every name, _ in earlier.logs { catalog.names.has(name) }

    spec names_before = catalog.names
    name = copy catalog.names[sources.size]
    (source, surveyed) =
      survey_log(reader, families, name, roles.role_of(name), earlier.logs.get(name), edit catalog)

    // New names only go at the catalog's end, so the earlier logs' references keep their meaning.
    prove every log in 0..logs.size {
      are_references_of(logs[log].references, sources[log].excerpt().bytes, catalog.names)
    } by {
      trace.more_logs(
        logs[log].references,
        sources[log].excerpt().bytes,
        names_before,
        catalog.names,
      )
    }

    logs.push(surveyed)
    sources.push(source)
  }

  prove sources.map(source => source.name) == catalog.names
  Survey {
    sources,
    cut: cut.latest(logs),
    logs,
    listing,
    is_rotated,
    families,
    earlier: proof_only(earlier),
  }
}

// Traces the name's log, if it has one, and returns what the cut may take from it.
fn survey_log(
  reader: Reader,
  families: Families,
  name: Str,
  role: Role,
  take earlier: Entry?,
  edit catalog: Catalog,
) -> (Source, Log) {
  claim (old catalog.names).is_prefix_of(catalog.names)
  claim result.0.name == name and result.0.earlier == old earlier
  claim is_surveyed(result.1, result.0, reader.lengths)
  claim role is :rotated_log or result.0.is_one_file(reader.lengths)
  claim are_references_of(result.1.references, result.0.excerpt().bytes, catalog.names)

  entry = earlier else Entry {}
  (finding, traced_log) = match role {
    :part => (Finding.part_name, none)
    :no_file => (Finding.absent, none)
    :hidden(e) => (Finding.unreadable(e), none)
    :clashing => (Finding.name_taken, none)
    :rotated_log => reader.trace_rotated(
      name,
      families.by_log[name],
      entry,
      edit catalog,
    ) catch bad {
      (Finding.bad_file(bad), none)
    }
    :plain_log => reader.trace_plain(name, entry, edit catalog) catch e {
      (if e.reason is :missing { Finding.absent } else { Finding.unreadable(e) }, none)
    }
  }

  log = traced_log else untraced_log(entry, finding)
  excluded_spans = families.by_log.get(name)
      .map(family => excluded_files.latest_spans(reader.top, name, family, reader.options.check))
    else []
  (Source { name, earlier, finding, excluded_spans }, log)
}

fn untraced_log(entry: Entry, finding: Finding) -> Log {
  standing = rewrites.next(Standing.of(entry), finding)
  Log {
    numbers: if standing.meets_references { entry.numbers } else { Numbers.new() },
    references: [],
  }
}
