// Checks a copy by itself, as after its source has been lost. It traces the copied logs afresh, and
// compares them with the manifest.
import io
import ./manifest { Manifest }
import ./names
import ./prefix { Prefix }
import ./report { Warning }
import ./survey { Source, Survey }

pub fn faults(logs: io.Folder, expected: Manifest) -> List<Warning> {
  // A copy passes only if each of its logs was read, and has the size and checksum that it should.
  claim if succeeds and result.is_empty() {
    any Survey.of(_, _, _) returned found {
      every name, entry in expected.logs { has_read(found, name, entry.copied) }
    }
  }

  found = Survey.of(logs, Manifest {})
  var all = List<(Text, Text)>()
  present =
    Set.of(found.sources.filter(source => source.finding is not :absent).map(source => source.name))
  for name, _ in expected.logs {
    if present.has(name) { continue }
    is_hidden = names.folders_above(name).any(folder => found.listing.unlisted.has(folder))
    all.push((name, if is_hidden { "is in a folder that can't be read" } else { "is missing" }))
  }

  prove if all.is_empty() {
    every name, _ in expected.logs { present.has(name) }
  }

  spec missing = all.size

  for folder, e in found.listing.unlisted { all.push((folder, "can't be read: {e.reason}")) }
  for name in found.listing.skipped { all.push((name, "isn't a regular file")) }
  for log, source in found.sources {
    invariant all.size >= missing
    invariant if all.is_empty() {
      every done in 0..log { is_absent_or_whole(found.sources[done], expected) }
    }

    if fault(found, log, expected) is some(text) { all.push((source.name, text)) }
  }

  all.map(((name, text)) => Warning { text: "{names.spell(name)} {text}" })
}

spec fn has_read(found: Survey, name: Text, whole: Prefix) -> Bool {
  any source in found.sources {
    source.name == name and source.finding is :traced(traced) and traced.seen == whole
  }
}

spec fn is_absent_or_whole(source: Source, expected: Manifest) -> Bool {
  source.finding is :absent
    or (source.finding is :traced(traced) and expected.logs.get(source.name)?.copied == traced.seen)
}

fn fault(found: Survey, log: Size, expected: Manifest) -> Text? {
  require log < found.sources.size

  claim if result is none { is_absent_or_whole(found.sources[log], expected) }

  source = found.sources[log]
  if source.finding is :unreadable(e) { return "can't be read: {e.reason}" }
  if source.finding is :absent { return none }
  :traced(traced) = source.finding else panic("a survey with no earlier copy has no other finding")
  entry = expected.logs.get(source.name) else return "isn't part of the copy"
  if traced.seen != entry.copied { return "has changed since it was copied" }
  if traced.end < traced.seen.size { return "doesn't end at a whole record" }
  hold = try found.cut[log]
  "depends on a missing record, at record {hold.blocked.record}"
}

// Finds the damage that a quick run would put on show. It would notice and mend a spare file that's
// missing or short, and an interrupted run can leave one.
pub fn spare_faults(spare: io.Folder, expected: Manifest) -> List<Warning> {
  expected.logs.filter_map((name, entry) => {
    text = try spare_fault(spare, name, entry.previous)
    some(Warning { text: "{names.spell(name)} {text}" })
  })
}

fn spare_fault(spare: io.Folder, name: Str, trusted: Prefix) -> Text? {
  if trusted.size == 0 { return none }
  is_damaged = {
    file = spare.open(name)
    file.size() >= trusted.size and not trusted.begins(file)
  } catch e {
    if e.reason is :missing { return none }
    return "can't be read in the tree that's out of sight: {e.reason}"
  }

  if is_damaged { "has changed in the tree that's out of sight" } else { none }
}
