// Puts a survey into words.
import ./names
import ./survey { Survey }

// Says what the cut adds to each log, and in all.
pub fn progress(found: Survey, verb: Str) -> Text {
  var lines = "", records = 0, bytes = 0
  for log, source in found.sources {
    added_bytes = found.stop(log) - (source.earlier?.copied.size else 0)
    if added_bytes == 0 { continue }
    kept = found.kept_numbers(log)
    added = kept.count() - (source.earlier?.numbers.count() else 0)
    lines.add("  {names.spell(source.name)}: {added.with_noun("record")}, through {kept.last()}\n")
    records += added
    bytes += added_bytes
  }

  "{verb} {records.with_noun("record")} ({bytes.with_noun("byte")})\n{lines}"
}
