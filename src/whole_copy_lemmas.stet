// Why a run keeps a copy sound. None of this runs.
part of whole_copy

proof fn one_run(before: Files, found: Survey, after: Files, next: Manifest) {
  require is_sound(before, found.earlier) and is_extended(before, found, after)
  require found.is_described_by(next)

  claim is_sound(after, next)

  prove every log, source in found.sources {
    if source.is_in_cut() {
      next.logs.get(source.name) is some(entry) and describes(entry, file_of(after, source.name))
    }
  } by {
    file_is_described(before, found, after, next, log)
  }

  old_records_stay(before, found.earlier, after, next)
  prove every log, source in found.sources {
    if source.is_in_cut() { are_supported(file_of(after, source.name), after) }
  } by {
    new_records_are_supported(found, after, next, log)
    records.lines_join(file_of(before, source.name), added(found, log))
  }
}

proof fn added_lines_were_traced(found: Survey, log: Size) {
  require log < found.sources.size

  claim every line in records.lines(added(found, log)) {
    records.lines(found.sources[log].excerpt().bytes).has(line)
  }

  bytes = found.sources[log].excerpt().bytes
  kept = added(found, log)
  records.lines_join(kept, bytes[kept.size..])
}

proof fn file_is_described(before: Files, found: Survey, after: Files, next: Manifest, log: Size) {
  require is_described(before, found.earlier) and is_extended(before, found, after)
  require found.is_described_by(next)
  require log < found.sources.size and found.sources[log].is_in_cut()

  claim next.logs.get(found.sources[log].name) is some(entry)
    and describes(entry, file_of(after, found.sources[log].name))

  copied = file_of(before, found.sources[log].name)
  added_lines_were_traced(found, log)
  records.lines_join(copied, added(found, log))
  records.records_join(copied, added(found, log))
}

// What the old records refer to was in the earlier copy, and nothing is taken back.
proof fn old_records_stay(before: Files, earlier: Manifest, after: Files, next: Manifest) {
  require is_sound(before, earlier) and is_described(after, next) and next.keeps_all_of(earlier)

  claim every name: Text { are_supported(file_of(before, name), after) }

  prove every name: Text {
    every number: Int {
      if records.has_record(file_of(before, name), number) {
        records.has_record(file_of(after, name), number)
      }
    }
  }
}

// A new record is before its log's stop, so the cut keeps whatever it refers to.
proof fn new_records_are_supported(found: Survey, after: Files, next: Manifest, log: Size) {
  require found.is_described_by(next) and is_described(after, next) and log < found.sources.size

  claim are_supported(added(found, log), after)

  added_lines_were_traced(found, log)
  names = found.sources.map(source => source.name)
  prove every reference in found.logs[log].references {
    if records.has_record(added(found, log), reference.record) {
      names.get(reference.target) is some(name)
        and records.has_record(file_of(after, name), reference.number)
    }
  } by {
    // This is what lets the consistency of the cut apply to the reference.
    prove cut.is_before_stop(found.cut, log, reference.record)
    prove reference.target < found.sources.size
      and found.kept_numbers(reference.target).includes(reference.number)
  }

  prove every line in records.lines(added(found, log)) { is_supported(line, after) } by {
    prove trace.misses_none(found.logs[log].references, line, line.size, names)
  }
}
