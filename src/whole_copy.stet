// The rules for a whole copy, old records and new, in terms of its files' bytes. None of this runs.
// A run never traces what was copied before, so this is an induction: the empty copy is sound, and
// each run keeps a sound copy so.
part whole_copy_lemmas

import ./cut
import ./manifest { Entry, Manifest }
import ./records
import ./survey { Survey }
import ./trace

// The bytes of each copied log, by its name.
type Files = Map<Text, List<u8>>

spec fn file_of(files: Files, name: Text) -> [u8] { files.get(name) else [] }

// Each reference in the line is to a record that's in the files.
spec fn is_supported(line: [u8], files: Files) -> Bool {
  every at in 0..line.size {
    if records.has_reference_at(line, at) {
      records.target_at(line, at) is some(target)
        and records.has_record(file_of(files, target.name), target.number)
    }
  }
}

spec fn are_supported(bytes: [u8], files: Files) -> Bool {
  every line in records.lines(bytes) { is_supported(line, files) }
}

// The file is made of whole records, and the entry has its size and just those records' numbers.
spec fn describes(entry: Entry, file: [u8]) -> Bool {
  entry.copied.size == file.size
    and records.is_whole(file)
    and (every line in records.lines(file) { records.number_of(line) is not none })
    and every number: Int {
      entry.numbers.includes(number) == records.has_record(file, number)
    }
}

spec fn is_described(files: Files, saved: Manifest) -> Bool {
  (every name, _ in saved.logs { files.has(name) }) and every name, file in files {
    saved.logs.get(name) is some(entry) and describes(entry, file)
  }
}

// The manifest is right about the files, and no record in them refers to one that they don't have.
spec fn is_sound(files: Files, saved: Manifest) -> Bool {
  is_described(files, saved) and every name: Text { are_supported(file_of(files, name), files) }
}

// The bytes that the cut adds to a log.
spec fn added(found: Survey, log: Size) -> [u8] {
  if log < found.sources.size { found.sources[log].excerpt().bytes_to(found.stop(log)) } else { [] }
}

// `after` has just the logs in the cut, each with what `before` had and then what the cut adds.
spec fn is_extended(before: Files, found: Survey, after: Files) -> Bool {
  (every name, _ in after { found.has_in_cut(name) }) and every log, source in found.sources {
    if source.is_in_cut() {
      after.get(source.name) == file_of(before, source.name) + added(found, log)
    }
  }
}

// Extending a sound copy to the survey's cut gives a sound one, whose manifest is `next`.
pub spec fn stays_sound(earlier: Manifest, found: Survey, next: Manifest) -> Bool {
  every before: Files {
    every after: Files {
      if is_sound(before, earlier) and is_extended(before, found, after) { is_sound(after, next) }
    }
  }
}

pub proof fn starts_sound(files: Files, saved: Manifest) {
  require files.is_empty() and saved.logs.is_empty()

  claim is_sound(files, saved)
}

pub proof fn each_run_stays_sound(found: Survey, next: Manifest) {
  require found.is_described_by(next)

  claim stays_sound(found.earlier, found, next)

  prove every before: Files {
    every after: Files {
      if is_sound(before, found.earlier) and is_extended(before, found, after) {
        is_sound(after, next)
      }
    }
  } by {
    one_run(before, found, after, next)
  }
}
