// Chooses the latest consistent cut, and says why each log stops where it does. This module knows
// nothing of files. A log is named by its position in the list of logs.
import ./numbers { Number, Numbers }

// Says that `record`, which starts at the byte `offset`, refers to record `number` of `target`.
pub data Reference { record: Number, offset: Size, target: Size, number: Number }

// `numbers` has every record that may be referred to. `references` can leave out those of the
// records that are already copied, since a cut only ever stops at a record that has a reference.
pub data Log { numbers: Numbers, references: List<Reference> }

// A reference, and the log that it's in.
pub data Link { log: Size, reference: Reference }

// A log stops just before the record that has the reference `blocked`. That leads, directly or
// through other records, to `cause`, which is a reference to a missing record.
pub data Hold { blocked: Reference, cause: Link }

// A cut has a hold for each log, or none where it keeps the whole log.
fn keeps(cut: [Hold?], log: Size, number: Int) -> Bool {
  require log < cut.size

  cut[log] is not some(hold) or number < hold.blocked.record
}

// Returns the latest consistent cut. Each reference is followed at most once.
pub fn latest(logs: [Log]) -> List<Hold?> {
  var cut = List<Hold?>.filled(logs.size, none), shortened = List<Size>()
  for position, log in logs {
    for reference in log.references {
      is_missing = not logs[reference.target].numbers.has(reference.number)
      if is_missing and keeps(cut, position, reference.record) {
        cut[position] = Hold { blocked: reference, cause: Link { log: position, reference } }
        shortened.push(position)
      }
    }
  }

  var incoming = links_by_target(logs)
  while shortened.pop() is some(target) {
    hold = cut[target] else panic("a log that was shortened has a hold")
    while incoming[target].last() is some(link) and link.reference.number >= hold.blocked.record {
      if keeps(cut, link.log, link.reference.record) {
        cut[link.log] = Hold { blocked: link.reference, cause: hold.cause }
        shortened.push(link.log)
      }

      _ = incoming[target].pop()
    }
  }

  cut
}

// Returns the links that lead into each log, with those to its latest records last.
fn links_by_target(logs: [Log]) -> List<List<Link>> {
  var incoming = List.filled(logs.size, List<Link>())
  for position, log in logs {
    for reference in log.references {
      incoming[reference.target].push(Link { log: position, reference })
    }
  }

  for edit links in incoming { links.sort_by_int(link => link.reference.number) }
  incoming
}
