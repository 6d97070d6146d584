// Chooses the latest consistent cut, and says why each log stops where it does. This module knows
// nothing of files. A log is named by its position in the list of logs.
part cut_terms

import ./numbers { Number, Numbers }

// Says that `record`, which starts at the byte `offset`, refers to record `number` of `target`.
pub data Reference { record: Number, offset: Size, target: Size, number: Number }

// `numbers` has every record that may be referred to. `references` can leave out those of the
// records that are already copied, since a cut only ever stops at a record that has a reference.
pub data Log { numbers: Numbers, references: List<Reference> }

// A reference, and the log that it's in.
pub data Link { log: Size, reference: Reference }

// A log stops just before the record that has the reference `blocked`. That leads, directly or
// through other records, to `cause`, which is a reference to a missing record.
pub data Hold { blocked: Reference, cause: Link }

// A cut has a hold for each log, or none where it keeps the whole log.
fn keeps(cut: [Hold?], log: Size, number: Int) -> Bool {
  require log < cut.size

  cut[log] is not some(hold) or number < hold.blocked.record
}

// Returns the latest consistent cut. Each reference is followed at most once.
pub fn latest(logs: [Log]) -> List<Hold?> {
  claim is_consistent(logs, result)
  claim are_explained(logs, result)
  claim is_latest(logs, result)

  // `incoming` has the links that haven't been followed yet, and `shortened` the logs that may have
  // lost a record that one of those leads to.
  var cut = before_missing_records(logs), incoming = links_by_target(logs)
  var shortened = List.filled_by(logs.size, log => Size(log))
  while shortened.last() is some(target) {
    invariant are_explained(logs, cut) and avoids_missing_records(logs, cut)
    invariant is_grouped(logs, incoming) and every links in incoming { is_ordered(links) }
    invariant every log in 0..logs.size {
      every reference in logs[log].references {
        if is_before_stop(cut, log, reference.record) {
          incoming[reference.target].has(Link { log, reference })
        }
      }
    }

    invariant every log in 0..logs.size {
      shortened.has(log)
        or every link in incoming[log] { is_before_stop(cut, log, link.reference.number) }
    }

    if cut[target] is some(hold)
        and incoming[target].last() is some(link)
        and link.reference.number >= hold.blocked.record {
      _ = incoming[target].pop()
      if keeps(cut, link.log, link.reference.record) {
        cut[link.log] = Hold { blocked: link.reference, cause: hold.cause }
        shortened.push(link.log)
      }
    } else {
      _ = shortened.pop()
    }
  }

  cut
}

// Stops each log at its first record that refers to a missing one.
fn before_missing_records(logs: [Log]) -> List<Hold?> {
  claim are_explained(logs, result) and avoids_missing_records(logs, result)

  var cut = List<Hold?>()
  for position, log in logs {
    first = first_to_missing_record(logs, log.references)
    cut.push(first.map(reference => Hold {
      blocked: reference,
      cause: Link { log: position, reference },
    }))
  }

  cut
}

fn first_to_missing_record(logs: [Log], references: [Reference]) -> Reference? {
  claim if result is some(first) {
    references.has(first)
      and first.target < logs.size
      and not exists(logs, first.target, first.number)
  }

  claim every reference in references {
    exists(logs, reference.target, reference.number)
      or (result is some(first) and first.record <= reference.record)
  }

  var first: Reference? = none
  for reference in references {
    if first is some(found) and found.record <= reference.record { continue }
    if not logs[reference.target].numbers.has(reference.number) { first = reference }
  }

  first
}

// Returns the links that lead into each log, with those to its latest records last.
fn links_by_target(logs: [Log]) -> List<List<Link>> {
  claim is_grouped(logs, result) and every links in result { is_ordered(links) }
  claim every log in 0..logs.size {
    every reference in logs[log].references {
      reference.target < logs.size and result[reference.target].has(Link { log, reference })
    }
  }

  var incoming = List.filled(logs.size, List<Link>())
  for position, log in logs {
    for reference in log.references {
      incoming[reference.target].push(Link { log: position, reference })
    }
  }

  for target in 0..incoming.size { incoming[target].sort_by_int(link => link.reference.number) }

  incoming
}
