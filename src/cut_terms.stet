// The terms in which the cut's claims are stated. None of this runs.
part of cut

spec fn is_in(logs: [Log], link: Link) -> Bool {
  link.log < logs.size
    and link.reference.target < logs.size
    and logs[link.log].references.has(link.reference)
}

spec fn exists(logs: [Log], log: Int, number: Int) -> Bool {
  0 <= log < logs.size and logs[log].numbers.includes(number)
}

pub spec fn is_before_stop(cut: [Hold?], log: Int, number: Int) -> Bool {
  0 <= log < cut.size and (cut[log] is not some(hold) or number < hold.blocked.record)
}

// Every record that's kept refers only to records that exist and are kept.
pub spec fn is_consistent(logs: [Log], cut: [Hold?]) -> Bool {
  every log in 0..logs.size {
    every reference in logs[log].references {
      if is_before_stop(cut, log, reference.record) {
        exists(logs, reference.target, reference.number)
          and is_before_stop(cut, reference.target, reference.number)
      }
    }
  }
}

// A rival cut is given by the last number that it keeps in each log. It's closed if it keeps each
// existing record that it refers to. Any consistent cut is.
spec fn is_closed(logs: [Log], rival: [Int]) -> Bool {
  rival.size == logs.size and every log in 0..logs.size {
    every reference in logs[log].references {
      if reference.record <= rival[log] and exists(logs, reference.target, reference.number) {
        reference.number <= rival[reference.target]
      }
    }
  }
}

spec fn refers_to_nothing_missing(logs: [Log], rival: [Int]) -> Bool {
  rival.size == logs.size and every log in 0..logs.size {
    every reference in logs[log].references {
      if reference.record <= rival[log] { exists(logs, reference.target, reference.number) }
    }
  }
}

// No consistent cut keeps a record that this one leaves out.
pub spec fn is_latest(logs: [Log], cut: [Hold?]) -> Bool {
  every rival: List<Int> {
    if is_closed(logs, rival) and refers_to_nothing_missing(logs, rival) {
      every log in 0..logs.size { is_before_stop(cut, log, rival[log]) }
    }
  }
}

// The cause refers to a missing record, and there's no way to keep the blocked record without
// keeping the cause too.
spec fn is_explained(logs: [Log], log: Int, hold: Hold) -> Bool {
  0 <= log < logs.size
    and logs[log].references.has(hold.blocked)
    and is_in(logs, hold.cause)
    and not exists(logs, hold.cause.reference.target, hold.cause.reference.number)
    and every rival: List<Int> {
      if is_closed(logs, rival) and hold.blocked.record <= rival[log] {
        hold.cause.reference.record <= rival[hold.cause.log]
      }
    }
}

pub spec fn are_explained(logs: [Log], cut: [Hold?]) -> Bool {
  cut.size == logs.size and every log in 0..cut.size {
    if cut[log] is some(hold) { is_explained(logs, log, hold) }
  }
}

spec fn avoids_missing_records(logs: [Log], cut: [Hold?]) -> Bool {
  every log in 0..logs.size {
    every reference in logs[log].references {
      if is_before_stop(cut, log, reference.record) {
        exists(logs, reference.target, reference.number)
      }
    }
  }
}

spec fn is_grouped(logs: [Log], incoming: [List<Link>]) -> Bool {
  incoming.size == logs.size and every target in 0..incoming.size {
    every link in incoming[target] { is_in(logs, link) and link.reference.target == target }
  }
}

spec fn is_ordered(links: [Link]) -> Bool {
  every later in 0..links.size {
    every earlier in 0..later {
      links[earlier].reference.number <= links[later].reference.number
    }
  }
}
