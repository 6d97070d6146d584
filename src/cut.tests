type LogPosition = Int where 0 <= it <= 2
type Small = Int where 1 <= it <= 5

// Record `record` of `log` refers to record `number` of `target`.
data Arrow { log: LogPosition, record: Small, target: LogPosition, number: Small }

// Makes logs whose records are numbered from 1 to the given lengths.
fn logs_of(lengths: [Int], arrows: [Arrow]) -> List<Log> {
  var logs = List<Log>()
  for length in lengths {
    var present = Numbers.new()
    for number in 1..=length { _ = present.add(number) }
    logs.push(Log { numbers: present, references: [] })
  }

  for Arrow { log, record, target, number } in arrows {
    if record <= lengths[log] {
      logs[log].references.push(Reference { record, offset: 0, target, number })
    }
  }

  logs
}

fn kept_lengths(lengths: [Int], arrows: [Arrow]) -> List<Int> {
  cut = latest(logs_of(lengths, arrows))
  List.filled_by(cut.size, log => if cut[log] is some(hold) {
    hold.blocked.record - 1
  } else {
    lengths[log]
  })
}

fn arrow(log: LogPosition, record: Small, target: LogPosition, number: Small) -> Arrow {
  Arrow { log, record, target, number }
}

test "no logs have an empty cut" { expect latest([]).is_empty() }

test "records that refer to each other are kept together, or left out together" {
  circle = [arrow(0, 2, 1, 2), arrow(1, 2, 0, 2)]
  expect kept_lengths([2, 2], circle) == [2, 2]
  expect kept_lengths([2, 1], circle) == [1, 1]
}

test "one missing record pulls back a chain of logs, and is blamed for each" {
  chain = [arrow(0, 4, 2, 5), arrow(1, 3, 0, 5), arrow(2, 2, 1, 3), arrow(0, 3, 2, 2)]
  expect kept_lengths([5, 5, 4], chain) == [2, 2, 1]
  for hold in latest(logs_of([5, 5, 4], chain)) {
    expect hold?.cause
      == Link { log: 0, reference: Reference { record: 4, offset: 0, target: 2, number: 5 } }
  }
}

test "the cut is the latest of all the consistent cuts" (
  a: Small,
  b: Small,
  c: Small,
  arrows: List<Arrow>,
) {
  var best: List<Int> = [0, 0, 0]
  for x in 0..=a {
    for y in 0..=b {
      for z in 0..=c {
        kept = [x, y, z]
        if arrows.all(it => it.record > kept[it.log] or it.number <= kept[it.target]) {
          best = [max(best[0], x), max(best[1], y), max(best[2], z)]
        }
      }
    }
  }

  expect kept_lengths([a, b, c], arrows) == best
}
