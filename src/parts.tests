import system

fn stems() -> Stems { Stems.of(["a.log", "a.log.1", "n/é", "relay-1", "relay-2"]) }

test "a part is a log's name with endings, and the shortest log wins" {
  ending = each(".1", "-1", ".007", ".1.2", ".1-2", "-2027-01-09")
  log = each("a.log", "n/é", "relay-1")
  expect stems().log_of("{log}{ending}") == log
  expect stems().has_part("{log}{ending}{each("", ".gz", ".xz", ".bz2", ".zst")}")
}

test "a compressed part belongs to no log" { expect stems().log_of("a.log.1.gz") is none }

test "a name that only looks like a part's is a log's" {
  name = each("a.log", "a.log.", "a.log1", "a.log..1", "a.log.1-", "a.log.1x", "a.log_1", "a.1")
  expect not stems().has_part(name) and not stems().has_part("{name}.gz")
  expect not stems().has_part(each("relay-2", "relay-12", "a.log.1.zip", "a.log.1.gz.gz", "é.1"))
}

table Letter | text: Str {
  a          | "a"
  dot        | "."
  dash       | "-"
  digit      | "1"
}

fn are_endings(text: Str) -> Bool {
  steps = text.replace("-", ".").split('.').list()
  steps.size > 1 and steps[0] == "" and steps[1..].all(step => step != "" and not step.has('a'))
}

test "a part's log is the one that a plain search finds" (letters: List<Letter>, sizes: List<u8>) {
  name = letters.map(letter => letter.text).join("") + each("", "1", ".1", "-1.1")
  logs = sizes.map(size => copy name[..size % (name.size + 1)])
  expect Stems.of(logs).log_of(name)
    == logs.filter(log => are_endings(name[log.size..])).min_by(log => log.size)
}

fn listed(name: Str, inode: Int) -> io.Entry {
  io.Entry {
    name,
    stat: io.Stat {
      kind: :file,
      size: 0,
      modified: system.FileTime { seconds: 0, subsecond_nanos: 0 },
      device: 0,
      inode,
    },
  }
}

test "a copied log whose only file was missed as it was renamed hasn't been removed" {
  again = [listed("a.1", 1), listed("b", 2), listed("new", 3)]
  families = Families.of([listed("b", 2)], again, ["a", "b"])
  expect not families.by_log["a"].is_settled and families.by_log["b"].is_settled
  expect not families.by_log.has("new")
}
