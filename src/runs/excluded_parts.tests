// Rotated logs of which only some files are excluded.
import file_details
import server/scenarios { CommandResult, main_host, write_file }
import ./machine { copied, extend_copy, extend_from, flags, nothing_new, on_machine }
import ./source_tree { records }

test "an excluded part leaves a gap, and one that has no record leaves its log settled"
    with scenarios {
  files = [("a.2", "1\n"), ("a.1", "2\n"), ("a", "3\n"), ("a.0", "junk\n")]
  on_machine(() => {
    expect extend_from("--rotated --exclude a.0 --exclude a.1", files).stderr
      == "logcut: a: a part may be missing between records 1 and 3, as a.1 is excluded\n"
    expect copied("a") == "1\n"
    expect extend_from("--exclude a.0", files).exit_code == 0 and copied("a") == "1\n2\n3\n"
  })
}

test "a log neither begins after an excluded part nor jumps over one" with scenarios {
  (part, kept, place) =
    each(("a.2", "", "before record 3"), ("a.1", "1\n2\n", "between records 2 and 4"))
  files = [("a.2", "1\n2\n"), ("a.1", "3\n"), ("a", "4\n")]
  on_machine(() => {
    result = extend_from("--rotated --allow-gaps --exclude {part}", files)
    expect result.exit_code == 1 and copied("a") == kept
    expect result.stderr == "logcut: a: a part may be missing {place}, as {part} is excluded\n"
    expect extend_from("", files).exit_code == 0 and copied("a") == records(1, 4)
  })
}

test "an excluded part is ignored if none of its records would be skipped" with scenarios {
  part = each("junk\n", "1\n2\n", "2\n9\n", "7\n", "3 unfinished", "")
  on_machine(() => {
    expect extend_from("--rotated", [("a", "2\n")]).exit_code == 0
    expect extend_from("--allow-gaps --exclude a.1", [("a.1", part), ("a", "5\n")]).exit_code == 0
    expect copied("a") == "2\n5\n"
  })
}

test "an excluded part that can't be read may have any record that would be skipped"
    with scenarios {
  on_machine(() => {
    expect extend_from("--rotated", [("a", "1\n")]).exit_code == 0
    for (name, text) in [("a.2", "2\n"), ("a.1", "3\n"), ("a", "4\n")] {
      write_file("live/{name}", text)
    }

    main_host().run_function(() => file_details.chmod("live/a.1", 0))
    expect extend_copy("--allow-gaps --exclude a.1").exit_code == 1
    expect copied("a") == "1\n2\n"
  })
}

type Few = Int where 0 <= it <= 2
type Fate = there | excluded | excluded_with_junk | lost

// The files hold the records from 1 on. An earlier run has copied `head` of those in the first.
test "no run skips a record whose file is there, whatever it excludes" (
  files: [(Few, Fate); 4],
  head: Few,
  is_quick: Bool,
  allows_gaps: Bool,
) with scenarios {
  names = ["a.3", "a.2", "a.1", "a"]
  start = min(head, files[0].0)
  var sound = List<(Str, Text)>()
  var shown = List<(Str, Text)>()
  var patterns = List<Str>()
  var first = 1, reached = records(1, start), everything = records(1, start)
  var jumps = false, passes_excluded = false, is_stopped = false
  for at, (size, fate) in files {
    text = records(first, first + size - 1)
    new = records(max(first, start + 1), first + size - 1)
    first += size
    is_excluded = fate is :excluded | :excluded_with_junk
    if is_excluded { patterns.push(names[at]) }
    if fate is not :lost {
      sound.push((names[at], text))
      shown.push((names[at], if fate is :excluded_with_junk { "junk\n{text}junk\n" } else { text }))
      everything.add(new)
    }

    if new == "" { continue }
    is_stopped = is_stopped
      or (fate is :there and (passes_excluded or (jumps and reached != "" and not allows_gaps)))
    if fate is :there and not is_stopped { reached.add(new) }
    jumps = fate is not :there
    passes_excluded = passes_excluded or is_excluded
  }

  on_machine(() => {
    expect extend_from("--rotated", [("a", records(1, start)[..]), ("b", "")]).exit_code == 0
    options = flags(is_quick: is_quick, allows_gaps: allows_gaps, patterns: patterns)
    result = extend_from(options, shown.map(file => (file.0, file.1[..])) + [("b", "")])
    expect copied("a") == reached and result.exit_code == if is_stopped { 1 } else { 0 }
    result_after =
      extend_from("--allow-gaps", sound.map(file => (file.0, file.1[..])) + [("b", "")])
    expect result_after.exit_code == 0 and copied("a") == everything
  })
}

test "an excluded log's parts go on as its own if it's in the copy" with scenarios {
  on_machine(() => {
    expect extend_from("", [("a", "1\n")]).exit_code == 0
    expect extend_from("--rotated --exclude a", [("a.1", "1\n2\nx\n"), ("a", "3\n")]).stderr
      == "logcut: a.1: the line at byte 4 doesn't begin with a record number\n"
    expect copied("a") == "1\n2\n" and copied("a.1") is none
  })
}

fn stranded(part: Str, log: Str) -> Text {
  "logcut: {part}: not copied, as it's a part of {log}, which is excluded\n"
}

test "the parts of an excluded log that isn't in the copy need attention until they're excluded too"
    with scenarios {
  files = [("a.3.gz", "not text\n"), ("a.2", "1\n2\n"), ("a.1", "3\n"), ("a", "4\n")]
  on_machine(() => {
    expect extend_from("--rotated --exclude a", files) == CommandResult {
      exit_code: 1,
      stdout: nothing_new,
      stderr: stranded("a.1", "a") + stranded("a.2", "a"),
    }

    expect extend_from("--exclude a --exclude a.1", files).stderr == stranded("a.2", "a")
    expect extend_from("--exclude a --exclude a.1 --exclude a.2", files)
      == CommandResult { stdout: nothing_new }
    expect extend_from("", files).exit_code == 0 and copied("a") == records(1, 4)
    expect copied(each("a.1", "a.2", "a.3.gz")) is none
  })
}

test "whatever a run's patterns have held back is copied once they're dropped" with scenarios {
  files = [
    ("a.2", "1 x\n2 x\n"),
    ("a.1", "3 x\n"),
    ("a", "4 x\n"),
    ("b.2", "1 y\n"),
    ("b", "2 y\n"),
    ("c.1", "1 z\n"),
    ("c", "2 z\n"),
    ("d.tmp", "1 t\n"),
    ("e", "1 ack=d.tmp:1\n"),
    ("f.1", "junk\n"),
    ("f", "5 w\n"),
  ]
  patterns = "--exclude a.1 --exclude b.2 --exclude c --exclude '*.tmp' --exclude f.1"
  on_machine(() => {
    expect extend_from("--rotated --allow-gaps {patterns}", files) == CommandResult {
      exit_code: 1,
      stdout: """
        copied 3 records (12 bytes)
          a: 2 records, through 2
          f: 1 record, through 5
        missing d.tmp:1, which e:1 acknowledges: that log is excluded
          e:1 waits for d.tmp:1 (1 record held back)

        """,
      stderr: """
        logcut: a: a part may be missing between records 2 and 4, as a.1 is excluded
        logcut: b: a part may be missing before record 2, as b.2 is excluded
        logcut: c.1: not copied, as it's a part of c, which is excluded
        logcut: e: stuck without d.tmp:1

        """,
    }

    expect extend_from("--exclude f.1", files) == CommandResult {
      stdout: """
        copied 8 records (42 bytes)
          a: 2 records, through 4
          b: 2 records, through 2
          c: 2 records, through 2
          d.tmp: 1 record, through 1
          e: 1 record, through 1

        """,
    }
  })
}

type Small = Int where 1 <= it <= 6

// The log's files hold two records each, from 1 to 6, and an earlier run may have copied the first.
test "a run that exits with 0 holds back no record for one that's in the tree" (
  is_excluded: [Bool; 3],
  has_copy: Bool,
  wanted: Small,
  is_quick: Bool,
) with scenarios {
  names = ["a.2", "a.1", "a"]
  reply = "1 ack=a:{wanted}\n"
  on_machine(() => {
    if has_copy { expect extend_from("", [("a", "1\n")]).exit_code == 0 }
    patterns = [0, 1, 2].filter(at => is_excluded[at]).map(at => names[at])
    options = flags(is_rotated: true, is_quick: is_quick, patterns: patterns)
    result = extend_from(options, [
      ("a.2", "1\n2\n"),
      ("a.1", "3\n4\n"),
      ("a", "5\n6\n"),
      ("b", reply[..]),
    ])
    expect copied("b") == reply or result.exit_code == 1
    expect not ["no such log", "removed", "wasn't written"].any(
      words => result.stdout.contains(words)
    )
  })
}

// README.md gives this as a limit.
test "a record in an excluded part seems unwritten while the next file's first line is unfinished"
    with scenarios {
  (a, exit_code, reason) = each(
    ("2 hal", 0, "it wasn't written in full when the lengths were noted"),
    ("2 half\n", 1, "that log has a gap before it"),
    ("", 1, "that log is excluded"),
  )
  on_machine(() => {
    result =
      extend_from("--rotated --exclude a.1", [("a.1", "1 x\n"), ("a", a), ("b", "1 ack=a:1\n")])
    expect result.exit_code == u8(exit_code) and result.stdout.contains("acknowledges: {reason}\n")
  })
}

type Presence = missing | there | excluded

// Each name is a part of those before it, apart from a.2. An earlier run took some for logs.
test "excluding a file makes no new log, and stops none that's copied" (
  states: [(Presence, Bool); 4],
) with scenarios {
  names = ["a", "a.1", "a.1.1", "a.2"]
  stems: List<List<Int>> = [[], [0], [0, 1], [0]]
  places = [0, 1, 2, 3]
  on_machine(() => {
    copied_before = places.filter(at => states[at].1)
    expect extend_from("", copied_before.map(at => (names[at], ""[..])) + [("b", "")]).exit_code
      == 0

    // Only the first file that isn't excluded has a record, so that no log is out of order.
    first = places.first_where(at => states[at].0 is :there)
    texts = places.map(at => records(1, if at == first { 1 } else { 0 }))
    files = places.filter(at => states[at].0 is not :missing)
    patterns = files.filter(at => states[at].0 is :excluded).map(at => names[at])
    result = extend_from(
      flags(is_rotated: true, patterns: patterns),
      files.map(at => (names[at], texts[at][..])) + [("b", "")],
    )

    var warnings = ""
    for at in places {
      stem = stems[at].first_where(other => files.has(other) or copied_before.has(other))
      if not copied_before.has(at) {
        expect (copied(names[at]) is not none) == (states[at].0 is :there and stem is none)
      }

      if states[at].0 is not :there { continue }
      log = stems[at].first_where(other => copied_before.has(other)) else at
      if stem is some(own) and states[own].0 is :excluded and not copied_before.has(log) {
        warnings.add(stranded(names[at], names[own]))
      } else if at == first {
        expect copied(names[log]) == "1\n"
      }
    }

    expect result.stderr.lines().filter(line => not line.contains(": removed from"))
      == warnings.lines()
    expect result.exit_code == if warnings == "" { 0 } else { 1 }
  })
}
