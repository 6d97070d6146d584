// How a rotated log's files are joined, and what stops that.
import file_details
import server/scenarios { CommandResult, main_host, run_command, write_file }
import ./machine { copied, extend_copy, extend_from, flags, nothing_new, on_machine }
import ./source_tree { records }

test "parts are joined in the order of their first records, and a dry run isn't remembered"
    with scenarios {
  on_machine(() => {
    files = [
      ("n/a-2027-01-08", "8 x\n9 y\n"),
      ("n/a.1", "10 ack=relay-2:1\n11 ack=relay-2:2\n"),
      ("n/a.2", ""),
      ("n/a", "12 z\n"),
      ("relay-1", "1 ack=n/a:9\n"),
      ("relay-2", "1 q\n"),
    ]
    if each(false, true) { expect extend_from("", [("relay-2", "")]).exit_code == 0 }
    expect extend_from("--rotated --dry-run", files) == CommandResult {
      stdout: """
        would copy 5 records (41 bytes)
          n/a: 3 records, through 10
          relay-1: 1 record, through 1
          relay-2: 1 record, through 1
        missing relay-2:2, which n/a:11 acknowledges: it wasn't written in full when the lengths were noted
          n/a:11 waits for relay-2:2 (2 records held back)

        """,
    }

    _ = extend_from("", files)
    expect copied("n/a") == "12 z\n"
  })
}

test "parts are ordered by the whole of their first numbers, whatever their names" with scenarios {
  first = each(9, 99, 255, 999, 65_535, (1 << 32) - 1, Int.max_value() - 3)
  names = each(["a.1", "a.3", "a.2", "a"], ["a.3", "a.2", "a.1", "a"], ["a.1", "a.2", "a.3", "a"])
  texts = List.filled_by(4, at => "{first + at}\n")
  on_machine(() => {
    expect extend_from("--rotated", List.filled_by(4, at => (names[at], texts[at][..]))).exit_code
      == 0
    expect copied("a") == texts.join("")
  })
}

test "the copy remembers --rotated, and its old parts may go" with scenarios {
  options = each("", "--quick")
  on_machine(() => {
    expect extend_from("--rotated", [("a.1", "1\n"), ("a", "2\n")]).exit_code == 0
    expect extend_from(options, [("a.3", "1\n"), ("a.2", "2\n3\n"), ("a.1", "4\n"), ("a", "5\n")])
      == CommandResult { stdout: "copied 3 records (6 bytes)\n  a: 3 records, through 5\n" }
    for left in [("a.3", "1\n"), ("a.1", "5\n"), ("a", ""), ("a", "6 unfinished")] {
      expect extend_from(options, [("a.2.gz", "not text\n"), left])
        == CommandResult { stdout: nothing_new }
    }

    expect extend_from(options, [("a.4", "1\n"), ("a", "6\n")]).exit_code == 0
    expect copied("a") == "1\n2\n3\n4\n5\n6\n" and copied("a.1") is none
    expect run_command("verify copy").stdout
      == "the copy is whole and consistent: 6 records in 1 log\n"
  })
}

const b_records = "1 ack=a.log:2\n2 ack=a.log:4\n3 ack=a.log:1 ack=a.log:6\n4 ack=a.log:9\n"

test "a week of rotations, from a copy that's stopped to a gap that's allowed" with scenarios {
  b = [1, 2, 3, 4].map(count => b_records.lines()[..count].join("\n") + "\n")
  on_machine(() => {
    expect extend_from("", [("a.log", "1 x\n2 y\n"), ("b.log", b[0])]) == CommandResult {
      stdout: "copied 3 records (22 bytes)\n  a.log: 2 records, through 2\n  b.log: 1 record, through 1\n",
    }

    stopped = extend_from("", [("a.log.1", "1 x\n2 y\n3 z\n"), ("a.log", "4 w\n"), ("b.log", b[1])])
    expect stopped.exit_code == 1 and stopped.stderr.contains("stuck") and stopped.stdout == """
      copied 3 records (12 bytes)
        a.log.1: 3 records, through 3
      missing a.log:4, which b.log:2 acknowledges: that log has been rewritten
        b.log:2 waits for a.log:4 (1 record held back)

      """

    expect extend_copy("--rotated") == CommandResult {
      stdout: "copied 3 records (22 bytes)\n  a.log: 2 records, through 4\n  b.log: 1 record, through 2\n",
    }

    wednesday = [
      ("a.log.3.gz", "not text\n"),
      ("a.log.2", "4 w\n5 v\n"),
      ("a.log.1", "6 u\n"),
      ("b.log", b[2][..]),
    ]
    expect extend_from("--quick", wednesday) == CommandResult {
      stdout: "copied 3 records (34 bytes)\n  a.log: 2 records, through 6\n  b.log: 1 record, through 3\n",
    }

    expect extend_from("", [("a.log", "9 t\n"), ("b.log", b[3])]) == CommandResult {
      exit_code: 1,
      stdout: """
        copied 0 records (0 bytes)
        missing a.log:9, which b.log:4 acknowledges: that log has a gap before it
          b.log:4 waits for a.log:9 (1 record held back)

        """,
      stderr: """
        logcut: a.log: a part may be missing between records 6 and 9
        logcut: b.log: stuck without a.log:9

        """,
    }

    expect extend_copy("--allow-gaps") == CommandResult {
      stdout: "copied 2 records (18 bytes)\n  a.log: 1 record, through 9\n  b.log: 1 record, through 4\n",
    }

    expect extend_from("", [("a.log", "9 t\n"), ("b.log", b[3])])
      == CommandResult { stdout: nothing_new }
    expect copied("a.log") == "1 x\n2 y\n3 z\n4 w\n5 v\n6 u\n9 t\n"
    expect copied("a.log.1") == "1 x\n2 y\n3 z\n" and run_command("verify copy").exit_code == 0
  })
}

test "parts from before the copy are ignored, and don't keep a log from being removed"
    with scenarios {
  options = each("", "--quick")
  old_part = ("a.9", each("1\n2\n", "1\nx\n", "1\n2 ha", "1 ack=none:1\n4\n"))
  on_machine(() => {
    expect extend_from(each("", "--rotated"), [("a", "5\n"), ("b", "")]).exit_code == 0
    expect extend_from("--rotated {options}", [
      old_part,
      ("a.1", each("5\n", "")),
      ("a", "6\n"),
      ("b", ""),
    ]) == CommandResult { stdout: "copied 1 record (2 bytes)\n  a: 1 record, through 6\n" }
    expect extend_from(options, [old_part, ("a.1.gz", ""), ("b", "")]) == CommandResult {
      stdout: nothing_new,
      stderr: "logcut: a: removed from the source, so its copy stays as it is\n",
    }

    expect extend_from(options, [old_part]).exit_code == 1 and copied("a") == "5\n6\n"
  })
}

test "a part that can't be read or placed leaves its log as it was copied" with scenarios {
  (part, why) = each(
    ("x\n2\n", "the line at byte 0 doesn't begin with a record number"),
    ("2\n", "access is denied"),
  )
  on_machine(() => {
    expect extend_from("--rotated", [("a", "1\n")]).exit_code == 0
    for (name, text) in [("a", "1\n2\n"), ("a.1", part), ("b", "1 ack=a:1\n2 ack=a:2\n")] {
      write_file("live/{name}", text)
    }

    if part == "2\n" {
      main_host().run_function(() => file_details.chmod("live/a.1", 0))
    }

    result = extend_copy()
    expect result.exit_code == 1 and copied("a") == "1\n" and copied("b") == "1 ack=a:1\n"
    expect result.stderr
      == "logcut: a.1: {why}, so nothing is added to a\nlogcut: b: stuck without a:2\n"
    expect result.stdout.contains("a:2, which b:2 acknowledges: that log can't be copied\n")
  })
}

test "a part is damaged at an unfinished line, and its own name can't be referred to"
    with scenarios {
  on_machine(() => {
    files = [
      ("a.2", "1 x\n"),
      ("a.1", "2 y\n3 hal"),
      ("a", "3 z\n"),
      ("b", "1 ack=a:2\n2 ack=a:3\n"),
      ("c", "1 ack=a.2:1\n"),
    ]
    expect extend_from(each("--rotated", "--rotated --allow-gaps"), files) == CommandResult {
      exit_code: 1,
      stdout: """
        copied 3 records (18 bytes)
          a: 2 records, through 2
          b: 1 record, through 1
        missing a:3, which b:2 acknowledges: that log is damaged before it
          b:2 waits for a:3 (1 record held back)
        missing a.2:1, which c:1 acknowledges: that log can't be copied
          c:1 waits for a.2:1 (1 record held back)

        """,
      stderr: """
        logcut: a.1: the line at byte 4 is unfinished, though the log goes on in another file
        logcut: b: stuck without a:3
        logcut: c: stuck without a.2:1

        """,
    }
  })
}

test "an unfinished line isn't damage until a later file has a whole one" with scenarios {
  on_machine(() => {
    expect extend_from("--rotated", [("a.1", "1\n2 ha"), ("a", each("", "3 un"))]).exit_code == 0
    expect extend_from("", [("a.1", "1\n2 ha"), ("a", "3\n")]).stderr
      .starts_with("logcut: a.1: the line at byte 2 ")
    expect extend_from("", [("a.1", "1\n2 half\n"), ("a", "3\n")]).exit_code == 0
    expect copied("a") == "1\n2 half\n3\n"
  })
}

test "a file whose first number doesn't rise is damaged, on every run" with scenarios {
  (name, text) = each(("a.1", "6\n7\n"), ("a.3", "5\n6\n"), ("a.3", "5 other\n"), ("a", "1\n2\n"))
  on_machine(() => {
    // With nothing copied yet, a.2 would be a part that begins later than its log's own file.
    if name == "a" {
      expect extend_from("--rotated", [("a", "5\n6\n")]).exit_code == 0
    }

    for options in ["--rotated", "", "--quick"] {
      result =
        extend_from(options, [("a.2", "5\n6\n"), ("a", ""), (name, text), ("b", "1 ack=a:6\n")])
      expect result.exit_code == 1 and copied("a") == "5\n6\n" and copied("b") == "1 ack=a:6\n"
      expect result.stderr
        == "logcut: {name}: the line at byte 0 has a number that isn't above the one before\n"
    }
  })
}

test "damage is counted within its file, and copying goes on once it's mended" with scenarios {
  (part, log, place) = each(
    ("2\nx\n", "3\n", "a.1: the line at byte 2"),
    ("2\n", "x\n3\n", "a: the line at byte 0"),
    ("2\n", "3\nx\n", "a: the line at byte 2"),
  )
  on_machine(() => {
    expect extend_from("--rotated", [("a", "1 first\n")]).exit_code == 0
    for _ in 0..2 {
      expect extend_from("", [("a.1", part), ("a", log)]).stderr
        == "logcut: {place} doesn't begin with a record number\n"
    }

    expect extend_from("", [("a", "3\n4\n")]).exit_code == 0 and copied("a") == "1 first\n2\n3\n4\n"
  })
}

fn begins_later(part: Str, log: Str) -> Text {
  "logcut: {part}: begins later than its log's own file, so nothing is added to {log}\n"
}

test "nothing is added to a log while a part begins later than its own file" with scenarios {
  on_machine(() => {
    expect extend_from("--rotated", [("a", "5 old\n6 old\n"), ("c", "1 x\n2 x\n3 x\n")])
      == CommandResult {
        stdout: "copied 5 records (24 bytes)\n  a: 2 records, through 6\n  c: 3 records, through 3\n",
      }

    c = "1 x\n2 x\n3 x\n4 x\n5 x\n"
    expect extend_from(each("", "--allow-gaps"), [
      ("a.2", "1 older\n2 older\n3 older\n4 older\n"),
      ("a.1", "5 old\n6 old\n"),
      ("a", "7 next\n"),
      ("b", "1 ack=a:6\n"),
      ("c", c),
      ("c-2027-01-09", "6 y\n7 y\n"),
      ("d", "1 x\n"),
      ("d-2", "2 y\n"),
    ])
      == CommandResult {
        exit_code: 1,
        stdout: "copied 2 records (17 bytes)\n  a: 1 record, through 7\n  b: 1 record, through 1\n",
        stderr: begins_later("c-2027-01-09", "c") + begins_later("d-2", "d"),
      }

    expect extend_from("", [("c.1", c), ("c-2027-01-09", "6 y\n7 y\n")]).exit_code == 0
    expect copied("c") == "{c}6 y\n7 y\n"
  })
}

type Few = Int where 0 <= it <= 2

test "a part is compared with the first whole record in its log's own file" with scenarios {
  (a, is_later) = each(("1\n", true), ("junk\n1\n", true), ("1 unfinished", false))
  on_machine(() => {
    expect extend_from("--rotated", [("a.1", "2\n"), ("a", a)]).stderr
      == if is_later { begins_later("a.1", "a") } else { "" }
  })
}

// Three files hold the records from 1 on, and `own` is the one with the log's name. An earlier run
// has copied `head` of those in the first.
test "no run skips a record, whichever file has the log's name" (
  sizes: [Few; 3],
  own: Few,
  head: Few,
  is_own_garbled: Bool,
  is_own_excluded: Bool,
  is_quick: Bool,
  allows_gaps: Bool,
) with scenarios {
  start = min(head, sizes[0])
  texts = List.filled_by(3, at => records(sizes[..at].sum() + 1, sizes[..=at].sum()))
  is_garbled = is_own_garbled and (own > 0 or start == 0)
  own_text = if is_garbled { "junk\n{texts[own]}" } else { texts[own] }
  on_machine(() => {
    expect extend_from("--rotated", [("a", records(1, start)[..])]).exit_code == 0
    var files = [0, 1, 2].map(at => (["a-0", "a-1", "a-2"][at], texts[at][..]))
    files[own] = ("a", own_text[..])
    patterns: List<Str> = if is_own_excluded { ["a"] } else { [] }
    result =
      extend_from(flags(is_quick: is_quick, allows_gaps: allows_gaps, patterns: patterns), files)
    expect not result.stderr.contains("no longer begins")
    if sizes[own] > 0 and sizes[own + 1..].sum() > 0 {
      expect result.exit_code == 1 and result.stderr.contains(": begins later than")
      expect copied("a") == records(1, start)
    } else {
      left_out = if is_garbled or is_own_excluded { sizes[own] } else { 0 }
      expect copied("a") == records(1, max(start, sizes.sum() - left_out))
    }

    files[own] = ("a-3", texts[own][..])
    expect extend_from("", files).exit_code == 0 and copied("a") == texts.join("")
  })
}
