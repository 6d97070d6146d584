// What a run says about a record that it holds back, and when that needs attention.
import server/scenarios { CommandResult, main_host, remove_file, write_file }
import ./machine { copied, extend_copy, extend_from, on_machine }
import ./source_tree { Obstacle, deny_access }

test "the report follows each held log to the record that's missing" with scenarios {
  on_machine(
    [
      ("live/a", "1\n2 to"),
      ("live/b", "1\n2 ack=a:2\n3\n"),
      ("live/c", "5 ack=b:3\n"),
      ("live/d", "1 ack=new%20log:1\n"),
    ],
    () => {
      expect extend_copy() == CommandResult {
        stdout: """
          copied 2 records (4 bytes)
            a: 1 record, through 1
            b: 1 record, through 1
          missing a:2, which b:2 acknowledges: it wasn't written in full when the lengths were noted
            b:2 waits for a:2 (2 records held back)
            c:5 waits for b:3 (1 record held back)
          missing new%20log:1, which d:1 acknowledges: there's no such log
            d:1 waits for new%20log:1 (1 record held back)

          """,
      }

      expect copied("c") == "" and copied("new log") is none
    },
  )
}

test "a record that waiting won't bring needs attention, and the other logs go on" with scenarios {
  (a, reason, warning) = each(
    ("1\n3\n", "that log skips that number", ""),
    (
      "1\nx\n2\n",
      "that log is damaged before it",
      "the line at byte 2 doesn't begin with a record number",
    ),
    (
      "0\n2\n",
      "that log has been rewritten",
      "no longer begins with what was copied, so its copy stays as it is",
    ),
    (
      "removed",
      "that log was removed before the record was copied",
      "removed from the source, so its copy stays as it is",
    ),
  )
  on_machine([("live/a", "1\n")], () => {
    expect extend_copy().exit_code == 0
    if a == "removed" { remove_file("live/a") } else { write_file("live/a", a) }
    write_file("live/b", "1\n2 ack=a:2\n")

    result = extend_copy()
    about_a = if warning == "" { "" } else { "logcut: a: {warning}\n" }
    expect result.exit_code == 1 and result.stderr == "{about_a}logcut: b: stuck without a:2\n"
    expect result.stdout.contains("missing a:2, which b:2 acknowledges: {reason}\n")
    expect copied("a") == (if warning == "" { a } else { "1\n" }) and copied("b") == "1\n"
  })
}

// The report on a log a that has the records 1 and 3, and a log b whose first record waits for a:9.
fn waiting_report(held: Str) -> Text {
  """
    copied 2 records (8 bytes)
      a: 2 records, through 3
    missing a:9, which b:1 acknowledges: it wasn't written in full when the lengths were noted
      b:1 waits for a:9 ({held} held back)

    """
}

test "a skipped number needs attention, though another record is blamed" with scenarios {
  on_machine([("live/a", "1 x\n3 y\n"), ("live/b", "1 ack=a:9 ack=a:2\n")], () => {
    expect extend_copy() == CommandResult {
      exit_code: 1,
      stdout: waiting_report("1 record"),
      stderr: "logcut: b:1 will be stuck without a:2 (that log skips that number)\n",
    }
  })
}

test "a mistyped name doesn't hide a later reference to a skipped number" with scenarios {
  on_machine([("live/a", "1 x\n3 y\n"), ("live/b", "1 ack=typo:1\n2 fine\n3 ack=a:2\n")], () => {
    expect extend_copy("--dry-run") == CommandResult {
      exit_code: 1,
      stdout: """
        would copy 2 records (8 bytes)
          a: 2 records, through 3
        missing typo:1, which b:1 acknowledges: there's no such log
          b:1 waits for typo:1 (3 records held back)

        """,
      stderr: "logcut: b:3 will be stuck without a:2 (that log skips that number)\n",
    }
  })
}

test "a held record needs attention as soon as the number it waits for is skipped" with scenarios {
  b = "1 ack=a:9 ack=a:3\n2 ack=c:1 ack=a:4\n"
  on_machine([("live/a", "1 x\n3 y\n"), ("live/b", b)], () => {
    expect extend_copy() == CommandResult { stdout: waiting_report("2 records") }

    write_file("live/a", "1 x\n3 y\n5 z\n")
    expect extend_copy("--quick") == CommandResult {
      exit_code: 1,
      stdout: """
        copied 1 record (4 bytes)
          a: 1 record, through 5
        missing a:9, which b:1 acknowledges: it wasn't written in full when the lengths were noted
          b:1 waits for a:9 (2 records held back)

        """,
      stderr: "logcut: b:2 will be stuck without a:4 (that log skips that number)\n",
    }
  })
}

test "a reference in an unfinished line needs no attention yet" with scenarios {
  on_machine([("live/a", "1 x\n3 y\n"), ("live/b", "1 ack=a:9\n2 ack=a:2")], () => {
    expect extend_copy() == CommandResult { stdout: waiting_report("1 record") }
  })
}

test "a reference to any part's name needs attention, and one to a folder's waits" with scenarios {
  (name, exit_code, reason) = each(
    ("a.1", 1, "that log can't be copied"),
    ("a.7", 1, "that log can't be copied"),
    ("a.2.gz", 1, "that log can't be copied"),
    ("a.3", 0, "there's no such log"),
    ("c.1", 0, "there's no such log"),
  )
  on_machine(() => {
    result = extend_from("--rotated", [
      ("a.1", "1\n"),
      ("a", ""),
      ("a.3/log", ""),
      ("b", "1 ack={name}:1\n"),
    ])
    expect result.exit_code == u8(exit_code) and result.stdout.contains("acknowledges: {reason}\n")
  })
}

// What a reference may lead to. A reason is given where waiting won't bring the record.
table Aim     | record: Str    | is_missing: Bool | reason: Str {
  present     | "a:1"          | false            | ""
  held        | "held:1"       | false            | ""
  not_written | "a:9"          | true             | ""
  mistyped    | "typo:1"       | true             | ""
  skipped     | "a:2"          | true             | "that log skips that number"
  removed     | "removed:2"    | true             | "that log was removed before the record was copied"
  damaged     | "damaged:2"    | true             | "that log is damaged before it"
  rewritten   | "rewritten:1"  | true             | "that log has been rewritten"
  unreadable  | "unreadable:2" | true             | "that log can't be copied"
  linked      | "link/a:1"     | true             | "that log can't be copied"
}

// Upsets only the logs that are aimed at, so that no other can set the exit code.
fn with_targets(aims: [Aim], scene: fn()) {
  on_machine([("live/a", "1\n3\n"), ("live/held", "1 ack=a:9\n")], () => {
    for name in ["removed", "damaged", "rewritten", "unreadable"] {
      write_file("live/{name}", "1\n")
    }

    expect extend_copy().exit_code == 0
    if aims.has(:removed) { remove_file("live/removed") }
    if aims.has(:damaged) { write_file("live/damaged", "1\nx\n2\n") }
    if aims.has(:rewritten) { write_file("live/rewritten", "1 new\n") }
    if aims.has(:unreadable) {
      main_host().run_function(() => deny_access("live", "unreadable"))
    }

    write_file("live/link/a", "1\n")
    Obstacle.link.displace("link")
    scene()
  })
}

// What standard error says of a log b that has these records, numbered from 0.
fn plain_warning(records: [List<Aim>]) -> Text? {
  number = try records.find_where(aims => aims.any(aim => aim.reason != ""))
  aim = try records[number].first_where(aim => aim.reason != "")
  is_blamed = records[..number].all(aims => aims.all(other => other is :present))
    and records[number].first_where(other => other.is_missing) == aim
  if is_blamed { return "logcut: b: stuck without {aim.record}" }
  "logcut: b:{number} will be stuck without {aim.record} ({aim.reason})"
}

test "a log's first hopeless reference is reported, wherever it is" (records: List<List<Aim>>)
    with scenarios {
  set_time_limit(120s)
  with_targets(records.flat_map(aims => aims), () => {
    for (options, written) in [
      ("--dry-run", records.map(aims => aims.reversed())),
      ("--dry-run", copy records),
      ("--quick", copy records),
      ("", copy records),
    ] {
      var text = ""
      for number, aims in written {
        text.add("{number}{aims.map(aim => " ack={aim.record}").join("")}\n")
      }

      write_file("live/b", text)
      result = extend_copy(options)
      expect result.exit_code == if plain_warning(records) is none { 0 } else { 1 }
      expect result.stderr.lines().filter(line => line.starts_with("logcut: b:")).join("\n")
        == (plain_warning(written) else "")
    }
  })
}
