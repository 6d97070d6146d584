// When a log counts as rewritten, and what puts it back.
import server/scenarios { CommandResult, main_host, remove_file, run_command, write_file }
import ./machine { copied, extend_copy, extend_from, flags, nothing_new, on_machine }
import ./source_tree { deny_access, records }

test "a rewritten log can't be referred to until it's put back" with scenarios {
  on_machine([("live/a", "1 old\n")], () => {
    expect extend_copy().exit_code == 0
    write_file("live/a", "1 new\n")
    write_file("live/b", "1 ack=a:1\n")
    expect extend_copy().exit_code == 1
    remove_file("live/a")
    expect extend_copy().exit_code == 1 and copied("b") == ""
    write_file("live/a", "1 old\n")
    expect extend_copy().exit_code == 0 and copied("b") == "1 ack=a:1\n"
  })
}

test "a quick run sees a change to the end of a log, and a full one sees any" with scenarios {
  long_record = "2 {"x".repeat(5000)}\n"
  on_machine([("live/a", "1 old\n{long_record}3 old\n")], () => {
    for _ in 0..2 { expect extend_copy("--quick").exit_code == 0 }

    write_file("live/a", "1 old\n{long_record}3 new\n4\n")
    expect extend_copy("--quick --dry-run").exit_code == 1

    write_file("live/a", "1 new\n{long_record}3 old\n4\n")
    expect extend_copy("--quick --dry-run").exit_code == 0
    expect extend_copy().exit_code == 1
    expect extend_copy("--quick").exit_code == 1
    expect copied("a") == "1 old\n{long_record}3 old\n"
  })
}

const rewritten = "logcut: a: no longer begins with what was copied, so its copy stays as it is\n"

test "a log is rewritten if a copied record is edited or its number is reused" with scenarios {
  (part, log) = each(
    ("1 x\n2 Y\n", "3 z\n4\n"),
    ("1 x\n", "3 z\n4\n"),
    ("2 y\n", "3 z\n4\n"),
    ("0 x\n2 y\n", "3 z\n4\n"),
    ("1 x\n2 y\n3 late\n", "3 z\n4\n"),
    ("1 x\n2 y\n", "3 Z\n4\n"),
    ("1 x\n2 y\n", "2 new\n"),
    ("1 x\n2 y\n", "1 x\n2 y\n"),
    ("1 x\n2 y\n", "garbled\n3 z\n"),
    ("", "1 x\n2 y\n"),
  )
  options = each("", "--quick")
  on_machine(() => {
    expect extend_from("--rotated", [("a.1", "1 x\n2 y\n"), ("a", "3 z\n")]).exit_code == 0
    expect extend_from(options, [("a.1", part), ("a", log)])
      == CommandResult { exit_code: 1, stdout: nothing_new, stderr: rewritten }
    expect extend_from(options, [("a.2", "1 x\n2 y\n"), ("a.1", "3 z\n"), ("a", "4\n")]).exit_code
      == 0
    expect copied("a") == "1 x\n2 y\n3 z\n4\n"
  })
}

test "a log that starts its numbers again stays rewritten, however it's rotated" with scenarios {
  on_machine(() => {
    expect extend_from("--rotated", [("a", "1 old\n")]).exit_code == 0
    expect extend_from("", [("a.1", "1 old\n"), ("a", "1 new\n")]).stderr == rewritten
    expect extend_from("", [("a.2", "1 old\n"), ("a.1", "1 new\n"), ("a", "2\n")]).stderr
      == rewritten
    expect extend_from("", [("a", "2\n"), ("b", "1 ack=a:1\n")]).exit_code == 1
    expect copied("a") == "1 old\n" and copied("b") == ""
    expect extend_from("", [("a.1", "1 old\n"), ("a", "2\n"), ("b", "1 ack=a:1\n")]).exit_code == 0
  })
}

test "a part that comes back too late needs attention until it's moved away" with scenarios {
  files: List<(Str, Str)> = [("a.2", "1\n"), ("a", "3\n")]
  on_machine(() => {
    expect extend_from("--rotated --allow-gaps", files).exit_code == 0
    expect extend_from("", files + [("a.1", "2\n")]).stderr == rewritten
    expect extend_from("", files).exit_code == 0 and copied("a") == "1\n3\n"
  })
}

const stuck_on_rewritten = """
  copied 0 records (0 bytes)
  missing a:6, which b:1 acknowledges: that log has been rewritten
    b:1 waits for a:6 (1 record held back)

  """

test "a part that begins below the copy and reaches it makes its log rewritten" with scenarios {
  restarted = records(1, 9).replace("\n", " new\n")
  on_machine(() => {
    expect extend_from("--rotated", [("a", "5 old\n6 old\n")]).exit_code == 0
    files = [("a.2", "5 old\n6 old\n"), ("a.1", restarted[..]), ("a", ""), ("b", "1 ack=a:6\n")]
    expect extend_from(each("", "--quick"), files) == CommandResult {
      exit_code: 1,
      stdout: stuck_on_rewritten,
      stderr: "{rewritten}logcut: b: stuck without a:6\n",
    }
  })
}

type Small = Int where 1 <= it <= 6

// The copy begins at 4. A line with no number is junk.
test "an older part is ignored only if none of its records reaches the copy" (
  lines: List<Small?>,
  keeps_copied_file: Bool,
  is_long: Bool,
  is_quick: Bool,
  allows_gaps: Bool,
) with scenarios {
  body = "x".repeat(if is_long { 5000 } else { 1 })
  part = ([some(Small(1))] + lines.first_items(6))
    .map(line => if line is some(number) { "{number} {body}\n" } else { "junk\n" })
    .join("")
  on_machine(() => {
    expect extend_from("--rotated", [("a", "4 old\n")]).exit_code == 0
    result = extend_from(flags(is_quick: is_quick, allows_gaps: allows_gaps), [
      ("a.2", if keeps_copied_file { "4 old\n" } else { "" }),
      ("a.1", "{part}7 unfinished"),
      ("a", "8\n"),
      ("b", "1 ack=a:4\n"),
    ])

    // A quick run may miss a long record, so long as it doesn't copy past it.
    reaches = lines.first_items(6).any(line => line is some(number) and number >= 4)
    is_rewritten = reaches and not (is_long and is_quick and not allows_gaps)
    expect result.stderr.starts_with(rewritten) == is_rewritten
    expect (copied("b") == "") == is_rewritten
    expect copied("a") == if allows_gaps and not reaches { "4 old\n8\n" } else { "4 old\n" }
  })
}

test "a rewrite that the first --rotated run finds lasts until it's put back" with scenarios {
  b = ("b", "1 ack=a:6\n")
  on_machine(() => {
    expect extend_from("", [("a", "6 old\n")])
      == CommandResult { stdout: "copied 1 record (6 bytes)\n  a: 1 record, through 6\n" }
    for (options, a) in [("--rotated", "6 new\n"), ("", "7 new\n")] {
      expect extend_from(options, [("a", a), b]) == CommandResult {
        exit_code: 1,
        stdout: stuck_on_rewritten,
        stderr: "{rewritten}logcut: b: stuck without a:6\n",
      }
    }

    expect extend_from("", [("a.1", "6 old\n"), ("a", "7 new\n"), b]).exit_code == 0
  })
}

test "a log that was put back in a plain copy can grow, be mended and be rotated" with scenarios {
  on_machine(() => {
    for (a, exit_code) in [("1\n", 0), ("1 new\n", 1), ("1\n2\n", 0)] {
      expect extend_from("", [("a", a)]).exit_code == u8(exit_code)
    }

    for side in ["a", "b"] { write_file("copy/.logcut-{side}/logs/a", "X\n") }
    expect extend_from("--rotated", [("a.1", "1\n2\n"), ("a", "3\n")]).exit_code == 0
    expect copied("a") == "1\n2\n3\n"
  })
}

test "a plain run tells a rewrite from a rotation by the file's first whole record" with scenarios {
  (a, is_rewritten) = each(
    ("1 new\n", true),
    ("junk\n1 new\n", true),
    ("1 unfinished", false),
    ("junk\n2\n", false),
    ("", false),
  )
  on_machine(() => {
    expect extend_from("", [("a", "1 old\n")]).exit_code == 0
    expect extend_from("", [("a", a)]).stderr == rewritten
    expect extend_from("--rotated", [("a", "2\n")]).stderr
      == if is_rewritten { rewritten } else { "" }
  })
}

test "a stopped copy goes on without its first file, and keeps the parts that it took for logs"
    with scenarios {
  on_machine(() => {
    expect extend_from("", [("a", "1\n")]).exit_code == 0
    expect extend_from("", [("a.1", "1\n"), ("a", "2\n")]).exit_code == 1
    files: List<(Str, Str)> = [("a.2.gz", "not text\n"), ("a.1", "2\n"), ("a", "3\n")]
    expect extend_from("", files).exit_code == 1

    expect extend_from("--rotated", files + [("a.0", "junk\n")]).exit_code == 1
    expect extend_from(each("", "--quick"), files + [("b", "1 ack=a.1:1 ack=a:3\n")]).stderr == ""
    expect extend_from("", [("a", "3\n"), ("b", "1 ack=a.1:1 ack=a:3\n")])
      == CommandResult { stdout: nothing_new }
    expect copied("a") == "1\n2\n3\n" and copied("a.1") == "1\n" and copied("a.2.gz") == ""
    expect run_command("verify copy").exit_code == 0
  })
}

test "excluding the file that shows a rewrite doesn't put its log back" with scenarios {
  (odd, other) = each(("a", "a.1"), ("a.1", "a"))
  files: List<(Str, Str)> = [("a.2", "6 old\n"), (other, ""), ("b", "1 ack=a:6\n")]
  on_machine(() => {
    expect extend_from("--rotated", [("a", "6 old\n")]).exit_code == 0
    for options in ["", "--exclude {odd}"] {
      expect extend_from(options, files + [(odd, "5 new\n6 new\n")]).stdout == stuck_on_rewritten
    }

    expect extend_from("--exclude 'a*'", [("a", "6 new\n"), ("b", "")])
      == CommandResult { stdout: nothing_new }
    expect extend_from("--exclude a.3", files + [("a.3", "junk\n")]).exit_code == 0
  })
}

test "a log isn't put back while an excluded part may be at odds with its copy" with scenarios {
  (part, is_readable, is_put_back) = each(
    ("6 old\n", true, false),
    ("7 new\n", false, false),
    ("7 new\n", true, true),
    ("5 older\n", true, true),
    ("6 unfinished", true, true),
  )
  on_machine(() => {
    expect extend_from("--rotated", [("a", "6 old\n")]).exit_code == 0
    expect extend_from("", [("a", "6 new\n")]).stderr == rewritten
    write_file("live/a", "6 old\n")
    write_file("live/a.1", part)
    if not is_readable { main_host().run_function(() => deny_access("live", "a.1")) }
    expect extend_copy("--exclude a.1").stderr == if is_put_back { "" } else { rewritten }
  })
}

test "a rewrite that a quick run finds in an older part outlasts that part's exclusion"
    with scenarios {
  files: List<(Str, Str)> = [
    ("a.1", "99 x\n"),
    ("a.3", "100 y\n"),
    ("a.2", "101 z\n"),
    ("a", "102 w\n"),
  ]
  on_machine(() => {
    expect extend_from("--rotated", files)
      == CommandResult { stdout: "copied 4 records (23 bytes)\n  a: 4 records, through 102\n" }
    for options in ["--quick", "--exclude a.4"] {
      expect extend_from(options, files + [("a.4", "98 new\n99 new\n"), ("b", "1 ack=a:99\n")])
        == CommandResult {
          exit_code: 1,
          stdout: stuck_on_rewritten.replace("a:6", "a:99"),
          stderr: "{rewritten}logcut: b: stuck without a:99\n",
        }
    }
  })
}

// What a file may hold, if its log's copy is "2 old".
table Version | text: Str        | reuses_number: Bool {
  as_copied   | "2 old\n"        | false
  edited      | "2 new\n"        | true
  restarted   | "1 new\n2 new\n" | true
  next        | "3 new\n"        | false
  empty       | ""               | false
}

// `has_stem` adds a file of which the log a-1 would be a part.
data Visit {
  own: Version?,
  part: Version?,
  excludes_own: Bool,
  excludes_part: Bool,
  has_stem: Bool,
  is_rotated: Bool,
  is_quick: Bool,
  allows_gaps: Bool,
}

test "no new reference to a rewritten log is met until it's put back" (
  begins_rotated: Bool,
  finds_rotated: Bool,
  visits: List<Visit>,
) with scenarios {
  set_time_limit(120s)
  on_machine(() => {
    expect extend_from(flags(is_rotated: begins_rotated), [("a-1", "2 old\n")]).exit_code == 0
    expect extend_from(flags(is_rotated: finds_rotated), [("a-1", "2 new\n")]).exit_code == 1
    var is_rotated = begins_rotated or finds_rotated
    for visit in visits {
      is_rotated = is_rotated or visit.is_rotated
      versions = [("a-1", visit.own), ("a-1.1", visit.part)]
      files = versions.filter_map(((name, version)) => version.map(it => (name, it.text)))
      var patterns = List<Str>()
      if visit.excludes_own { patterns.push("a-1") }
      if visit.excludes_part { patterns.push("a-1.1") }
      options = flags(is_rotated, visit.is_quick, visit.allows_gaps, patterns)
      result = extend_from(
        options,
        files + [("b", "1 ack=a-1:2\n"), (if visit.has_stem { "a" } else { "c" }, "")],
      )

      own_files = if is_rotated { [visit.own, visit.part] } else { [visit.own, none] }
      is_put_back = own_files.has(some(:as_copied))
        and not own_files.any(version => version?.reuses_number == true)
      if is_put_back { return }
      expect result.exit_code == 1 and copied("a-1") == "2 old\n" and copied("b") == ""
    }
  })
}
