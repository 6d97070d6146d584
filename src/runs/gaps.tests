// Jumps between a rotated log's files, and first records that are lost while they're held back.
import server/scenarios { CommandResult, write_file }
import ./machine { copied, extend_copy, extend_from, nothing_new, on_machine }

test "any number past a gap needs attention, until the part comes back" with scenarios {
  number = each(2, 3, 4)
  files: List<(Str, Str)> = [("a.2", "1\n"), ("a", "3\n")]
  b = "1 ack=a:{number}\n"
  on_machine(() => {
    result = extend_from("--rotated", files + [("b", b[..])])
    expect result.exit_code == 1 and copied("a") == "1\n"
    expect result.stdout.contains("which b:1 acknowledges: that log has a gap before it\n")
    expect extend_from("", files + [("a.1", "2\n"), ("b", b[..])]).exit_code == 0
    expect copied("a") == "1\n2\n3\n"
  })
}

test "--allow-gaps lasts for one run, and makes skipped numbers of a jump" with scenarios {
  files = [("a.1", "1\n"), ("a", "3 ack=b:1\n")]
  on_machine(() => {
    expect extend_from("--rotated --allow-gaps", files).exit_code == 0 and copied("a") == "1\n"
    expect extend_from("", files).stderr
      == "logcut: a: a part may be missing between records 1 and 3\n"
    write_file("live/b", "1\n2 ack=a:2\n")
    expect extend_copy("--allow-gaps").stdout.contains("that log skips that number")
    expect copied("a") == "1\n3 ack=b:1\n"
  })
}

const gap_before_3 = "logcut: a: a part may be missing before record 3\n"

fn hold_first_record(options: Str) -> CommandResult {
  extend_from(options, [("a", "1 ack=b:1\n2 x\n"), ("b", "")])
}

test "losing a held first record is a gap, until its part comes back or gaps are allowed"
    with scenarios {
  files: List<(Str, Str)> = [("a", "3 y\n"), ("b", "1 q\n")]
  on_machine(() => {
    expect hold_first_record(each("--rotated", "")) == CommandResult {
      stdout: """
        copied 0 records (0 bytes)
        missing b:1, which a:1 acknowledges: it wasn't written in full when the lengths were noted
          a:1 waits for b:1 (2 records held back)

        """,
    }

    expect extend_from("--rotated", files) == CommandResult {
      exit_code: 1,
      stdout: "copied 1 record (4 bytes)\n  b: 1 record, through 1\n",
      stderr: gap_before_3,
    }

    for options in ["--dry-run", "--quick", ""] {
      expect extend_from(options, files).stderr == gap_before_3
    }

    expect extend_from("", files + [("a.1", "2 x\n")]).stderr == gap_before_3.replace("3", "2")
    if each(false, true) {
      expect extend_from("--allow-gaps", files).exit_code == 0
      expect extend_from("", files) == CommandResult { stdout: nothing_new }
        and copied("a") == "3 y\n"
    } else {
      expect extend_from("", files + [("a.1", "1 ack=b:1\n2 x\n")]).exit_code == 0
      expect copied("a") == "1 ack=b:1\n2 x\n3 y\n"
    }
  })
}

test "a held first record is remembered, whatever the runs in between find" with scenarios {
  (options, name, text) = each(
    ("", "a", ""),
    ("", "a", "x\n"),
    ("", "a.1", "x\n"),
    ("", "a.1.gz", ""),
    ("--exclude a", "a", "1 ack=b:1\n"),
    ("--allow-gaps", "a", "3 ack=b:1\n"),
  )
  on_machine(() => {
    expect hold_first_record("--rotated").exit_code == 0
    _ = extend_from(options, [(name, text), ("b", "")])
    result = extend_from("", [("a", "3 y\n"), ("b", "1 ack=a:1\n")])
    expect result.stderr == "{gap_before_3}logcut: b: stuck without a:1\n" and copied("a") == ""
    expect result.stdout.contains("which b:1 acknowledges: that log has a gap before it\n")
  })
}

test "a log may begin anywhere after a dry run or an unfinished line, or if it isn't rotated"
    with scenarios {
  (before, first, options) = each(
    ("--rotated --dry-run", "1 ack=b:1\n", "--rotated"),
    ("--rotated", "1 unfinished", ""),
    ("", "1 ack=b:1\n", ""),
  )
  on_machine(() => {
    expect extend_from(before, [("a", first)]).exit_code == 0
    expect extend_from(options, [("a", "3 y\n")]).exit_code == 0 and copied("a") == "3 y\n"
  })
}

test "a log may begin before its held first record, and then has to begin there" with scenarios {
  on_machine(() => {
    expect extend_from("--rotated", [("a", "3 ack=b:1\n")]).exit_code == 0
    expect extend_from("", [("a.1", "0 ack=b:1\n2\n"), ("a", "3 ack=b:1\n")]).exit_code == 0
    expect extend_from("", [("a", "3 ack=b:1\n")]).stderr == gap_before_3
  })
}
