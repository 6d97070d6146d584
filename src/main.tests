// The command line, from end to end. runs/ has the other tests of whole runs, by subject.
import server/scenarios { CommandResult, main_host, read_file, run_command, write_file }
import ./runs/machine { copied, extend_copy, on_machine }

test "a reply is copied only once its request has been" with scenarios {
  on_machine([("live/n/a", "1 open\n2 clo"), ("live/b", "7 ack=n/a:1\n8 ack=n/a:2\n")], () => {
    expect extend_copy().stdout.starts_with("copied 2 records (19 bytes)\n")
    expect copied("n/a") == "1 open\n" and copied("b") == "7 ack=n/a:1\n"

    write_file("live/n/a", "1 open\n2 close\n3\n")
    expect extend_copy() == CommandResult {
      stdout: "copied 3 records (22 bytes)\n  b: 1 record, through 8\n  n/a: 2 records, through 3\n",
    }

    expect copied("n/a") == read_file("live/n/a") and copied("b") == read_file("live/b")
    expect extend_copy() == CommandResult { stdout: "copied 0 records (0 bytes)\n" }
  })
}

test "a copy is made, damaged and mended, and outlives one of its logs" with scenarios {
  b = "1 y\n2 ack=day%20shift.log:2\n"
  on_machine([("mon/day shift.log", "1 ack=n/b:2\n2 x\n"), ("mon/n/b", b)], () => {
    expect run_command("extend mon copy") == CommandResult {
      stdout: """
        copied 4 records (44 bytes)
          day%20shift.log: 2 records, through 2
          n/b: 2 records, through 2

        """,
    }

    write_file("copy/.logcut-a/logs/n/b", b.replace("1 y", "1 Y"))
    expect run_command("verify copy")
      == CommandResult { exit_code: 1, stderr: "logcut: n/b has changed since it was copied\n" }

    write_file("tue/n/b", "{b}3 ack=day%20shift.log:1\n4 ack=day%20shift.log:3\n")
    expect run_command("extend tue copy") == CommandResult {
      exit_code: 1,
      stdout: """
        copied 1 record (24 bytes)
          n/b: 1 record, through 3
        missing day%20shift.log:3, which n/b:4 acknowledges: that log was removed before the record was copied
          n/b:4 waits for day%20shift.log:3 (1 record held back)

        """,
      stderr: """
        logcut: day%20shift.log: removed from the source, so its copy stays as it is
        logcut: n/b: stuck without day%20shift.log:3

        """,
    }

    expect run_command("verify copy")
      == CommandResult { stdout: "the copy is whole and consistent: 5 records in 2 logs\n" }
    expect run_command("extend tue mon") == CommandResult {
      exit_code: 2,
      stderr: "logcut: the destination isn't a copy that logcut made\n",
    }
  })
}

test "folders that can't be used are refused" with scenarios {
  (arguments, message) = each(
    ("nowhere copy", "nowhere: no such file or folder"),
    ("live live", "the source and the copy can't be inside each other"),
    ("live live/copy", "the source and the copy can't be inside each other"),
    ("live .", "the source and the copy can't be inside each other"),
    ("live other", "the destination isn't a copy that logcut made"),
  )
  on_machine([("live/a", "1\n"), ("other/notes", "")], () => {
    expect run_command("extend {arguments}")
      == CommandResult { exit_code: 2, stderr: "logcut: {message}\n" }
  })
}

test "padding is ignored until a newline follows it, and is then damage" with scenarios {
  padded = concat(["1 x\n", List.filled(8, u8(0))])
  on_machine([("live/a", padded), ("live/b", "1 ack=a:1\n")], () => {
    expect extend_copy() == CommandResult {
      stdout: "copied 2 records (14 bytes)\n  a: 1 record, through 1\n  b: 1 record, through 1\n",
    }

    write_file("live/a", concat([padded, "2 y\n"]))
    write_file("live/b", "1 ack=a:1\n2 more\n")
    expect extend_copy() == CommandResult {
      exit_code: 1,
      stdout: "copied 1 record (7 bytes)\n  b: 1 record, through 2\n",
      stderr: "logcut: a: the line at byte 4 doesn't begin with a record number\n",
    }
  })
}

test "a damaged manifest isn't taken for an empty copy" with scenarios {
  on_machine([("live/a", "1\n")], () => {
    expect extend_copy().exit_code == 0
    write_file("copy/.logcut-a/manifest", "")
    expect run_command(each("verify copy", "extend live copy"))
      == CommandResult { exit_code: 2, stderr: "logcut: the destination has a damaged manifest\n" }
  })
}

test "a dry run reports what a real one would, and writes nothing" with scenarios {
  on_machine([("live/a", "1\n")], () => {
    if each(true, false) { expect extend_copy().exit_code == 0 }
    write_file("live/b", "1 ack=a:1\n2 ack=a:2\n")

    changes = main_host().edit_disk(disk => disk.changes_tried)
    dry = extend_copy("--dry-run")
    expect main_host().edit_disk(disk => disk.changes_tried) == changes
    expect dry == CommandResult { stdout: extend_copy().stdout.replace("copied", "would copy") }
  })
}
