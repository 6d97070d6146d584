// What --exclude leaves out, and what a run then says. excluded_parts.tests has what it does to a
// rotated log.
import server/scenarios { CommandResult, main_host, remove_file, run_command, write_file }
import ./machine { copied, extend_copy, flags, nothing_new, on_machine }
import ./obstacles { in_its_way }
import ./source_tree { Obstacle, deny_access }

test "what's excluded is left out for one run, even if an earlier one complained of it"
    with scenarios {
  on_machine(
    [
      ("live/README", "These are the logs.\n"),
      ("live/.pid", "7\n"),
      ("live/north/README", "So are these.\n"),
      ("live/north/logger.pid", "4242\n"),
      ("live/north/a.log", "1 x\n2 y\n"),
      ("live/b.log", "1 ack=north/a.log:2\n"),
    ],
    () => {
      expect extend_copy("--exclude README --exclude '*.pid'") == CommandResult {
        stdout: "copied 3 records (28 bytes)\n  b.log: 1 record, through 1\n  north/a.log: 2 records, through 2\n",
      }

      expect copied(each("README", ".pid", "north/README", "north/logger.pid")) is none

      write_file("live/north/logger.pid", "977\n")
      damage = "the line at byte 0 doesn't begin with a record number"
      expect extend_copy("--exclude '*.pid'") == CommandResult {
        exit_code: 1,
        stdout: nothing_new,
        stderr: "logcut: README: {damage}\nlogcut: north/README: {damage}\n",
      }

      write_file("live/north/a.log", "1 x\n2 y\n3 z\n")
      write_file("live/b.log", "1 ack=north/a.log:2\n2 ack=north/a.log:4\n")
      expect extend_copy(flags(is_quick: true, patterns: ["*.pid", "README", "*.swp"]))
        == CommandResult {
          stdout: """
            copied 1 record (4 bytes)
              north/a.log: 1 record, through 3
            missing north/a.log:4, which b.log:2 acknowledges: it wasn't written in full when the lengths were noted
              b.log:2 waits for north/a.log:4 (1 record held back)

            """,
        }

      expect run_command("verify copy").exit_code == 0
    },
  )
}

test "a pattern matches whole names or whole paths, and takes all below a folder" with scenarios {
  on_machine(
    [
      ("live/scratch/x", "junk\n"),
      ("live/north/scratch/deep/y", "junk\n"),
      ("live/north/a.tmp", "junk\n"),
      ("live/south/old/z", "junk\n"),
      ("live/scratchpad", "1 a\n"),
      ("live/east/Scratch", "2 b\n"),
      ("live/north/new/b.tmp", "3 c\n"),
      ("live/south/north/c.tmp", "4 d\n"),
      ("live/old", "5 e\n"),
    ],
    () => {
      patterns = ["scratch", "north/*.tmp", "*/old"]
      expect extend_copy("--dry-run {flags(patterns: patterns)}") == CommandResult {
        stdout: """
          would copy 5 records (20 bytes)
            east/Scratch: 1 record, through 2
            north/new/b.tmp: 1 record, through 3
            old: 1 record, through 5
            scratchpad: 1 record, through 1
            south/north/c.tmp: 1 record, through 4

          """,
      }
    },
  )
}

test "only a star is special in a pattern, even one that begins with a dash" with scenarios {
  on_machine(
    [
      ("live/a.1", "1 x\n"),
      ("live/a", "2 y\n"),
      ("live/b", "1 ack=a:2\n"),
      ("live/c1", "1 q\n"),
      ("live/xzy", "1 r\n"),
    ],
    () => {
      for name in ["[b]", "c?", "my notes", "xyz", "xzyzz", "-old"] {
        write_file("live/{name}", "junk\n")
      }

      patterns = ["my notes", "c?", "[b]", "x*y*z", "-old"]
      expect extend_copy(flags(is_rotated: true, patterns: patterns)) == CommandResult {
        stdout: """
          copied 5 records (26 bytes)
            a: 2 records, through 2
            b: 1 record, through 1
            c1: 1 record, through 1
            xzy: 1 record, through 1

          """,
      }
    },
  )
}

test "a pattern that's empty or has a slash at either end is refused, with nothing written"
    with scenarios {
  pattern = each("scratch/", "/scratch", "/", "")
  on_machine([("live/a", "1 x\n"), ("live/scratch/x", "junk\n")], () => {
    changes = main_host().edit_disk(disk => disk.changes_tried)
    result = extend_copy("--exclude README --exclude '{pattern}'")
    expect result.exit_code == 2 and result.stdout == ""
    expect result.stderr.contains("can't be empty, or begin or end with /")
    expect main_host().edit_disk(disk => disk.changes_tried) == changes
  })
}

test "an excluded log gets no warning, whatever has befallen it, and its copy stays"
    with scenarios {
  on_machine([("live/n/a", "1\n"), ("live/b", "")], () => {
    expect extend_copy().exit_code == 0
    write_file("live/n/a", each("1\n2\n", "7\n", "1\nx\n"))
    match each(0..5) {
      0 => {}
      1 => remove_file("live/n/a")
      2 => main_host().run_function(() => deny_access("live", "n/a"))
      3 => main_host().run_function(() => deny_access("live", "n"))
      else => each(Obstacle.all).displace(each("n", "n/a"))
    }

    expect extend_copy(flags(is_rotated: each(false, true), patterns: ["n"]))
      == CommandResult { stdout: nothing_new }
    expect copied("n/a") == "1\n"
  })
}

test "what bars the way to an excluded log is reported, unless it's excluded too" with scenarios {
  on_machine([("live/n/a", "1\n"), ("live/b", "")], () => {
    expect extend_copy().exit_code == 0
    stderr = if each(false, true) {
      Obstacle.link.displace("n")
      "logcut: n: skipped, as it isn't a regular file\nlogcut: n/a: {in_its_way}\n"
    } else {
      main_host().run_function(() => deny_access("live", "n"))
      "logcut: n: access is denied\n"
    }

    expect extend_copy("--exclude a") == CommandResult { exit_code: 1, stdout: nothing_new, stderr }
  })
}

test "an excluded file doesn't hide that every log is gone" with scenarios {
  on_machine([("live/a", "1\n"), ("live/README", "words\n")], () => {
    _ = extend_copy(each("--exclude README", ""))
    remove_file("live/a")
    expect extend_copy("--exclude README") == CommandResult {
      exit_code: 1,
      stdout: nothing_new,
      stderr: "logcut: a: removed from the source, so its copy stays as it is\n",
    }
  })
}

test "a reference to an excluded log needs attention, unless its record was copied" with scenarios {
  on_machine([("live/a", "1\n")], () => {
    expect extend_copy().exit_code == 0
    for name in ["a", "new"] { write_file("live/{name}", "1\n2\n") }
    write_file("live/b", "1 ack=a:1\n2 ack=a:2\n")
    write_file("live/c", "1 ack=new:1\n")
    expect extend_copy("--exclude a --exclude new") == CommandResult {
      exit_code: 1,
      stdout: """
        copied 1 record (10 bytes)
          b: 1 record, through 1
        missing a:2, which b:2 acknowledges: that log is excluded
          b:2 waits for a:2 (1 record held back)
        missing new:1, which c:1 acknowledges: that log is excluded
          c:1 waits for new:1 (1 record held back)

        """,
      stderr: "logcut: b: stuck without a:2\nlogcut: c: stuck without new:1\n",
    }

    expect extend_copy().exit_code == 0 and copied("c") == "1 ack=new:1\n"
  })
}

// The tree has n/a.1 with the records 2 and 3, n/a with what's given, and n/link. The reason is the
// one for the record under --rotated, if a plain run has copied n/a:1.
table Miss       | pattern: Str | own: Str | record: Str  | reason: Str {
  in_own_file    | "a"          | "4\n"    | "n/a:4"      | "that log is excluded"
  in_all_files   | "a*"         | "4\n"    | "n/a:2"      | "that log is excluded"
  in_last_part   | "a.1"        | ""       | "n/a:3"      | "that log is excluded"
  in_newer_part  | "a.1"        | "1\n"    | "n/a:2"      | "that log is excluded"
  past_last_part | "a.1"        | ""       | "n/a:4"      | "it wasn't written in full when the lengths were noted"
  past_own_file  | "link"       | "4\n"    | "n/a:5"      | "it wasn't written in full when the lengths were noted"
  in_new_log     | "new"        | "4\n"    | "n/new:1"    | "that log is excluded"
  in_folder      | "n"          | "4\n"    | "n/new:1"    | "that log is excluded"
  behind_link    | "link"       | "4\n"    | "n/link/a:1" | "that log is excluded"
  no_file        | "new*"       | "4\n"    | "n/newer:1"  | "there's no such log"
  below_file     | "new"        | "4\n"    | "n/new/a:1"  | "there's no such log"
  folder_name    | "m"          | "4\n"    | "m:1"        | "there's no such log"
}

test "a record is said to be excluded just when a pattern is what keeps it out" with scenarios {
  miss = each(Miss.all)
  on_machine([("live/n/a", "1\n")], () => {
    expect extend_copy().exit_code == 0
    for (name, text) in [("n/a.1", "2\n3\n"), ("n/a", miss.own), ("n/new", "1\n"), ("m/a", "")] {
      write_file("live/{name}", text)
    }

    write_file("live/n/link", "")
    Obstacle.link.displace("n/link")
    write_file("live/b", "1 ack=n/a:1\n2 ack={miss.record}\n")
    result = extend_copy("--rotated {each("--quick", "--dry-run", "")} --exclude '{miss.pattern}'")
    expect result.stdout.contains("missing {miss.record}, which b:2 acknowledges: {miss.reason}\n")
    expect result.exit_code == if miss.reason == "that log is excluded" { 1 } else { 0 }
  })
}
