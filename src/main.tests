// These tests run the real main on a simulated machine.
import file_details
import server/scenarios { CommandResult, main_host, read_file, run_command, write_file }
import ./runs/machine { copied, extend_copy, flags, on_machine }

test "a reply is copied only once its request has been" with scenarios {
  on_machine([("live/n/a", "1 open\n2 clo"), ("live/b", "7 ack=n/a:1\n8 ack=n/a:2\n")], () => {
    expect extend_copy().stdout.starts_with("copied 2 records (19 bytes)\n")
    expect copied("n/a") == "1 open\n" and copied("b") == "7 ack=n/a:1\n"

    write_file("live/n/a", "1 open\n2 close\n3\n")
    expect extend_copy() == CommandResult {
      stdout: "copied 3 records (22 bytes)\n  b: 1 record, through 8\n  n/a: 2 records, through 3\n",
    }

    expect copied("n/a") == read_file("live/n/a") and copied("b") == read_file("live/b")
    expect extend_copy() == CommandResult { stdout: "copied 0 records (0 bytes)\n" }
  })
}

test "folders that can't be used are refused" with scenarios {
  (arguments, message) = each(
    ("nowhere copy", "nowhere: no such file or folder"),
    ("live live", "the source and the copy can't be inside each other"),
    ("live live/copy", "the source and the copy can't be inside each other"),
    ("live .", "the source and the copy can't be inside each other"),
    ("live other", "the destination isn't a copy that logcut made"),
  )
  on_machine([("live/a", "1\n"), ("other/notes", "")], () => {
    expect run_command("extend {arguments}")
      == CommandResult { exit_code: 2, stderr: "logcut: {message}\n" }
  })
}

test "padding is ignored until a newline follows it, and is then damage" with scenarios {
  padded = concat(["1 x\n", List.filled(8, u8(0))])
  on_machine([("live/a", padded), ("live/b", "1 ack=a:1\n")], () => {
    expect extend_copy() == CommandResult {
      stdout: "copied 2 records (14 bytes)\n  a: 1 record, through 1\n  b: 1 record, through 1\n",
    }

    write_file("live/a", concat([padded, "2 y\n"]))
    write_file("live/b", "1 ack=a:1\n2 more\n")
    expect extend_copy() == CommandResult {
      exit_code: 1,
      stdout: "copied 1 record (7 bytes)\n  b: 1 record, through 2\n",
      stderr: "logcut: a: the line at byte 4 doesn't begin with a record number\n",
    }
  })
}

test "a damaged manifest isn't taken for an empty copy" with scenarios {
  on_machine([("live/a", "1\n")], () => {
    expect extend_copy().exit_code == 0
    write_file("copy/.logcut-a/manifest", "")
    expect run_command(each("verify copy", "extend live copy"))
      == CommandResult { exit_code: 2, stderr: "logcut: the destination has a damaged manifest\n" }
  })
}

test "a dry run reports what a real one would, and writes nothing" with scenarios {
  on_machine([("live/a", "1\n")], () => {
    if each(true, false) { expect extend_copy().exit_code == 0 }
    write_file("live/b", "1 ack=a:1\n2 ack=a:2\n")

    changes = main_host().edit_disk(disk => disk.changes_tried)
    dry = extend_copy("--dry-run")
    expect main_host().edit_disk(disk => disk.changes_tried) == changes
    expect dry == CommandResult { stdout: extend_copy().stdout.replace("copied", "would copy") }
  })
}

type Small = Int where 1 <= it <= 4

// The names that a tree may have, and patterns with those of them that each one excludes.
table Place | file: Str {
  log       | "a"
  part      | "a.1"
  old_part  | "a.2"
  inner     | "n/a"
  deep      | "n/m/b"
}

table Rule | pattern: Str | files: Str {
  log      | "a"          | "a n/a"
  part     | "a.1"        | "a.1"
  parts    | "*.*"        | "a.1 a.2"
  folder   | "n"          | "n/a n/m/b"
  inner    | "*/m"        | "n/m/b"
  all      | "*"          | "a a.1 a.2 n/a n/m/b"
}

type Fill = records(first: Small, reply_to: (Place, Small)?) | junk | link | nothing
data Round { changes: List<(Place, Fill)>, rules: [Rule?; 2], is_quick: Bool, allows_gaps: Bool }

fn Fill.put(self, top: io.Folder, name: Str) {
  match self {
    :records(first, reply_to) => {
      body = if reply_to is some((to, number)) { "ack={to.file}:{number}" } else { "open" }
      top.save(name, "{first} {body}\n{first + 1}\n")
    }
    :junk => top.save(name, "junk\n")
    :link => file_details.make_symlink_below(top, name, "nowhere")
    :nothing => {}
  }
}

fn fill_tree(folder: Str, fills: [Fill], without: [Text]) {
  main_host().run_function(() => {
    here = io.Folder.open_to_edit(".")
    here.remove_tree(folder)
    here.make_folders("{folder}/n/m")
    for place in Place.all {
      if not without.has(place.file) { fills[Int(place)].put(here.subfolder(folder), place.file) }
    }
  })
}

// The manifest and each log that's on show.
fn all_shown(folder: Str) -> List<List<u8>?> {
  main_host().run_function(() => {
    shown = Archive.load(io.Folder.open_to_read(".").subfolder(folder))
    logs = shown.current() else panic("a cut has been shown")
    [some(shown.manifest.encode())]
      + Place.all.map(place => some(logs.read(place.file)) catch io.Error { reason: :missing, .. } {
        none
      })
  })
}

fn without_removals(result: CommandResult, excluded: [Text]) -> List<Str> {
  result.stderr.lines()
    .filter(line => not excluded.any(file => line.starts_with("logcut: {file}: removed")))
}

fn without_reasons(result: CommandResult, excluded: [Text]) -> List<Str> {
  result.stdout.lines().map(line => line.cut_text(" acknowledges: ").0)
    + without_removals(result, excluded).filter(line => not line.contains("stuck"))
}

test "a run is like one on a tree without what it excludes, and idle patterns change nothing" (
  start: [Fill; 5],
  rounds: List<Round>,
  is_rotated: Bool,
) with scenarios {
  set_time_limit(120s)
  var fills = start, was_rewritten = false
  on_machine(
    () => for round in rounds {
      for (place, fill) in round.changes { fills[Int(place)] = fill }
      rules = round.rules.filter_map(rule => rule)
      excluded = rules.flat_map(rule => rule.files.words().map(file => copy file))
      fill_tree("live", fills, [])
      fill_tree("pruned", fills, excluded)

      options = flags(is_rotated, round.is_quick, round.allows_gaps)
      plain = run_command("extend {options} pruned plain")
      expect run_command("extend {options} --exclude A --exclude m/b --exclude 'a.?' pruned idle")
        == plain
      expect all_shown("idle") == all_shown("plain")

      // An excluded file may stop a rotated log, or strand its parts, as rotation.tests checks. The
      // copies then differ.
      result = extend_copy("{options} {flags(patterns: rules.map(rule => rule.pattern))}")
      signs = excluded.flat_map(file => [", as {file} is excluded", "of {file}, which is excluded"])
      if signs.any(sign => result.stderr.contains(sign)) {
        expect is_rotated and result.exit_code == 1
        return
      }

      // They also differ if the file that has shown a rewrite is excluded, and not moved away.
      rewritten = "logcut: a: no longer begins"
      if result.stderr.contains(rewritten) and not plain.stderr.contains(rewritten) {
        expect is_rotated and was_rewritten and excluded.any(file => file[0] == 'a')
        expect result.exit_code == 1
        return
      }

      was_rewritten = was_rewritten or result.stderr.contains(rewritten)
      expect all_shown("copy") == all_shown("plain")

      // A reference to a log that has an excluded file may get another reason, and so be stuck.
      is_affected = fills.any(fill => {
        :records(_, some((to, _))) = fill else return false
        excluded.any(
          file => file == to.file or (is_rotated and file[0] == 'a' and to.file[0] == 'a')
        )
      })

      if is_affected and result.stderr.contains("stuck") {
        expect result.exit_code == 1
          and without_reasons(result, excluded) == without_reasons(plain, excluded)
        continue
      }

      // Otherwise the only difference is that an excluded log isn't said to have been removed.
      warnings = without_removals(plain, excluded)
      expect result.stdout == plain.stdout and result.stderr.lines() == warnings
      is_quieted = warnings.size < plain.stderr.lines().size
        and warnings.all(line => line.contains(": skipped, "))
      expect result.exit_code == if is_quieted { 0 } else { plain.exit_code }
    }
  )
}
