// These tests run the real main on a simulated machine.
import file_details
import server/scenarios {
  CommandResult, main_host, read_file, remove_file, run_command, write_file,
}
import ./runs/machine { copied, extend_copy, flags, on_machine }
import ./runs/source_tree { whole_records }

test "a reply is copied only once its request has been" with scenarios {
  on_machine([("live/n/a", "1 open\n2 clo"), ("live/b", "7 ack=n/a:1\n8 ack=n/a:2\n")], () => {
    expect extend_copy().stdout.starts_with("copied 2 records (19 bytes)\n")
    expect copied("n/a") == "1 open\n" and copied("b") == "7 ack=n/a:1\n"

    write_file("live/n/a", "1 open\n2 close\n3\n")
    expect extend_copy() == CommandResult {
      stdout: "copied 3 records (22 bytes)\n  b: 1 record, through 8\n  n/a: 2 records, through 3\n",
    }

    expect copied("n/a") == read_file("live/n/a") and copied("b") == read_file("live/b")
    expect extend_copy() == CommandResult { stdout: "copied 0 records (0 bytes)\n" }
  })
}

test "folders that can't be used are refused" with scenarios {
  (arguments, message) = each(
    ("nowhere copy", "nowhere: no such file or folder"),
    ("live live", "the source and the copy can't be inside each other"),
    ("live live/copy", "the source and the copy can't be inside each other"),
    ("live .", "the source and the copy can't be inside each other"),
    ("live other", "the destination isn't a copy that logcut made"),
  )
  on_machine([("live/a", "1\n"), ("other/notes", "")], () => {
    expect run_command("extend {arguments}")
      == CommandResult { exit_code: 2, stderr: "logcut: {message}\n" }
  })
}

test "padding is ignored until a newline follows it, and is then damage" with scenarios {
  padded = concat(["1 x\n", List.filled(8, u8(0))])
  on_machine([("live/a", padded), ("live/b", "1 ack=a:1\n")], () => {
    expect extend_copy() == CommandResult {
      stdout: "copied 2 records (14 bytes)\n  a: 1 record, through 1\n  b: 1 record, through 1\n",
    }

    write_file("live/a", concat([padded, "2 y\n"]))
    write_file("live/b", "1 ack=a:1\n2 more\n")
    expect extend_copy() == CommandResult {
      exit_code: 1,
      stdout: "copied 1 record (7 bytes)\n  b: 1 record, through 2\n",
      stderr: "logcut: a: the line at byte 4 doesn't begin with a record number\n",
    }
  })
}

test "a damaged manifest isn't taken for an empty copy" with scenarios {
  on_machine([("live/a", "1\n")], () => {
    expect extend_copy().exit_code == 0
    write_file("copy/.logcut-a/manifest", "")
    expect run_command(each("verify copy", "extend live copy"))
      == CommandResult { exit_code: 2, stderr: "logcut: the destination has a damaged manifest\n" }
  })
}

test "a dry run reports what a real one would, and writes nothing" with scenarios {
  on_machine([("live/a", "1\n")], () => {
    if each(true, false) { expect extend_copy().exit_code == 0 }
    write_file("live/b", "1 ack=a:1\n2 ack=a:2\n")

    changes = main_host().edit_disk(disk => disk.changes_tried)
    dry = extend_copy("--dry-run")
    expect main_host().edit_disk(disk => disk.changes_tried) == changes
    expect dry == CommandResult { stdout: extend_copy().stdout.replace("copied", "would copy") }
  })
}

// A plain model of the spec, which works on whole texts and shares no code with the program.
table Center | file: Str {
  north      | "north"
  south      | "grid/south"
  west       | "grid/west"
}

type Small = Int where 1 <= it <= 4

type Step =
  | request(Center)
  | reply(Center, to: Center, number: Small)
  | skip_a_number(Center)
  | run(is_quick: Bool, is_torn: Bool)  // A torn run finds each log's last record unfinished.

fn is_supported(record: Str, kept: [List<Text>]) -> Bool {
  record.words().all(word => {
    reference = word.strip_prefix("ack=") else return true
    Center.all.any(center => {
      kept[Int(center)].any(other => reference == "{center.file}:{other.cut(' ').0}")
    })
  })
}

// Whether one of the records refers to a number that's below a log's last, and isn't in it.
fn refers_to_a_gap(logs: [List<Text>]) -> Bool {
  logs.any(records => records.any(record => Center.all.any(center => {
    last = logs[Int(center)].last()?.cut(' ').0.to_int() else 0
    digits = record.trim_end().cut_text("ack={center.file}:").1 else return false
    digits.to_int() is some(number) and number < last and not is_supported(record, logs)
  })))
}

fn plain_cut(texts: [Text]) -> List<Text> {
  var kept = texts.map(text => whole_records(text))
  while kept.find_where(records => not records.all(record => is_supported(record, kept)))
      is some(log) {
    _ = kept[log].pop()
  }

  kept.map(records => records.join(""))
}

test "the copy matches a plain model, however the logs grow" (steps: List<Step>) with scenarios {
  var texts: List<Text> = ["", "", ""], last = [0; 3], written = copy texts
  on_machine(
    () => for step in steps + [Step.run(is_quick: false, is_torn: false)] {
      match step {
        :request(center) | :reply(center, _, _) => {
          last[Int(center)] += 1
          body = if step is :reply(_, to, number) { "ack={to.file}:{number}" } else { "open" }
          texts[Int(center)].add("{last[Int(center)]} {body}\n")
        }
        :skip_a_number(center) => last[Int(center)] += 1
        :run(is_quick, is_torn) => {
          for log, center in Center.all {
            if texts[log] != written[log] {
              written[log] = if is_torn { texts[log].trim_end() } else { texts[log] }
            }

            write_file("live/{center.file}", written[log])
          }

          result = extend_copy(flags(is_quick: is_quick))
          expect Center.all.map(center => copied(center.file) else "no file") == plain_cut(written)
          is_stuck = refers_to_a_gap(written.map(text => whole_records(text)))
          expect result.exit_code == if is_stuck { 1 } else { 0 }

          // Each record that's blamed is in none of the logs.
          for line in result.stdout.lines() {
            blamed = (line.strip_prefix("missing ") else continue).cut(',').0
            expect not is_supported("ack={blamed}", written.map(text => whole_records(text)))
          }
        }
      }
    }
  )
}

type Upset = remove | rewrite | cut_short | garble | put_back

// A run follows each event. It adds a record that may acknowledge another, or upsets the log.
data Event { center: Center, reply_to: (Center, Small)?, upset: Upset?, is_quick: Bool }

// What the model knows of a log: all that was written to it, what it holds now, and its copy.
data ModelLog {
  written: Text = "",
  source: Text? = "",
  copied: Text = "",
  is_rewritten: Bool = false,
}

fn ModelLog.apply(edit self, event: Event) {
  if event.upset is none {
    body = if event.reply_to is some((to, number)) { "ack={to.file}:{number}" } else { "open" }
    @written.add("{whole_records(@written).size + 1} {body}\n")
  }

  @source = match event.upset else Upset.put_back {
    :remove => none
    :rewrite => @written.replace("open", "shut")
    :cut_short => copy @written[..@written.size / 2]
    :garble => "{@copied}garbled\n99\n"
    :put_back => copy @written
  }
}

// Gives each log all its new records, and then takes back those that lack what they refer to.
fn extend_model(edit logs: [ModelLog]) {
  var added = List.filled(logs.size, List<Text>())
  for at, edit log in logs {
    source = log.source else continue
    log.is_rewritten = not source.starts_with(log.copied)
    added[at] = whole_records((source.strip_prefix(log.copied) else "").cut_text("garbled").0)
  }

  loop {
    usable = List.filled_by(logs.size, at => if logs[at].is_rewritten {
      List<Text>()
    } else {
      whole_records(logs[at].copied) + added[at]
    })

    at = added.find_where(records => not records.all(record => is_supported(record, usable)))
      else break
    _ = added[at].pop()
  }

  for at, edit log in logs { log.copied.add(added[at].join("")) }
}

// A log is rewritten or garbled, they're all gone, or a held record refers to one that's gone.
fn needs_attention(logs: [ModelLog]) -> Bool {
  usable = logs.map(log => whole_records(if log.is_rewritten { "" } else { log.copied }))
  logs.all(log => log.source is none) or logs.any(log => {
    source = log.source else return false
    held = source.strip_prefix(log.copied) else return true
    held.contains("garbled") or whole_records(held).any(record => Center.all.any(center => {
      logs[Int(center)].source is none
        and record.contains("ack={center.file}:")
        and not is_supported(record, usable)
    }))
  })
}

test "the copy matches a plain model, whatever befalls the logs" (events: List<Event>)
    with scenarios {
  set_time_limit(120s)
  var logs = List.filled(3, ModelLog {})
  on_machine(() => {
    for center in Center.all { write_file("live/{center.file}", "") }
    expect extend_copy().exit_code == 0

    for event in events {
      path = "live/{event.center.file}"
      logs[Int(event.center)].apply(event)
      write_file(path, logs[Int(event.center)].source else "")
      if logs[Int(event.center)].source is none { remove_file(path) }

      result = extend_copy(flags(is_quick: event.is_quick))
      extend_model(edit logs)
      expect result.exit_code == if needs_attention(logs) { 1 } else { 0 }
      for at, center in Center.all {
        expect copied(center.file) == logs[at].copied
        expect read_file("live/{center.file}") == logs[at].source
      }

      // Whatever the model says, the copy has all that its old and new records refer to.
      shown = Center.all.map(center => whole_records(copied(center.file) else ""))
      expect shown.all(records => records.all(record => is_supported(record, shown)))
      expect run_command("verify copy").exit_code == 0
    }
  })
}

// The names that a tree may have, and patterns with those of them that each one excludes.
table Place | file: Str {
  log       | "a"
  part      | "a.1"
  old_part  | "a.2"
  inner     | "n/a"
  deep      | "n/m/b"
}

table Rule | pattern: Str | files: Str {
  log      | "a"          | "a n/a"
  part     | "a.1"        | "a.1"
  parts    | "*.*"        | "a.1 a.2"
  folder   | "n"          | "n/a n/m/b"
  inner    | "*/m"        | "n/m/b"
  all      | "*"          | "a a.1 a.2 n/a n/m/b"
}

type Fill = records(first: Small, reply_to: (Place, Small)?) | junk | link | nothing
data Round { changes: List<(Place, Fill)>, rules: [Rule?; 2], is_quick: Bool, allows_gaps: Bool }

fn Fill.put(self, top: io.Folder, name: Str) {
  match self {
    :records(first, reply_to) => {
      body = if reply_to is some((to, number)) { "ack={to.file}:{number}" } else { "open" }
      top.save(name, "{first} {body}\n{first + 1}\n")
    }
    :junk => top.save(name, "junk\n")
    :link => file_details.make_symlink_below(top, name, "nowhere")
    :nothing => {}
  }
}

fn fill_tree(folder: Str, fills: [Fill], without: [Text]) {
  main_host().run_function(() => {
    here = io.Folder.open_to_edit(".")
    here.remove_tree(folder)
    here.make_folders("{folder}/n/m")
    for place in Place.all {
      if not without.has(place.file) { fills[Int(place)].put(here.subfolder(folder), place.file) }
    }
  })
}

// The manifest and each log that's on show.
fn all_shown(folder: Str) -> List<List<u8>?> {
  main_host().run_function(() => {
    shown = Archive.load(io.Folder.open_to_read(".").subfolder(folder))
    logs = shown.current() else panic("a cut has been shown")
    [some(shown.manifest.encode())]
      + Place.all.map(place => some(logs.read(place.file)) catch io.Error { reason: :missing, .. } {
        none
      })
  })
}

fn without_removals(result: CommandResult, excluded: [Text]) -> List<Str> {
  result.stderr.lines()
    .filter(line => not excluded.any(file => line.starts_with("logcut: {file}: removed")))
}

fn without_reasons(result: CommandResult, excluded: [Text]) -> List<Str> {
  result.stdout.lines().map(line => line.cut_text(" acknowledges: ").0)
    + without_removals(result, excluded).filter(line => not line.contains("stuck"))
}

test "a run is like one on a tree without what it excludes, and idle patterns change nothing" (
  start: [Fill; 5],
  rounds: List<Round>,
  is_rotated: Bool,
) with scenarios {
  set_time_limit(120s)
  var fills = start, was_rewritten = false
  on_machine(
    () => for round in rounds {
      for (place, fill) in round.changes { fills[Int(place)] = fill }
      rules = round.rules.filter_map(rule => rule)
      excluded = rules.flat_map(rule => rule.files.words().map(file => copy file))
      fill_tree("live", fills, [])
      fill_tree("pruned", fills, excluded)

      options = flags(is_rotated, round.is_quick, round.allows_gaps)
      plain = run_command("extend {options} pruned plain")
      expect run_command("extend {options} --exclude A --exclude m/b --exclude 'a.?' pruned idle")
        == plain
      expect all_shown("idle") == all_shown("plain")

      // An excluded file may stop a rotated log, or strand its parts, as rotation.tests checks. The
      // copies then differ.
      result = extend_copy("{options} {flags(patterns: rules.map(rule => rule.pattern))}")
      signs = excluded.flat_map(file => [", as {file} is excluded", "of {file}, which is excluded"])
      if signs.any(sign => result.stderr.contains(sign)) {
        expect is_rotated and result.exit_code == 1
        return
      }

      // They also differ if the file that has shown a rewrite is excluded, and not moved away.
      rewritten = "logcut: a: no longer begins"
      if result.stderr.contains(rewritten) and not plain.stderr.contains(rewritten) {
        expect is_rotated and was_rewritten and excluded.any(file => file[0] == 'a')
        expect result.exit_code == 1
        return
      }

      was_rewritten = was_rewritten or result.stderr.contains(rewritten)
      expect all_shown("copy") == all_shown("plain")

      // A reference to a log that has an excluded file may get another reason, and so be stuck.
      is_affected = fills.any(fill => {
        :records(_, some((to, _))) = fill else return false
        excluded.any(
          file => file == to.file or (is_rotated and file[0] == 'a' and to.file[0] == 'a')
        )
      })

      if is_affected and result.stderr.contains("stuck") {
        expect result.exit_code == 1
          and without_reasons(result, excluded) == without_reasons(plain, excluded)
        continue
      }

      // Otherwise the only difference is that an excluded log isn't said to have been removed.
      warnings = without_removals(plain, excluded)
      expect result.stdout == plain.stdout and result.stderr.lines() == warnings
      is_quieted = warnings.size < plain.stderr.lines().size
        and warnings.all(line => line.contains(": skipped, "))
      expect result.exit_code == if is_quieted { 0 } else { plain.exit_code }
    }
  )
}
