// Compares runs that exclude some files with runs on a pruned tree, which doesn't have them.
import file_details
import io
import server/scenarios { CommandResult, main_host, run_command }
import /src/archive { Archive }
import ./machine { extend_copy, flags, on_machine }

// The names that a tree may have, and patterns with those of them that each one excludes.
table Place | file: Str {
  log       | "a"
  part      | "a.1"
  old_part  | "a.2"
  inner     | "n/a"
  deep      | "n/m/b"
}

table Rule | pattern: Str | files: Str {
  log      | "a"          | "a n/a"
  part     | "a.1"        | "a.1"
  parts    | "*.*"        | "a.1 a.2"
  folder   | "n"          | "n/a n/m/b"
  inner    | "*/m"        | "n/m/b"
  all      | "*"          | "a a.1 a.2 n/a n/m/b"
}

type Small = Int where 1 <= it <= 4
type Fill = records(first: Small, reply_to: (Place, Small)?) | junk | link | nothing
data Round { changes: List<(Place, Fill)>, rules: [Rule?; 2], is_quick: Bool, allows_gaps: Bool }

fn Fill.put(self, top: io.Folder, name: Str) {
  match self {
    :records(first, reply_to) => {
      body = if reply_to is some((to, number)) { "ack={to.file}:{number}" } else { "open" }
      top.save(name, "{first} {body}\n{first + 1}\n")
    }
    :junk => top.save(name, "junk\n")
    :link => file_details.make_symlink_below(top, name, "nowhere")
    :nothing => {}
  }
}

fn fill_tree(folder: Str, fills: [Fill], without: [Text]) {
  main_host().run_function(() => {
    here = io.Folder.open_to_edit(".")
    here.remove_tree(folder)
    here.make_folders("{folder}/n/m")
    for place in Place.all {
      if not without.has(place.file) { fills[Int(place)].put(here.subfolder(folder), place.file) }
    }
  })
}

// The manifest and each log that's on show.
fn all_shown(folder: Str) -> List<List<u8>?> {
  main_host().run_function(() => {
    shown = Archive.load(io.Folder.open_to_read(".").subfolder(folder))
    logs = shown.current() else panic("a cut has been shown")
    [some(shown.manifest.encode())]
      + Place.all.map(place => some(logs.read(place.file)) catch io.Error { reason: :missing, .. } {
        none
      })
  })
}

data History { start: [Fill; 5], rounds: List<Round> }

fn excluded_by(rules: [Rule]) -> List<Text> {
  rules.flat_map(rule => rule.files.words().map(file => copy file))
}

// Writes each round's tree to live/ and its pruned one to pruned/, and then passes on the round's
// options, its rules and the tree's contents.
fn for_each_round(history: History, is_rotated: Bool, visit: fn(Str, [Rule], [Fill])) {
  var fills = history.start
  on_machine(
    () => for round in history.rounds {
      for (place, fill) in round.changes { fills[Int(place)] = fill }
      rules = round.rules.filter_map(rule => rule)
      fill_tree("live", fills, [])
      fill_tree("pruned", fills, excluded_by(rules))
      visit(flags(is_rotated, round.is_quick, round.allows_gaps), rules, fills)
    }
  )
}

test "patterns that match nothing change neither the copy nor the report" (
  history: History,
  is_rotated: Bool,
) with scenarios {
  set_time_limit(120s)
  idle_patterns = flags(patterns: ["A", "m/b", "a.?"])
  for_each_round(history, is_rotated, (options, _, _) => {
    plain = run_command("extend {options} pruned plain")
    expect run_command("extend {options} {idle_patterns} pruned idle") == plain
    expect all_shown("idle") == all_shown("plain")
  })
}

// One round's two runs. `refers_to_excluded` says that some record in the tree refers to a log that
// has an excluded file, and `was_rewritten` that an earlier round found the log a rewritten.
data Pair {
  excluding: CommandResult,
  pruned: CommandResult,
  have_same_copy: Bool,
  excluded: List<Text>,
  refers_to_excluded: Bool,
  was_rewritten: Bool,
}

fn calls_rewritten(result: CommandResult) -> Bool {
  result.stderr.contains("logcut: a: no longer begins")
}

fn is_file_of_a(name: Str) -> Bool { name[0] == 'a' }

fn run_pairs(history: History, is_rotated: Bool) -> List<Pair> {
  var pairs = List<Pair>()
  for_each_round(history, is_rotated, (options, rules, fills) => {
    excluded = excluded_by(rules)
    pruned = run_command("extend {options} pruned plain")
    excluding = extend_copy("{options} {flags(patterns: rules.map(rule => rule.pattern))}")
    refers_to_excluded = fills.any(fill => {
      :records(_, some((to, _))) = fill else return false
      excluded.has(to.file) or (is_rotated and is_file_of_a(to.file) and excluded.any(is_file_of_a))
    })

    was_rewritten = pairs.any(pair => calls_rewritten(pair.excluding))
    have_same_copy = all_shown("copy") == all_shown("plain")
    pairs.push(Pair {
      excluding,
      pruned,
      have_same_copy,
      excluded,
      refers_to_excluded,
      was_rewritten,
    })
  })

  pairs
}

// An excluded file is still its rotated log's. So it may leave a gap, keep its parts from being
// copied, or keep its log rewritten. excluded_parts.tests and rewritten_logs.tests say just when.
fn Pair.stops_a_log(self) -> Bool {
  signs = @excluded.flat_map(file => [", as {file} is excluded", "of {file}, which is excluded"])
  stays_rewritten = @was_rewritten and calls_rewritten(@excluding) and not calls_rewritten(@pruned)
  signs.any(sign => @excluding.stderr.contains(sign))
    or (stays_rewritten and @excluded.any(is_file_of_a))
}

test "without --rotated, a run copies just what it would from a pruned tree" (history: History)
    with scenarios {
  set_time_limit(120s)
  for pair in run_pairs(history, is_rotated: false) {
    expect pair.have_same_copy and not pair.stops_a_log()
  }
}

test "a rotated copy is that of a pruned tree, until a run warns that exclusion has stopped a log" (
  history: History,
) with scenarios {
  set_time_limit(120s)
  for pair in run_pairs(history, is_rotated: true) {
    if pair.stops_a_log() {
      expect pair.excluding.exit_code == 1
      break
    }

    expect pair.have_same_copy
  }
}

// An excluded log isn't said to have been removed.
fn Pair.warnings_of(self, result: CommandResult) -> List<Text> {
  result.stderr.lines()
    .filter(line => not @excluded.any(file => line.starts_with("logcut: {file}: removed")))
    .map(line => copy line)
}

fn Pair.expect_same_report(self) {
  warnings = @warnings_of(@pruned)
  expect @excluding.stdout == @pruned.stdout
    and @excluding.stderr.lines().map(line => copy line) == warnings
  is_quieted = warnings.size < @pruned.stderr.lines().size
    and warnings.all(line => line.contains(": skipped, "))
  expect @excluding.exit_code == if is_quieted { 0 } else { @pruned.exit_code }
}

// A reference to an excluded log gets another reason, so its record may be stuck.
fn Pair.without_reasons(self, result: CommandResult) -> List<Text> {
  result.stdout.lines().map(line => copy line.cut_text(" acknowledges: ").0)
    + @warnings_of(result).filter(line => not line.contains("stuck"))
}

test "a run reports what it would on a pruned tree, apart from what it says of excluded logs" (
  history: History,
  is_rotated: Bool,
) with scenarios {
  set_time_limit(120s)
  for pair in run_pairs(history, is_rotated) {
    if pair.stops_a_log() { break }
    if pair.refers_to_excluded and pair.excluding.stderr.contains("stuck") {
      expect pair.excluding.exit_code == 1
      expect pair.without_reasons(pair.excluding) == pair.without_reasons(pair.pruned)
    } else {
      pair.expect_same_report()
    }
  }
}
