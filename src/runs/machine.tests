// What the tests of whole runs share. Each runs the real main on a simulated machine, where the
// source is live/ and the destination is copy/.
import io
import sim
import server/scenarios { CommandResult, main_host, run_command, write_file }
import /src/main

pub fn on_machine(files: [(Str, [u8])] = [], scene: fn()) {
  scenarios.run(main.main, autostart: false, files: files, scene)
}

// Spells the options for a test that chooses or generates them.
pub fn flags(
  is_rotated: Bool = false,
  is_quick: Bool = false,
  allows_gaps: Bool = false,
  patterns: [Str] = [],
) -> Text {
  var words = patterns.map(pattern => "--exclude '{pattern}'")
  if is_rotated { words.push("--rotated") }
  if is_quick { words.push("--quick") }
  if allows_gaps { words.push("--allow-gaps") }
  words.join(" ")
}

pub fn extend_copy(options: Str = "") -> CommandResult { run_command("extend {options} live copy") }

// Makes these the only files in the source, and extends the copy.
pub fn extend_from(options: Str, files: [(Str, Str)]) -> CommandResult {
  main_host().run_function(() => io.remove_tree("live"))
  for (name, text) in files { write_file("live/{name}", text) }
  extend_copy(options)
}

pub const nothing_new = "copied 0 records (0 bytes)\n"

// `read_file` follows no link, so this reads the copy as another program would.
pub fn copied(name: Str) -> Text? {
  main_host().run_function(() => {
    top: Path = "copy/current/logs"
    path = top.inside(name) else panic("a log's name stays below the top")
    some(io.read_text(path)) catch io.Error { reason: :missing, .. } { none }
  })
}

// Runs the test once for each of the command's file operations, and pauses the command there to
// call `meanwhile`. In the last runs the command ends first, and the second result is none.
// `most_operations` has to be more than the command makes. The default pause is too short to time
// out the call that's paused.
pub fn at_each_file_operation<T>(
  command: Str,
  most_operations: Int,
  pause: Duration = 5s,
  meanwhile: concurrent fn() -> T,
) -> (CommandResult, T?) {
  operation = each(1..=most_operations)
  (result, outcome) =
    sim.pause_at_file_operation(operation, pause, () => run_command(command), _ => meanwhile())
  expect operation < most_operations or outcome is none
  (result, outcome)
}
