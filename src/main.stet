// The command line. README.md describes each command.
import cli
import io
import system
import ./archive { Archive }
import ./names
import ./report
import ./spare
import ./survey { Survey }

// Copies a tree of growing logs, so that no copied record refers to one that was left out.
data Options { command: Command }

type Command =
  | extend(source: cli.File, destination: cli.File)  // make a copy, or extend it to the latest cut

Options is cli.Cli { command as "COMMAND" }

data Overlap {}

fn extend(source: Path, destination: Path) -> Survey {
  if io.is_within(source, destination) or io.is_within(destination, source) { fail Overlap {} }
  logs = io.Folder.open_to_read(source)
  top = io.Folder.open_or_create(destination)
  _lock = top.lock()
  earlier = Archive.load(top)
  found = Survey.of(logs, earlier.manifest)
  earlier.advance(logs, found)
  found
}

const exit_needs_attention: u8 = 1
const exit_failed: u8 = 2

fn give_up(message: Str) -> u8 {
  io.report(exit_failed, "logcut: {system.unquoted_line(message)}")
}

fn finish(output: Str, warnings: [report.Warning]) -> u8 {
  for warning in warnings { io.print_error("logcut: {warning.text}") }
  io.with_stdout(add => add(output)) catch e { return give_up(e.unquoted()) }
  if warnings.any(warning => warning.is_serious) { exit_needs_attention } else { 0 }
}

fn main() -> u8 {
  // Otherwise the copy of a private log could be read by anyone.
  system.private_file_modes()

  options = cli.read<Options>("logcut") catch e { return cli.report(e) }
  :extend(source, destination) = options.command
  found = extend(source.path(), destination.path()) catch failure {
    return give_up(match failure {
      io.Error(e) => e.unquoted()
      Overlap(_) => "the source and the copy can't be inside each other"
      archive.Refusal(refusal) => "{destination} {refusal.text}"
      spare.Lost(lost) =>
        "the copy of {names.spell(lost.name)} is damaged, and its source can't mend it"
    })
  }

  finish(report.progress(found, "copied") + report.explanation(found), report.warnings(found))
}
