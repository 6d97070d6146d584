// The command line. README.md describes each command.
import cli
import io
import system
import ./archive { Archive }
import ./audit
import ./exclusions { Exclusions }
import ./manifest { Manifest }
import ./names
import ./report
import ./run_options { RunOptions }
import ./spare
import ./survey { Survey }

// Copies a tree of growing logs, so that no copied record refers to one that was left out.
data Options { command: Command }

type Command =
  // make a copy, or extend it to the latest cut
  | extend(source: cli.File, destination: cli.File, Extend)
  | verify(destination: cli.File)  // check that a copy is whole and consistent

data Extend {
  dry_run: Bool,     // show the cut and what holds it back, and change nothing
  quick: Bool,       // trust that logs only grow, and recheck just the end of what was copied
  rotated: Bool,     // take a.log.1 and the like for parts of a.log, in this run and all later ones
  allow_gaps: Bool,  // take a jump between a rotated log's files for skipped numbers, in this run
  // leave out whatever has this name, or this path below the top, in this run; * is a wildcard
  exclude: List<cli.AnyText>,
}
  where exclude.all(pattern => exclusions.is_pattern(pattern.text())),
    "a pattern can't be empty, or begin or end with /"

Options is cli.Cli { command as "COMMAND" }
Extend is cli.Cli { dry_run as "-n --dry-run", exclude as "--exclude PATTERN" }

fn Extend.run_options(self) -> RunOptions {
  RunOptions {
    check: if @quick { :quick } else { :full },
    is_rotated: @rotated,
    allows_gaps: @allow_gaps,
    exclusions: Exclusions.of(@exclude.map(pattern => pattern.text())),
  }
}

data Outcome { output: Text, warnings: List<report.Warning> }

data Overlap {}

fn extend(source: Path, destination: Path, options: Extend) -> Outcome {
  // Only `advance` writes, and a dry run doesn't call it.
  claim never uses files except [files.read, io.Folder.lock, advance]
  claim if options.dry_run { advance never called }

  if io.is_within(source, destination) or io.is_within(destination, source) { fail Overlap {} }
  logs = io.Folder.open_to_read(source)
  found = if options.dry_run {
    preview(logs, destination, options.run_options())
  } else {
    advance(logs, destination, options.run_options())
  }

  progress = report.progress(found, if options.dry_run { "would copy" } else { "copied" })
  Outcome { output: progress + report.explanation(found), warnings: report.warnings(found) }
}

fn advance(logs: io.Folder, destination: Path, options: RunOptions) -> Survey {
  top = io.Folder.open_or_create(destination)
  _lock = top.lock()
  earlier = Archive.load(top)
  found = Survey.of(logs, earlier.manifest, options)
  earlier.advance(logs, found, options.check)
  found
}

fn preview(logs: io.Folder, destination: Path, options: RunOptions) -> Survey {
  top = io.Folder.open_to_read(destination) catch io.Error { reason: :missing, .. } {
    return Survey.of(logs, Manifest {}, options)
  }

  _lock = top.lock(shared: true)
  Survey.of(logs, Archive.load(top).manifest, options)
}

fn verify(destination: Path) -> Outcome {
  claim never uses files except [files.read, io.Folder.lock]

  top = io.Folder.open_to_read(destination)
  _lock = top.lock(shared: true)
  saved = Archive.load(top)
  logs = saved.current() else fail archive.Refusal.not_a_copy
  var faults = audit.faults(logs, saved.manifest)
  if saved.spare() is some(tree) { faults.append(audit.spare_faults(tree, saved.manifest)) }
  Outcome {
    output: if faults.is_empty() { report.contents(saved.manifest) } else { "" },
    warnings: faults,
  }
}

const exit_needs_attention: u8 = 1
const exit_failed: u8 = 2

fn give_up(message: Str) -> u8 {
  io.report(exit_failed, "logcut: {system.unquoted_line(message)}")
}

fn main() -> u8 {
  // Otherwise the copy of a private log could be read by anyone.
  system.private_file_modes()

  options = cli.read<Options>("logcut") catch e { return cli.report(e) }
  outcome = match options.command {
    :extend(source, destination, how) => extend(source.path(), destination.path(), how)
    :verify(destination) => verify(destination.path())
  } catch failure {
    return give_up(match failure {
      io.Error(e) => e.unquoted()
      Overlap(_) => "the source and the copy can't be inside each other"
      archive.Refusal(refusal) => "the destination {refusal.text}"
      spare.Lost(lost) =>
        "the copy of {names.spell(lost.name)} is damaged, and its source can't mend it"
    })
  }

  for warning in outcome.warnings { io.print_error("logcut: {warning.text}") }
  io.with_stdout(add => add(outcome.output)) catch e { return give_up(e.unquoted()) }
  if outcome.warnings.any(warning => warning.is_serious) { exit_needs_attention } else { 0 }
}
