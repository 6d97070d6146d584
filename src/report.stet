// Puts a survey into words.
import ./cut { Hold, Reference }
import ./manifest { Manifest }
import ./members { BadFile }
import ./names
import ./numbers
import ./survey { Survey }
import ./trace { Damage }

// Says what the cut adds to each log, and in all.
pub fn progress(found: Survey, verb: Str) -> Text {
  var lines = "", records = 0, bytes = 0
  for log, source in found.sources {
    added_bytes = found.stop(log) - (source.earlier?.copied.size else 0)
    if added_bytes == 0 { continue }
    kept = found.kept_numbers(log)
    added = kept.count() - (source.earlier?.numbers.count() else 0)
    lines.add("  {names.spell(source.name)}: {added.with_noun("record")}, through {kept.last()}\n")
    records += added
    bytes += added_bytes
  }

  "{verb} {records.with_noun("record")} ({bytes.with_noun("byte")})\n{lines}"
}

// Describes a copy that has been verified.
pub fn contents(saved: Manifest) -> Text {
  records = saved.logs.map((_, entry) => entry.numbers.count()).sum().with_noun("record")
  "the copy is whole and consistent: {records} in {saved.logs.size.with_noun("log")}\n"
}

// Says which missing records hold the cut back, and what each of them keeps out.
pub fn explanation(found: Survey) -> Text {
  var paragraphs = Map<(Size, Int), Text>()
  for log, stop in found.cut {
    Hold { blocked, cause } = stop else continue
    missing = cause.reference
    edit paragraph = paragraphs.get_or_insert_by((missing.target, missing.number), () => {
      needed_by = record_in(found, cause.log, missing.record)
      reason = absence(found, missing).text
      "missing {target_of(found, missing)}, which {needed_by} acknowledges: {reason}\n"
    })

    waiting = record_in(found, log, blocked.record)
    left_out =
      (found.logs[log].numbers.count() - found.kept_numbers(log).count()).with_noun("record")
    paragraph.add("  {waiting} waits for {target_of(found, blocked)} ({left_out} held back)\n")
  }

  paragraphs.values().join("")
}

fn record_in(found: Survey, log: Size, number: Int) -> Text {
  "{names.spell(found.sources[log].name)}:{number}"
}

fn target_of(found: Survey, reference: Reference) -> Text {
  record_in(found, reference.target, reference.number)
}

// Why a record is missing. One that `may_arrive` needs nothing but another run.
table Absence    | may_arrive: Bool | text: Str {
  not_written    | true             | "it wasn't written in full when the lengths were noted"
  no_log         | true             | "there's no such log"
  skipped_number | false            | "that log skips that number"
  log_removed    | false            | "that log was removed before the record was copied"
  log_excluded   | false            | "that log is excluded"
  log_damaged    | false            | "that log is damaged before it"
  log_has_gap    | false            | "that log has a gap before it"
  log_rewritten  | false            | "that log has been rewritten"
  log_not_copied | false            | "that log can't be copied"
}

fn absence(found: Survey, missing: Reference) -> Absence {
  source = found.sources[missing.target]
  if source.finding is :part_name { return :log_not_copied }
  is_beyond_copy = source.earlier is not some(entry) or missing.number > entry.numbers.last()
  if is_beyond_copy and found.listing.skips(source.name) { return :log_not_copied }
  if not source.standing().meets_references { return :log_rewritten }
  if missing.number < found.logs[missing.target].numbers.last() { return :skipped_number }
  is_excluded = found.excludes(source, missing.number)
  match source.finding {
    :traced(traced) => match traced.halt {
      some(:gap(_, _)) => :log_has_gap
      some(:torn) => :log_damaged
      none if traced.damage is not none => :log_damaged
      none => if is_excluded { :log_excluded } else { :not_written }
    }
    :absent if is_excluded => :log_excluded
    :absent => if source.earlier is none { :no_log } else { :log_removed }
    :unreadable(_) | :name_taken | :differs(_) | :part_name | :bad_file(_) => :log_not_copied
  }
}

// Something that the operator should know. It's serious if waiting won't put it right.
pub data Warning { text: Text, is_serious: Bool = true }

// The record is there. Or else it isn't excluded, and its log is sound and hasn't reached it yet,
// or has yet to be started.
spec fn may_be_met(found: Survey, reference: Reference) -> Bool {
  source = found.sources.get(reference.target) else return false
  numbers = found.logs[reference.target].numbers
  if numbers.includes(reference.number) { return true }
  not found.excludes(source, reference.number) and match source.finding {
    :traced(traced) => traced.damage is none and traced.halt is none and every number: Int {
      if numbers.includes(number) { number < reference.number }
    }
    :absent => source.earlier is none and not found.listing.skips(source.name)
    :unreadable(_) | :name_taken | :differs(_) | :part_name | :bad_file(_) => false
  }
}

pub fn warnings(found: Survey) -> List<Warning> {
  // Unless something needs attention, waiting may bring every record that's referred to.
  claim result.any(warning => warning.is_serious) or every log in found.logs {
    every reference in log.references { may_be_met(found, reference) }
  }

  // Nor is anything that was skipped in the way of a copied log.
  claim result.any(warning => warning.is_serious) or every source in found.sources {
    source.earlier is none or not found.listing.skips(source.name)
  }

  // Nor has any log stopped at damage, at a gap or at a file that can't be placed.
  claim result.any(warning => warning.is_serious) or every source in found.sources {
    source.finding is not :bad_file(_)
      and (source.finding is not :traced(traced) or (traced.damage is none and traced.halt is none))
  }

  // Nor has a part been left out because its log is excluded.
  claim result.any(warning => warning.is_serious) or every source in found.sources {
    source.finding is not :part_name or not found.families.stranded.has(source.name)
  }

  var all =
    found.listing.unlisted.map((folder, e) => Warning { text: "{names.spell(folder)}: {e.reason}" })
  for name in found.listing.skipped {
    all.push(Warning {
      text: "{names.spell(name)}: skipped, as it isn't a regular file",
      is_serious: false,
    })
  }

  // Old logs are removed as a matter of course. If they all go, a disk may not be mounted.
  has_any_log = found.sources.any(source => source.finding is not :absent | :part_name)
  for log, source in found.sources {
    if source.earlier is not none and found.listing.skips(source.name) {
      text = "no longer copied, as a link, pipe or device is in its way"
      all.push(Warning { text: "{names.spell(source.name)}: {text}" })
    } else if trouble(found, log) is some((file, text)) {
      is_serious = source.finding is not :absent or not has_any_log
      all.push(Warning { text: "{names.spell(file)}: {text}", is_serious })
    }

    if why_stuck(found, log) is some(text) { all.push(Warning { text }) }
  }

  all
}

// Names a record that the log needs, and that waiting won't bring. That needn't be the one that's
// blamed for holding it back now.
fn why_stuck(found: Survey, log: Size) -> Text? {
  hold = try found.cut[log]
  if is_hopeless(found, hold.cause.reference) {
    name = names.spell(found.sources[log].name)
    return "{name}: stuck without {target_of(found, hold.cause.reference)}"
  }

  first = try found.logs[log].references.first_where(reference => is_hopeless(found, reference))
  waiting = record_in(found, log, first.record)
  "{waiting} will be stuck without {target_of(found, first)} ({absence(found, first).text})"
}

fn is_hopeless(found: Survey, reference: Reference) -> Bool {
  not found.logs[reference.target].numbers.has(reference.number)
    and not absence(found, reference).may_arrive
}

const torn_line = "is unfinished, though the log goes on in another file"

// Returns the file or the log that something is wrong with, and what that is.
fn trouble(found: Survey, log: Size) -> (Text, Text)? {
  source = found.sources[log]

  // An excluded log has any other finding only from its parts, which weren't excluded.
  if source.finding is :absent | :unreadable(_) and found.listing.exclusions.covers(source.name) {
    return none
  }

  text = match source.finding {
    :traced(traced) if traced.halt is some(:gap(next, excluded)) => {
      place = match found.logs[log].numbers.last() {
        numbers.before_any => "before record {next}"
        last => "between records {last} and {next}"
      }

      cause = excluded.map(record => ", as {names.spell(record.file)} is excluded") else ""
      "a part may be missing {place}{cause}"
    }
    :traced(traced) => {
      damage = if traced.halt is some(:torn) { torn_line } else { (try traced.damage).text }
      stretch = traced.stretches.last() else panic("a damaged line was read from some file")
      return (stretch.file, "the line at byte {traced.end - stretch.start} {damage}")
    }
    :bad_file(bad) => return (bad.name, why_bad(bad, source.name))
    :part_name => {
      excluded_log = try found.families.stranded.get(source.name)
      "not copied, as it's a part of {names.spell(excluded_log)}, which is excluded"
    }
    :absent => try source.earlier.map(_ => "removed from the source, so its copy stays as it is")
    :unreadable(e) => "{e.reason}"
    :differs(_) => "no longer begins with what was copied, so its copy stays as it is"
    :name_taken => "not copied, as its path clashes with a log that was copied before"
  }

  (source.name, text)
}

fn why_bad(file: BadFile, log: Str) -> Text {
  text = match file.problem {
    :unreadable(e) => "{e.reason}"
    :no_record => "the line at byte 0 {Damage.no_number.text}"
    :begins_later_than_log => "begins later than its log's own file"
  }

  if file.name == log { text } else { "{text}, so nothing is added to {names.spell(log)}" }
}
