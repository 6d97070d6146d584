// A simulated machine lists a folder in one instant, and a real one doesn't. So these tests make a
// torn listing by changing the files after their lengths have been noted. The copy of the log a has
// the one record "1 x".
import system { FakeDisk }
import ./report
import ./survey { Survey, copy_of_a, survey_after }

with Fs, Disk, FileInfo, FileControl = FakeDisk.new()

fn add_to(files: [(Str, Str)]) {
  io.make_folders("live")
  for (name, text) in files { io.Folder.open_to_edit("live").open_to_write(name).add(text) }
}

// The files have `listed` when their lengths are noted, and gain `unseen` straight afterwards.
fn survey_of(listed: [(Str, Str)], unseen: [(Str, Str)]) -> Survey {
  add_to(listed)
  survey_after(
    copy_of_a(),
    RunOptions { is_rotated: true, allows_gaps: true },
    () => add_to(unseen),
  )
}

fn warnings(found: Survey) -> Text {
  report.warnings(found).map(warning => warning.text).join("\n")
}

const changed = "it has changed since it was read"

test "nothing is added to a log if the listing missed a part that was being renamed" {
  found = survey_of([("a.2", "1 x\n"), ("a", "3\n")], unseen: [("a.1", "2\n")])
  expect warnings(found) == "a: {changed}" and found.kept_numbers(0).last() == 1
}

test "nothing is added to a log whose writer moved on to a new part while it was being listed" {
  found = survey_of([("a-1", "1 x\n2\n"), ("a-2", "4\n")], unseen: [("a-1", "3\n")])
  expect warnings(found) == "a-1: {changed}, so nothing is added to a"
  expect found.kept_numbers(0).last() == 1
}

test "a log's newest file may grow while it's being listed" {
  newest = each("a", "a-2")
  found = survey_of([("a-1", "1 x\n"), (newest, "2\n"), ("a-3", "")], unseen: [(newest, "3\n")])
  expect warnings(found) == "" and found.kept_numbers(0).last() == 2
}

// What may be wrong with the log, in the order that it's reported.
table Flaw    | warning: Str {
  missed_part | "a: it has changed since it was read"
  junk_part   | "a.5: the line at byte 0 doesn't begin with a record number, so nothing is added to a"
  grown_part  | "a.2: it has changed since it was read, so nothing is added to a"
  edited_part | "a: no longer begins with what was copied, so its copy stays as it is"
  later_part  | "a.0: begins later than its log's own file, so nothing is added to a"
}

test "a log with several flaws gets one warning, about the first of them" {
  flaws = Flaw.all.filter(_ => each(false, true))
  var listed: List<(Str, Str)> = [("a.3", "1 x\n"), ("a.2", "2\n"), ("a", "4\n")]
  var unseen = List<(Str, Str)>()
  for flaw in flaws {
    match flaw {
      :missed_part => unseen.push(("a.1", "3\n"))
      :junk_part => listed.push(("a.5", "junk\n"))
      :grown_part => unseen.push(("a.2", "3\n"))
      :edited_part => listed[0] = ("a.3", "1 y\n")
      :later_part => listed.push(("a.0", "5\n"))
    }
  }

  expect warnings(survey_of(listed, unseen)) == (flaws.first()?.warning else "")
}
