// How a run mends a damaged copy, from its other tree or from the source.
import crc
import file_details
import io
import server/scenarios {
  CommandResult, main_host, read_file, remove_file, run_command, write_file,
}
import /src/archive { Archive }
import ./machine { copied, extend_copy, extend_from, flags, nothing_new, on_machine }
import ./source_tree { append, records, shift_files, whole_records }

// What may befall the log n/a in one of the copy's trees.
pub type Harm =
  | older_record_changed
  | newer_record_changed
  | cut_short
  | removed
  | unreadable
  | folder_for_file
  | link_for_file
  | file_for_folder
  | link_for_folder

const both_records = "1 older\n2 newer\n"

// Leaves side b on show with both records, and side a with the older one.
pub fn with_two_cuts(scene: fn()) {
  on_machine([("live/n/a", "1 older\n")], () => {
    expect extend_copy().exit_code == 0
    write_file("live/n/a", both_records)
    expect extend_copy().exit_code == 0
    scene()
  })
}

pub fn Harm.befall(self, side: Str) {
  main_host().run_function(() => {
    logs = io.Folder.open_to_edit("copy/.logcut-{side}/logs")
    text = logs.read_text("n/a")
    logs.remove_tree(if self is :file_for_folder | :link_for_folder { "n" } else { "n/a" })
    match self {
      :older_record_changed => logs.save("n/a", text.replace("older", "wrong"))
      :newer_record_changed => logs.save("n/a", text.replace("newer", "wrong"))
      :cut_short => logs.save("n/a", text[..2])
      :removed => {}
      :unreadable => logs.save("n/a", text, mode: 0x80)  // Its owner may only write it.
      :folder_for_file => logs.make_folders("n/a")
      :link_for_file => file_details.make_symlink_below(logs, "n/a", "elsewhere")
      :file_for_folder => logs.save("n", text)
      :link_for_folder => file_details.make_symlink_below(logs, "n", "elsewhere")
    }
  })
}

test "a log that's still in the source is mended, whatever has befallen it" with scenarios {
  with_two_cuts(() => {
    if each(false, true) {
      each(Harm.all.filter(harm => harm is not :unreadable)).befall("a")
    }

    each(Harm.all).befall("b")
    expect extend_copy().exit_code == 0 and copied("n/a") == both_records
    expect run_command("verify copy").exit_code == 0
  })
}

test "one full run mends a log that's damaged in both trees" with scenarios {
  on_machine([("live/a", "1 old\n")], () => {
    for _ in 0..2 { expect extend_copy().exit_code == 0 }
    for side in ["a", "b"] { write_file("copy/.logcut-{side}/logs/a", "1 bad\n") }
    for options in ["", "--quick", "--quick", ""] {
      expect extend_copy(options).exit_code == 0 and copied("a") == "1 old\n"
    }
  })
}

test "a run that can't mend the copy says so, and leaves it on show" with scenarios {
  on_machine([("live/a", "1\n2\n")], () => {
    expect extend_copy().exit_code == 0
    remove_file("live/a")
    write_file("copy/.logcut-a/logs/a", "1\nX\n")
    expect extend_copy() == CommandResult {
      exit_code: 2,
      stderr: "logcut: the copy of a is damaged, and its source can't mend it\n",
    }

    expect copied("a") == "1\nX\n"
  })
}

// Returns those of the two records that either tree has in the right place.
fn surviving_records() -> List<Text> {
  texts = main_host().run_function(() => ["a", "b"].map(side => {
    io.Folder.open_to_read("copy").read_text(".logcut-{side}/logs/n/a") catch _ { "" }
  }))

  whole_records(both_records).filter(record => {
    texts.any(text => text.find_bytes(record) == both_records.find_bytes(record))
  })
}

test "a run loses no record that either tree has, and mends a log that has them all"
    with scenarios {
  set_time_limit(120s)
  with_two_cuts(() => {
    remove_file("live/n/a")
    write_file("live/other", "")

    // An interrupted run may have caught the spare up, and a snapshot may share its file.
    spare_file: Path = "copy/.logcut-a/logs/n/a"
    if each(false, true) { write_file("copy/.logcut-a/logs/n/a", both_records) }
    if each(false, true) {
      each(Harm.older_record_changed, :newer_record_changed, :cut_short).befall("a")
    }

    if each(false, true) {
      main_host().run_function(() => file_details.make_hard_link(spare_file, "snapshot"))
    }

    each(Harm.all).befall("b")

    before = surviving_records()
    result = extend_copy()
    expect surviving_records() == before
    if before.size == 2 {
      expect result.exit_code == 0 and copied("n/a") == both_records
    } else {
      expect result.exit_code == 2
    }
  })
}

test "an excluded log's copy is mended from the other tree, but never from its source"
    with scenarios {
  options = flags(is_rotated: each(false, true), patterns: [each("n", "a")])
  with_two_cuts(() => {
    Harm.older_record_changed.befall("b")
    Harm.older_record_changed.befall("a")
    expect extend_copy(options) == CommandResult {
      exit_code: 2,
      stderr: "logcut: the copy of n/a is damaged, and its source can't mend it\n",
    }

    expect surviving_records() == ["2 newer\n"]
    write_file("copy/.logcut-a/logs/n/a", "1 older\n")
    expect extend_copy(options).exit_code == 0 and copied("n/a") == both_records
  })
}

test "a quick run doesn't bring back damage that a full one has mended" with scenarios {
  with_two_cuts(() => {
    Harm.older_record_changed.befall("b")
    expect run_command("verify copy").exit_code == 1
    expect extend_copy().exit_code == 0 and run_command("verify copy").exit_code == 0
    expect extend_copy("--quick").exit_code == 0 and copied("n/a") == both_records
  })
}

test "once a full run or verify has passed, no quick run shows damage" with scenarios {
  set_time_limit(120s)
  with_two_cuts(() => {
    if each(false, true) { expect extend_copy().exit_code == 0 }
    for side in each("a", "b", "a b").words() {
      each(Harm.older_record_changed, :newer_record_changed, :cut_short, :removed).befall(side)
    }

    check = each("verify copy", "extend live copy")
    if run_command(check).exit_code != 0 {
      expect check == "verify copy" and extend_copy().exit_code == 0
    }

    for _ in 0..3 {
      expect run_command("verify copy").exit_code == 0 and copied("n/a") == both_records
      expect extend_copy("--quick").exit_code == 0
    }
  })
}

test "after a mend, no quick run calls a sound log rewritten" with scenarios {
  on_machine([("live/a", "1 aaa\n")], () => {
    for _ in 0..2 { expect extend_copy().exit_code == 0 }
    write_file("copy/.logcut-a/logs/a", "1 aXa\n")
    write_file("live/a", "1 aaa\n2 b\n")
    for command in ["extend --quick live copy", "extend live copy", "verify copy"] {
      expect run_command(command).exit_code == 0
    }

    for _ in 0..4 {
      expect extend_copy("--quick") == CommandResult { stdout: nothing_new }
    }
  })
}

// Leaves side b on show with the records 1 to 5, and side a with 1 to 3.
pub fn copy_twice() {
  expect extend_from("--rotated", [("a.1", "1\n2\n"), ("a", "3\n")]).exit_code == 0
  expect extend_from("", [("a.2", "1\n2\n"), ("a.1", "3\n4\n"), ("a", "5\n")]).exit_code == 0
}

test "a damaged record is mended from its part, even if the other parts have gone" with scenarios {
  number = each(1..=5)
  part = ["1\n2\n", "3\n4\n", "5\n"][(number - 1) / 2]
  damaged = records(1, 5).replace("{number}", "X")
  on_machine(() => {
    copy_twice()
    for side in ["a", "b"] { write_file("copy/.logcut-{side}/logs/a", damaged) }
    expect extend_from("", [("a", "6\n")]) == CommandResult {
      exit_code: 2,
      stderr: "logcut: the copy of a is damaged, and its source can't mend it\n",
    }

    expect extend_from("--exclude a.7", [("a.7", part), ("a", "6\n")]).exit_code == 2
    expect extend_from("", [("a.7", part), ("a", "6\n")]).exit_code == 0
      and copied("a") == records(1, 6)
    expect run_command("verify copy").exit_code == 0
  })
}

// Otherwise each quick run would have to reread the log, which is shorter than a tail.
fn has_sound_tails(text: Str) -> Bool {
  main_host().run_function(() => {
    archive = Archive.load(io.Folder.open_to_read("copy"))
    entry = archive.manifest.logs["a"]
    starts = [Size(0)] + entry.pieces.map(piece => piece.end.size)
    entry.tail_checksum == crc.crc64(0, text)
      and entry.pieces.map(piece => piece.tail_checksum)
        == List.filled_by(entry.pieces.size, at => crc.crc64(0, text[starts[at]..starts[at + 1]]))
  })
}

// A run follows each of these. It may find either tree damaged.
data Day { damages: [Bool; 2], grows: Bool, rotates: Bool, is_quick: Bool }

test "a log that has only gained records raises no alarm, whatever befalls its copy" (
  is_rotated: Bool,
  days: List<Day>,
) with scenarios {
  set_time_limit(120s)
  var last = 1
  on_machine(() => {
    for _ in 0..2 {
      expect extend_from(flags(is_rotated: is_rotated), [("a", "1\n")]).exit_code == 0
    }

    for day in days.first_items(8) {
      for at, side in ["a", "b"] {
        path = "copy/.logcut-{side}/logs/a"
        if day.damages[at] {
          write_file(path, (read_file(path) else "").replace("\n", "X"))
        }
      }

      if day.rotates and is_rotated { shift_files(from: 0) }
      if day.grows { last += 1 }
      append("a", if day.grows { records(last, last) } else { "" })
      result = extend_copy(flags(is_quick: day.is_quick))
      expect result.exit_code == 0 and result.stderr == ""
      expect day.is_quick or (copied("a") == records(1, last) and has_sound_tails(records(1, last)))
    }
  })
}
