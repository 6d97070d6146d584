import system { FakeDisk }
import ./run_options { RunOptions }

with Fs, Disk, FileInfo, FileControl = FakeDisk.new()

fn write(name: Str, text: Str) { Fs.files["live/{name}"] = copy text.bytes }

fn copied(name: Str) -> Text { io.read_text("copy/current/logs/{name}") }

// Calls `meanwhile` between the tracing and the copying.
fn advance_around<E>(meanwhile: fn() fails E) {
  source = io.Folder.open_to_read("live")
  archive = Archive.load(io.Folder.open_or_create("copy"))
  found = Survey.of(source, archive.manifest)
  meanwhile()
  archive.advance(source, found)
}

fn advance() {
  advance_around(() => {})
}

// Leaves side b on show with two records, and side a with one.
fn advance_twice() {
  write("a", "1\n")
  advance()
  write("a", "1\n2\n")
  advance()
}

test "each run extends the copy to the lengths that it noted" {
  advance_twice()
  write("a", "1\n2\n3\n")
  advance_around(() => write("a", "1\n2\n3\n4\n"))
  expect copied("a") == "1\n2\n3\n"
}

test "a log that's changed after it was traced isn't shown" {
  write("a", "1\n")
  advance()
  write("a", "1\n2 nothing\n")
  changed = each("1\n2 ack=b:1\n", "1\n2 no")
  expect advance_around(() => write("a", changed)) fails io.Error { reason: :changed, .. }
  expect copied("a") == "1\n"
}

test "a log that's changed before its stop isn't shown, though its later records are held back" {
  write("a", "1 nothing\n2 ack=b:1\n")
  expect advance_around(() => write("a", "1 ack=b:1\n2 ack=b:1\n")) fails io.Error {
    reason: :changed,
    ..,
  }

  expect not io.exists("copy/current")
}

test "a record that replaces padding after the tracing is left for the next run" {
  write("a", "1\n\0\0\0\0")
  write("b", "1\n")
  advance_around(() => write("a", "1\n2\n\0\0"))
  expect copied("a") == "1\n" and copied("b") == "1\n"
}

test "a quick run doesn't trust the spare beyond the cut that it last held" {
  advance_twice()
  io.save("copy/.logcut-a/logs/a", "1\nX\n")
  source = io.Folder.open_to_read("live")
  archive = Archive.load(io.Folder.open_to_edit("copy"))
  found = Survey.of(source, archive.manifest, RunOptions { check: :quick })
  archive.advance(source, found, :quick)
  expect copied("a") == "1\n2\n"
}

test "a link that's planted in the spare is removed" {
  advance_twice()
  write("a", "1\n2\n3\n")
  name = each("a", "other")
  io.remove("copy/.logcut-a/logs/{name}")
  spare_tree = io.Folder.open_to_edit("copy/.logcut-a/logs")
  file_details.make_symlink_below(spare_tree, name, "manifest")
  advance()
  expect io.list_names("copy/current/logs") == ["a"] and copied("a") == "1\n2\n3\n"
}

test "a spare file that's a hard link to its source doesn't let a run change the source" {
  advance_twice()
  write("a", "1\n2\n3\n4 tor")
  io.remove("copy/.logcut-a/logs/a")
  file_details.make_hard_link("live/a", "copy/.logcut-a/logs/a")
  advance()
  expect io.read_text("live/a") == "1\n2\n3\n4 tor" and copied("a") == "1\n2\n3\n"
}

test "damage to either side is mended from what's left" {
  advance_twice()
  damage = each("", "X\n", "1\nX\n", "1\n2\n3\n")
  if each(true, false) { io.save("copy/.logcut-a/logs/a", damage) }
  if each(true, false) { io.save("copy/.logcut-b/logs/a", damage) }
  for _ in 0..2 {
    advance()
    expect copied("a") == "1\n2\n"
  }
}

test "a log on show that can't be opened is mended from its source" {
  advance_twice()
  io.remove("copy/.logcut-b/logs/a")
  io.make_folders("copy/.logcut-b/logs/a")
  advance()
  expect copied("a") == "1\n2\n"
}

test "a removed log stays in the copy, even if the spare side is removed too" {
  advance_twice()
  io.remove("live/a")
  if each(true, false) { io.remove_tree("copy/.logcut-a") }
  advance()
  expect copied("a") == "1\n2\n"
}

test "the tree on show is put back if someone removes it" {
  advance_twice()
  io.remove_tree("copy/.logcut-b/logs")
  advance()
  expect copied("a") == "1\n2\n"
}

test "no cut is shown without records that were copied before" {
  advance_twice()
  io.remove("live/a")
  io.save("copy/.logcut-b/logs/a", "1\nX\n")
  expect advance() fails spare.Lost { name: "a" }
}

test "a spare that an interrupted run had caught up mends the tree on show" {
  advance_twice()
  io.save("copy/.logcut-a/logs/a", "1\n2\n")
  io.remove("live/a")
  io.save("copy/.logcut-b/logs/a", "1\nX\n")
  advance()
  expect copied("a") == "1\n2\n"
}

test "a spare that's part of a snapshot mends the tree on show" {
  advance_twice()
  file_details.make_hard_link("copy/.logcut-a/logs/a", "snapshot")
  io.remove("live/a")
  io.save("copy/.logcut-b/logs/a", "X\n2\n")
  advance()
  expect copied("a") == "1\n2\n" and io.read_text("snapshot") == "1\n"
}

test "what an interrupted run left in the spare isn't shown" {
  advance_twice()
  Fs.files["copy/.logcut-a/logs/old/b"] = copy "1 ack=z:1\n".bytes
  advance()
  expect io.list_names("copy/current/logs") == ["a"]
}

test "a snapshot made of hard links doesn't grow" {
  advance_twice()
  file_details.make_hard_link("copy/.logcut-a/logs/a", "snapshot")
  advance()
  expect io.read_text("snapshot") == "1\n" and copied("a") == "1\n2\n"
}

test "a folder that has other things in it is refused" {
  write("a", "1\n")
  Fs.files[each("copy/notes", "copy/current", "copy/.logcut-b/manifest")] = []
  expect advance() fails Refusal.not_a_copy
}

test "a copy that has lost its link isn't taken for an interrupted first run" {
  write("a", "1\n")
  advance()
  io.remove("live/a")
  io.remove("copy/current")
  expect advance() fails Refusal.not_a_copy
  expect io.read_text("copy/.logcut-a/logs/a") == "1\n"
}

test "whichever part of a copy goes missing, the next run erases no log that's left" {
  write("a", "1\n")
  for _ in 0..each(1, 2, 3) { advance() }
  io.remove("live/a")
  lost =
    each("current", ".logcut-a/manifest", ".logcut-b/manifest", ".logcut-a/logs", ".logcut-b/logs")
  top = io.Folder.open_to_edit("copy")
  top.remove_tree(lost)

  was_there = Side.all.any(side => top.exists("{side.folder}/logs/a"))
  advance() catch _ {}
  expect not was_there
    or Side.all.any(side => (top.read_text("{side.folder}/logs/a") catch _ { "" }) == "1\n")
}

test "a link called current that leads to neither side is refused" {
  advance_twice()
  io.remove("copy/current")
  file_details.make_symlink_below(io.Folder.open_to_edit("copy"), current_link, "elsewhere")
  expect advance() fails Refusal.not_a_copy
}

test "a disk that ignores case doesn't let one log overwrite another" {
  Disk.ignores_case = true
  write("A", "1 first\n")
  advance()
  io.remove("live/A")
  write("a", "1 second\n")
  expect advance() fails io.Error { reason: :exists, .. }
  expect copied("A") == "1 first\n"
}

test "whatever names a disk confuses, each log on show has its own records" {
  Disk.ignores_case = true
  logs = each(("A", "a"), ("a", "A"), ("N/a", "n/a"), ("N/a", "n/b"), ("é", "É"), ("N", "n/a"))
  write(logs.0, "1 first\n")
  for _ in 0..each(1, 2) { advance() }
  io.remove_tree("live")
  write(logs.1, "1 second\n")
  for _ in 0..3 {
    advance() catch io.Error(_) {}
    saved = Archive.load(io.Folder.open_to_read("copy"))
    shown = saved.current() else panic("a cut has been shown")
    expect shown.read_text(logs.0) == "1 first\n"
    expect not saved.manifest.logs.has(logs.1) or shown.read_text(logs.1) == "1 second\n"
  }
}

test "the top of a new disk can hold a copy" {
  io.make_folders("copy/lost+found")
  advance_twice()
  expect copied("a") == "1\n2\n"
}

fn switch_to(side: Side, durable: Bool) {
  top = io.Folder.open_to_edit("copy")
  file_details.make_symlink_below(top, next_link, side.folder)
  top.rename(next_link, current_link, durable: durable)
}

test "a power cut leaves a whole cut, even if the run before was killed as it switched" {
  advance_twice()
  switch_to(:first, durable: true)
  switch_to(:second, durable: false)
  write("a", "1\n2\n3\n")

  Disk.power_loss_after = each(0..20)
  advance() catch _ {}
  Disk.restart(each(0..10))
  shown = Archive.load(io.Folder.open_to_read("copy")).manifest.logs.get("a")?.copied.size
  expect copied("a") is "1\n" | "1\n2\n" | "1\n2\n3\n" and shown == copied("a").size
}

test "a power cut doesn't leave the copy ahead of a source that its writer never synced" {
  advance_twice()
  io.open_to_write("live/a").add("3\n")
  advance()
  Disk.restart(each(0..10))
  expect copied("a") == "1\n2\n3\n" and io.read_text("live/a") == "1\n2\n3\n"
}

test "a power cut doesn't leave the copy with a new log whose name the source has lost" {
  advance_twice()
  io.open_to_write("live/b", durable: false).add("1\n")
  advance()
  Disk.restart(0)
  expect copied("b") == "1\n" and io.exists("live/b")
}

test "the source has all that's shown after a power cut, however its writer put it there" {
  advance_twice()
  live = io.Folder.open_to_edit("live")
  name = each("a", "b", "n/b", "n/m/b")
  if name.cut_last('/') is (folder, some(_)) { live.make_folders(folder, durable: false) }
  if each(false, true) {
    live.save(name, "1\n2\n3\n", durable: false)
  } else {
    live.open_to_write(name, durable: false).write_at(0, "1\n2\n3\n")
  }

  advance()
  Disk.restart(each(0..10))
  expect io.Folder.open_to_read("copy/current/logs").read_text(name) == "1\n2\n3\n"
  expect io.Folder.open_to_read("live").read_text(name) == "1\n2\n3\n"
}

// Lets this many of the disk's calls through, and fails the next.
fn advance_with_fault(calls: Int) { advance_around(() => Disk.failing_calls = [calls]) }

test "a read that fails isn't taken for the loss of a log" {
  advance_twice()
  io.remove("live/a")
  advance_with_fault(each(0..150)) catch io.Error(_) {}
  Disk.failing_calls = []
  expect copied("a") == "1\n2\n"
}
