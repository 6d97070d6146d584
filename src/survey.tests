import file_details
import system { FakeDisk }
import ./prefix { Check, Prefix }

with Fs, Disk, FileInfo, FileControl = FakeDisk.new()

fn write(name: Str, text: Str) { Fs.files["live/{name}"] = copy text.bytes }

fn survey_of(files: [(Str, Str)], earlier: Manifest = Manifest {}) -> Survey {
  for (name, text) in files { write(name, text) }
  Survey.of(io.Folder.open_to_read("live"), earlier)
}

fn Survey.stops(self) -> Text {
  List.filled_by(@sources.size, log => "{@sources[log].name} {@stop(log)}").join(", ")
}

// A copy whose log "a" has the one record "1 x".
pub fn copy_of_a() -> Manifest {
  io.save("copied", "1 x\n")
  var copied = Numbers.new()
  _ = copied.add(1)
  file = io.open("copied")
  entry = Entry {
    copied: Prefix {}.read_on(file, 4, _ => {}),
    tail_checksum: prefix.tail_checksum(file, 4),
    numbers: copied,
  }

  Manifest { logs: Map.of_pairs([("a", entry)]) }
}

test "each log stops before a torn record, or one whose request is missing" {
  survey =
    survey_of([("a", "1 x\n2 tor"), ("n/b", "1 ack=a:1\n2 ack=a:2\n3\n"), ("c", "1 ack=z:1\n")])
  expect survey.stops() == "a 4, c 0, n/b 10, z 0"
  expect survey.kept_numbers(2).last() == 1 and survey.sources[3].finding is :absent
}

test "tracing goes on from the earlier copy" {
  survey = survey_of([("a", "1 x\n2 ack=b:1\n"), ("b", "1 ack=a:1\n")], copy_of_a())
  expect survey.stops() == "a 14, b 10"
}

test "a removed log's copied records can still be referred to" {
  survey = survey_of([("b", "1 ack=a:1\n2 ack=a:2\n")], copy_of_a())
  expect survey.stops() == "a 4, b 10"
}

test "a rewritten log stays as it was copied, and can't be referred to" {
  survey = survey_of([("a", each("", "1 y\n", "1 y\n2\n")), ("b", "1 ack=a:1\n")], copy_of_a())
  expect survey.stops() == "a 4, b 0" and survey.sources[0].finding is :differs(_)
  expect survey.kept_numbers(0).has(1)
}

test "a folder can't take the name of a copied log" {
  survey = survey_of([("a/b", "1\n")], copy_of_a())
  expect survey.stops() == "a 4, a/b 0" and survey.sources[1].finding is :name_taken
}

test "a log can't take the name of a copied folder" {
  entry = copy_of_a().logs["a"]
  survey = survey_of([("n", "1\n")], Manifest { logs: Map.of_pairs([("n/a", entry)]) })
  expect survey.stops() == "n 0, n/a 4" and survey.sources[0].finding is :name_taken
}

test "a rewritten log can't be referred to while it can't be read either" {
  var earlier = copy_of_a()
  standing = each(Standing.maybe_rotated, :rewritten)
  standing.save_in(edit earlier.logs["a"], is_rotated: false)
  write("a", "1 y\n")
  file_details.chmod("live/a", 0)
  survey = survey_of([("b", "1 ack=a:1\n")], earlier)
  expect survey.stops() == "a 4, b 0" and survey.sources[0].standing() == standing
}

test "a log or a folder that can't be read holds back only what refers to it" {
  Fs.files["live/n/a"] = copy "1\n".bytes
  file_details.chmod(if each(true, false) { "live/n" } else { "live/n/a" }, 0)
  survey = survey_of([("b", "1\n2 ack=n/a:1\n")])
  expect survey.stops() == "b 2, n/a 0" and survey.sources[1].finding is :unreadable(_)
}

// Calls `meanwhile` between the noting of the lengths and the tracing.
pub fn survey_after(
  earlier: Manifest,
  options: RunOptions = RunOptions {},
  meanwhile: fn() fails io.Error,
) -> Survey {
  top = io.Folder.open_to_read("live")
  listing = Listing.of(top, options.exclusions)
  meanwhile()
  Survey.within(listing, top, earlier, RunOptions { ..options, check: each(Check.all) })
}

// "a" has been copied before, and has grown.
fn survey_around(meanwhile: fn() fails io.Error) -> Survey {
  write("a", "1 x\n2\n3 tor")
  write("b", "1 ack=a:1\n2 ack=a:2\n3 ack=a:3\n")
  survey_after(copy_of_a(), meanwhile: meanwhile)
}

test "what's written after the lengths were noted is left for the next run" {
  survey = survey_around(() => {
    write("a", "1 x\n2\n3 torn\n4\n")
    write("c", "1\n")
  })

  expect survey.stops() == "a 6, b 20" and survey.kept_numbers(0).last() == 2
  expect survey.sources.all(source => source.finding is :traced(_))
}

test "a log that shrinks after its length was noted stays as it was copied" {
  survey = survey_around(() => write("a", each("1 x\n", "1 x\n2\n", "1 x\n2\n3 to")))
  expect survey.sources[0].finding is :unreadable(io.Error { reason: :changed, .. })
  expect survey.stops() == "a 4, b 10" and survey.kept_numbers(0).last() == 1
}

test "a log that's removed after its length was noted stays as it was copied" {
  survey = survey_around(() => io.remove("live/a"))
  expect survey.sources[0].finding is :absent and survey.stops() == "a 4, b 10"
}

test "a log that was short when its length was noted isn't traced, even if it's put back" {
  write("a", "1")
  survey = survey_after(copy_of_a(), () => write("a", "1 x\n2\n"))
  expect survey.stops() == "a 4" and survey.sources[0].finding is :differs(_)
}
