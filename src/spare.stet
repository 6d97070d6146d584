// Extends the tree that isn't on show. It starts as the cut before the current one, with whatever
// an interrupted run added to it. Nothing here is durable until the caller syncs the tree.
import file_details
import io
import ./manifest { Entry, Manifest }
import ./names
import ./prefix { Check, Prefix }
import ./survey { Survey }

// The bytes that were copied from this log are in neither tree, and no longer in its source.
pub data Lost { name: Text }

// `current` is none before the first cut, or if someone has removed that tree.
pub type Trees { pub source: read io.Folder, pub current: io.Folder?, pub spare: io.Folder }

// Makes the spare tree hold the survey's cut and nothing else, and returns its manifest.
pub fn Trees.extend(self, found: Survey, check: Check) -> Manifest {
  claim if succeeds { found.is_described_by(result) }
  claim if succeeds { result.keeps_all_of(found.earlier) }

  @prepare(Set.of(found.sources.filter(source => source.is_in_cut()).map(source => source.name)))

  var next = Manifest {}
  for log, source in found.sources {
    invariant every done in 0..log {
      if found.sources[done].is_in_cut() {
        next.logs.get(found.sources[done].name) is some(entry) and found.is_entry_for(done, entry)
      }
    }

    invariant every name, _ in next.logs { found.has_in_cut(name) }

    if not source.is_in_cut() { continue }
    earlier = source.earlier else Entry {}
    file = @catch_up(source.name, earlier, check)

    var copied = earlier.copied, tail_checksum = earlier.tail_checksum
    if source.finding is :traced(traced) and found.stop(log) > copied.size {
      copied = append_traced(file, @source.open(source.name), copied, found.stop(log), traced.seen)
      tail_checksum = prefix.tail_checksum(file, copied.size)
    }

    next.logs[source.name] = Entry {
      copied,
      tail_checksum,
      numbers: found.kept_numbers(log),
      previous: earlier.copied,
      is_rewritten: survey.is_rewritten(earlier, source.finding),
    }

    file.close()
  }

  next
}

// Makes the folders that these files need, and removes everything else. A file with a second hard
// link goes too, since extending it would change somebody's snapshot.
fn Trees.prepare(self, files: Set<Text>) {
  var folders = Set<Text>()
  for name in files { folders.extend(names.folders_above(name)) }

  for entry in @spare.walk(enter: folder => folders.has(folder)) {
    is_wanted = match entry.stat.kind {
      :folder => folders.has(entry.name)
      :file => files.has(entry.name) and file_details.metadata_in(@spare, entry.name)?.links == 1
      else => false
    }

    if not is_wanted { @spare.remove_tree(entry.name, durable: false) }
  }

  for folder in folders { @spare.make_folders(folder, durable: false) }
}

// Makes the spare's file equal to the current cut's, and opens it.
fn Trees.catch_up(self, name: Str, entry: Entry, check: Check) -> io.File {
  file = @spare.open_to_write(name, durable: false)
  is_intact = match check {
    :full => entry.previous.begins(file) catch _ { false }
    :quick => file.size() >= entry.previous.size
  }

  if not is_intact {
    file.close()

    // The next run relies on what this name holds, so the new file takes it only once it's durable.
    @from_either_origin(name, origin => {
      @spare.save_with(name, add => copy_between(origin, Prefix {}, entry.copied, add))
    })

    return @spare.open_to_write(name, create: false)
  }

  cut_back(file, entry.previous.size)
  if entry.previous != entry.copied {
    @from_either_origin(name, origin => {
      cut_back(file, entry.previous.size)
      copy_between(origin, entry.previous, entry.copied, chunk => file.add(chunk))
    })
  }

  file
}

data Mismatch {}

// Calls `fill` with the current cut's file, and with the source if that's missing, damaged or can't
// be read. A log isn't called lost while a failed read may be all that's wrong.
fn Trees.from_either_origin(self, name: Str, fill: fn(io.File) fails Mismatch | io.Error) {
  var failure: io.Error? = none
  if @current is some(current) {
    is_filled = fills_from(current, name, fill) catch e {
      failure = e
      false
    }

    if is_filled { return }
  }

  if fills_from(@source, name, fill) { return }
  if failure is some(e) { fail e }
  fail Lost { name }
}

fn fills_from(tree: io.Folder, name: Str, fill: fn(io.File) fails Mismatch | io.Error) -> Bool {
  origin = tree.open(name) catch io.Error { reason: :missing, .. } { return false }
  fill(origin) catch Mismatch(_) { return false }
  true
}

fn copy_between(origin: io.File, from: Prefix, to: Prefix, add: fn([u8]) fails io.Error) {
  if from.read_on(origin, to.size, add) != to { fail Mismatch {} }
}

fn cut_back(file: io.File, size: Size) {
  if file.size() > size { file.resize(size) }
}

// Appends the source's bytes up to `stop`, and returns the longer prefix. It fails unless the
// source still begins with `seen`, so that only bytes whose references were traced can be shown.
fn append_traced(
  file: io.File,
  source: io.File,
  copied: Prefix,
  stop: Size,
  seen: Prefix,
) -> Prefix {
  claim if succeeds { result.size == stop }

  longer = copied.read_on(source, stop, chunk => file.add(chunk))
  if longer.size != stop or longer.read_on(source, seen.size, _ => {}) != seen {
    fail source.error(:changed)
  }

  // Otherwise a power cut could take these records from the source, and leave them in the copy. A
  // disk that can't be written may have no sync, and has nothing to lose.
  source.sync() catch io.Error { reason: :invalid | :unsupported | :read_only, .. } {}
  longer
}
