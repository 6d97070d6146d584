// Extends the tree that isn't on show. It starts as the cut before the current one, with whatever
// an interrupted run added to it. Nothing here is durable until the caller syncs the tree.
import file_details
import io
import ./exclusions { Exclusions }
import ./findings { Stretch }
import ./manifest { Entry, Manifest, Piece }
import ./names
import ./numbers { Number }
import ./peek
import ./prefix { Check, Prefix }
import ./survey { Survey }

// The bytes that were copied from this log are in neither tree, and no longer in its source.
pub data Lost { name: Text }

// `current` is none before the first cut, or if someone has removed that tree.
pub type Trees {
  pub source: read io.Folder,
  pub exclusions: read Exclusions,
  pub current: io.Folder?,
  pub spare: io.Folder,
}

// Makes the spare tree hold the survey's cut and nothing else, and returns its manifest.
pub fn Trees.extend(self, found: Survey, check: Check) -> Manifest {
  proved require identical(@exclusions, found.listing.exclusions)

  claim if succeeds { found.is_described_by(result) }
  claim if succeeds { result.keeps_all_of(found.earlier) }
  claim if succeeds { result.is_rotated == found.is_rotated }

  @prepare(Set.of(found.sources.filter(source => source.is_in_cut()).map(source => source.name)))

  var next = Manifest { is_rotated: found.is_rotated }, grown = List<Text>()
  for log, source in found.sources {
    invariant every done in 0..log {
      if found.sources[done].is_in_cut() {
        next.logs.get(found.sources[done].name) is some(entry) and found.is_entry_for(done, entry)
      }
    }

    invariant every name, _ in next.logs { found.has_in_cut(name) }

    if not source.is_in_cut() { continue }
    earlier = source.earlier else Entry {}
    file = @catch_up(source.name, found.parts_of(source.name), earlier, check)

    var copied = earlier.copied, tail_checksum = earlier.tail_checksum
    is_joined = found.is_rotated and source.finding is :traced(_)
    var pieces = if is_joined { earlier.all_pieces() } else { earlier.pieces }
    if source.finding is :traced(traced) and found.stop(log) > copied.size {
      copied = @append(file, traced.stretches, copied, found.stop(log), edit pieces)
      grown.push(source.name)
    }

    // A quick run may have taken the tails from a damaged file, which a full one has now mended.
    if check is :full { renew_tails(edit pieces, file) }
    if check is :full or copied != earlier.copied {
      tail_checksum = prefix.tail_checksum(file, copied.size)
    }

    var extended = Entry {
      copied,
      tail_checksum,
      numbers: found.kept_numbers(log),
      previous: @trusted_part(source.name, earlier, check),
      pieces,
      held_first: found.held_first(log),
    }

    source.standing().save_in(edit extended, found.is_rotated)
    next.logs[source.name] = extended
    file.close()
  }

  @sync_names(grown)
  next
}

// Appends the log's bytes up to `stop` from the files that they were traced in, and returns the
// longer prefix. A rotated log gets a piece for each of those files.
fn Trees.append(
  self,
  file: io.File,
  stretches: [Stretch],
  from: Prefix,
  stop: Size,
  edit pieces: List<Piece>,
) -> Prefix {
  proved require from.size < stop and stretches.last() is some(last) and stop <= last.seen.size
  proved require every stretch in stretches { not @exclusions.covers(stretch.file) }

  claim if succeeds { result.size == stop }

  var copied = from
  for stretch in stretches {
    end = min(stop, stretch.seen.size)
    if end <= copied.size { continue }
    copied = append_traced(file, @open_source(stretch.file), stretch, copied, end)
    first = stretch.first else continue
    if pieces.last()?.first == first { _ = pieces.pop() }
    tail_checksum = prefix.tail_checksum(file, end, from: stretch.start)
    pieces.push(Piece { first, end: copied, tail_checksum })
  }

  copied
}

fn renew_tails(edit pieces: [Piece], file: io.File) {
  var start = Size(0)
  for edit piece in pieces {
    piece.tail_checksum = prefix.tail_checksum(file, piece.end.size, from: start)
    start = piece.end.size
  }
}

// Otherwise a power cut could take these logs' names from the source, and leave them in the copy.
fn Trees.sync_names(self, logs: [Text]) {
  var folders = Set<Text>()
  for name in logs { folders.extend(names.folders_above(name)) }
  for folder in folders { sync_if_able(() => @source.subfolder(folder).sync()) }
  if not logs.is_empty() { sync_if_able(() => @source.sync()) }
}

// A disk that can't be written may have no sync, and has nothing to lose.
fn sync_if_able(sync: fn() fails io.Error) {
  sync() catch io.Error { reason: :invalid | :unsupported | :read_only, .. } {}
}

// Makes those of these files that are missing, and their folders, and removes everything else.
fn Trees.prepare(self, files: Set<Text>) {
  var folders = Set<Text>(), found = Set<Text>()
  for name in files { folders.extend(names.folders_above(name)) }

  for entry in @spare.walk(enter: folder => folders.has(folder)) {
    if entry.stat.kind is :file and files.has(entry.name) {
      found.add(entry.name)
    } else if entry.stat.kind is not :folder or not folders.has(entry.name) {
      @spare.remove_tree(entry.name, durable: false)
    }
  }

  for folder in folders { @spare.make_folders(folder, durable: false) }

  // This fails where two logs would share a file, as on a disk that ignores case.
  for name in files.difference(found) { @spare.create_new(name, replacing: none).close() }
}

// Makes the spare's file equal to the current cut's, and opens it. It may have the only good copy
// of some bytes, so none is dropped until it has been found elsewhere.
fn Trees.catch_up(self, name: Str, parts: [Text], entry: Entry, check: Check) -> io.File {
  is_extendable = @can_extend(name, entry, check) catch _ { false }
  if not is_extendable { @rebuild(name, parts, entry) }

  file = @spare.open_to_write(name, create: false)
  if is_extendable {
    if file.size() > entry.previous.size { file.resize(entry.previous.size) }
    @copy_from(:current, name, entry.previous, entry.copied, chunk => file.add(chunk))
  }

  file
}

// Whether the spare has the older bytes, and the tree on show the newer. Extending a file that has
// a second hard link would change somebody's snapshot.
fn Trees.can_extend(self, name: Str, entry: Entry, check: Check) -> Bool {
  file = file_details.metadata_in(@spare, name) else return false
  if file.links > 1 or file.size < entry.previous.size { return false }
  if check is :full and not @has(:spare, name, Prefix {}, entry.previous) { return false }
  @has(:current, name, entry.previous, entry.copied)
}

// Each span of the log is taken from wherever it's still whole. A span lies within one piece, since
// the source may have only some of a rotated log's files.
fn Trees.rebuild(self, name: Str, parts: [Text], entry: Entry) {
  // A part that can't be told by its first number is tried for every piece.
  firsts = parts.map(part => (part, @opening_number(part)))
  var spans = List<(Origin, Prefix, Prefix)>(), from = Prefix {}
  for piece in entry.all_pieces() {
    var origins: List<Origin> = [:current, :spare, :source(name, from.size)]
    for (part, first) in firsts {
      if first is none or first == piece.first { origins.push(:source(part, from.size)) }
    }

    for to in [entry.previous, piece.end] {
      if not from.size < to.size <= piece.end.size { continue }
      spans.push((@origin_of(origins, name, from, to), from, to))
      from = to
    }
  }

  if from != entry.copied { panic("a log's pieces end where its copy does") }

  // The next run relies on what this name holds, so the new file takes it only once it's durable.
  @spare.save_with(name, add => {
    for (origin, start, end) in spans { @copy_from(origin, name, start, end, add) }
  })
}

// A piece is known by the opening number of its file. This is none if the part is missing or
// excluded, or can't be read.
fn Trees.opening_number(self, part: Str) -> Number? {
  file = try (@open(:source(part, 0), part) catch _ { none })
  peek.opening_number(file, file.size()) catch _ { none }
}

// The tree on show is the next run's spare, and a quick run doesn't reread that. So a full run
// does, and trusts none of a file that's damaged.
fn Trees.trusted_part(self, name: Str, entry: Entry, check: Check) -> Prefix {
  is_trusted = check is :quick or (@has(:current, name, Prefix {}, entry.copied) catch _ { false })
  if is_trusted { entry.copied } else { Prefix {} }
}

// Where bytes that were copied before may be found. A file of the source begins at the log's byte
// `start`.
type Origin = current | spare | source(file: Text, start: Size)

fn Origin.start(self) -> Size {
  if self is :source(_, start) { start } else { 0 }
}

// A log isn't called lost while a failed read may be all that's wrong.
fn Trees.origin_of(self, origins: [Origin], name: Str, from: Prefix, to: Prefix) -> Origin {
  var failure: io.Error? = none
  for origin in origins {
    has_bytes = @has(origin, name, from, to) catch e {
      failure = e
      continue
    }

    if has_bytes { return origin }
  }

  if failure is some(e) { fail e }
  fail Lost { name }
}

// Whether this tree's file has the bytes that lead from one prefix to the other.
fn Trees.has(self, origin: Origin, name: Str, from: Prefix, to: Prefix) -> Bool {
  from == to
    or (@open(origin, name) is some(file)
      and from.read_on(file, to.size, origin.start(), _ => {}) == to)
}

fn Trees.copy_from(
  self,
  origin: Origin,
  name: Str,
  from: Prefix,
  to: Prefix,
  add: fn([u8]) fails io.Error,
) {
  if from == to { return }
  file = @open(origin, name) else fail @spare.error(name, :changed)
  if from.read_on(file, to.size, origin.start(), add) != to { fail file.error(:changed) }
}

// Returns none if the tree has no such file, or if it's excluded from the source.
fn Trees.open(self, origin: Origin, name: Str) -> io.File? {
  match origin {
    :current => some((try @current).open(name))
    :spare => some(@spare.open(name))
    :source(file, _) => if @exclusions.covers(file) { none } else { some(@open_source(file)) }
  } catch io.Error { reason: :missing, .. } {
    none
  }
}

// Every file of the source that's copied from, or mended from, is opened here.
fn Trees.open_source(self, file: Str) -> io.File {
  proved require not @exclusions.covers(file)

  @source.open(file)
}

// Appends the source's bytes up to `stop`, and returns the longer prefix. It fails unless the
// source still has all the stretch's records, so that only bytes whose references were traced can
// be shown. What followed them may have been padding, and have been overwritten.
fn append_traced(
  file: io.File,
  source: io.File,
  stretch: Stretch,
  copied: Prefix,
  stop: Size,
) -> Prefix {
  claim if succeeds { result.size == stop }

  Stretch { start, whole, .. } = stretch
  longer = copied.read_on(source, stop, start, chunk => file.add(chunk))
  if longer.size != stop or longer.read_on(source, whole.size, start, _ => {}) != whole {
    fail source.error(:changed)
  }

  // Otherwise a power cut could take these records from the source, and leave them in the copy.
  sync_if_able(() => source.sync())
  longer
}
