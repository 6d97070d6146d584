// Lists a tree, and notes the length of each file in it.
import io
import ./exclusions { Exclusions }
import ./manifest { Manifest }
import ./names
import ./parts { Families }

// `lengths` and `files` have the regular files, `folders` the folders that were read, `unlisted`
// those that couldn't be, and `skipped` the links, pipes and devices. What the `exclusions` match
// is only in `excluded`, which doesn't have what's below an excluded folder.
pub type Listing {
  pub readonly exclusions: Exclusions,
  pub readonly lengths: Map<Text, Size> = Map(),
  files: List<io.Entry> = [],
  folders: Set<Text> = Set(),
  pub readonly unlisted: Map<Text, io.Error> = Map(),
  pub readonly skipped: Set<Text> = Set(),
  excluded: Map<Text, io.Stat> = Map(),
}
  // A file is traced only if its length was noted, so none that's excluded is.
  claim every name, _ in @lengths { not @exclusions.covers(name) }

// Every length is noted before any log is read, so that they're as close in time as they can be.
pub fn Listing.of(top: io.Folder, exclusions: Exclusions) -> Listing {
  claim if succeeds { identical(result.exclusions, exclusions) }

  var listing = Listing { exclusions }
  entries = list_tree(top, exclusions, (folder, e) => listing.unlisted[copy folder] = e)
  for entry in entries {
    if exclusions.covers(entry.name) {
      listing.excluded[entry.name] = entry.stat
      continue
    }

    match entry.stat.kind {
      :file => {
        listing.lengths[entry.name] = Size(entry.stat.size)
        listing.files.push(entry)
      }
      :folder => if not listing.unlisted.has(entry.name) { listing.folders.add(entry.name) }
      else => listing.skipped.add(entry.name)
    }
  }

  listing
}

// An excluded folder isn't even read, so it may be huge or private.
fn list_tree(
  top: io.Folder,
  exclusions: Exclusions,
  on_failure: fn(Str, io.Error),
) -> List<io.Entry> {
  top.walk(enter: folder => not exclusions.covers(folder), on_failure: on_failure)
}

// Lists the tree again, and groups its files by their rotated logs. A folder that can't be read has
// been noted already, or else its logs will seem to have changed.
pub fn Listing.families(self, top: io.Folder, earlier: Manifest) -> Families {
  var files = List<io.Entry>(), excluded = List<io.Entry>()
  for name, stat in @excluded {
    if stat.kind is :file { excluded.push(io.Entry { name, stat }) }
  }

  for entry in take list_tree(top, @exclusions, (_, _) => {}) {
    if entry.stat.kind is not :file { continue }
    if @exclusions.covers(entry.name) { excluded.push(entry) } else { files.push(entry) }
  }

  Families.of(@files, files, earlier.logs.keys(), excluded)
}

pub fn Listing.has_folder(self, name: Str) -> Bool { @folders.has(name) or @unlisted.has(name) }

// Returns the failure, if a folder that couldn't be read has this name or is above it.
pub fn Listing.failure_at(self, name: Str) -> io.Error? {
  @unlisted.get(names.first_outside(name, @folders))
}

// Whether a link, a pipe or a device has this name, or that of a folder above it.
pub fn Listing.skips(self, name: Str) -> Bool { @skipped.has(names.first_outside(name, @folders)) }

// Whether something that's in the tree, and is excluded, may hide a log of this name. A pattern
// that matches only a name that someone has made up hides nothing. An excluded folder isn't read,
// so any log may be there.
pub fn Listing.excludes(self, name: Str) -> Bool {
  step = names.first_outside(name, @folders)
  stat = @excluded.get(step) else return false
  match stat.kind {
    :file => step == name
    :folder => step != name
    else => true
  }
}
