// Tells which names are those of a rotated log's parts, such as a.log.1 and a.log-2027-01-09.
import io

// The names that a part's may be made from: the files in the tree, and the logs in the copy.
pub type Stems { names: Set<Text>, longest: Size }

pub fn Stems.of(names: [Text]) -> Stems {
  Stems { names: Set.of(names), longest: names.map(name => Size(name.size)).max() else 0 }
}

// Returns the log that has a part of this name. Any record can make up a name with a million
// endings, so this looks no further than the longest stem goes.
pub fn Stems.log_of(self, name: Str) -> Text? {
  for at in endings_start(name)..min(name.size, @longest + 1) {
    if name[at] is '.' | '-' and @names.has(name[..at]) { return name[..at] }
  }

  none
}

const compressed_endings: List<Text> = [".gz", ".xz", ".bz2", ".zst"]

// Whether this is the name of a part, or of one that's been compressed.
pub fn Stems.has_part(self, name: Str) -> Bool {
  ending = compressed_endings.first_where(ending => name.ends_with(ending)) else ""
  @log_of(name.trim_suffix(ending)) is not none
}

// Returns where a name's endings begin, or its size if it has none.
fn endings_start(name: Str) -> Size {
  var start = Size(name.size)
  for at in reverse 0..name.size {
    if name[at].is_digit() { continue }
    if name[at] is not '.' | '-' or at + 1 == start { break }
    start = at
  }

  start
}

// A log's parts, and the file that has its own name. A listing can miss a file that's being
// renamed, so a family is settled only if a second listing found the same `files` under the same
// names. `excluded` has the others, from both listings.
pub data Family {
  files: List<io.Entry> = [],
  excluded: List<io.Entry> = [],
  is_settled: Bool = true,
}

// A `stranded` file is a part of an excluded one that isn't a log in the copy, whose name is given.
// One that was itself copied as a log isn't stranded, and goes on as that.
pub type Families {
  stems: Stems,
  excluded_stems: Stems,
  pub readonly by_log: Map<Text, Family>,
  pub readonly stranded: Map<Text, Text>,
}

pub fn Families.empty() -> Families { Families.of([], [], []) }

pub fn Families.of(
  files: [io.Entry],
  listed_again: [io.Entry],
  copied_logs: [Text],
  excluded: [io.Entry] = [],
) -> Families {
  excluded_stems = Stems.of(excluded.map(file => file.name))
  listed = (files + listed_again).map(file => file.name)
  stems = Stems.of(listed.filter(name => not excluded_stems.has_part(name)) + copied_logs)
  var by_log = Map<Text, Family>(), stranded = Map<Text, Text>()
  for file in files {
    log = stems.log_of(file.name) else file.name
    if not stems.names.has(log) and excluded_stems.log_of(log) is some(excluded_log) {
      stranded[file.name] = excluded_log
    } else {
      by_log.get_or_insert(log, Family {}).files.push(file)
    }
  }

  // A new log that only the second listing found is simply left for the next run.
  copied = Set.of(copied_logs)
  (first, second) = (identities(files), identities(listed_again))
  for (name, _, _) in first.difference(second).union(second.difference(first)) {
    log = stems.log_of(name) else name
    if by_log.has(log) or copied.has(log) {
      by_log.get_or_insert(log, Family {}).is_settled = false
    }
  }

  var met = Set<(Text, Int, Int)>()
  for file in excluded {
    log = stems.log_of(file.name) else file.name
    if (by_log.has(log) or copied.has(log)) and met.add(identity(file)) {
      by_log.get_or_insert(log, Family {}).excluded.push(file)
    }
  }

  Families { stems, excluded_stems, by_log, stranded }
}

// Whether this is the name of a part, even a compressed one, be its file there or not.
pub fn Families.has_part(self, name: Str) -> Bool {
  @stems.has_part(name) or (@excluded_stems.has_part(name) and not @stems.names.has(name))
}

fn identity(file: io.Entry) -> (Text, Int, Int) { (file.name, file.stat.device, file.stat.inode) }

fn identities(files: [io.Entry]) -> Set<(Text, Int, Int)> { Set.of(files.map(identity)) }
