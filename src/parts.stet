// Tells which names are those of a rotated log's parts, such as a.log.1 and a.log-2027-01-09.
import io

// The names that a part's may be made from: the files in the tree, and the logs in the copy.
pub type Stems { names: Set<Text>, longest: Size }

pub fn Stems.of(names: [Text]) -> Stems {
  Stems { names: Set.of(names), longest: names.map(name => Size(name.size)).max() else 0 }
}

// Returns the log that has a part of this name. Any record can make up a name with a million
// endings, so this looks no further than the longest stem goes.
pub fn Stems.log_of(self, name: Str) -> Text? {
  for at in endings_start(name)..min(name.size, @longest + 1) {
    if name[at] is '.' | '-' and @names.has(name[..at]) { return name[..at] }
  }

  none
}

const compressed_endings: List<Text> = [".gz", ".xz", ".bz2", ".zst"]

// Whether this is the name of a part, or of one that's been compressed.
pub fn Stems.has_part(self, name: Str) -> Bool {
  ending = compressed_endings.first_where(ending => name.ends_with(ending)) else ""
  @log_of(name.trim_suffix(ending)) is not none
}

// Returns where a name's endings begin, or its size if it has none.
fn endings_start(name: Str) -> Size {
  var start = Size(name.size)
  for at in reverse 0..name.size {
    if name[at].is_digit() { continue }
    if name[at] is not '.' | '-' or at + 1 == start { break }
    start = at
  }

  start
}

// The files of each log: its parts, and the one that has its own name.
pub type Families { pub readonly stems: Stems, pub readonly files: Map<Text, List<io.Entry>> }

pub fn Families.of(files: [io.Entry], copied_logs: [Text]) -> Families {
  stems = Stems.of(files.map(file => file.name) + copied_logs)
  Families { files: files.group_by(file => stems.log_of(file.name) else file.name), stems }
}
