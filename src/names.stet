// A log's name is its path below the top of the tree, such as north/dispatch.log. In a reference or
// a report it's spelled as one word, with %XX for any byte that wouldn't fit in one.
import system

// Returns the name that a word spells, or none if no file below the top could have it.
pub fn parse(word: [u8]) -> Text? {
  path = try word.percent_decode()
  if path.has(0) { return none }
  name = system.decode_file_name(path)
  if name.split('/').any(step => step is "" | "." | "..") { return none }
  name
}

pub fn spell(name: Str) -> Text {
  var word = ""
  for char in name.chars {
    is_undecoded_byte = Int(char) >= 0x10fe00  // See system.decode_file_name.
    if char is ' ' | '%' or char.is_space() or char.is_unsafe_to_print() or is_undecoded_byte {
      for byte in system.raw_name_bytes("{char}") { word.add("%{Int(byte).hex(2).upper_ascii()}") }
    } else {
      word.push_char(char)
    }
  }

  word
}

// Returns the folders that a name is in, as "a" and "a/b" for a/b/c.
pub fn folders_above(name: Str) -> List<Text> {
  var folders = List<Text>()
  for at, byte in name.bytes {
    if byte == '/' { folders.push(name[..at]) }
  }

  folders
}

// Returns the name up to its first step that isn't one of these folders. Any record can make up a
// name with a million steps, so this looks no deeper than the folders go.
pub fn first_outside(name: Str, folders: Set<Text>) -> Str {
  for at, byte in name.bytes {
    if byte == '/' and not folders.has(name[..at]) { return name[..at] }
  }

  name
}
