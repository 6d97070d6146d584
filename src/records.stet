// Says what the records in some bytes are, for claims. None of this runs. All that it shares with
// the code that reads records is `names.parse`.
import ./names

// The bytes are empty, or end at the end of a line.
pub spec fn is_whole(bytes: [u8]) -> Bool { bytes.size == 0 or bytes[bytes.size - 1] == '\n' }

// Returns the finished lines, without their newlines.
pub spec fn lines(bytes: [u8]) -> List<List<u8>> {
  parts = bytes.parts('\n')
  parts[..parts.size - 1]
}

pub spec fn is_blank(byte: u8) -> Bool { byte is ' ' | '\t' | '\r' }

pub spec fn first_word(text: [u8]) -> [u8] {
  text[..text.find_where(byte => is_blank(byte)) else text.size]
}

pub spec fn number_of(line: [u8]) -> Int? { first_word(line).parse_digits(10) }

pub spec fn has_record(bytes: [u8], number: Int) -> Bool {
  any line in lines(bytes) { number_of(line) == number }
}

// A word that begins with "ack=" starts at this position.
pub spec fn has_reference_at(line: [u8], at: Int) -> Bool {
  0 < at and appears_at(line, "ack=", at) and is_blank(line[at - 1])
}

pub spec data Target { name: Text, number: Int }

// Returns the record that the word at this position refers to, if it's a well-formed reference.
pub spec fn target_at(line: [u8], at: Int) -> Target? {
  if has_reference_at(line, at) { target_of(first_word(line[at + 4..])) } else { none }
}

const longest_list = 1 << 48

pub spec fn target_of(word: [u8]) -> Target? {
  opaque

  colon = word.find_last(':') else return none
  if colon > longest_list { return none }
  name = names.parse(word[..colon]) else return none
  number = word[colon + 1..].parse_digits(10) else return none
  Target { name, number }
}

pub spec fn has_bad_reference(line: [u8]) -> Bool {
  any at in 0..line.size { has_reference_at(line, at) and target_at(line, at) is none }
}

pub proof fn lines_join(first: [u8], second: [u8]) {
  require is_whole(first)

  claim lines(first + second) == lines(first) + lines(second)
}

pub proof fn records_join(first: [u8], second: [u8]) {
  require is_whole(first)

  claim every number: Int {
    has_record(first + second, number) == (has_record(first, number) or has_record(second, number))
  }
}

pub proof fn one_line(line: [u8]) {
  require not line.has('\n')

  claim lines(line + ['\n']) == [line]
}
