// Says what the records in some bytes are, for claims. None of this runs, and it shares nothing
// with the code that reads records.

// The bytes are empty, or end at the end of a line.
pub spec fn is_whole(bytes: [u8]) -> Bool { bytes.size == 0 or bytes[bytes.size - 1] == '\n' }

// Returns the finished lines, without their newlines.
pub spec fn lines(bytes: [u8]) -> List<List<u8>> {
  parts = bytes.parts('\n')
  parts[..parts.size - 1]
}

pub spec fn is_blank(byte: u8) -> Bool { byte is ' ' | '\t' | '\r' }

pub spec fn first_word(text: [u8]) -> [u8] {
  text[..text.find_where(byte => is_blank(byte)) else text.size]
}

pub spec fn number_of(line: [u8]) -> Int? { first_word(line).parse_digits(10) }

pub spec fn has_record(bytes: [u8], number: Int) -> Bool {
  any line in lines(bytes) { number_of(line) == number }
}

pub proof fn lines_join(first: [u8], second: [u8]) {
  require is_whole(first)

  claim lines(first + second) == lines(first) + lines(second)

  if first.size > 0 {
    body = first[..first.size - 1]
    prove first == body + ['\n'] + [] and first + second == body + ['\n'] + second
    parts_join(body, '\n', second)
    parts_join(body, '\n', [])
  }
}

pub proof fn records_join(first: [u8], second: [u8]) {
  require is_whole(first)

  claim every number: Int {
    has_record(first + second, number) == (has_record(first, number) or has_record(second, number))
  }

  lines_join(first, second)
}

pub proof fn one_line(line: [u8]) {
  require not line.has('\n')

  claim lines(line + ['\n']) == [line]

  parts_join(line, '\n', [])
}
