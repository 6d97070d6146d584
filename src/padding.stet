// Reads a log whose writer may be overwriting the zeros that pad it. A plain read could join zeros
// that have since been replaced to the bytes that now follow them, and make a line that never was.
import io

const zeros: List<u8> = List.filled(4096, u8(0))

// Passes on the bytes between two offsets, as they were at some moment, or fewer if the file runs
// out. Zeros are held back. If anything turns up after them, the writer has gone by, so they're
// read again.
pub fn read<E>(file: io.File, start: Size, end: Size, visit: fn([u8]) fails E | io.Error) {
  require start <= end

  var passed = start, at = start
  file.read_with(at: start, max_bytes: end - start, chunk => {
    if passed == at and not chunk.has(0) {
      visit(chunk)
      passed += chunk.size
    } else if not is_all_zeros(chunk) and chunk.find_last_where(byte => byte != 0) is some(last) {
      written = at + last + 1
      file.read_with(at: passed, max_bytes: written - passed, again => {
        visit(again)
        passed += again.size
      })

      if passed < written { fail file.error(:changed) }
    }

    at += chunk.size
  })

  while passed < at {
    some_zeros = zeros.first_items(at - passed)
    visit(some_zeros)
    passed += some_zeros.size
  }
}

// This is much quicker than a search, byte by byte, through gigabytes of padding.
fn is_all_zeros(chunk: [u8]) -> Bool {
  chunk.chunks(zeros.size).all(part => zeros.starts_with(part))
}
