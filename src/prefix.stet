// The first bytes of a log, known by their size and checksum.
import crc
import io

pub data Prefix { size: Size = 0, checksum: u64 = 0 }

pub fn Prefix.followed_by(self, bytes: [u8]) -> Prefix {
  Prefix { size: @size + bytes.size, checksum: crc.crc64(@checksum, bytes) }
}

// Reads the bytes that follow this prefix, up to the offset `end`, and passes them to `visit`.
// `file` has the log's bytes from the offset `start` on. Returns the prefix that results, which is
// shorter than `end` if the file runs out.
pub fn Prefix.read_on<E>(
  self,
  file: io.File,
  end: Size,
  start: Size = 0,
  visit: fn([u8]) fails E | io.Error,
) -> Prefix {
  require start <= @size <= end

  var longer = self
  file.read_with(at: @size - start, max_bytes: end - @size, chunk => {
    longer = longer.followed_by(chunk)
    visit(chunk)
  })

  longer
}

pub fn Prefix.begins(self, file: io.File) -> Bool {
  Prefix {}.read_on(file, @size, _ => {}) == self
}

// How much of what was copied before is read again, to see that it hasn't changed.
pub type Check = full | quick

pub const tail_size = 4096

// Returns the checksum of the last bytes between two offsets, for a quick check.
pub fn tail_checksum(file: io.File, end: Size, from: Size = 0) -> u64 {
  start = max(end - tail_size, from)
  tail = file.read_exact(start, end - start) else fail file.error(:changed)
  crc.crc64(0, tail)
}
