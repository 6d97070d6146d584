// What a copy holds. It's saved with each cut, so that the next run needn't trace those records.
import bytes { Bytes }
import crc
import ./numbers { Number, Numbers }
import ./prefix { Prefix }

// What was copied from one of a rotated log's files. That began with the record `first`, and `end`
// is the log up to where the piece ends.
pub data Piece { first: Number, end: Prefix, tail_checksum: u64 }

// `previous` is how much of the log the other tree can be trusted to have. That's what the cut
// before this one had, or nothing if that file was found damaged. `pieces` has the files that a
// rotated log was copied from. It and `is_rewritten` also hold the log's standing, which
// rewrites.stet reads and writes. `held_first` is the lowest record that has been traced in a log
// whose copy is still empty.
pub data Entry {
  copied: Prefix = Prefix {},
  tail_checksum: u64 = 0,
  numbers: Numbers = Numbers.new(),
  previous: Prefix = Prefix {},
  is_rewritten: Bool = false,
  pieces: List<Piece> = [],
  held_first: Number? = none,
} where previous.size <= copied.size

// Whatever was copied without --rotated came from one file.
pub fn Entry.all_pieces(self) -> List<Piece> {
  if not @pieces.is_empty() { return @pieces }
  first = @numbers.first() else return []
  [Piece { first, end: @copied, tail_checksum: @tail_checksum }]
}

// Returns the position of the piece that begins with this record.
pub fn find_piece(pieces: [Piece], first: Number) -> Size? {
  position = pieces.partition_point(piece => piece.first < first)
  if pieces.get(position)?.first == first { position } else { none }
}

pub data Manifest { logs: Map<Text, Entry> = Map(), is_rotated: Bool = false }

pub Manifest is Bytes { is_saved = true }

pub spec fn Manifest.has_record(self, name: Text, number: Int) -> Bool {
  @logs.get(name) is some(entry) and entry.numbers.includes(number)
}

// No log, byte or record of the earlier copy has been taken back.
pub spec fn Manifest.keeps_all_of(self, earlier: Manifest) -> Bool {
  every name, before in earlier.logs {
    @logs.get(name) is some(after)
      and before.copied.size <= after.copied.size
      and every number: Int {
        if before.numbers.includes(number) { after.numbers.includes(number) }
      }
  }
}

const checksum_size = 8

pub fn Manifest.encode(self) -> List<u8> {
  body = bytes.encode(self)
  concat([crc.crc64(0, body).be_bytes(), body])
}

// Returns none if the manifest is damaged.
pub fn decode(saved: [u8]) -> Manifest? {
  checksum = try saved.be64(0)
  body = saved[checksum_size..]
  if crc.crc64(0, body) != checksum { return none }
  bytes.try_decode<Manifest>(body)
}
