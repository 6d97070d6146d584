// What a copy holds. It's saved with each cut, so that the next run needn't trace those records.
import bytes { Bytes }
import crc
import ./numbers { Numbers }
import ./prefix { Prefix }

// `previous` is how much of the log the other tree can be trusted to have. That's what the cut
// before this one had, or nothing if that file was found damaged. `is_rewritten` says that the
// source didn't begin with the copy when they were last compared.
pub data Entry {
  copied: Prefix = Prefix {},
  tail_checksum: u64 = 0,
  numbers: Numbers = Numbers.new(),
  previous: Prefix = Prefix {},
  is_rewritten: Bool = false,
} where previous.size <= copied.size

pub data Manifest { logs: Map<Text, Entry> = Map() }

pub Manifest is Bytes { is_saved = true }

pub spec fn Manifest.has_record(self, name: Text, number: Int) -> Bool {
  @logs.get(name) is some(entry) and entry.numbers.includes(number)
}

// No log, byte or record of the earlier copy has been taken back.
pub spec fn Manifest.keeps_all_of(self, earlier: Manifest) -> Bool {
  every name, before in earlier.logs {
    @logs.get(name) is some(after)
      and before.copied.size <= after.copied.size
      and every number: Int {
        if before.numbers.includes(number) { after.numbers.includes(number) }
      }
  }
}

const checksum_size = 8

pub fn Manifest.encode(self) -> List<u8> {
  body = bytes.encode(self)
  concat([crc.crc64(0, body).be_bytes(), body])
}

// Returns none if the manifest is damaged.
pub fn decode(saved: [u8]) -> Manifest? {
  checksum = try saved.be64(0)
  body = saved[checksum_size..]
  if crc.crc64(0, body) != checksum { return none }
  bytes.try_decode<Manifest>(body)
}
