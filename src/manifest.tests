import codec

fn sample(record_count: Int) -> Manifest {
  var present = Numbers.new()
  for record in 0..record_count { _ = present.add(record * 2) }
  Manifest {
    logs: Map.of_pairs([
      ("a/b.log", Entry { copied: Prefix { size: 9, checksum: 7 }, numbers: present }),
    ]),
  }
}

test "a manifest reads back, even with many gaps in its numbers" {
  manifest = sample(each(0, 3, 200_000))
  expect decode(manifest.encode()) == manifest
}

test "a manifest that's changed or cut short is refused" {
  var saved = sample(3).encode()
  at = each(0..saved.size)
  expect decode(saved[..at]) is none
  saved[at] ^= 1
  expect decode(saved) is none
}

test "a manifest from before --rotated still opens, and each log in it came from one file" {
  saved = codec.from_hex(
    "2d1370a788e01d138184776241618573114223ba39214ed16a8287abfcfa00001fe279d58e3bfc5b"
      + "328109f7a102c090f8bb0102008287abfcfa1fe279d58e3bfc5b3208"
  ) else panic("that's hex")
  opened = decode(saved) else panic("it should open")
  entry = opened.logs["a"]
  expect not opened.is_rotated and entry.copied.size == 8 and entry.numbers.last() == 2
  expect entry.all_pieces()
    == [Piece { first: 1, end: entry.copied, tail_checksum: entry.tail_checksum }]
}
