fn sample(record_count: Int) -> Manifest {
  var present = Numbers.new()
  for record in 0..record_count { _ = present.add(record * 2) }
  Manifest {
    logs: Map.of_pairs([
      ("a/b.log", Entry { copied: Prefix { size: 9, checksum: 7 }, numbers: present }),
    ]),
  }
}

test "a manifest reads back, even with many gaps in its numbers" {
  manifest = sample(each(0, 3, 200_000))
  expect decode(manifest.encode()) == manifest
}

test "a manifest that's changed or cut short is refused" {
  var saved = sample(3).encode()
  at = each(0..saved.size)
  expect decode(saved[..at]) is none
  saved[at] ^= 1
  expect decode(saved) is none
}
