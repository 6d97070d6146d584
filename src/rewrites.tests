import ./numbers { Numbers }
import ./prefix { Prefix }

// The entry of a log that a plain run has copied one record from.
fn one_record() -> Entry {
  var numbers = Numbers.new()
  _ = numbers.add(1)
  Entry { copied: Prefix { size: 2 }, numbers }
}

test "a standing reads back from the manifest, whatever it was before" {
  var entry = one_record()
  is_rotated = each(false, true)
  for standing in [each(Standing.all), each(Standing.all)] {
    standing.save_in(edit entry, is_rotated)
    expect Standing.of(entry) == standing
  }
}

test "a log that's put back in a plain copy keeps no sign of its rewrite" {
  var entry = one_record()
  for standing in [Standing.rewritten, :sound] { standing.save_in(edit entry, is_rotated: false) }
  expect entry == one_record()
}

test "only tracing forgives a rewritten log" {
  finding = each(Finding.differs(:like_rotation), :part_name, :absent, :name_taken)
  expect next(:rewritten, finding) is :rewritten
}

test "a log that may have been rotated is forgiven once it turns out to be a part" {
  expect next(:maybe_rotated, :part_name) is :sound
  expect next(:maybe_rotated, each(Finding.absent, :differs(:like_rotation))) is :maybe_rotated
}
