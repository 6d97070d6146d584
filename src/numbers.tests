type Small = Int where 0 <= it <= 12

test "a log's numbers agree with a plain list" (offered: List<Small>, limit: Small) {
  var numbers = Numbers.new(), plain = List<Int>()
  for number in offered {
    is_higher = plain.all(earlier => earlier < number)
    expect numbers.add(number) == is_higher
    if is_higher { plain.push(number) }
  }

  expect numbers.last() == (plain.last() else before_any)
  expect numbers.count() == plain.size
  for number in -1..=13 {
    expect numbers.has(number) == plain.has(number)
    expect numbers.through(limit).has(number) == (plain.has(number) and number <= limit)
  }
}

test "consecutive numbers take one run, up to the largest" {
  var numbers = Numbers.new()
  for below in reverse 0..1000 { expect numbers.add(Int.max_value() - below) }
  expect numbers.runs.size == 1
  expect numbers.has(Int.max_value()) and not numbers.add(Int.max_value())
}
