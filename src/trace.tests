// Returns the last number, the end of the last whole record, the references and any damage.
fn summary(chunks: [[u8]]) -> Text {
  var catalog = Catalog {}, trace = Trace.after(Numbers.new(), 0)
  for chunk in chunks { trace.add(chunk, edit catalog) }

  var text = "last {trace.log.numbers.last()} end {trace.end}"
  for Reference { record, offset, target, number } in trace.log.references {
    text.add(", {record}@{offset} -> {catalog.names[target]} {number}")
  }

  if trace.damage is some(damage) { text.add(", {damage.name}") }
  text
}

fn traced(text: Str) -> Text { summary([text.bytes]) }

expect traced("") == "last -1 end 0"
expect traced("0\n007 gap\n") == "last 7 end 10"
expect traced("1 a\n2 ack=b:1") == "last 1 end 4"
expect traced("1 a\n2 ack=b:1 x\tack=c/d:e:22\r\n") == "last 2 end 30, 2@4 -> b 1, 2@4 -> c/d:e 22"
expect traced("1 nack=b:1 back=ack=b:2 ack=b:3\n") == "last 1 end 32, 1@0 -> b 3"
expect traced("9223372036854775807\n") == "last 9223372036854775807 end 20"

test "a damaged line ends the trace, and adds nothing to it" {
  (line, damage) = each(
    ("", "no_number"),
    (" 6", "no_number"),
    ("6x", "no_number"),
    ("-6", "no_number"),
    ("9223372036854775808", "no_number"),
    ("5 ack=b:1", "out_of_order"),
    ("4", "out_of_order"),
    ("6 ack=b:1 ack=", "bad_reference"),
    ("6 ack=b", "bad_reference"),
    ("6 ack=:1", "bad_reference"),
    ("6 ack=b:1,", "bad_reference"),
    ("6 ack=../b:1", "bad_reference"),
  )
  expect traced("5 a\n{line}\n7 ack=b:1\n") == "last 5 end 4, {damage}"
}

test "every spelling of a name is the same log" {
  var catalog = Catalog {}
  expect catalog.position_of("a%41") == 0 and catalog.position_of("aA") == 1
  expect catalog.position_of_word("a%2541") == 0 and catalog.position_of_word("a%41") == 1
}

test "a trace is the same wherever its chunks end" {
  text = "1 a\n2 ack=b:17\n3\nx\n4".bytes
  first = each(0..=text.size)
  second = each(first..=text.size)
  expect summary([text[..first], text[first..second], text[second..]]) == summary([text])
}

test "nothing that follows can make a record of a line that doesn't begin with a digit" {
  first = u8(each(0..=255))
  if first.is_digit() or first == '\n' { return }
  line = concat([[first], "6 ack=b:1"])
  split = each(0..=line.size)
  expect summary(["5\n", line[..split], line[split..]]) == "last 5 end 2"
  expect summary(["5\n", line[..split], line[split..], "\n7\n"]) == "last 5 end 2, no_number"
  expect summary(["5\n", line[..split], line[split..], "7\n"]) == "last 5 end 2, no_number"
}

test "whatever the bytes, the trace ends at the end of a line" (bytes: List<u8>) {
  text = concat(["1 a\n2 ack=", bytes])
  var catalog = Catalog {}, trace = Trace.after(Numbers.new(), 0)
  trace.add(text, edit catalog)
  expect text[trace.end - 1] == '\n'
}
