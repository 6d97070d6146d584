expect parse("north/dispatch.log") == "north/dispatch.log"
expect parse("day%20shift%25.log") == "day shift%.log"
expect spell("Zürich/day shift%\n.log") == "Zürich/day%20shift%25%0A.log"
expect spell(system.decode_file_name([0xff, 'a'])) == "%FFa"
expect folders_above("a/b/c") == ["a", "a/b"]
expect first_outside("a/b/c", Set.of(["a"])) == "a/b"
expect first_outside("a/b/c", Set.of(["a", "a/b"])) == "a/b/c"

test "a name stays below the top, and has one form" {
  expect parse(each("", "/a", "a/", "a//b", "./a", "../a", "a/%2E%2E", "a%00", "50%")) is none
}

test "any file's name is spelled as one word that reads back" (bytes: List<u8>) {
  name = system.decode_file_name(concat(["x", bytes.filter(byte => byte != 0 and byte != '/')]))
  expect spell(name).words().count() == 1
  expect parse(spell(name)) == name
}
