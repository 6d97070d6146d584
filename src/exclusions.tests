fn covers(pattern: Str, path: Str) -> Bool { Exclusions.of([pattern]).covers(path) }

expect is_pattern(each("a", "*", "a/b", " ", "-a"))
expect not is_pattern(each("", "/", "/a", "a/", "a/b/"))
expect not Exclusions.empty().covers("a")
expect Exclusions.of(["a", "b/c"]).covers(each("a", "b/c"))

test "a pattern with no slash matches a whole name at any depth, and all below it" {
  expect covers("tmp", each("tmp", "n/tmp", "tmp/a", "n/m/tmp/deep/a"))
  expect not covers("tmp", each("tmpa", "atmp", "Tmp", "n/tm/p"))
}

test "a pattern with a slash matches a whole path from the top, and all below it" {
  expect covers("n/*.tmp", each("n/a.tmp", "n/.tmp", "n/a.tmp/b"))
  expect not covers("n/*.tmp", each("n", "a.tmp", "m/n/a.tmp", "n/m/a.tmp", "n/a.tmpx"))
}

test "a star is any number of characters, but never a slash" {
  expect covers("*a*b", each("ab", ".ab", "éa\nb", "abab", "*a*b"))
  expect not covers(each("a*b", "a**b", "a/**/b", "*/*/*"), "a/b")
}

test "every character but a star stands for itself" {
  (pattern, other) = each(
    ("c?", "c1"),
    ("[b]", "b"),
    ("[!b", "a"),
    (`{a,b}`, "a"),
    (`\a`, "a"),
    (`a\`, "a"),
    (`a\*`, "a*"),
    ("!a", "b"),
    ("./a", "a"),
    ("a//b", "a/b"),
    ("é", "É"),
  )
  expect covers(pattern, pattern) and not covers(pattern, other)
}

// A plain model of README.md's rules for patterns.
fn plain_match(pattern: [Char], text: [Char]) -> Bool {
  first = pattern.first() else return text.is_empty()
  if first != '*' {
    return text.first() == first and plain_match(pattern[1..], text[1..])
  }

  plain_match(pattern[1..], text)
    or (text.first() is some(next) and next != '/' and plain_match(pattern, text[1..]))
}

fn plain_covers(pattern: Str, path: Str) -> Bool {
  (folder, name) = path.cut_last('/')
  subject = if pattern.has('/') { path } else { name else path }
  plain_match(pattern.char_list(), subject.char_list())
    or (name is not none and plain_covers(pattern, folder))
}

fn words_up_to(size: Int, letters: Str) -> List<Text> {
  if size == 0 { return [""] }
  words_up_to(size - 1, letters).flat_map(word => letters.char_list().map(next => "{word}{next}"))
    + [""]
}

test "every short pattern covers the paths that a plain search finds" {
  (letters, size) = each(("a*/", 5), (`aé*/?\`, 3))
  words = words_up_to(size, letters).filter(word => is_pattern(word))
  for pattern in words {
    exclusions = Exclusions.of([pattern])
    for path in words {
      expect exclusions.covers(path) == plain_covers(pattern, path)
    }
  }
}
