fn pattern(text: Str) -> Pattern { Pattern.parse(text) else panic("it's a good PATH") }

fn matches(text: Str, path: Str) -> Bool { pattern(text).matches(path) }

test "a pattern with an empty, . or .. part is refused" {
  expect Pattern.parse(each("/a", "a/", "a//b", ".", "./a", "a/.", "..", "a/../b")) is none
  expect Pattern.parse(each("...", ".a/..b", "*/.*")) is not none
}

test "a pattern matches a whole path, and a star stays within one name" {
  expect matches("postgresql/*5432*", each("postgresql/5432", "postgresql/.s.PGSQL.5432.lock"))
  expect not matches(
    "lab.pid",
    each("lab.pid2", "old-lab.pid", "a/lab.pid", "lab.pid/a", "LAB.pid"),
  )
  expect not matches(each("*", "**", "a*b", "*/*/*"), "a/b")
}

test "only a star is special" {
  name = each("a?c", "a[b]c", `a\bc`, `a{b}c`, `ab\`, `a\?c`)
  expect matches(name, name) and not matches(name, "abc")
  expect matches(`a\*`, `a\bc`) and not matches(`a\*`, "a*")
}

test "a pattern may reach the folders on its way, and what it matches" {
  expect pattern("priv*/a/*.sock").may_reach(each("private", "private/a", "private/a/b.sock"))
  expect not pattern("priv*/a/*.sock").may_reach(each("pri", "private/b", "private/a/b.sock/c"))
}

// The model is the ticket's sentence: * stands for any run of characters but /.
fn plainly_matches(text: [u8], path: [u8]) -> Bool {
  first = text.first() else return path.is_empty()
  if first != '*' {
    return path.first() == first and plainly_matches(text[1..], path[1..])
  }

  plainly_matches(text[1..], path)
    or (path.first() is some(next) and next != '/' and plainly_matches(text, path[1..]))
}

table Piece | text: Str {
  a         | "a"
  b         | "ö"
  star      | "*"
  slash     | "a/a"
}

type Word = List<Piece> where 1 <= it.size <= 3

fn spelled(word: Word) -> Text { word.map(piece => piece.text).join("") }

test "an index finds the first pattern that plainly matches" (
  texts: List<Word>,
  paths: List<Word>,
) {
  var index = Index<Int>()
  for at, text in texts { index.add(pattern(spelled(text)), at) }
  for path in paths {
    expect index.first_match(spelled(path))
      == texts.find_where(text => plainly_matches(spelled(text), spelled(path)))
  }
}
