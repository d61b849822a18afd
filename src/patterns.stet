// Matches paths with the PATHs of a list of services, in which only * is special.
import glob

// `parts` is what lies between the slashes, as glob spells it.
pub type Pattern { text: Text, parts: List<Text> }

// Returns none if a part is empty, . or .., as no path in the folder has one.
pub fn Pattern.parse(text: Str) -> Pattern? {
  if text.split('/').any(part => part is "" | "." | "..") { return none }
  parts = text.split('/').map(part => part.replace(`\`, `\\`).replace("?", `\?`))
  Pattern { text, parts }
}

// Returns the one path that it names, if it has no *.
pub fn Pattern.exact_path(self) -> Text? {
  if @text.has('*') { none } else { @text }
}

pub fn Pattern.matches(self, path: Str) -> Bool {
  path.count("/") + 1 == @parts.size and @may_reach(path)
}

// Whether it matches the path, or could match one below it.
pub fn Pattern.may_reach(self, path: Str) -> Bool {
  var at = 0
  for name in path.split('/') {
    if at == @parts.size or not glob.matches_wildcard(@parts[at], name) { return false }
    at += 1
  }

  true
}

// Finds the first of many patterns to match a path. It only tries those that begin as the path
// does.
pub type Index<T> {
  by_start: Map<List<u8>, List<Indexed<T>>> = Map(),  // by what comes before the first *
  start_sizes: Set<Size> = Set(),
  size: Int = 0,
}

data Indexed<T> { position: Int, pattern: Pattern, value: T }

pub fn Index.new() -> Index<T> { Index {} }

pub fn Index.add(edit self, take pattern: Pattern, take value: T) {
  start = copy pattern.text.cut('*').0.bytes
  @start_sizes.add(start.size)
  @by_start.get_or_insert(start, []).push(Indexed { position: @size, pattern, value })
  @size += 1
}

// Returns the value that was added with that pattern.
pub fn Index.first_match<T: Copy>(self, path: Str) -> T? {
  var first: (Int, T)? = none
  for size in @start_sizes {
    candidates = @by_start.get(path.bytes.slice(0, size) else continue) else continue
    found = candidates.first_where(each => each.pattern.matches(path)) else continue
    if first is some((position, _)) and position < found.position { continue }
    first = (found.position, found.value)
  }

  first?.1
}
