// The list that --services gives: each service's name, its program and the paths of its files.
import ./patterns { Index, Pattern }

pub data Line { program: Text?, paths: List<Pattern> }

pub type ServiceList {
  pub readonly lines: Map<Text, Line>,  // by name
  names: Index<Text>,
}

pub table Mistake | message: LogLine {
  too_few_words   | "expected NAME PROGRAM PATH..."
  repeated_name   | "its NAME has been listed already"
  bad_program     | "PROGRAM has to be a full path, or - for none"
  bad_path        | "a PATH can't have an empty, . or .. part"
}

pub data BadLine { number: Int, mistake: Mistake }

pub BadLine is Shown {
  fn text(self) -> LogLine { "line {@number}: {@mistake.message}" }
}

const white_space = ascii_set(" \t\r\u{b}\u{c}")

pub fn ServiceList.empty() -> ServiceList { ServiceList { lines: Map(), names: Index() } }

pub fn ServiceList.parse(text: Str) -> ServiceList {
  var list = ServiceList.empty()
  for at, line in text.lines() {
    words = line.split_in(white_space).filter(word => word != "")
    if words.is_empty() or words[0].starts_with("#") { continue }
    list.add(words) catch mistake { fail BadLine { number: at + 1, mistake } }
  }

  list
}

fn ServiceList.add(edit self, words: [Str]) {
  [name, program, _, ..] = words else fail Mistake.too_few_words
  if @lines.has(name) { fail Mistake.repeated_name }
  if program != "-" and not program.starts_with("/") { fail Mistake.bad_program }
  paths = words[2..].map(word => Pattern.parse(word) else fail Mistake.bad_path)
  for path in paths { @names.add(path, name) }
  @lines[name] = Line { program: if program == "-" { none } else { Text(program) }, paths }
}

pub fn ServiceList.program_of(self, name: Str) -> Text? { @lines.get(name)?.program }

pub fn ServiceList.programs(self) -> Set<Text> {
  Set.of(@lines.filter_map((_, line) => line.program))
}

// Returns the name on the first line that matches the path.
pub fn ServiceList.service_of(self, path: Str) -> Text? { @names.first_match(path) }

// Returns the name on each line with a PATH that could lead to or into a part of the folder.
pub fn ServiceList.services_reaching(self, part: Str) -> List<Text> {
  claim every name: Text { result.has(name) == @may_reach(name, part) }

  @lines.filter_map((name, line) => if line.paths.any(path => path.may_reach(part)) {
    Text(name)
  } else {
    none
  })
}

pub spec fn ServiceList.may_reach(self, name: Str, part: Str) -> Bool {
  @lines.get(name) is some(line) and any path in line.paths { path.may_reach(part) }
}

// Returns the paths at which a regular file counts as a lock file, whatever its name is.
pub fn ServiceList.lock_paths(self) -> Set<Text> {
  Set.of(@lines.values().flat_map(line => line.paths.filter_map(path => path.exact_path())))
}
