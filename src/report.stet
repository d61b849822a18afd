// Words a survey for people: each service's verdict, and then its evidence. For scripts, it lists
// the stale files.
import codec
import system
import ./facts { Bearer, BlindSpot, Displaced, Grip, Item, Process, Service, Survey }
import ./settlement { Witness }
import ./stale_files
import ./verdicts { Evidence, Judgment, Verdict }

pub data Report { text: Text, is_all_live: Bool }

pub fn of(survey: Survey) -> Report {
  spec due = verdicts.judge_all(survey)
  spec judged = due.map(judgment => judgment.verdict)

  // Each service has one section, in order, and nothing follows them but the footer.
  claim result.text
    == range_list(0, survey.services.size)
        .flat_map(at => section(survey.services[at], due[at]).bytes)
      + footer(survey, judged)
  claim result.is_all_live
    == (judged.all(verdict => verdict is :live) and survey.not_found.is_empty())

  judgments = verdicts.judge_all(survey)
  var text = ""
  for at, service in survey.services {
    invariant text
      == range_list(0, at).flat_map(each => section(survey.services[each], due[each]).bytes)

    text.add(section(service, judgments[at]))
  }

  seen = judgments.map(judgment => judgment.verdict)
  text.add(footer(survey, seen))
  Report {
    text,
    is_all_live: seen.all(verdict => verdict is :live) and survey.not_found.is_empty(),
  }
}

// Returns each stale file's exact path and a zero byte. `folder` is spelled as the user typed it.
pub fn stale_paths(survey: Survey, folder: [u8]) -> List<u8> {
  claim result
    == stale_files.choose(survey).flat_map(items => paths_in_order(items)).flat_map(path => {
      folder + (if folder.ends_with("/") { [] } else { ['/'] }) + system.raw_name_bytes(path) + [0]
    })

  prefix = concat([folder, if folder.ends_with("/") { "" } else { "/" }])
  paths = stale_files.choose(survey).flat_map(items => paths_in_order(items))
  paths.flat_map(path => concat([prefix, system.raw_name_bytes(path), "\0"]))
}

// Returns them in the order of their service's section.
fn paths_in_order(items: [Item]) -> List<Text> {
  claim is_permutation(result, items.map(item => item.entry.path))

  items.map(item => item.entry.path).sorted()
}

fn section(service: Service, judgment: Judgment) -> Text {
  claim result
    == "{printable(service.name)}: {judgment.verdict}\n".bytes
      + evidence_lines(service, judgment)
        .flat_map(pair => "  {printable(pair.0)}: {pair.1}\n".bytes)
      + "\n"

  var text = "{printable(service.name)}: {judgment.verdict}\n"
  for (path, line) in evidence_lines(service, judgment) {
    text.add("  {printable(path)}: {line}\n")
  }

  text.add("\n")
  text
}

fn footer(survey: Survey, seen: [Verdict]) -> Text {
  claim result
    == survey.blind_spots.flat_map(spot => blind_spot_line(spot).bytes)
      + omissions(survey)
      + totals(seen)

  var text = ""
  for spot in survey.blind_spots { text.add(blind_spot_line(spot)) }
  text + omissions(survey) + totals(seen)
}

fn blind_spot_line(spot: BlindSpot) -> Text { "Blind spot: {describe_blind_spot(spot)}\n" }

fn omissions(survey: Survey) -> Text {
  var text = ""
  for path in survey.other_disks {
    text.add("Not entered, as it's another file system: {printable(path)}\n")
  }

  if not survey.not_running.is_empty() {
    text.add("Supplied but not running: {survey.not_running.map(pid => "{pid}").join(", ")}\n")
  }

  if not survey.not_found.is_empty() {
    text.add("Listed but not found: {survey.not_found.map(name => printable(name)).join(", ")}\n")
  }

  text
}

fn totals(seen: [Verdict]) -> Text {
  counts = Verdict.all.map(verdict => "{seen.count(each => each == verdict)} {verdict}")
  "{seen.size.with_noun("service", "services")}: {counts.join(", ")}\n"
}

// Returns pairs of a path and what's known about it, in order of path.
fn evidence_lines(service: Service, judgment: Judgment) -> List<(Text, Text)> {
  // Each entry has one line with its own evidence. The only other lines are the remarks.
  claim is_permutation(result, entry_lines(service, judgment) + remarks(service))

  (entry_lines(service, judgment) + remarks(service)).sorted_by(pair => pair.0[..])
}

fn entry_lines(service: Service, judgment: Judgment) -> List<(Text, Text)> {
  claim result.size == service.items.size
  claim every at, item in service.items {
    result[at].0 == item.entry.path
      and result[at].1
        == describe_item(item, judgment.evidence[at], judgment.witness, judgment.neighbor)
  }

  var lines = List<(Text, Text)>()
  for at, item in service.items {
    line = describe_item(item, judgment.evidence[at], judgment.witness, judgment.neighbor)
    lines.push((item.entry.path, line))
  }

  lines
}

// Returns the lines about what was replaced, couldn't be examined or has changed.
fn remarks(service: Service) -> List<(Text, Text)> {
  claim result.map(pair => pair.0)
    == service.displaced.map(lost => lost.path)
      + service.unexamined.map(part => part.path)
      + service.changed

  var lines = List<(Text, Text)>()
  for lost in service.displaced { lines.push((lost.path, describe_displaced(lost))) }
  for part in service.unexamined { lines.push((part.path, "couldn't be examined: {part.why}")) }
  for path in service.changed { lines.push((path, "changed during the survey")) }
  lines
}

fn describe_displaced(lost: Displaced) -> Text {
  doubt = if lost.loss is :guessed_socket { "may have been " } else { "" }
  owner =
    lost.owner.map(process => describe_process(process)) else "a process that wasn't inspected"
  what = match lost.loss {
    :socket | :guessed_socket => "socket"
    :locked_file => "file locked"
    :replaced_pipe | :removed_pipe => "pipe open for reading"
  }

  "{doubt}replaced or removed under {owner}, which still has the old {what}"
}

const grip_labels: List<Text> = Set.of(Grip.all.map(grip => Text(grip.label))).keys()

fn describe_item(item: Item, evidence: Evidence, witness: Witness, neighbor: Text?) -> Text {
  var parts: List<Text> = [item.entry.kind.label]
  for label in grip_labels {
    holders = item.holders.filter(holder => holder.grip.label == label)
    var names = holders.map(holder => describe_process(holder.process))
    names.dedup()  // A process may have both ends of a pipe.
    if not names.is_empty() { parts.push("{label} {names.join(", ")}") }
  }

  if describe_finding(item, evidence, witness) is some(finding) { parts.push(finding) }
  if evidence.is_hidden and evidence.points_to is :unknown {
    parts.push("a blind spot below might hide its user")
  }

  if neighbor is some(name) {
    parts.push("may belong to {printable(name)}, which shares its home and isn't stale")
  }

  parts.join("; ")
}

fn describe_finding(item: Item, evidence: Evidence, witness: Witness) -> Text? {
  modified = describe_time(item.entry.modified)
  match evidence.finding {
    :owned => none
    :owned_apart_from(leader) => "not from the same launch as {describe_process(leader)}"
    :idle => "not open now, but dates from its owner's lifetime"
    :unused => "dates from {modified}; not seen in use"
    :open_but_unowned => "that doesn't show ownership"
    :only_fed => "only for writing, which doesn't show ownership"
    :held_by_other => "bound or locked, but not by a process that was inspected"
    :unrecognized => "holds something other than a process number"
    :unreadable(why) => "not read: {why}"
    :names_owner(bearer) => {
      source = if witness is :program { "the listed program" } else { "open files" }
      "names {describe_bearer(bearer)}, confirmed by {source}"
    }
    :names_apart_from(bearer, leader) => {
      apart = "isn't from the same launch as {describe_process(leader)}"
      "names {describe_bearer(bearer)}, which {apart}"
    }
    :names_bystander(bearer) => {
      nothing = if witness is :program_in_vain {
        "neither an open file nor the listed program"
      } else {
        "no open file"
      }

      "names {describe_bearer(bearer)}, but {nothing} confirms that"
    }
    :names_newer(bearer) => {
      started = describe_time(bearer.started() else panic("a newer bearer has a known start"))
      "written {modified}; its number was reused by {describe_bearer(bearer)}, started {started}"
    }
    :names_unsupplied(pid) => "names process {pid}, which exists but wasn't supplied"
    :names_nobody(pid) => "names process {pid}, which isn't running"
  }
}

fn describe_blind_spot(spot: BlindSpot) -> Text {
  match spot {
    :uninspected(pid, why) => "process {pid} couldn't be inspected: {why}"
    :opening_pipe(pid) =>
      "process {pid} is waiting to open a pipe, and the kernel doesn't say which"
    :untraced_socket(pid) =>
      "process {pid} has a socket that can't be traced, as from another network namespace"
    :no_socket_table(why) => "the kernel didn't list its sockets: {why}"
  }
}

fn describe_process(process: Process) -> Text {
  name = if process.name == "" { "" } else { " ({printable(process.name)})" }
  "process {process.pid}{name}"
}

fn describe_bearer(bearer: Bearer) -> Text {
  process = describe_process(bearer.process)
  if bearer.thread is some(thread) { "thread {thread.id} of {process}" } else { process }
}

fn describe_time(time: Moment) -> Text { "{time.round_down(1s)}".replace(".000Z", "Z") }

// Others choose the names of files and processes, so one mustn't be able to forge a line.
fn printable(name: Str) -> Text {
  claim not result.has('\n')

  var text = ""
  for char in name.chars {
    bytes = system.raw_name_bytes("{char}")
    is_plain = bytes.size == char.utf8_size() and char != '\\' and not char.is_unsafe_to_print()
    if is_plain { text.push_char(char) } else { text.add(codec.escape_bytes(bytes)) }
  }

  text
}
