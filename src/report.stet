// Words a survey for people: each service's verdict, and then its evidence.
import codec
import system
import ./facts { Bearer, BlindSpot, Grip, Item, Process, Service, Survey }
import ./verdicts { Evidence, Judgment, Verdict }

pub data Report { text: Text, is_all_live: Bool }

pub fn of(survey: Survey) -> Report {
  var text = "", seen = List<Verdict>()
  for service in survey.services {
    judgment = verdicts.judge(service, survey.blind_spots)
    seen.push(judgment.verdict)
    text.add("{printable(service.name)}: {judgment.verdict}\n")
    for (path, line) in evidence_lines(service, judgment).sorted_by(pair => pair.0[..]) {
      text.add("  {printable(path)}: {line}\n")
    }

    text.add("\n")
  }

  for spot in survey.blind_spots { text.add("Blind spot: {describe_blind_spot(spot)}\n") }
  for path in survey.other_disks {
    text.add("Not entered, as it's another file system: {printable(path)}\n")
  }

  if not survey.not_running.is_empty() {
    text.add("Supplied but not running: {survey.not_running.map(pid => "{pid}").join(", ")}\n")
  }

  counts = Verdict.all.map(verdict => "{seen.count(each => each == verdict)} {verdict}")
  text.add("{seen.size.with_noun("service", "services")}: {counts.join(", ")}\n")
  Report { text, is_all_live: seen.all(verdict => verdict is :live) }
}

// Returns pairs of a path and what's known about it.
fn evidence_lines(service: Service, judgment: Judgment) -> List<(Text, Text)> {
  var lines = List<(Text, Text)>()
  for at, item in service.items {
    lines.push((item.entry.path, describe_item(item, judgment.evidence[at])))
  }

  for socket in service.displaced {
    owner = describe_process(socket.owner)
    lines.push((socket.path, "replaced or removed under {owner}, which still has the old socket"))
  }

  for part in service.unexamined { lines.push((part.path, "couldn't be examined: {part.why}")) }
  for path in service.changed { lines.push((path, "changed during the survey")) }
  lines
}

fn describe_item(item: Item, evidence: Evidence) -> Text {
  var parts: List<Text> = [item.entry.kind.label]
  for grip in Grip.all {
    holders = item.holders.filter(holder => holder.grip == grip)
    if not holders.is_empty() {
      parts.push(
        "{grip.label} {holders.map(holder => describe_process(holder.process)).join(", ")}"
      )
    }
  }

  if describe_finding(item, evidence) is some(finding) { parts.push(finding) }
  if evidence.is_hidden and evidence.points_to is :unknown {
    parts.push("a blind spot below might hide its user")
  }

  parts.join("; ")
}

fn describe_finding(item: Item, evidence: Evidence) -> Text? {
  modified = describe_time(item.entry.modified)
  match evidence.finding {
    :owned => none
    :owned_apart_from(leader) => "not from the same launch as {describe_process(leader)}"
    :idle => "not open now, but dates from its owner's lifetime"
    :unused => "dates from {modified}; not seen in use"
    :open_but_unowned => "that doesn't show ownership"
    :held_by_other => "bound or locked, but not by a process that was inspected"
    :unrecognized => "holds something other than a process number"
    :unreadable(why) => "not read: {why}"
    :names_owner(bearer) => "names {describe_bearer(bearer)}, confirmed by open files"
    :names_apart_from(bearer, leader) => {
      apart = "isn't from the same launch as {describe_process(leader)}"
      "names {describe_bearer(bearer)}, which {apart}"
    }
    :names_bystander(bearer) => "names {describe_bearer(bearer)}, but no open file confirms that"
    :names_newer(bearer) => {
      started = describe_time(bearer.started() else panic("a newer bearer has a known start"))
      "written {modified}; its number was reused by {describe_bearer(bearer)}, started {started}"
    }
    :names_unsupplied(pid) => "names process {pid}, which exists but wasn't supplied"
    :names_nobody(pid) => "names process {pid}, which isn't running"
  }
}

fn describe_blind_spot(spot: BlindSpot) -> Text {
  match spot {
    :uninspected(pid, why) => "process {pid} couldn't be inspected: {why}"
    :opening_pipe(pid) =>
      "process {pid} is waiting to open a pipe, and the kernel doesn't say which"
    :untraced_socket(pid) =>
      "process {pid} has a socket that can't be traced, as from another network namespace"
    :no_socket_table(why) => "the kernel didn't list its sockets: {why}"
  }
}

fn describe_process(process: Process) -> Text {
  name = if process.name == "" { "" } else { " ({printable(process.name)})" }
  "process {process.pid}{name}"
}

fn describe_bearer(bearer: Bearer) -> Text {
  process = describe_process(bearer.process)
  if bearer.thread is some(thread) { "thread {thread.id} of {process}" } else { process }
}

fn describe_time(time: Moment) -> Text { "{time.round_down(1s)}".replace(".000Z", "Z") }

// Others choose the names of files and processes, so one mustn't be able to forge a line.
fn printable(name: Str) -> Text {
  var text = ""
  for char in name.chars {
    bytes = system.raw_name_bytes("{char}")
    is_plain = bytes.size == char.utf8_size() and char != '\\' and not char.is_unsafe_to_print()
    if is_plain { text.push_char(char) } else { text.add(codec.escape_bytes(bytes)) }
  }

  text
}
