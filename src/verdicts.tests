import ./entries { Kind, Unexamined }
import ./facts { Bearer, Contents, Displaced, Grip, Number, Thread }
import ./samples { denied, lab, noon, pid_file, stranger, thread_file, unused, with_holder, worker }

fn Item.held(self, process: Process, grip: Grip) -> Item { with_holder(self, process, grip) }

fn verdict(items: [Item], blind_spots: [BlindSpot] = []) -> Verdict {
  judge(Service { name: "lab", items }, blind_spots).verdict
}

test "entries that a process owns are live, whoever else couldn't be inspected" {
  items = [unused(:socket).held(lab, :bound), unused(:lock_file).held(lab, :locked)]
  expect verdict(items) == :live
  expect verdict(items, [denied]) == :live
}

test "an entry that nobody has is stale only if every process was inspected" {
  kind = each(Kind.all)
  expect verdict([unused(kind)]) == :stale
  expect verdict([unused(kind)], [denied]) == :unknown
}

test "a narrow blind spot only hides its own kind of entry" {
  kind = each(Kind.all)
  expect verdict([unused(kind)], [:opening_pipe(30)])
    == if kind is :pipe { :unknown } else { :stale }
  expect verdict([unused(kind)], [each(:untraced_socket(30), :no_socket_table("why"))])
    == if kind is :socket { :unknown } else { :stale }
}

test "a reader, a leftover connection and an unsupplied holder each leave it unknown" {
  expect verdict([unused(:pid_file).held(lab, :open)]) == :unknown
  expect verdict([unused(:socket).held(lab, :connected)]) == :unknown
  expect verdict([Item { ..unused(:lock_file), is_held_by_other: true }]) == :unknown
}

test "a dead socket beside a held lock is inconsistent, unless it might not be dead" {
  items = [unused(:socket), unused(:lock_file).held(lab, :locked)]
  expect verdict(items) == :inconsistent
  expect verdict(items, [denied]) == :unknown
}

test "a service with an unexamined part is unknown" {
  unexamined = [Unexamined { path: "lab", why: "access is denied" }]
  item = each(unused(:pipe), unused(:pipe).held(lab, :reading_pipe))
  expect judge(Service { name: "lab", items: [item], unexamined }, []).verdict == :unknown
}

test "a matching number alone is unknown" {
  expect verdict([pid_file(10, [lab])]) == :unknown
  expect verdict([pid_file(10, [lab]), unused(:socket)]) == :unknown
  expect verdict([pid_file(10, [lab]).held(lab, :open)]) == :unknown
  expect verdict([pid_file(10, [Process { pid: 10 }])], [denied]) == :unknown
}

test "a number is confirmed when that process or its worker owns an entry" {
  expect verdict([pid_file(10, [lab]), unused(:socket).held(each(lab, worker), :bound)]) == :live
  expect verdict([pid_file(10, [stranger, lab]).held(lab, :locked)]) == :live
}

test "a number that nobody has is stale, unless a process couldn't be inspected" {
  expect verdict([pid_file(10, []), unused(:socket)]) == :stale
  expect verdict([pid_file(10, [])], [denied]) == :unknown
}

test "a number is reused if its process started over two seconds after the file was written" {
  expect verdict([pid_file(10, [lab], noon - 3001ms)]) == :stale
  expect verdict([pid_file(10, [lab], noon - 3s)]) == :unknown
  expect verdict([pid_file(10, [lab], noon + 1_000_000h)]) == :unknown
}

test "a thread's number goes by the thread's start, and by what its process owns" {
  older = thread_file(noon + 2s)
  newer = thread_file(noon + 2001ms)
  socket = unused(:socket).held(stranger, :bound)
  expect verdict([older]) == :unknown
  expect verdict([older, socket]) == :live
  expect verdict([newer]) == :stale
  expect verdict([newer], [denied]) == :unknown
  expect verdict([newer, socket]) == :inconsistent
  expect verdict([newer.held(stranger, :locked)]) == :live
}

test "a process that holds its own file is live, even if the clock has been set since" {
  expect verdict([pid_file(10, [lab], noon - 1h).held(lab, :locked)]) == :live
}

test "a file that names someone other than the owner is inconsistent" {
  socket = unused(:socket).held(worker, :bound)
  expect verdict([pid_file(10, []), socket], each([], [denied])) == :inconsistent
  expect verdict([pid_file(10, []).held(worker, :locked)]) == :inconsistent
  expect verdict([pid_file(10, [lab], noon - 1h), socket]) == :inconsistent
  expect verdict([pid_file(20, [stranger]), socket]) == :inconsistent
}

test "a file is unknown if it names an unsupplied process, or can't be understood" {
  contents: Contents = each(
    :number(Number { pid: 10, has_unsupplied_bearer: true }),
    :unrecognized,
    :unreadable("why"),
  )

  expect verdict([Item { ..unused(:pid_file), contents }]) == :unknown
}

test "entries that unrelated processes own are from two launches" {
  socket = unused(:socket).held(stranger, :bound)
  lock = unused(:lock_file).held(lab, :locked)
  expect verdict([socket, lock]) == :inconsistent
  expect verdict([pid_file(20, [stranger]), socket, lock]) == :inconsistent
  expect verdict([pid_file(10, [lab]), unused(:socket).held(lab, :bound), socket]) == :inconsistent
  expect verdict([socket, lock], [denied]) == :unknown
}

test "files that name unrelated processes are from two launches, even if those share an entry" {
  pipe = unused(:pipe).held(lab, :reading_pipe).held(stranger, :reading_pipe)
  items = [pipe, pid_file(10, [lab]), pid_file(20, [stranger])]
  expect verdict(items) == :inconsistent
  expect verdict(items, [denied]) == :unknown
  expect verdict([pipe, pid_file(10, [lab]), pid_file(11, [worker])]) == :live
}

test "a file that names the owner may be another launch's, if someone unseen has locked it" {
  socket = unused(:socket).held(lab, :bound)
  expect verdict([Item { ..pid_file(10, [lab]), is_held_by_other: true }, socket]) == :unknown
  expect verdict([Item { ..pid_file(10, []), is_held_by_other: true }, socket]) == :inconsistent
}

test "a process that only writes to a pipe doesn't own it, but keeps it from being stale" {
  pipe = Item { ..unused(:pipe).held(stranger, :feeding), is_held_by_other: each(false, true) }
  others: List<Item> = each(
    [],
    [pid_file(10, [])],
    [pid_file(20, [stranger], noon - 2h)],
    [pid_file(10, [lab]), unused(:socket).held(lab, :bound)],
    [unused(:lock_file).held(stranger, :open)],
    [unused(:pipe).held(stranger, :feeding)],
  )

  judgment = judge(Service { name: "lab", items: [pipe] + others }, [])
  expect judgment.verdict == :unknown and judgment.evidence[0].finding == :only_fed
}

test "a process that only writes to a pipe owns it if its launch owns another entry or is named" {
  (writer, relative) = each((lab, lab), (lab, worker), (worker, lab))
  other = each(
    pid_file(relative.pid, [relative]),
    unused(:socket).held(relative, :bound),
    unused(:pipe).held(relative, :reading_pipe),
  )

  expect verdict([unused(:pipe).held(writer, :feeding), other]) == :live
}

test "a pipe's writer is tied to the service by a thread's number, but not by its sibling" {
  expect verdict([unused(:pipe).held(stranger, :feeding), thread_file(noon)]) == :live
  expect verdict([unused(:pipe).held(stranger, :feeding), thread_file(noon + 3s)]) == :unknown
  sibling = Process { ..worker, pid: 12 }
  expect verdict([unused(:pipe).held(sibling, :feeding), pid_file(11, [worker])]) == :unknown
}

test "a worker or a supervisor that shares a socket isn't another launch" {
  lock = unused(:lock_file).held(lab, :locked)
  expect verdict([lock, unused(:socket).held(worker, :bound)]) == :live
  expect verdict([lock, unused(:socket).held(stranger, :bound).held(lab, :bound)]) == :live
}

test "without a lock or a number, a service's sockets may have unrelated owners" {
  expect verdict([lab, stranger].map(owner => unused(:socket).held(owner, :bound))) == :live
}

test "an unused pipe or lock is from another launch only if it's older than every owner" {
  socket = unused(:socket).held(lab, :bound)
  kind: Kind = each(:pipe, :lock_file)
  expect verdict([socket, unused(kind)]) == :live
  expect verdict([socket, unused(kind, noon - 1h)]) == :inconsistent
}

test "a displaced socket is inconsistent, whatever is at its path now" {
  items: List<Item> = each([], [unused(:socket)], [unused(:socket).held(stranger, :bound)])
  service = Service {
    name: "lab",
    items,
    displaced: [Displaced { path: "lab", loss: :socket, owner: lab }],
  }

  expect judge(service, []).verdict == :inconsistent
  expect judge(Service { ..service, changed: ["lab"] }, []).verdict == :unknown
}

test "a socket that may have been displaced is unknown, unless something else is inconsistent" {
  displaced = [Displaced { path: "lab", loss: :guessed_socket, owner: each(some(lab), none) }]
  socket = unused(:socket).held(stranger, :bound)
  items: List<Item> = each([], [unused(:socket)], [socket])
  expect judge(Service { name: "lab", items, displaced }, []).verdict == :unknown
  mixed = Service { name: "lab", items: [socket, pid_file(10, [])], displaced }
  expect judge(mixed, []).verdict == :inconsistent
}

const labd: Text = "/usr/bin/labd"

fn Process.running_labd(self) -> Process { Process { ..self, programs: ["/bin/labd", labd] } }

const runner = lab.running_labd()
const rival = stranger.running_labd()

fn judge_listed(items: [Item], program: Text? = labd) -> Judgment {
  judge(Service { name: "lab", program, items }, [])
}

test "a number is confirmed if its process runs the service's own program" {
  items = [pid_file(10, [runner]), unused(each(:pipe, :lock_file))]
  expect judge_listed(items) is Judgment { verdict: :live, witness: :program, .. }
  expect judge_listed(items, "/usr/bin/pacs")
    is Judgment { verdict: :unknown, witness: :program_in_vain, .. }
  expect judge_listed(items, none) is Judgment { verdict: :unknown, witness: :open_files, .. }
}

test "a program confirms no reused number, even beside one that's right" {
  reused = pid_file(10, [runner], noon - 3001ms)
  expect judge_listed([reused]).verdict == :stale
  expect judge_listed([reused, pid_file(10, [runner])]).verdict == :inconsistent
  expect judge_listed([pid_file(10, [runner], noon - 3s)]).verdict == :live
}

test "a program confirms a thread's number by the thread's start" {
  (started, expected): (Moment, Verdict) = each((noon + 2s, :live), (noon + 2001ms, :stale))
  bearers = [Bearer { process: rival, thread: Thread { id: 21, started } }]
  file = Item { ..unused(:pid_file), contents: :number(Number { pid: 21, bearers }) }
  expect judge_listed([file]).verdict == expected
}

test "a program's owner is held to the rules about launches" {
  file = pid_file(10, [runner])
  other = each(
    unused(:socket),
    unused(:lock_file, noon - 1h),
    pid_file(20, [rival]),
    pid_file(20, [stranger]),
    pid_file(30, []),
  )
  expect judge_listed(each([file, other], [other, file]))
    is Judgment { verdict: :inconsistent, witness: :program, .. }
  expect judge_listed([pid_file(11, [worker]), file]).verdict == :live
  expect judge_listed([Item { ..file, is_held_by_other: true }]).verdict == :unknown
  expect judge_listed([file, unused(:pipe).held(rival, :feeding)]).verdict == :unknown
}

test "a program changes nothing once an entry has an owner" {
  other = each(
    unused(:socket).held(each(runner, rival), :bound),
    unused(:pipe).held(runner, :feeding),
    pid_file(20, [rival]).held(rival, :locked),
  )

  items = [pid_file(10, [runner]), other]
  expect judge_listed(items, each(labd, "/usr/bin/pacs")) == judge_listed(items, none)
}
