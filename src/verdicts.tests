import ./entries { Entry, FileId, Kind, Unexamined }
import ./facts { Grip, Holder, Process }

const noon = Moment.from_seconds(1_800_000_000)
const lab = Process { pid: 10 }
const denied: BlindSpot = :uninspected(30, "access is denied")

fn unused(kind: Kind, modified: Moment = noon) -> Item {
  Item { entry: Entry { path: "lab", kind, id: FileId { device: 1, inode: 1 }, modified } }
}

fn Item.held(self, process: Process, grip: Grip) -> Item {
  Item { ..self, holders: @holders + [Holder { process, grip }] }
}

fn verdict(items: [Item], blind_spots: [BlindSpot] = []) -> Verdict {
  judge(Service { name: "lab", items }, blind_spots).verdict
}

test "entries that a process owns are live, whoever else couldn't be inspected" {
  items = [unused(:socket).held(lab, :bound), unused(:lock_file).held(lab, :locked)]
  expect verdict(items) == :live
  expect verdict(items, [denied]) == :live
}

test "an entry that nobody has is stale only if every process was inspected" {
  kind = each(Kind.all)
  expect verdict([unused(kind)]) == :stale
  expect verdict([unused(kind)], [denied]) == :unknown
}

test "a narrow blind spot only hides its own kind of entry" {
  kind = each(Kind.all)
  expect verdict([unused(kind)], [:opening_pipe(30)])
    == if kind is :pipe { :unknown } else { :stale }
  expect verdict([unused(kind)], [each(:foreign_sockets(30), :no_socket_table("why"))])
    == if kind is :socket { :unknown } else { :stale }
}

test "a reader, a leftover connection and an unsupplied holder each leave it unknown" {
  expect verdict([unused(:pid_file).held(lab, :open)]) == :unknown
  expect verdict([unused(:socket).held(lab, :connected)]) == :unknown
  expect verdict([Item { ..unused(:lock_file), is_held_by_other: true }]) == :unknown
}

test "a dead socket beside a held lock is inconsistent, unless it might not be dead" {
  items = [unused(:socket), unused(:lock_file).held(lab, :locked)]
  expect verdict(items) == :inconsistent
  expect verdict(items, [denied]) == :unknown
}

test "a service with an unexamined part is unknown" {
  unexamined = [Unexamined { path: "lab", why: "access is denied" }]
  item = each(unused(:pipe), unused(:pipe).held(lab, :pipe_end))
  expect judge(Service { name: "lab", items: [item], unexamined }, []).verdict == :unknown
}
