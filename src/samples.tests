// Entries, processes and facts about them, for tests that need no disk.
import ./entries { Entry, FileId, Kind }
import ./facts { Bearer, BlindSpot, Grip, Holder, Item, Number, Pid, Process, Thread }

pub const any_id = FileId { device: 1, inode: 1 }

pub fn entry(
  path: Str,
  kind: Kind = :socket,
  modified: Moment = Moment.epoch(),
  id: FileId = any_id,
) -> Entry {
  Entry { path, kind, id, modified }
}

pub const noon = Moment.from_seconds(1_800_000_000)
pub const lab = Process { pid: 10, started: noon - 1s }
pub const worker = Process { pid: 11, started: noon, ancestors: [10] }
pub const stranger = Process { pid: 20, started: noon - 1h }
pub const denied: BlindSpot = :uninspected(30, "access is denied")

pub fn unused(kind: Kind, modified: Moment = noon) -> Item {
  Item { entry: entry("lab", kind, modified) }
}

pub fn with_holder(item: Item, process: Process, grip: Grip) -> Item {
  Item { ..item, holders: item.holders + [Holder { process, grip }] }
}

pub fn pid_file(pid: Pid, processes: [Process], modified: Moment = noon) -> Item {
  bearers = processes.map(process => Bearer { process })
  Item { ..unused(:pid_file, modified), contents: :number(Number { pid, bearers }) }
}

// A file that was written at noon, and names a thread of a process that's an hour older.
pub fn thread_file(started: Moment) -> Item {
  bearer = Bearer { process: stranger, thread: Thread { id: 21, started } }
  Item { ..unused(:pid_file), contents: :number(Number { pid: 21, bearers: [bearer] }) }
}
