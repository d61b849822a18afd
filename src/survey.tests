import ./entries { FileId, Kind }
import ./facts { Holder, Process }

fn entry(path: Str, kind: Kind = :socket, inode: Int = 1, seconds: u8 = 0) -> Entry {
  Entry { path, kind, id: FileId { device: 1, inode }, modified: Moment.from_seconds(seconds) }
}

test "an entry that came, went, or has another inode or time has changed" {
  items = ["same", "gone", "replaced", "rewritten"].map(path => Item { entry: entry(path) })
  now = [entry("new"), entry("same"), entry("replaced", inode: 2), entry("rewritten", seconds: 1)]
  expect changed_paths(items, now) == ["gone", "replaced", "rewritten", "new"]
}

test "traffic through a pipe is only a change if no supplied process has it open" {
  now = [entry("in", :pipe, seconds: 1)]
  unheld = Item { entry: entry("in", :pipe) }
  held = Item { ..unheld, holders: [Holder { process: Process { pid: 10 }, grip: :pipe_end }] }
  expect changed_paths([unheld], now) == ["in"]
  expect changed_paths([held], now).is_empty()
}
