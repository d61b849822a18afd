// Entries for tests that need no disk.
import ./entries { Entry, FileId, Kind }

pub const any_id = FileId { device: 1, inode: 1 }

pub fn entry(
  path: Str,
  kind: Kind = :socket,
  modified: Moment = Moment.epoch(),
  id: FileId = any_id,
) -> Entry {
  Entry { path, kind, id, modified }
}
