// Finds the sockets, pipes, lock files and process number files in a folder. It opens nothing but
// folders, and follows no link.
import file_details
import io
import unix { Metadata }

pub data FileId { device: Int, inode: Int }

pub fn FileId.of(metadata: Metadata) -> FileId {
  FileId { device: metadata.device, inode: metadata.inode }
}

pub table Kind | label: Str {
  socket       | "socket"
  pipe         | "pipe"
  lock_file    | "lock file"
  pid_file     | "process number file"
}

// Every path here is relative to the surveyed folder, whose own path is "".
pub data Entry { path: Text, kind: Kind, id: FileId, modified: Moment }
pub data Folder { path: Text, id: FileId, is_sticky: Bool }

// A name that couldn't be looked at, and so may be or hold an entry.
pub data Unexamined { path: Text, why: Text }

pub data Listing {
  entries: List<Entry> = [],
  folders: List<Folder> = [],
  unexamined: List<Unexamined> = [],
  passed_over: List<Text> = [],   // the links, devices and regular files that aren't entries
  other_disks: List<Text> = [],   // folders that weren't entered, as something is mounted there
  lock_paths: Set<Text> = Set(),  // where a regular file counts, whatever its name is
}

pub const pid_endings: List<Text> = [".pid", "-pid", "_pid", ".pidfile"]
pub const lock_endings: List<Text> = [".lock", "-lock", "_lock", ".lockfile", ".lck"]

const sticky_bit = 0o1000

// Returns what a regular file is for, going by its name.
pub fn kind_of_file(name: Str) -> Kind? {
  dotted = ".{name.lower_ascii()}"
  if pid_endings.any(ending => dotted.ends_with(ending)) { return :pid_file }
  if lock_endings.any(ending => dotted.ends_with(ending)) { return :lock_file }
  if name.starts_with("LCK..") { :lock_file } else { none }
}

pub fn kind_of_path(path: Str, lock_paths: Set<Text>) -> Kind? {
  kind_of_file(last_name(path)) else if lock_paths.has(path) { Kind.lock_file } else { none }
}

pub fn join(folder: Str, name: Str) -> Text {
  if folder == "" { name } else { "{folder}/{name}" }
}

pub fn last_name(path: Str) -> Text { path.cut_last('/').1 else path }

// Whether a folder is there for every service to use, as /run/lock is.
pub fn is_communal(path: Str, is_sticky: Bool) -> Bool { is_sticky or last_name(path) == "lock" }

// Fails only if the top folder can't be listed.
pub fn list(top: io.Folder, lock_paths: Set<Text> = Set()) -> Listing {
  metadata = file_details.metadata_of(top)
  var listing = Listing { lock_paths }, next = 0
  listing.add_folder("", metadata)
  while next < listing.folders.size {
    folder = listing.folders[next].path
    next += 1
    names = top.list_names(folder) catch e {
      if folder == "" { fail e }
      listing.add_failure(folder, e)
      continue
    }

    for name in names {
      listing.add_name(top, folder, name, metadata.device) catch e {
        listing.add_failure(join(folder, name), e)
      }
    }
  }

  listing
}

fn Listing.add_name(edit self, top: io.Folder, folder: Str, name: Str, disk: Int) {
  path = join(folder, name)
  metadata = file_details.metadata_in(top, path) else return
  kind: Kind = match metadata.kind {
    :socket => :socket
    :pipe => :pipe
    :file => kind_of_path(path, @lock_paths) else return @passed_over.push(path)
    :folder if metadata.device == disk => return @add_folder(path, metadata)
    :folder => return @other_disks.push(path)
    :link | :char_device | :block_device | :unknown => return @passed_over.push(path)
  }

  @entries.push(Entry { path, kind, id: FileId.of(metadata), modified: metadata.modified.moment() })
}

fn Listing.add_folder(edit self, path: Str, metadata: Metadata) {
  is_sticky = (metadata.mode & sticky_bit) != 0
  @folders.push(Folder { path, id: FileId.of(metadata), is_sticky })
}

fn Listing.add_failure(edit self, path: Str, failure: io.Error) {
  if failure.reason is not :missing {
    @unexamined.push(Unexamined { path, why: "{failure.reason}" })
  }
}
