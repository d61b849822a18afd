// Tells whether a descriptor has a lock on a lock file or a process number file that was removed,
// and where that file was. Its link in /proc keeps the name that it had, with a mark at the end.
import file_details
import io
import system
import unix { Metadata }
import ./entries { FileId, Kind }
import ./kernel { Kernel }
import ./lookups
import ./proc_text { HeldLock, KernelId }
import ./processes { in_proc }

const mark = " (deleted)"

pub data RemovedLock {
  kind: Kind,
  file: KernelId,
  name: Text,     // its full name, as the kernel spells it
  trail: Trail?,  // none if the survey may not enter a folder on the way
}

// The last folder that's left on a file's way, and the rest of its name.
pub data Trail { folder: FileId, rest: Text }

// `view` is the process's folder in /proc, and `file` is the regular file that `fd` led to.
// `lock_names` is the last names of the files that may count because the list names them.
pub fn of_descriptor(view: Str, fd: Str, file: Metadata, lock_names: Set<Text>) -> RemovedLock? {
  target = target_of("{view}/fd/{fd}") catch e {
    is_only_deep = e is :name_too_long and file.links > 0
    if is_only_deep or lock_of(view, fd, file) is none { return none }
    fail e
  }

  name = try target.strip_suffix(mark)
  kind = try entries.kind_of_path(entries.last_name(name), lock_names)
  lock = try lock_of(view, fd, file)

  // The mark may be part of the file's real name. Yet a removed file may have other links.
  root = root_of_names(view, lock)
  if file.links > 0 and is_named("{root}{target}", file) { return none }

  trail: Trail? = trail_of(root, name) catch io.Error { reason: :denied, .. } { none }
  RemovedLock { kind, file: lock.file, name, trail }
}

fn target_of(link: Str) -> Text { system.decode_file_name(Kernel.link_in_proc(link)) }

// Returns none if the descriptor has been closed, even if its number has been used again.
fn lock_of(view: Str, fd: Str, file: Metadata) -> HeldLock? {
  lock = try proc_text.held_lock(try processes.read_if_there(in_proc("{view}/fdinfo/{fd}")))
  if lookups.id_of("{view}/fd/{fd}") == FileId.of(file) { lock } else { none }
}

// A name that the survey may not look up is taken for real, unless it's too long to be.
fn is_named(path: Str, file: Metadata) -> Bool {
  found = file_details.metadata(in_proc(path), false) catch e {
    if e.reason is not :denied | :invalid { fail e }
    return e.reason is :denied
  }

  found is some(metadata) and metadata.is_same_file(file)
}

// The kernel spells a name from the survey's root if the file is on one of the survey's mounts.
// Otherwise it starts from the top of the file's mounts, which may be above its process's root.
fn root_of_names(view: Str, lock: HeldLock) -> Text {
  is_ours = proc_text.mount_device(io.read("/proc/self/mountinfo"), lock.mount) is not none
  if is_ours { return "self/root" }

  depth = lookups.parts_of(target_of("{view}/root")).size
  "{view}/root{"/..".repeat(depth)}"
}

// The kernel's names go through no links, so a link on the way has taken a removed folder's place.
fn trail_of(root: Str, name: Str) -> Trail {
  parts = lookups.parts_of(name)
  var path = Text(root), folder = lookups.id_of(root) else fail io.error(in_proc(root), :missing)
  var reached = 0
  while reached < parts.size - 1 {
    path.add("/{parts[reached]}")
    found = file_details.metadata(in_proc(path), false) else break
    if found.kind is not :folder { break }
    folder = FileId.of(found)
    reached += 1
  }

  Trail { folder, rest: parts[reached..].join("/") }
}
