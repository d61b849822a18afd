// Tells whether a descriptor has a lock on a lock file or a process number file that was removed,
// and where that file was.
import unix { Metadata }
import ./entries { FileId, Kind }
import ./kernel_names { FormerName, is_named, mark, root_of_names, target_of }
import ./lookups
import ./proc_text { HeldFile, KernelId }
import ./processes { in_proc }

pub data RemovedFile { kind: Kind, file: KernelId, former: FormerName }

// `view` is the process's folder in /proc, and `file` is the regular file that `fd` led to.
// `lock_names` is the last names of the files that may count because the list names them.
pub fn of_descriptor(view: Str, fd: Str, file: Metadata, lock_names: Set<Text>) -> RemovedFile? {
  target = target_of("{view}/fd/{fd}") catch e {
    is_only_deep = e is :name_too_long and file.links > 0
    if is_only_deep or lock_of(view, fd, file) is none { return none }
    fail e
  }

  name = try target.strip_suffix(mark)
  kind = try entries.kind_of_path(entries.last_name(name), lock_names)
  lock = try lock_of(view, fd, file)

  // The mark may be part of the file's real name. Yet a removed file may have other links.
  root = root_of_names(view, lock.mount)
  if file.links > 0 and is_named("{root}{target}", file) { return none }

  RemovedFile { kind, file: lock.file, former: FormerName.of(root, name) }
}

// Returns none if the descriptor has been closed, even if its number has been used again.
fn lock_of(view: Str, fd: Str, file: Metadata) -> HeldFile? {
  lock = try proc_text.held_lock(try processes.read_if_there(in_proc("{view}/fdinfo/{fd}")))
  if lookups.id_of("{view}/fd/{fd}") == FileId.of(file) { lock } else { none }
}
