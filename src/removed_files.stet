// Tells whether a descriptor relies on a file that was removed, and where that file was. It does if
// it has a lock file or a process number file locked, or has a pipe open for reading.
import io
import unix { Metadata }
import ./entries { FileId, Kind }
import ./kernel_names { FormerName, is_named, mark, root_of_names, target_of }
import ./lookups
import ./proc_files { in_proc, read_if_there }
import ./proc_text { HeldFile, KernelId }

pub data RemovedFile { kind: Kind, file: KernelId, former: FormerName }

const no_such_link = 2  // ENOENT

// `view` is the process's folder in /proc, and `file` is the regular file or pipe that `fd` led to.
// `lock_names` is the last names of the files that may count because the list names them.
pub fn of_descriptor(view: Str, fd: Str, file: Metadata, lock_names: Set<Text>) -> RemovedFile? {
  target = target_of("{view}/fd/{fd}") catch e {
    // A busy reader may have the same pipe open again by now, under the same number.
    was_closed = e == :system(no_such_link)
    is_only_deep = e is :name_too_long and file.links > 0
    if was_closed or is_only_deep or held_file(view, fd, file) is none { return none }
    fail e
  }

  name = try target.strip_suffix(mark)
  kind: Kind = if file.kind is :pipe {
    :pipe
  } else {
    try entries.kind_of_path(entries.last_name(name), lock_names)
  }

  held = try held_file(view, fd, file)

  // The mark may be part of the file's real name. Yet a removed file may have other links.
  root = root_of_names(view, held.mount)
  if file.links > 0 and is_named("{root}{target}", file) { return none }

  RemovedFile { kind, file: held.file, former: FormerName.of(root, name) }
}

// Returns none if the descriptor has been closed, even if its number has been used again.
fn held_file(view: Str, fd: Str, file: Metadata) -> HeldFile? {
  fdinfo = try read_if_there(in_proc("{view}/fdinfo/{fd}"))
  held = if file.kind is :pipe {
    pipe_being_read(view, fdinfo, file)
  } else {
    proc_text.held_lock(fdinfo)
  }

  if lookups.id_of("{view}/fd/{fd}") == FileId.of(file) { held } else { none }
}

fn pipe_being_read(view: Str, fdinfo: [u8], pipe: Metadata) -> HeldFile? {
  if proc_text.descriptor(fdinfo).access is :write_only | :path_only { return none }

  // On Btrfs and on overlays, stat doesn't give the device of the whole file system.
  mount = proc_text.mount_id(fdinfo)
  device = mount_device("self", mount) else mount_device(view, mount) else pipe.device
  HeldFile { file: KernelId { device, inode: u32.wrap(pipe.inode) }, mount }
}

fn mount_device(view: Str, mount: Int) -> Int? {
  proc_text.mount_device(io.read(in_proc("{view}/mountinfo")), mount)
}
