// Finds the entries in the kernel's tables, which cover every process, supplied or not.
import file_details
import io
import unix { FileInfo }
import ./entries { FileId }
import ./kernel { Kernel }
import ./proc_text { KernelId }

// Translates the kernel's names for files to the entries' ids.
pub type Translator { disk: Int, files: Map<KernelId, List<FileId>> }

// The kernel's tables give the device of the whole file system, which is `disk`. On Btrfs and on
// overlays, that isn't the device that stat gives.
pub fn Translator.new(ids: [FileId], disk: Int) -> Translator {
  var files = Map<KernelId, List<FileId>>()
  for id in ids {
    inode = u32.wrap(id.inode)
    for device in [id.device, disk] {
      files.get_or_insert(KernelId { device, inode }, []).push_unique(id)
    }
  }

  Translator { disk, files }
}

pub fn Translator.is_on_disk(self, id: KernelId) -> Bool { id.device == @disk }

pub fn Translator.files_for(self, id: KernelId) -> List<FileId> { @files.get(id) else [] }

// Returns the device of the file system that a folder is on. If its mount isn't listed, as in a
// chroot, that's taken to be the folder's own device.
pub fn disk_of(folder: io.Folder) -> Int {
  listed = match FileInfo.id_of(folder.handle) {
    :ok(identity) => proc_text.mount_device(io.read("/proc/self/mountinfo"), identity.mount)
    :unsupported => none
    :failed(reason) => fail folder.error("", reason)
  }

  listed else file_details.metadata_of(folder).device
}

pub data Locks {
  locked: Set<FileId> = Set(),
  leased: Set<FileId> = Set(),
  leased_for_writing: Set<FileId> = Set(),
}

// Whether opening the file at `path` to read it would make the kernel signal a process.
pub fn has_write_lease(path: [u8], id: FileId) -> Bool {
  disk = proc_text.mount_device(io.read("/proc/self/mountinfo"), Kernel.mount_of(path))
  read_locks(Translator.new([id], disk else id.device)).leased_for_writing.has(id)
}

// The kernel gives its locks a piece at a time, and finds its place again by counting. So if some
// go meanwhile, as many others are skipped just after the cut. Only a piece of up to a page is
// whole.
const piece_size = 3840
const places_to_cut = 8

// A folder whose own files keep being locked, one after another, mustn't hold up the survey.
const most_readings = 10 * places_to_cut

// Reads the table, cut in another place each time, until no way of cutting it shows anything new.
pub fn read_locks(translator: Translator) -> Locks {
  table = io.open("/proc/locks")
  var locks = Locks {}, readings_without_news = 0
  for reading in 0..most_readings {
    known = locks.size()
    first_size = piece_size - reading % places_to_cut * (piece_size / places_to_cut)
    for lock in proc_text.locks(read_in_pieces(table, first_size)) {
      ids = translator.files_for(lock.file)
      edit files = if lock.is_lease { locks.leased } else { locks.locked }
      files.extend(ids)
      if lock.is_lease and lock.is_for_writing { locks.leased_for_writing.extend(ids) }
    }

    readings_without_news = if locks.size() == known { readings_without_news + 1 } else { 0 }
    if readings_without_news == places_to_cut { break }
  }

  locks
}

fn Locks.size(self) -> Int { @locked.size + @leased.size }

fn read_in_pieces(table: io.File, first_size: Int) -> List<u8> {
  var text = List<u8>(), piece = List.filled(first_size, u8(0))
  loop {
    size = table.read_at(text.size, edit piece)
    text.extend(piece[..size])
    if size < piece.size { return text }
    piece.grow_to(piece_size, 0)
  }
}
