// Finds the entries in the kernel's tables, which cover every process, supplied or not.
import file_details
import io
import unix { FileInfo }
import ./entries { Entry, FileId }
import ./proc_text { KernelId }

// Translates the kernel's names for files to the entries' ids.
pub type Translator { disk: Int, files: Map<KernelId, List<FileId>> }

// The kernel's tables give the device of the whole file system, which is `disk`. On Btrfs and on
// overlays, that isn't the device that stat gives.
pub fn Translator.new(found: [Entry], disk: Int) -> Translator {
  var files = Map<KernelId, List<FileId>>()
  for entry in found {
    inode = u32.wrap(entry.id.inode)
    for device in [entry.id.device, disk] {
      files.get_or_insert(KernelId { device, inode }, []).push_unique(entry.id)
    }
  }

  Translator { disk, files }
}

pub fn Translator.is_on_disk(self, id: KernelId) -> Bool { id.device == @disk }

pub fn Translator.files_for(self, id: KernelId) -> List<FileId> { @files.get(id) else [] }

// Returns the device of the file system that a folder is on. If its mount isn't listed, as in a
// chroot, that's taken to be the folder's own device.
pub fn disk_of(folder: io.Folder) -> Int {
  listed = match FileInfo.id_of(folder.handle) {
    :ok(identity) => proc_text.mount_device(io.read("/proc/self/mountinfo"), identity.mount)
    :unsupported => none
    :failed(reason) => fail folder.error("", reason)
  }

  listed else file_details.metadata_of(folder).device
}

pub data Locks { locked: Set<FileId> = Set(), leased: Set<FileId> = Set() }

pub fn read_locks(translator: Translator) -> Locks {
  var locks = Locks {}
  for lock in proc_text.locks(io.read("/proc/locks")) {
    edit files = if lock.is_lease { locks.leased } else { locks.locked }
    files.extend(translator.files_for(lock.file))
  }

  locks
}
