import system { FakeDisk }
import unix { FileControl, FileIdentity }
import ./fake_machine { put }

with Fs, Disk, FileInfo, FileControl = FakeDisk.new()

test "a file is known by its own device or its disk's, and by the low half of its inode" {
  id = FileId { device: 40, inode: (1 << 32) + 7 }
  translator = Translator.new([id], 41)
  expect translator.files_for(KernelId { device: each(40, 41), inode: 7 }) == [id]
  expect translator.files_for(KernelId { device: 42, inode: 7 }).is_empty()
  expect translator.files_for(KernelId { device: 40, inode: 8 }).is_empty()
}

test "a folder's disk is its mount's, or its own if the mount isn't listed" {
  put("/proc/self/mountinfo", "26 1 0:41 / /run rw - btrfs /dev/sda1 rw\n")
  io.make_folders("run")
  folder = io.Folder.open_to_read("run")
  (mount, expected) = each((26, 41), (27, file_details.metadata_of(folder).device))
  FileInfo.id_of.answer_next(:ok(FileIdentity { mount, created: none }))
  expect disk_of(folder) == expected
}
