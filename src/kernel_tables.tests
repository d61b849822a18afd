test "a file is known by its own device or its disk's, and by the low half of its inode" {
  id = FileId { device: 40, inode: (1 << 32) + 7 }
  entry = Entry { path: "a.lock", kind: :lock_file, id, modified: Moment.epoch() }
  translator = Translator.new([entry], 41)
  expect translator.files_for(KernelId { device: each(40, 41), inode: 7 }) == [id]
  expect translator.files_for(KernelId { device: 42, inode: 7 }).is_empty()
  expect translator.files_for(KernelId { device: 40, inode: 8 }).is_empty()
}
