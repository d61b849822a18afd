import system { FakeDisk }
import unix { FileControl, FileInfo }
import ./fake_machine { add_link }

with Fs, Disk, FileInfo, FileControl = FakeDisk.new()

fn list_run() -> Listing { list(io.Folder.open_to_read("run")) }

test kind_of_file {
  "lab.pid"           => :pid_file
  "pid"               => :pid_file
  "LAB.PID"           => :pid_file
  "lab.pid.lock"      => :lock_file
  "lock"              => :lock_file
  ".X0-lock"          => :lock_file
  "LCK..ttyS0"        => :lock_file
  "rapid"             => none
  "clock"             => none
  "lab.pid.unrelated" => none
}

test "entries are found in subfolders, and links and other files are passed over" {
  for path in ["run/a.pid", "run/notes", "run/b/c/lock", "outside/x.pid"] { Fs.files[path] = [] }
  file_details.make_pipe("run/b/in", 0o600)
  add_link("run/out", "/here/outside")
  add_link("run/x.pid", "/here/outside/x.pid")
  found = list_run().entries.map(entry => "{entry.path} {entry.kind.name}")
  expect found == ["a.pid pid_file", "b/in pipe", "b/c/lock lock_file"]
}

test "a subfolder that can't be read is reported, and the rest is listed" {
  for path in ["run/a/pid", "run/b/pid"] { Fs.files[path] = [] }
  file_details.chmod("run/a", 0)
  listing = list_run()
  expect listing.unexamined == [Unexamined { path: "a", why: "access is denied" }]
  expect listing.entries.map(entry => entry.path) == ["b/pid"]
}

test "another disk isn't entered" {
  io.make_folders("run/media")
  Fs.mount("run/media")
  io.save("run/media/a.pid", "")
  listing = list_run()
  expect listing.entries.is_empty() and listing.other_disks == ["media"]
}

test "a regular file that would be passed over is a lock file at a path that's given" {
  for path in ["run/a.pid", "run/notes", "run/b/notes", "run/c/d"] { Fs.files[path] = [] }
  add_link("run/link", "/here/run/notes")
  listing = list(io.Folder.open_to_read("run"), Set.of(["a.pid", "b/notes", "c", "link"]))
  found = listing.entries.map(entry => "{entry.path} {entry.kind.name}")
  expect found == ["a.pid pid_file", "b/notes lock_file"]
}
