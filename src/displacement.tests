import file_details
import io
import system { FakeDisk }
import unix { FileControl, FileInfo }
import ./facts { BlindSpot, Process }
import ./proc_text { KernelId }

with Fs, Disk, FileInfo, FileControl = FakeDisk.new()

const lab = Process { pid: 10 }
const disk = 1

// Process 10 has bound lab.sock in its working folder, which is the surveyed one and is empty now.
fn find_removed(device: Int = disk) -> (List<Displaced>, List<BlindSpot>) {
  var inspections = [Inspection { process: lab, view: "10", sockets: Map.of_pairs([(5, "3")]) }]
  file = KernelId { device, inode: 77 }
  socket = BoundSocket { inode: 5, file, name: "lab.sock", is_connection: false }
  listing = entries.list(io.Folder.open_to_read("run"))
  displaced = find_all(edit inspections, [socket], listing, Translator.new([], disk))
  (displaced, inspections[0].blind_spots)
}

fn set_working_folder() {
  io.make_folders("run")
  io.make_folders("/proc/10")
  file_details.make_symlink("/here/run", "/proc/10/cwd")
}

test "a removed socket is only the folder's if it was on the folder's disk" {
  set_working_folder()
  expect find_removed() == ([Displaced { path: "lab.sock", owner: lab }], [])
  expect find_removed(disk + 1) == ([], [])
}

test "a socket whose name can't be looked up is a blind spot" {
  set_working_folder()
  file_details.chmod("/proc/10", 0)
  expect find_removed() == ([], [:untraced_socket(10)])
}
