import file_details
import io
import system { FakeDisk }
import unix { FileControl, FileInfo }
import ./facts { BlindSpot, Process }
import ./fake_machine { FakeKernel, add_link }
import ./kernel { Kernel }
import ./proc_text { KernelId }

with Fs, Disk, FileInfo, FileControl = FakeDisk.new(), Kernel = FakeKernel {}

const lab = Process { pid: 10 }
const disk = 1

// Process 10 has bound a socket in the surveyed folder, which is empty now.
fn find_removed(device: Int = disk, name: Str = "lab.sock") -> (List<Displaced>, List<BlindSpot>) {
  var inspections = [Inspection { process: lab, view: "10", sockets: Map.of_pairs([(5, "3")]) }]
  file = KernelId { device, inode: 77 }
  socket = BoundSocket { inode: 5, file, name: name.bytes, is_connection: false }
  listing = entries.list(io.Folder.open_to_read("run"))
  displaced = find(edit inspections, [socket], listing, "/here/run", Translator.new([], disk))
  (displaced, inspections[0].blind_spots)
}

fn set_working_folder() {
  io.make_folders("run")
  add_link("/proc/10/cwd", "/here/run")
}

test "a removed socket is only the folder's if it was on the folder's disk" {
  set_working_folder()
  expect find_removed() == ([Displaced { path: "lab.sock", loss: :socket, owner: lab }], [])
  expect find_removed(disk + 1) == ([], [])
}

test "a socket whose name can't be looked up is a blind spot" {
  set_working_folder()
  file_details.chmod("/proc/10", 0)
  expect find_removed() == ([], [:untraced_socket(10)])
}

test "a process that has changed its root may have lost a socket under the old one" {
  io.make_folders("run")
  io.make_folders("jail")
  add_link("/proc/10/root", "/here/jail")
  add_link("/proc/self/root", "/")
  expect find_removed(name: "/here/run/lab.sock")
    == ([Displaced { path: "lab.sock", loss: :guessed_socket, owner: lab }], [])
  expect find_removed(name: "/here/elsewhere/lab.sock") == ([], [])
}

test "a name is looked up within its process's root, whatever links and dots it has" {
  io.make_folders("run")
  io.make_folders("jail/here/run")
  for link in ["root", "cwd"] { add_link("/proc/10/{link}", "/here/jail") }
  add_link("/proc/self/root", "/")
  add_link("jail/var/run", "/here/run")
  add_link("jail/twice", "/here/jail/var/run")
  add_link("jail/var/up", "../../run")

  // Each would lead to the surveyed folder, if it were followed out of the root.
  folder = each("/var/run", "var/run", "/twice", "/var/up", "/../run", "../run", "var/../../run")
  (displaced, blind_spots) = find_removed(name: "{folder}/lab.sock")
  expect displaced.all(lost => lost.loss is :guessed_socket) and blind_spots.is_empty()
}

test "a name is followed through a link within its process's root" {
  io.make_folders("jail/run")
  add_link("run", "/here/jail/run")
  add_link("/proc/10/root", "/here/jail")
  add_link("jail/var/run", each("/run", "../run", "../../run"))
  expect find_removed(name: "/var/run/lab.sock")
    == ([Displaced { path: "lab.sock", loss: :socket, owner: lab }], [])
}

test "a name from the old root isn't taken to be below a new one that's in the surveyed folder" {
  io.make_folders("run/empty")
  io.make_folders("elsewhere")
  add_link("/proc/10/root", "/here/run/empty")
  add_link("/proc/self/root", "/")
  (name, expected): (Str, List<Displaced>) = each(
    ("/here/run/lab.sock", [Displaced { path: "lab.sock", loss: :guessed_socket, owner: lab }]),
    ("/here/run/gone/api", [Displaced { path: "gone/api", loss: :guessed_socket, owner: lab }]),
    ("/here/elsewhere/lab.sock", []),
    ("/lab.sock", [Displaced { path: "empty/lab.sock", loss: :socket, owner: lab }]),
    ("/gone/api", [Displaced { path: "empty/gone/api", loss: :socket, owner: lab }]),
  )

  expect find_removed(name: name) == (expected, [])
}
