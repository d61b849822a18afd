import file_details
import system { FakeDisk }
import unix { FakeProcess, FileControl, FileInfo }
import ./facts { Process }
import ./fake_machine { FakeKernel, add_process, put, stat_text }
import ./kernel { Kernel }
import ./proc_text { KernelId }

with Fs, Disk, FileInfo, FileControl = FakeDisk.new(), Kernel = FakeKernel {}
with unix.Process = FakeProcess.new()

const lab_sock = FileId { device: 1, inode: 77 }
const listening = "0: 2 0 00010000 0001 01"
const connected = "0: 2 0 00000000 0001 03"

// Gives process 10 a socket with this fdinfo, and returns the socket's inode.
fn add_socket(fdinfo: Str) -> Int {
  put("/proc/10/fdinfo/3", fdinfo)
  put("/proc/10/fd/3", "")
  put("/proc/10/ns/net", "")
  metadata_in_proc("10/fd/3")?.inode else panic("it's there")
}

fn traced(inode: Int, table: [BoundSocket] = []) -> Inspection {
  var inspections = [
    Inspection { process: Process { pid: 10 }, view: "10", sockets: Map.of_pairs([(inode, "3")]) },
  ]

  trace_all(edit inspections, table, Translator.new([lab_sock], 1))
  inspections[0]
}

test "a socket in the kernel's table is traced to its file" {
  inode = add_socket("scm_fds: 0\n")
  is_connection = each(false, true)
  file = KernelId { device: 1, inode: 77 }
  inspection = traced(inode, [BoundSocket { inode, file, name: [], is_connection }])
  expect inspection.blind_spots.is_empty()
  expect inspection.holds.keys()
    == [Hold { file: lab_sock, grip: if is_connection { :connected } else { :bound } }]
}

test "a Unix socket in another namespace is a blind spot, unless it serves no file" {
  inode = add_socket("scm_fds: 0\n")
  expect traced(inode).blind_spots == [:untraced_socket(10)]
  put("/proc/10/net/unix", "{listening} {inode} /run/lab.sock\n")
  expect traced(inode).blind_spots == [:untraced_socket(10)]
  put("/proc/10/net/unix", "{connected} {inode}\n")
  expect traced(inode).blind_spots.is_empty()
}

test "a socket of another family, or one that has been closed, isn't a blind spot" {
  expect traced(add_socket("flags:\t02\n")).blind_spots.is_empty()
  expect traced(add_socket("scm_fds: 0\n") + 1).blind_spots.is_empty()
}

test "a socket's descriptor is only taken for closed if its thread has stayed the same" {
  add_process(10)
  var inspections = processes.inspect_all(Set.of([10]), Set(), Set(), processes.Listed {})
  inspections[0].sockets[5] = "3"
  if each(false, true) { put("/proc/10/task/10/fdinfo/3", "scm_fds: 0\n") }

  (stat, is_closed): (Text?, Bool) = each(
    (stat_text("S"), true),
    (none, true),
    (stat_text("Z", threads: 2), false),
    (stat_text("S", stack: 4096), false),
  )

  if stat is some(text) { add_process(10, text) } else { io.remove_tree("/proc/10") }
  trace_all(edit inspections, [], Translator.new([], 1))
  expect inspections[0].blind_spots == if is_closed { [] } else { [:untraced_socket(10)] }
}

test "a socket whose descriptor can't be read is a blind spot" {
  inode = add_socket("flags:\t02\n")
  file_details.chmod("/proc/10/fdinfo/3", 0)
  expect traced(inode).blind_spots == [:untraced_socket(10)]
}

test "the survey's own table clears a socket, even if its process's can't be read" {
  inode = add_socket("scm_fds: 0\n")
  put("/proc/self/net/unix", "{connected} {inode}\n")
  expect traced(inode).blind_spots.is_empty()
}
