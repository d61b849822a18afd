// Helpers that put processes in the /proc of a fake disk.
import file_details
import io
import system
import ./facts { Pid }
import ./kernel { Kernel }

pub shared type FakeKernel { pub hidden_pids: List<Pid> = [] }

pub FakeKernel is Kernel {
  fn has_process(self, pid: Pid) -> Bool {
    @hidden_pids.has(pid) or (io.exists("/proc/{pid}") catch _ { true })
  }

  fn read_regular_file(self, path: [u8], _device: Int, _inode: Int, max_bytes: u16) -> List<u8> {
    contents = {
      file = io.open(system.any_path(system.decode_file_name(path)))
      file.read_exact(0, min(file.size(), max_bytes))
    } catch _ {
      none
    }

    contents else fail kernel.Failure.system(5)
  }
}

pub fn put(path: Str, contents: Str) {
  io.make_folders(system.any_path(path.cut_last('/').0))
  io.save(system.any_path(path), contents)
}

pub fn stat_text(state: Str, parent: Int = 1, threads: Int = 1, ticks: Int = 0) -> Text {
  flags = if state == "Z" { 4 } else { 0 }
  "9 (labd) {state} {parent} 9 9 0 -1 {flags} 0 0 0 0 0 0 0 0 20 0 {threads} 0 {ticks} 0\n"
}

pub fn add_thread(pid: Pid, thread: Pid, stat: Str) {
  put("/proc/{pid}/task/{thread}/stat", stat)
  io.make_folders("/proc/{pid}/task/{thread}/fd")
}

pub fn add_process(pid: Pid, stat: Str = stat_text("S")) {
  put("/proc/{pid}/stat", stat)
  put("/proc/{pid}/status", "NSpid:\t{pid}\n")
  add_thread(pid, pid, stat)
}

pub const reading = "flags:\t0100000\n"
pub const writing = "flags:\t0100001\n"
pub const locking = "flags:\t0100000\nlock:\t1: FLOCK  ADVISORY  WRITE 9 00:01:9 0 EOF\n"

// `path` is below the working folder.
pub fn add_open_file(pid: Pid, path: Str, fdinfo: Str, thread: Pid? = none) {
  folder = "/proc/{pid}/task/{thread else pid}"
  fd = io.list_names(system.any_path("{folder}/fd")).size
  file_details.make_symlink(system.any_path("/here/{path}"), system.any_path("{folder}/fd/{fd}"))
  put("{folder}/fdinfo/{fd}", fdinfo)
}
