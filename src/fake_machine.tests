// Helpers that put processes in the /proc of a fake disk.
import file_details
import io
import system
import ./facts { Pid }
import ./kernel { Kernel }
import ./proc_text { KernelId }

pub const our_mount = 32
pub const their_mount = 33

pub shared type FakeKernel {
  pub hidden_pids: List<Pid> = [],
  pub lists_sockets: Bool = true,
  pub mount: Int = our_mount,
}

pub FakeKernel is Kernel {
  fn unix_sockets(self) -> List<u8> {
    if not @lists_sockets { fail kernel.Failure.system(2) }
    []
  }

  fn has_process(self, pid: Pid) -> Bool {
    @hidden_pids.has(pid) or (io.exists("/proc/{pid}") catch _ { true })
  }

  fn mount_of(self, _path: [u8]) -> Int { @mount }

  fn link_in_proc(self, path: [u8]) -> List<u8> {
    link = system.any_path("/proc/{system.decode_file_name(path)}")
    file_details.link_target(link) catch _ { fail kernel.Failure.system(5) }
  }

  fn read_regular_file(
    self,
    path: [u8],
    _device: Int,
    _inode: Int,
    max_bytes: Int,
    _follow: Bool,
  ) -> List<u8> {
    contents = {
      file = io.open(system.any_path(system.decode_file_name(path)))
      file.read_exact(0, min(file.size(), max_bytes))
    } catch _ {
      none
    }

    contents else fail kernel.Failure.system(5)
  }
}

fn make_folder_for(path: Str) {
  (folder, some(_)) = path.cut_last('/') else return
  io.make_folders(system.any_path("{folder}/"))
}

pub fn put(path: Str, contents: Str) {
  make_folder_for(path)
  io.save(system.any_path(path), contents)
}

pub fn add_link(path: Str, target: Str) {
  make_folder_for(path)
  file_details.make_symlink(system.any_path(target), system.any_path(path))
}

// Adds what the survey reads about itself and the whole machine, and an empty folder named run.
pub fn boot() {
  put("/proc/locks", "")
  set_mount("self", our_mount, device: 1)
  add_link("/proc/self/root", "/")
  io.make_folders("run")
}

// Makes this the only mount that's listed in `view`, which is a folder in /proc.
pub fn set_mount(view: Str, mount: Int, device: Int) {
  put(
    "/proc/{view}/mountinfo",
    "{mount} 1 {device >> 8}:{device & 0xff} / / rw - ext4 /dev/vda rw\n",
  )
}

pub fn stat_text(
  state: Str,
  parent: Int = 1,
  threads: Int = 1,
  ticks: Int = 0,
  stack: Int = 0,
) -> Text {
  flags = if state == "Z" { 4 } else { 0 }
  "9 (labd) {state} {parent} 9 9 0 -1 {flags} 0 0 0 0 0 0 0 0 20 0 {threads} 0 {ticks} 0"
    + " 0 0 0 0 {stack}\n"
}

// `inner` is its number inside a container.
fn status_text(pid: Pid, thread: Pid, inner: Pid?) -> Text {
  numbers = if inner is some(number) { "{thread}\t{number}" } else { "{thread}" }
  "Tgid:\t{pid}\nNSpid:\t{numbers}\n"
}

// As in Linux, a thread also answers at the top of /proc.
pub fn add_thread(pid: Pid, thread: Pid, stat: Str, inner: Pid? = none) {
  for folder in ["/proc/{thread}", "/proc/{pid}/task/{thread}"] {
    put("{folder}/stat", stat)
    put("{folder}/status", status_text(pid, thread, inner))
  }

  io.make_folders("/proc/{pid}/task/{thread}/fd")
}

pub fn add_process(pid: Pid, stat: Str = stat_text("S"), inner: Pid? = none) {
  add_thread(pid, pid, stat, inner)
}

pub const reading = "flags:\t0100000\n"
pub const writing = "flags:\t0100001\n"
pub const locking = "flags:\t0100000\nlock:\t1: FLOCK  ADVISORY  WRITE 9 00:01:9 0 EOF\n"

// `path` is below the working folder.
pub fn add_open_file(pid: Pid, path: Str, fdinfo: Str, thread: Pid? = none) {
  folder = "/proc/{pid}/task/{thread else pid}"
  fd = io.list_names(system.any_path("{folder}/fd")).size
  add_link("{folder}/fd/{fd}", "/here/{path}")
  put("{folder}/fdinfo/{fd}", fdinfo)
}

// Makes `link` lead to a file that was removed. `name` is its full name, as the kernel spells it. A
// fake link has to lead somewhere, so the marked name is made a link as well.
pub fn add_removed_file(link: Str, name: Str, is_pipe: Bool = false) {
  io.make_folders("removed")
  if is_pipe { file_details.make_pipe("removed/file", 0o600) } else { put("removed/file", "") }
  add_link("{name} (deleted)", "/here/removed/file")
  add_link(link, "{name} (deleted)")
}

pub fn add_removed_pipe(pid: Pid, name: Str, mount: Int) {
  add_removed_file("/proc/{pid}/task/{pid}/fd/9", name, is_pipe: true)
  put("/proc/{pid}/task/{pid}/fdinfo/9", "flags:\t00\nmnt_id:\t{mount}\n")
}

pub fn add_removed_lock(pid: Pid, name: Str, device: Int, mount: Int) {
  file = "{(device >> 8).hex(2)}:{(device & 0xff).hex(2)}:77"
  lock = "lock:\t1: FLOCK ADVISORY WRITE 9 {file} 0 EOF"
  add_removed_file("/proc/{pid}/task/{pid}/fd/9", name)
  put("/proc/{pid}/task/{pid}/fdinfo/9", "flags:\t00\nmnt_id:\t{mount}\n{lock}\n")
}

// Returns a socket's sock_diag message. By default it's a stream socket that's listening.
pub fn socket_message(
  inode: u32,
  name: Str,
  file: KernelId?,
  socket_type: u8 = 1,
  state: u8 = 10,
) -> List<u8> {
  var body: List<u8> = [1, socket_type, state, 0]
  body.put_le32(inode)
  body.grow_by(8, 0)
  add_attribute(edit body, 0, "{name}\0")
  if file is some(id) {
    major = (id.device >> 8) & 0xfff
    minor = (id.device & 0xff) | ((id.device >> 20) << 8)
    add_attribute(edit body, 1, concat([
      id.inode.le_bytes(),
      u32((major << 20) | minor).le_bytes(),
    ]))
  }

  concat([u32(16 + body.size).le_bytes(), List.filled(12, u8(0)), body])
}

fn add_attribute(edit body: List<u8>, attribute: u16, value: [u8]) {
  body.put_le16(u16(4 + value.size))
  body.put_le16(attribute)
  body.extend(value)
  body.grow_to(body.size.round_up(4), 0)
}
