// Parses the files in /proc, as proc(5) describes them.
import ./facts { Pid }

// A file in /proc isn't as expected. Guessing at it could hide a user of an entry.
pub data Malformed { file: Text }

pub Malformed is Shown {
  fn text(self) -> LogLine { "/proc gave a {@file} file that can't be understood" }
}

pub data Stat {
  name: List<u8>,
  parent: Pid?,
  is_exiting: Bool,  // This thread has begun to exit, and may have let go of the open files.
  has_exited: Bool,  // All of its threads have, and it's only waiting to be reaped.
  start: Duration,   // since boot
  stack: u64,        // where its stack begins, which the kernel draws anew at each exec
}

const exiting_flag = 0x4  // PF_EXITING
const tick = 10ms         // USER_HZ

fn number(word: [u8]?, radix: Int = 10) -> Int? {
  require 2 <= radix <= 16

  Int.of(try (try word).parse_digits(radix))
}

fn pid_in(file: Str, word: [u8]?) -> Pid {
  Pid.of(number(word) else fail Malformed { file }) else fail Malformed { file }
}

pub fn stat(text: [u8]) -> Stat { try_stat(text) else fail Malformed { file: "stat" } }

fn try_stat(text: [u8]) -> Stat? {
  // A process chooses its own name, which may have spaces, brackets and newlines in it.
  (head, tail) = text.cut_last(')')
  name = try head.cut('(').1
  fields = (try tail).words().list()
  state = try fields.get(0)
  flags = try number(fields.get(6))

  // It's 0 if the thread has just been let go, as the first is when another executes a program.
  threads = try number(fields.get(17))
  Stat {
    name,
    parent: Pid.of(try number(fields.get(1))),
    is_exiting: (flags & exiting_flag) != 0,
    has_exited: (state == "Z" or state == "X") and threads == 1,
    start: tick * (try number(fields.get(19))),
    stack: try (try fields.get(25)).to_u64(),
  }
}

// Returns what follows the label on each line that begins with it.
fn values(text: [u8], label: Str) -> List<[u8]> {
  text.split('\n').filter_map(line => line.strip_prefix(label)?.trim())
}

// Returns a process's number in each PID namespace that it's in, from its status file. A kernel
// without namespaces lists none.
pub fn namespace_pids(status: [u8]) -> List<Pid> {
  line = values(status, "NSpid:").first() else return []
  line.words().map(word => pid_in("status", word))
}

// Returns the process that a thread belongs to, from its status file.
pub fn thread_group(status: [u8]) -> Pid { pid_in("status", values(status, "Tgid:").first()) }

// `name` is that of a thread's folder.
pub fn thread_id(name: [u8]) -> Pid { pid_in("task", name) }

pub type Access = path_only | read_only | write_only | read_write
pub data Descriptor { access: Access, is_locked: Bool }

const path_only_flag = 0o10000000  // O_PATH
const access_flags = 0o3           // O_ACCMODE

pub fn descriptor(fdinfo: [u8]) -> Descriptor {
  flags = number(values(fdinfo, "flags:").first(), 8) else fail Malformed { file: "fdinfo" }
  access: Access = match flags & access_flags {
    _ if (flags & path_only_flag) != 0 => :path_only
    0 => :read_only
    1 => :write_only
    else => :read_write
  }

  Descriptor { access, is_locked: values(fdinfo, "lock:").any(line => not is_lease(line)) }
}

fn is_lease(lock: [u8]) -> Bool { lock.words().any(word => word == "LEASE" or word == "DELEG") }

// Whether a thread with this wchan file is opening a named pipe that has no other end yet.
pub fn is_opening_pipe(wchan: [u8]) -> Bool {
  wchan.starts_with("wait_for_partner") or wchan.starts_with("fifo_open")
}

// How the kernel's tables name a file. Its table of sockets only has the low half of an inode.
pub data KernelId { device: Int, inode: u32 }

pub type Major = Int where 0 <= it < 1 << 12
pub type Minor = Int where 0 <= it < 1 << 20

// Returns the number that stat gives for a device, as makedev does.
pub fn device_number(major: Major, minor: Minor) -> Int {
  (major << 8) | (minor & 0xff) | ((minor >> 8) << 20)
}

fn device(major: [u8]?, minor: [u8]?, radix: Int) -> Int? {
  require 2 <= radix <= 16

  device_number(try Major.of(try number(major, radix)), try Minor.of(try number(minor, radix)))
}

pub data Lock { file: KernelId, is_lease: Bool, is_for_writing: Bool }

// Returns the locks in /proc/locks, without the requests that are waiting for one.
pub fn locks(text: [u8]) -> List<Lock> {
  var found = List<Lock>()
  for line in text.split('\n') {
    if line.is_empty() or line.contains("->") { continue }
    file = line.words().filter_map(word => locked_file(word)).first()
      else fail Malformed { file: "locks" }
    found.push(Lock { file, is_lease: is_lease(line), is_for_writing: line.contains("WRITE") })
  }

  found
}

fn locked_file(word: [u8]) -> KernelId? {
  [major, minor, inode] = word.split(':').list() else return none
  KernelId { device: try device(major, minor, 16), inode: u32.wrap(try inode.to_u64()) }
}

pub data HeldFile { file: KernelId, mount: Int }

// Returns the file that a descriptor has locked, and the mount that it was opened through.
pub fn held_lock(fdinfo: [u8]) -> HeldFile? {
  lock = try locks(values(fdinfo, "lock:").join("\n")).first_where(each => not each.is_lease)
  HeldFile { file: lock.file, mount: mount_id(fdinfo) }
}

pub fn mount_id(fdinfo: [u8]) -> Int {
  number(values(fdinfo, "mnt_id:").first()) else fail Malformed { file: "fdinfo" }
}

// Returns the device of a mount's file system, if the mount is listed.
pub fn mount_device(mountinfo: [u8], mount: Int) -> Int? {
  line = try values(mountinfo, "{mount} ").first()
  (major, minor) = (line.words().get(1) else fail Malformed { file: "mountinfo" }).cut(':')
  device(major, minor, 10) else fail Malformed { file: "mountinfo" }
}

// Linux has shown this line, for Unix sockets alone, since 5.6.
pub fn is_unix_socket(fdinfo: [u8]) -> Bool { not values(fdinfo, "scm_fds:").is_empty() }

// Returns the sockets in a net/unix file that are unnamed or abstract, or are only connections.
// A line that isn't a socket's is the heading, or the rest of a name that has a newline in it.
pub fn fileless_sockets(text: [u8]) -> List<Int> {
  text.split('\n').filter_map(line => {
    fields = line.words().list()
    is_connection = (try fields.get(4)) != "0002" and (try fields.get(5)) == "03"
    has_file = fields.get(7) is some(name) and not name.starts_with("@")
    if is_connection or not has_file { number(fields.get(6)) } else { none }
  })
}
