// The few questions for the kernel that std can't ask. kernel.c answers them.
import system
import unix { SystemError }
import ./facts { Pid }

pub type Failure = not_that_file | name_too_long | system(error_number: Int)

pub fn Failure.message(self) -> Text {
  match self {
    :not_that_file => "another file has taken its name"
    :name_too_long => "it has a file whose name is too long for the kernel to give"
    :system(number) => "{SystemError { number }}"
  }
}

pub Failure is Shown {
  fn text(self) -> LogLine { "{system.unquoted_line(@message())}" }
}

pub port Kernel {
  // Whether any process or thread has this number, even one that /proc hides. It sends no signal.
  has_process(pid: Pid) readonly -> Bool

  // Reads the start of a file, if `path` still leads to a regular file with that device and inode.
  // Nothing else is ever opened, whereas std would open a pipe that took the name as it looked.
  // `follow` is whether the path's last name may be a link.
  read_regular_file(path: [u8], device: Int, inode: Int, max_bytes: Int, follow: Bool) readonly
    -> List<u8> fails Failure
    require not path.has(0)

  // Returns the name that a link below /proc gives, without following it. std reads a link through
  // its folder, and can't hold one of /proc's open.
  link_in_proc(path: [u8]) readonly -> List<u8> fails Failure
    require not path.has(0)

  // Returns the id of the mount that `path` leads to, through any links. std has to open the file.
  mount_of(path: [u8]) readonly -> Int fails Failure
    require not path.has(0)

  // Returns the kernel's sock_diag messages, one or more for each Unix socket in this network
  // namespace. It asks over netlink, and doesn't touch the sockets themselves.
  unix_sockets() readonly -> List<u8> fails Failure
}
