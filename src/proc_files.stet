// The way into /proc, for the modules that follow a process's links there.
import file_details
import io
import system
import unix { Metadata }

// A process's links in /proc may lead anywhere, which an ordinary Path wouldn't allow.
pub fn in_proc(path: Str) -> Path { system.any_path("/proc/{path}") }

// Follows links, but doesn't open what they lead to.
pub fn metadata_in_proc(path: Str) -> Metadata? { file_details.metadata(in_proc(path), true) }

pub fn read_if_there(path: Path) -> List<u8>? {
  io.read(path) catch io.Error { reason: :missing, .. } { none }
}
