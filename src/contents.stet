// Reads the process number in a lock file or a process number file, and the list of services.
import cli
import file_details
import system
import ./entries { Entry, FileId }
import ./facts { Contents, Number, Pid }
import ./kernel { Kernel }
import ./kernel_tables

// Only the first line matters, and a number is far shorter than this.
const start_size = 4096

// A number's bearers are left for the caller to fill in. `top` is the surveyed folder's path.
pub fn read(top: Str, entry: Entry, leased: Set<FileId>) -> Contents {
  // It asks for no pipe, socket or leased file, and a file that it can't read isn't taken for
  // blank.
  claim before Kernel.read_regular_file(_, device, inode, _, _) {
    entry.kind is :lock_file | :pid_file
      and not leased.has(FileId { device, inode })
      and entry.id == FileId { device, inode }
  }

  claim entry.kind is :socket | :pipe
    or Kernel.read_regular_file returned _
    or result is :unreadable(_)

  if entry.kind is :socket | :pipe { return :nothing }
  if leased.has(entry.id) {
    return :unreadable("opening it would signal the holder of its lease")
  }

  path = system.raw_name_bytes("{top}/{entry.path}")
  start = Kernel.read_regular_file(
    path,
    entry.id.device,
    entry.id.inode,
    start_size,
    follow: false,
  ) catch e {
    return :unreadable(e.message())
  }

  parse(start)
}

fn parse(start: [u8]) -> Contents {
  // A crash can leave a file empty, or full of zeros.
  if start.size < start_size and start.all(byte => byte == 0 or byte.is_space()) { return :nothing }

  (first_line, rest) = start.cut('\n')
  if rest is none and start.size == start_size { return :unrecognized }  // The line may go on.

  number = first_line.trim().to_u64() else return :unrecognized
  :number(Number { pid: Pid.of(number) else return :unrecognized })
}

pub table Refusal | message: LogLine {
  missing         | "no such file or folder"
  not_file        | "it isn't a regular file"
  leased          | "opening it would signal the holder of its lease"
}

pub Refusal is Shown {
  fn text(self) -> LogLine { @message }
}

pub fn read_list(file: cli.File) -> Text {
  claim before Kernel.read_regular_file(_, device, inode, _, _) {
    kernel_tables.has_write_lease(_, FileId { device, inode }) returned false
  }

  metadata = file_details.metadata(file.path(), true) else fail Refusal.missing
  if metadata.kind is not :file { fail Refusal.not_file }

  path = file.setting().exact_bytes()
  id = FileId.of(metadata)
  if kernel_tables.has_write_lease(path, id) { fail Refusal.leased }

  // It holds the names of files, which needn't be UTF-8.
  bytes = Kernel.read_regular_file(path, id.device, id.inode, system.no_limit, follow: true)
  system.decode_file_name(bytes)
}
