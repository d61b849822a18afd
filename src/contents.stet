// Reads the process number in a lock file or a process number file.
import system
import ./entries { Entry, FileId }
import ./facts { Contents, Number, Pid }
import ./kernel { Kernel }

// Only the first line matters, and a number is far shorter than this.
const start_size = 4096

// A number's bearers are left for the caller to fill in. `top` is the surveyed folder's path.
pub fn read(top: Str, entry: Entry, leased: Set<FileId>) -> Contents {
  if entry.kind is :socket | :pipe { return :nothing }
  if leased.has(entry.id) {
    return :unreadable("opening it would signal the holder of its lease")
  }

  path = system.raw_name_bytes("{top}/{entry.path}")
  start = Kernel.read_regular_file(path, entry.id.device, entry.id.inode, start_size) catch e {
    return :unreadable(e.message())
  }

  parse(start)
}

fn parse(start: [u8]) -> Contents {
  // A crash can leave a file empty, or full of zeros.
  if start.size < start_size and start.all(byte => byte == 0 or byte.is_space()) { return :nothing }

  number = start.cut('\n').0.trim().to_u64() else return :unrecognized
  :number(Number { pid: Pid.of(number) else return :unrecognized })
}
