// Asks /proc about one thread of a supplied process. Any thread may end as it's asked about.
import file_details
import io
import ./facts { Pid, Thread }
import ./proc_files { metadata_in_proc, read_if_there }
import ./proc_text

// Tells one run of a program from the next. If a thread other than the first executes a program,
// the first exits, and the other takes over its number and its start. So only the stack shows that.
pub data Execution { start: Duration, stack: u64 }

pub data Interrupted {}

pub Interrupted is Shown {
  fn text(self) -> LogLine { "it was exiting or changing" }
}

// Returns the thread and its inner numbers, unless no file names it or it has ended.
pub fn inspect_if_named(
  pid: Pid,
  id: Pid,
  named: Set<Pid>,
  is_in_container: Bool,
  boot: Moment,
) -> (Thread, List<Pid>)? {
  claim if succeeds and io.exists never returned false {
    match result {
      some((thread, inner_pids)) => thread.id == id
        and every proc_text.namespace_pids(_) returned numbers {
          every number in numbers { number == id or inner_pids.has(number) }
        }
      none => not named.has(id) and every proc_text.namespace_pids(_) returned numbers {
        every number in numbers { not named.has(number) }
      }
    }
  }

  claim if succeeds and is_in_container {
    proc_text.namespace_pids returned _ or io.exists returned false
  }

  folder: Path = "/proc/{pid}/task/{id}"
  {
    inner_pids: List<Pid> = if is_in_container {
      proc_text.namespace_pids(io.read("{folder}/status")).filter(each => each != id)
    } else {
      []
    }

    if not named.has(id) and not inner_pids.any(number => named.has(number)) { return none }
    started = start_time(folder, boot + proc_text.stat(io.read("{folder}/stat")).start)
    (Thread { id, started }, inner_pids)
  } catch e {
    if io.exists(folder) { fail e }
    none  // The thread has ended, and its number is free.
  }
}

// Setting the clock forward makes every process seem to have started later, and so to have reused
// its own number. But its folder in /proc keeps the time at which someone first looked at it.
pub fn start_time(folder: Path, by_clock: Moment) -> Moment {
  claim if succeeds { result <= by_clock }

  metadata = file_details.metadata(folder, false) else fail Interrupted {}
  min(by_clock, metadata.modified.moment())
}

// Threads share their open files, but one that has exited shows none. The first usually outlasts
// the others, though not always. `names` is those of the threads' folders.
pub fn choose_running(pid: Pid, first: Pid, names: [Text]) -> (Text, Execution)? {
  for thread in names.sorted_by(name => name.to_int() != first) {
    if execution_of(pid, thread) is some(execution) { return (thread, execution) }
  }

  none
}

// What a thread is waiting for. The kernel doesn't say if the thread is running, but nor does it if
// the survey has no right to know.
pub type Wait = opening_pipe | other | untold

pub fn wait_of(pid: Pid, thread: Str) -> Wait {
  wchan = read_of_thread(pid, thread, "wchan") else []
  if wchan.is_empty() or wchan.starts_with("0") { return :untold }
  if proc_text.is_opening_pipe(wchan) { :opening_pipe } else { :other }
}

// Following any of a thread's links takes that right, and this one leads to no disk. A thread that
// has begun to exit may refuse anyone.
pub fn check_right_to_inspect(pid: Pid, thread: Str) {
  _ = metadata_in_proc("{pid}/task/{thread}/ns/mnt") catch e {
    if execution_of(pid, thread) is not none { fail e }
    none
  }
}

// Returns none if the thread has begun to exit.
pub fn execution_of(pid: Pid, thread: Str) -> Execution? {
  stat = proc_text.stat(try read_of_thread(pid, thread, "stat"))
  if stat.is_exiting { none } else { Execution { start: stat.start, stack: stat.stack } }
}

// A read fails if its thread has ended since the file was opened.
fn read_of_thread(pid: Pid, thread: Str, name: Str) -> List<u8>? {
  read_if_there("/proc/{pid}/task/{thread}/{name}") catch e {
    if io.exists("/proc/{pid}/task/{thread}") { fail e }
    none
  }
}
