// Inspects a supplied process through /proc. It only looks at the metadata of what's open there.
import file_details
import io
import system
import unix { Metadata }
import ./entries { FileId }
import ./facts { BlindSpot, Grip, Pid, Process, Thread }
import ./kernel { Kernel }
import ./proc_files { in_proc, metadata_in_proc, read_if_there }
import ./proc_text
import ./programs { Programs }
import ./removed_files { RemovedFile }
import ./threads { Execution, Interrupted }

pub data Hold { file: FileId, grip: Grip }

pub data Inspection {
  process: Process,
  parent: Pid? = none,
  inner_pids: List<Pid> = [],       // its numbers inside containers
  view: Text = "",                  // the folder in /proc through which its open files were seen
  execution: Execution? = none,     // what was running there
  sockets: Map<Int, Text> = Map(),  // a descriptor for each socket's inode
  holds: Set<Hold> = Set(),
  removed_files: Set<RemovedFile> = Set(),
  blind_spots: List<BlindSpot> = [],
  // those that a file names, with their inner numbers
  named_threads: List<(Thread, List<Pid>)> = [],
}

// What else the list of services has an inspection look for.
pub data Listed {
  lock_names: Set<Text> = Set(),  // the last names of the files that it makes lock files
  programs: Programs = Programs.empty(),
}

// A process that executes a program gets another chance, but not one that never stops doing so.
const most_looks = 6

// What became of the inspection of a process. One that's gone is a zombie, or has no number now.
pub spec fn was_inspected(pid: Pid) -> Bool {
  any Inspection.fill(inspection, _, _, _, _) returned true { inspection.process.pid == pid }
}

pub spec fn is_gone(pid: Pid) -> Bool {
  Kernel.has_process(pid) returned false
    or any Inspection.fill(inspection, _, _, _, _) returned false { inspection.process.pid == pid }
}

pub spec fn lists_uninspected(blind_spots: [BlindSpot], pid: Pid) -> Bool {
  any spot in blind_spots { spot is :uninspected(each, _) and each == pid }
}

// No process is listed as uninspected unless an inspection has failed.
pub spec fn has_cause(blind_spots: [BlindSpot]) -> Bool {
  Inspection.fill failed _ or every spot in blind_spots { spot is not :uninspected(_, _) }
}

// Later steps may add holds and narrow blind spots to an inspection, but they lose nothing.
pub spec fn Inspection.extends(self, earlier: Inspection) -> Bool {
  @process == earlier.process
    and @inner_pids == earlier.inner_pids
    and @named_threads == earlier.named_threads
    and @removed_files == earlier.removed_files
    and (every hold in earlier.holds { @holds.has(hold) })
    and (every spot in earlier.blind_spots { @blind_spots.has(spot) })
    and every spot in @blind_spots { spot is :untraced_socket(_) or earlier.blind_spots.has(spot) }
}

// Inspects each process, and leaves out those that aren't running. `named` is the numbers that
// the folder's files hold.
pub fn inspect_all(
  pids: Set<Pid>,
  wanted: Set<FileId>,
  named: Set<Pid>,
  listed: Listed,
) -> List<Inspection> {
  claim every pid in pids {
    is_gone(pid) or any each in result {
      each.process.pid == pid and (was_inspected(pid) or lists_uninspected(each.blind_spots, pid))
    }
  }

  claim every each in result { has_cause(each.blind_spots) }

  // The result is what was seen of them, with their ancestors added.
  claim every Inspection.fill(seen, _, _, _, _) returned is_running {
    not is_running or any each in result {
      each.extends(Inspection {
        ..seen,
        process: Process { ..seen.process, ancestors: each.process.ancestors },
      })
    }
  }

  claim before Inspection.fill(_, files, numbers, _, _) { files == wanted and numbers == named }

  boot = boot_time()
  var inspections = pids.filter_map(pid => inspect(pid, wanted, named, boot, listed))
  parents = Map.of(inspections, each => (each.process.pid, each.parent))
  for edit each in inspections {
    each.process.ancestors = ancestors(each.process.pid, parents)
  }

  inspections
}

pub fn thread_ids(inspections: [Inspection]) -> Set<Pid> {
  claim every id: Pid {
    result.has(id) == any each in inspections {
      any (thread, _) in each.named_threads { thread.id == id }
    }
  }

  Set.of(inspections.flat_map(each => each.named_threads.map(((thread, _)) => thread.id)))
}

// Follows the chain of parents as far as the first that wasn't supplied.
fn ancestors(pid: Pid, parents: Map<Pid, Pid?>) -> List<Pid> {
  claim not result.has(1)
  claim every at, ancestor in result {
    parents.get(if at == 0 { pid } else { result[at - 1] }) is some(some(parent))
      and parent == ancestor
  }

  var found = List<Pid>(), child = pid

  // The parents weren't all read at one instant, so a reused number could make a loop of them.
  while parents.get(child) is some(some(parent)) and parent != 1 and not found.has(parent) {
    found.push(parent)
    child = parent
  }

  found
}

fn boot_time() -> Moment {
  since_boot = unix.Process.read_clock(:since_boot)
  Clock.now() - 1us * (since_boot / 1000)
}

// Finds which of the `wanted` files a process holds. Returns none if it isn't running. A process
// that may be running, but can't be inspected to the end, has an :uninspected blind spot.
fn inspect(
  pid: Pid,
  wanted: Set<FileId>,
  named: Set<Pid>,
  boot: Moment,
  listed: Listed = Listed {},
) -> Inspection? {
  claim match result {
    none => is_gone(pid)
    some(found) =>
      found.process.pid == pid and (was_inspected(pid) or lists_uninspected(found.blind_spots, pid))
  }

  claim if result is some(found) { has_cause(found.blind_spots) }

  claim every Inspection.fill(seen, _, _, _, _) returned is_running {
    not is_running or (result is some(found) and identical(found, seen))
  }

  var inspection = Inspection { process: Process { pid } }
  is_running = inspection.fill(wanted, named, boot, listed) catch e {
    why = match e {
      io.Error(failure) => "{failure.unquoted()}"
      proc_text.Malformed(failure) => "{failure}"
      kernel.Failure(failure) => failure.message()
      Interrupted(failure) => "{failure}"
    }

    inspection.blind_spots.push(:uninspected(pid, why))
    Kernel.has_process(pid)
  }

  if is_running { inspection } else { none }
}

// Returns false if the process has exited.
fn Inspection.fill(
  edit self,
  wanted: Set<FileId>,
  named: Set<Pid>,
  boot: Moment,
  listed: Listed,
) -> Bool {
  claim @process.pid == old @process.pid
  claim every spot in @blind_spots { (old @blind_spots).has(spot) or spot is :opening_pipe(_) }
  claim if succeeds and not result {
    any proc_text.stat(_) returned stat { stat.has_exited }
  }

  // It only counts as inspected once all of its open files have been gone through.
  claim if succeeds and result {
    Inspection.add_open_files returned _
      and Inspection.add_open_files never failed
      and Inspection.add_removed_files returned _
      and Inspection.add_removed_files never failed
      and Inspection.add_named_threads never failed
      and threads.wait_of never failed
      and threads.check_right_to_inspect never failed
  }

  // Its numbers in containers are kept, and its threads are gone through unless it's a thread
  // itself.
  claim if succeeds and result {
    any proc_text.namespace_pids(_) returned numbers {
      (every number in numbers { number == @process.pid or @inner_pids.has(number) })
        and any proc_text.thread_group(_) returned first {
          first != @process.pid
            or any Inspection.add_named_threads(
              then, all_threads, asked, is_in_container, _,
            ) returned _ {
              (any io.list_names(_) returned names { names == all_threads })
                and asked == named
                and is_in_container == (numbers.size > 1)
                and @named_threads == then.named_threads
            }
        }
    }
  }

  pid = @process.pid
  stat = proc_text.stat(io.read("/proc/{pid}/stat"))
  if stat.has_exited { return false }

  identity = @add_identity(stat, boot)
  names = io.list_names("/proc/{pid}/task")

  // /proc answers to a thread's number too, but supplying one doesn't supply the other threads.
  if identity.first_thread == pid {
    @add_named_threads(names, named, identity.is_in_container, identity.boot)
  }

  (thread, execution) = threads.choose_running(pid, identity.first_thread, names)
    else fail Interrupted {}
  @view = "{pid}/task/{thread}"
  @execution = execution
  @process.programs = listed.programs.run_by(@view)
  @look_until_steady(thread, names, wanted, listed.lock_names)
  true
}

// What has to be known of a process to go through its threads.
data Identity { first_thread: Pid, is_in_container: Bool, boot: Moment }

// Adds the process's name, parent, start and numbers.
fn Inspection.add_identity(edit self, stat: proc_text.Stat, boot: Moment) -> Identity {
  pid = @process.pid
  @parent = stat.parent
  @process.name = system.decode_file_name(stat.name)
  started = threads.start_time("/proc/{pid}", boot + stat.start)
  @process.started = started
  status = io.read("/proc/{pid}/status")
  numbers = proc_text.namespace_pids(status)
  @inner_pids = numbers.filter(each => each != pid)
  Identity {
    first_thread: proc_text.thread_group(status),
    is_in_container: numbers.size > 1,
    // Few programs look at a thread's folder, so any setting of the clock that the process's folder
    // shows is taken off its threads' starts as well.
    boot: started - stat.start,
  }
}

// A look misses a descriptor that moves as it's made, or a pipe that's closed to be opened again.
// It misses them all if the thread is exiting, to be replaced by one that has yet to get its new
// stack. But one such change can't spoil two looks, if the thread is checked after each.
fn Inspection.look_until_steady(
  edit self,
  thread: Str,
  all_threads: [Text],
  wanted: Set<FileId>,
  lock_names: Set<Text>,
) {
  var steady_looks = 0
  for _ in 0..most_looks {
    @check_rights_and_waits(all_threads)
    open_files = @add_open_files(wanted)
    @add_removed_files(open_files, lock_names)

    latest = threads.execution_of(@process.pid, thread) else fail Interrupted {}
    if latest.start != @execution?.start { fail Interrupted {} }
    steady_looks = if latest == @execution { steady_looks + 1 } else { 0 }
    if steady_looks == 2 { return }
    @execution = latest
  }

  fail Interrupted {}
}

// Fails if the survey may not inspect one of the threads, each of which has its own credentials.
// Otherwise it adds a blind spot if any is waiting to open a pipe.
fn Inspection.check_rights_and_waits(edit self, all_threads: [Text]) {
  pid = @process.pid
  var is_opening_pipe = false
  for thread in all_threads {
    match threads.wait_of(pid, thread) {
      :untold => threads.check_right_to_inspect(pid, thread)
      :opening_pipe => is_opening_pipe = true
      :other => {}
    }
  }

  if is_opening_pipe { @blind_spots.push_unique(:opening_pipe(pid)) }
}

// Whether the process may still have a descriptor that has gone from the view since its inspection.
pub fn Inspection.has_lost_view(self) -> Bool {
  pid = @process.pid
  threads.execution_of(pid, entries.last_name(@view)) != @execution and Kernel.has_process(pid)
}

fn Inspection.add_named_threads(
  edit self,
  all_threads: [Text],
  named: Set<Pid>,
  is_in_container: Bool,
  boot: Moment,
) {
  // Each thread but the first is looked at, and kept if it's named.
  claim if succeeds {
    every name in all_threads {
      id = proc_text.thread_id(name)
      id == @process.pid
        or any threads.inspect_if_named(owner, asked, numbers, is_contained, _) returned found {
          owner == @process.pid
            and asked == id
            and numbers == named
            and is_contained == is_in_container
            and (found is none or (found is some(thread) and @named_threads.has(thread)))
        }
    }
  }

  for name in all_threads {
    id = proc_text.thread_id(name)
    if id == @process.pid { continue }
    if threads.inspect_if_named(@process.pid, id, named, is_in_container, boot) is some(thread) {
      @named_threads.push(thread)
    }
  }
}

// Returns the descriptors that lead to regular files or pipes, whether those are wanted or not.
fn Inspection.add_open_files(edit self, wanted: Set<FileId>) -> List<(Text, Metadata)> {
  // No failure is passed over, and each wanted file that a descriptor leads to is held.
  claim if succeeds {
    io.list_names never failed and file_details.metadata never failed
  }

  claim if succeeds {
    any io.list_names(_) returned fds { metadata_in_proc.calls.size == fds.size }
  }

  claim if succeeds {
    every metadata_in_proc(_) returned found {
      if found is some(metadata) and wanted.has(FileId.of(metadata)) {
        any hold in @holds { hold.file == FileId.of(metadata) }
      }
    }
  }

  var open_files = List<(Text, Metadata)>()
  for at, fd in io.list_names(in_proc("{@view}/fd")) {
    invariant metadata_in_proc.calls.size == at

    metadata = metadata_in_proc("{@view}/fd/{fd}") else continue  // It's been closed.
    if metadata.kind is :file | :pipe { open_files.push((fd, metadata)) }
    file = FileId.of(metadata)
    if wanted.has(file) {
      grip: Grip = match read_if_there(in_proc("{@view}/fdinfo/{fd}")) {
        some(fdinfo) => grip_of(metadata.kind, proc_text.descriptor(fdinfo))
        none => :open
      }

      @holds.add(Hold { file, grip })
    } else if metadata.kind is :socket {
      @sockets[metadata.inode] = fd
    }
  }

  open_files
}

fn Inspection.add_removed_files(edit self, open_files: [(Text, Metadata)], lock_names: Set<Text>) {
  for (fd, file) in open_files {
    if removed_files.of_descriptor(@view, fd, file, lock_names) is some(removed) {
      @removed_files.add(removed)
    }
  }
}

fn grip_of(kind: system.FileKind, descriptor: proc_text.Descriptor) -> Grip {
  if descriptor.access is :path_only { return :open }
  if kind is :pipe {
    return if descriptor.access is :write_only { :feeding } else { :reading_pipe }
  }

  if descriptor.is_locked { return :locked }
  if descriptor.access is :read_only { :open } else { :writing }
}
