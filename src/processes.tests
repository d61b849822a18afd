import system { FakeDisk }
import unix { FileControl, FileInfo }
import ./fake_machine { FakeKernel, add_open_file, add_process, add_thread, put, stat_text }

with Fs, Disk, FileInfo, FileControl = FakeDisk.new(), Kernel = FakeKernel {}

fn id_of(path: Path) -> FileId {
  FileId.of(file_details.metadata(path, false) else panic("it's there"))
}

const boot = Moment.from_seconds(1_803_888_000)  // an hour before a test begins

// Inspects process 10 for run/a.lock and the number 11.
fn inspect_lab() -> Inspection? {
  inspect(10, Set.of([id_of("run/a.lock")]), Set.of([11]), boot)
}

fn grips(inspection: Inspection?) -> List<Grip> {
  (inspection?.holds else Set()).map(hold => hold.grip)
}

fn is_uninspected(inspection: Inspection?) -> Bool {
  (inspection?.blind_spots else []).any(spot => spot is :uninspected(10, _))
}

test "a process's parent, numbers, start and hold on the wanted files are found" {
  for path in ["run/a.lock", "run/other"] { put(path, "") }
  add_process(10, stat_text("S", parent: 5, ticks: 6000), inner: 2)
  add_open_file(10, "run/other", fake_machine.writing)
  add_open_file(10, "run/a.lock", fake_machine.locking)
  expect inspect_lab() == Inspection {
    process: Process { pid: 10, name: "labd", started: boot + 1m },
    parent: 5,
    inner_pids: [2],
    view: "10/task/10",
    execution: Execution { start: 1m, stack: 0 },
    holds: Set.of([Hold { file: id_of("run/a.lock"), grip: :locked }]),
  }
}

test "a process didn't start later than it was first seen in /proc" {
  put("run/a.lock", "")
  add_process(10, stat_text("S", ticks: 720_000))
  expect inspect_lab()?.process.started == io.stat("/proc/10")?.modified.moment()
}

test "a thread's start allows for a setting of the clock that its folder or its process's shows" {
  put("run/a.lock", "")
  add_process(10, stat_text("S", ticks: 6000))
  add_thread(10, 11, stat_text("S", ticks: 12_000))
  expect inspect_lab()?.named_threads == [(Thread { id: 11, started: boot + 2m }, [])]

  // The clock has been set forward by an hour.
  (folder, start) = each(("/proc/10", 1m), ("/proc/10/task/11", 2m))
  first_seen = system.FileTime.of(boot + start - 1h)
  file_details.set_times(system.any_path(folder), first_seen, first_seen)
  expect inspect_lab()?.named_threads == [(Thread { id: 11, started: boot + 2m - 1h }, [])]
}

test "whichever call fails, a named thread is either seen or its process is uninspected" {
  add_process(10, inner: 1)
  add_thread(10, 11, stat_text("S"), inner: 2)
  Fs.failing_calls = [each(0..100)]
  inspection = inspect(10, Set(), Set.of([2]), boot)
  expect inspection?.named_threads == [(Thread { id: 11, started: boot }, [2])]
    or is_uninspected(inspection)
}

test "a process that's gone or a zombie isn't running" {
  put("run/a.lock", "")
  expect inspect_lab() is none
  add_process(10, stat_text("Z"))
  expect inspect_lab() is none
}

test "a process whose first thread is being replaced by one that executes isn't gone" {
  put("run/a.lock", "")
  add_process(10, stat_text(each("Z", "X"), threads: 0))
  expect inspect_lab() is not none
}

test "a process that /proc hides is uninspected, and not gone" {
  put("run/a.lock", "")
  Kernel.hidden_pids = [10]
  expect is_uninspected(inspect_lab())
}

test "a process with a file in /proc that can't be understood is uninspected" {
  put("run/a.lock", "")
  add_process(10)
  add_open_file(10, "run/a.lock", fake_machine.locking)
  put("/proc/10/{each("stat", "status", "task/10/stat", "task/10/fdinfo/0")}", "?")
  expect is_uninspected(inspect_lab())
}

test "a process with a living thread that can't be read is uninspected" {
  put("run/a.lock", "")
  add_process(10)
  put("/proc/10/task/10/wchan", "")
  file_details.chmod("/proc/10/task/10/wchan", 0)
  expect is_uninspected(inspect_lab())
}

test "a thread that hides its wait and its links is uninspected, unless it's exiting" {
  put("run/a.lock", "")
  add_process(10)
  state = each("S", "Z")
  add_thread(10, 11, stat_text(state))
  put("/proc/10/task/11/wchan", each("", "0"))
  put("/proc/10/task/11/ns/mnt", "")
  expect not is_uninspected(inspect_lab())
  file_details.chmod("/proc/10/task/11/ns", 0)
  expect is_uninspected(inspect_lab()) == (state == "S")
}

test "a descriptor that only pins a pipe, or that has just been closed, doesn't own it" {
  io.make_folders("run")
  file_details.make_pipe("run/a.lock", 0o600)
  add_process(10)
  add_open_file(10, "run/a.lock", "flags:\t010000000\n")
  expect grips(inspect_lab()) == [:open]
  put("/proc/10/task/10/fdinfo/0", fake_machine.reading)
  expect grips(inspect_lab()) == [:reading_pipe]
  put("/proc/10/task/10/fdinfo/0", fake_machine.writing)
  expect grips(inspect_lab()) == [:feeding]
  io.remove("/proc/10/task/10/fdinfo/0")
  expect grips(inspect_lab()) == [:open]
}

test "a process whose first thread has exited is inspected through another" {
  put("run/a.lock", "")
  add_process(10, stat_text("Z", threads: 2))
  expect is_uninspected(inspect_lab())
  add_thread(10, 11, stat_text("S"))
  add_open_file(10, "run/a.lock", fake_machine.writing, thread: 11)
  expect grips(inspect_lab()) == [:writing] and not is_uninspected(inspect_lab())
}

test "a process is inspected through its first thread, whichever numbers the others have" {
  add_process(20)
  add_thread(20, each(3, 19, 21, 100), stat_text("S"))
  expect inspect(20, Set(), Set(), boot)?.view == "20/task/20"
}

test "a thread that's waiting to open a pipe is a blind spot" {
  put("run/a.lock", "")
  add_process(10)
  add_thread(10, 11, stat_text("S"))
  put("/proc/10/task/11/wchan", "wait_for_partner")
  expect inspect_lab()?.blind_spots == [:opening_pipe(10)]
}

test "whichever call fails, a holder is either seen or uninspected" {
  put("run/a.lock", "")
  add_process(10)
  add_open_file(10, "run/a.lock", fake_machine.locking)
  wanted = Set.of([id_of("run/a.lock")])
  Fs.failing_calls = [each(0..100)]
  inspection = inspect(10, wanted, Set(), boot)
  expect grips(inspection) == [:locked] or is_uninspected(inspection)
}

test "ancestors end at process 1, at an unsupplied parent and at a loop" {
  parents: Map<Pid, Pid?> = Map.of_pairs([(4, 3), (3, 2), (2, 1), (6, 5), (7, 8), (8, 7)])
  expect ancestors(4, parents) == [3, 2]
  expect ancestors(6, parents) == [5]
  expect ancestors(7, parents) == [8, 7]
}
