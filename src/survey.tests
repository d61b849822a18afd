import file_details
import system { FakeDisk }
import unix { FakeProcess, FileControl, FileInfo }
import ./entries { FileId }
import ./facts { Holder, Process }
import ./fake_machine {
  FakeKernel, add_link, add_open_file, add_process, add_removed_lock, add_removed_pipe, add_thread,
  boot, our_mount, put, set_mount, stat_text, their_mount,
}
import ./kernel { Kernel }
import ./report
import ./samples { any_id, entry }
import ./verdicts { Verdict }

with Fs, Disk, FileInfo, FileControl = FakeDisk.new(), Kernel = FakeKernel {}
with unix.Process = FakeProcess.new()

test "an entry that came, went, or has another inode or time has changed" {
  items = ["same", "gone", "replaced", "rewritten"].map(path => Item { entry: entry(path) })
  now = [
    entry("new"),
    entry("same"),
    entry("replaced", id: FileId { ..any_id, inode: 2 }),
    entry("rewritten", modified: Moment.from_seconds(1)),
  ]

  expect changed_paths(items, now) == ["gone", "replaced", "rewritten", "new"]
}

test "an entry of another kind has changed, even if it has the same inode and time" {
  expect changed_paths([Item { entry: entry("in") }], [entry("in", :pipe)]) == ["in"]
}

test "traffic through a pipe is only a change if no supplied process has it open" {
  now = [entry("in", :pipe, Moment.from_seconds(1))]
  unheld = Item { entry: entry("in", :pipe) }
  holder = Holder { process: Process { pid: 10 }, grip: each(:reading_pipe, :feeding) }
  held = Item { ..unheld, holders: [holder] }
  expect changed_paths([unheld], now) == ["in"]
  expect changed_paths([held], now).is_empty()
}

fn verdicts_for(pids: [Pid]) -> List<(Text, Verdict)> {
  survey = run("run", pids)
  judgments = verdicts.judge_all(survey)
  List.filled_by(judgments.size, at => (survey.services[at].name, judgments[at].verdict))
}

test "a number that a process has inside its container isn't taken for dead" {
  boot()
  put("run/lab.pid", "7\n")
  add_process(10)
  expect verdicts_for([10]) == [("lab", :stale)]
  add_process(10, inner: 7)
  expect verdicts_for([10]) == [("lab", :unknown)]
  add_open_file(10, "run/lab.pid", fake_machine.locking)
  expect verdicts_for([10]) == [("lab", :live)]
}

test "a survey outlasts a tick of the clock, so that a file that's made again has another time" {
  boot()
  began = Clock.monotonic()
  _ = run("run", [10])
  expect Clock.monotonic() - began > 10ms
}

test "a kernel that won't list its sockets is a blind spot" {
  boot()
  Kernel.lists_sockets = false
  expect run("run", [10]).blind_spots == [:no_socket_table("no such file or directory")]
}

test "whichever call fails, a file that's in use is neither stale nor left out" {
  boot()
  put("run/lab/lock", "")
  add_process(10)
  add_open_file(10, "run/lab/lock", fake_machine.locking)
  Fs.failing_calls = [each(0..100)]
  found = verdicts_for([10]) catch io.Error { .. } { return }
  expect found is [("lab", :live | :unknown)]
}

fn report_for(list: Str, pids: [Pid] = [10]) -> Text {
  report.of(run("run", pids, ServiceList.parse(list))).text
}

test "each listed service that could have files on another disk is unknown" {
  boot()
  add_process(10)
  put("run/lab.pid", "99\n")
  io.make_folders("run/media")
  Fs.mount("run/media")
  expect report_for("lab - lab.pid media/a/b m*/c\npacs - *a\nxray - media2/a") == """
    lab: unknown
      lab.pid: process number file; names process 99, which isn't running
      media: couldn't be examined: another file system

    pacs: unknown
      media: couldn't be examined: another file system

    Not entered, as it's another file system: media
    Listed but not found: xray
    2 services: 0 live, 0 stale, 0 inconsistent, 2 unknown

    """
}

test "whichever call fails, a listed service with a file in use is neither stale nor left out" {
  boot()
  put("run/lab.pid", "99\n")
  put("run/lock/subsys/lab", "")
  add_process(10)
  add_open_file(10, "run/lock/subsys/lab", fake_machine.locking)
  Fs.failing_calls = [each(0..120)]
  text = report_for("lab - lock/subsys/lab") catch io.Error { .. } { return }
  expect text.starts_with("lab: inconsistent") or text.starts_with("lab: unknown")
}

// Process 10's root is the folder jail, in a container whose mounts begin at the folder box.
// Returns the surveyed folder's device.
fn boot_with_container() -> Int {
  boot()
  add_process(10)
  io.make_folders("box/jail")
  add_link("/jail", "/here/box/jail")
  add_link("/proc/10/task/10/root", "/jail")
  file_details.metadata("run", true)?.device else panic("it's there")
}

fn lost_paths(folder: Path) -> List<Text> {
  run(folder, [10]).services.flat_map(service => service.displaced.map(lost => lost.path))
}

test "a removed lock is only the folder's if it was on the folder's disk" {
  device = boot_with_container()
  is_on_disk = each(true, false)
  add_removed_lock(
    10,
    "/here/run/lab.lock",
    if is_on_disk { device } else { device + 1 },
    our_mount,
  )
  expect verdicts_for([10]) == if is_on_disk { [("lab", :inconsistent)] } else { [] }
}

test "a removed lock's name is looked up among the mounts that it was opened through" {
  device = boot_with_container()
  io.make_folders("box/here/run")
  mount = each(our_mount, their_mount)
  add_removed_lock(10, "/here/run/lab.lock", device, mount)
  expect lost_paths("run") == if mount == our_mount { ["lab.lock"] } else { [] }
  expect lost_paths("box") == if mount == our_mount { [] } else { ["here/run/lab.lock"] }
}

test "whichever call fails, a removed lock is either reported or its process is uninspected" {
  device = boot_with_container()
  add_removed_lock(10, "/here/run/lab.lock", device, our_mount)
  Fs.failing_calls = [each(0..150)]
  found = run("run", [10]) catch io.Error { .. } { return }
  expect found.services.any(service => service.displaced.any(lost => lost.path == "lab.lock"))
    or found.blind_spots is [:uninspected(10, _)]
}

test "a removed pipe is only the folder's if its mount is on the folder's disk" {
  device = boot_with_container()
  (is_on_disk, mount) = (each(true, false), each(our_mount, their_mount))
  view = if mount == our_mount { "self" } else { "10/task/10" }
  set_mount(view, mount, if is_on_disk { device } else { device + 1 })
  io.make_folders("box/here/run")
  add_removed_pipe(10, "/here/run/lab.fifo", mount)
  expect lost_paths(if mount == our_mount { "run" } else { "box" }).size == Int(is_on_disk)
}

test "whichever call fails, a removed pipe is either reported or its process is uninspected" {
  device = boot_with_container()
  set_mount("self", our_mount, device)
  add_removed_pipe(10, "/here/run/lab.fifo", our_mount)
  Fs.failing_calls = [each(0..150)]
  found = run("run", [10]) catch io.Error { .. } { return }
  expect found.services.any(service => service.displaced.any(lost => lost.path == "lab.fifo"))
    or found.blind_spots is [:uninspected(10, _)]
}

// The model is SPEC.md's sentences, for one process and a service with a number and a pipe.
type State = gone | hidden | running(holds_pipe: Bool)

test "every small case agrees with the spec" {
  state: State = each(:gone, :hidden, :running(false), :running(true))
  is_named = each(false, true)
  is_newer_than_files = each(false, true)

  boot()
  put("run/lab.pid", if is_named { "10" } else { "99" })
  file_details.make_pipe("run/lab.fifo", 0o600)
  if is_newer_than_files {
    long_ago = system.FileTime.from_seconds(0)
    for name in ["lab.pid", "lab.fifo"] { file_details.set_times("run/{name}", long_ago, long_ago) }
  }

  if state is :hidden { Kernel.hidden_pids = [10] }
  if state is :running(_) { add_process(10, stat_text("S")) }
  if state is :running(true) { add_open_file(10, "run/lab.fifo", fake_machine.reading) }

  wrote_number = is_named and not is_newer_than_files
  expected: Verdict = match state {
    :gone => :stale
    :hidden => :unknown
    :running(false) => if wrote_number { :unknown } else { :stale }
    :running(true) => if wrote_number { :live } else { :inconsistent }
  }

  expect verdicts_for([10, 10]) == [("lab", expected)]
}

type Second = Int where 0 <= it <= 5  // since boot
type ThreadStarts = List<Second> where 1 <= it.size <= 3
data Program { starts: ThreadStarts, is_supplied: Bool, is_in_container: Bool }
type Programs = List<Program> where 1 <= it.size <= 3

// A thread, which may be the first of its process, and every number that it goes by.
data Task { pid: Pid, thread: Pid, inner: Pid?, start: Second, is_supplied: Bool }

fn tasks_of(programs: [Program]) -> List<Task> {
  var all = List<Task>()
  for program in programs {
    pid = Pid(all.size + 2)
    for at, start in program.starts {
      inner: Pid? = if program.is_in_container { Pid(at + 1) } else { none }
      all.push(Task { pid, thread: Pid(pid + at), inner, start, is_supplied: program.is_supplied })
    }
  }

  all
}

fn Task.describe(self) -> Text {
  if @thread == @pid {
    "process {@pid} (labd)"
  } else {
    "thread {@thread} of process {@pid} (labd)"
  }
}

test "a number is judged by whichever process or thread has it" (programs: Programs) {
  booted = Clock.now() - 1us * (unix.Process.read_clock(:since_boot) / 1000)
  _ = tasks.sleep(1m)
  boot()
  all = tasks_of(programs)
  for task in all {
    add_thread(task.pid, task.thread, stat_text("S", ticks: 100 * task.start), task.inner)
  }

  // Each number in use, and one more, is in a file of each age.
  var files = Map<Text, (Int, Int)>()
  for named in 1..=all.size + 2 {
    for written in 0..=3 {
      name = "lab{files.size}"
      files[name] = (named, written)
      put("run/{name}.pid", "{named}\n")
      time = system.FileTime.of(booted + 1s * written)
      file_details.set_times("run/{name}.pid", time, time)
    }
  }

  survey = run("run", all.filter(task => task.is_supplied).map(task => task.pid))
  expect survey.services.size == files.size
  for service in survey.services {
    (named, written) = files.get(service.name) else panic("each service has a file")
    text = report.of(Survey { ..survey, services: [Service { ..service, name: "lab" }] }).text
    expect_judged(text, all, named, written, booted)
  }
}

// The model of what's said of a lone file that nobody holds.
fn expect_judged(text: Str, all: [Task], named: Int, written: Int, booted: Moment) {
  supplied = all.filter(task => task.is_supplied)
  bearers = supplied.filter(task => task.thread == named or task.inner == named)
  writers = bearers.filter(task => task.start <= written + 2)
  if all.any(task => task.thread == named and not task.is_supplied) {
    expect text.starts_with("lab: unknown\n")
    expect text.contains("names process {named}, which exists but wasn't supplied")
  } else if not writers.is_empty() {
    expect text.starts_with("lab: unknown\n")
    expect writers.any(task => text.contains("names {task.describe()}, but no open file"))
  } else if not bearers.is_empty() {
    expect text.starts_with("lab: stale\n")
    expect bearers.any(task => {
      started = "{(booted + 1s * task.start).round_down(1s)}".replace(".000Z", "Z")
      text.contains("reused by {task.describe()}, started {started}")
    })
  } else {
    expect text.starts_with("lab: stale\n")
    expect text.contains("names process {named}, which isn't running")
  }
}
