import io
import system { FakeDisk }
import unix { FileControl, FileInfo }
import ./fake_machine { FakeKernel, add_link, add_removed_file, boot, put, their_mount }
import ./kernel { Kernel }

with Fs, Disk, FileInfo, FileControl = FakeDisk.new(), Kernel = FakeKernel {}

fn runs(program: Str) -> Bool {
  Programs.find(Set.of([Text(program)])).run_by("10").has(program)
}

test "a process runs the file that a program leads to, and no copy of it" {
  boot()
  for path in ["/usr/bin/lab", "/opt/lab"] { put(path, "same") }
  add_link("/bin", "usr/bin")
  add_link("/usr/bin/alias", "../../bin/lab")
  add_link("/loop", "/loop")
  add_link("/proc/10/exe", "/usr/bin/lab")
  expect ["/usr/bin/lab", "/bin/lab", "/bin/alias", "//opt/../bin/./lab"].all(path => runs(path))
  expect not ["/opt/lab", "/usr/bin", "/", "/missing/lab", "/loop", "/\0"].any(path => runs(path))
}

test "a removed executable counts if the program leads to where it was" {
  boot()
  add_removed_file("/proc/10/exe", "/usr/bin/lab")
  put("/opt/lab", "")
  add_link("/bin", "usr/bin")
  add_link("/usr/bin/alias", "../../bin/lab")
  match each("removed", "replaced", "linked") {
    "replaced" => put("/usr/bin/lab", "")
    "linked" => add_link("/usr/bin/lab", "/opt/lab")
    else => {}
  }

  expect ["/usr/bin/lab", "/bin/lab", "/bin/alias"].all(path => runs(path))
  expect not ["/opt/lab", "/usr/lab", "/usr/bin/lab2", "/usr/bin/lab/lab"].any(path => runs(path))
}

test "a file whose real name ends with the mark wasn't removed" {
  boot()
  put("/usr/bin/lab (deleted)", "")
  add_link("/proc/10/exe", "/usr/bin/lab (deleted)")
  expect not runs("/usr/bin/lab")
}

test "a container's removed executable is a namesake, unless it shares the program's folder" {
  boot()
  add_removed_file("/proc/10/exe", "/usr/bin/lab")
  io.make_folders("/box/jail")
  io.make_folders("/box/usr/bin")
  add_link("/jail", "/box/jail")
  add_link("/proc/10/root", "/jail")
  Kernel.mount = their_mount
  expect not runs("/usr/bin/lab") and runs("/box/usr/bin/lab")
}

test "an executable that can't be found out doesn't count" {
  boot()
  put("/usr/bin/lab", "")
  expect not runs("/usr/bin/lab")
}

test "whichever call fails, a namesake doesn't count" {
  boot()
  add_removed_file("/proc/10/exe", "/opt/lab")
  put("/usr/bin/lab", "")
  Fs.failing_calls = [each(0..40)]
  expect not runs("/usr/bin/lab")
}
