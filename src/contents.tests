import system { FakeDisk }
import unix { FileControl, FileInfo }
import ./fake_machine { FakeKernel }
import ./samples { entry }

test parse {
  "412"                    => :number(Number { pid: 412, .. })
  "       412\n"           => :number(Number { pid: 412, .. })
  "412\r\n/var/lib/data\n" => :number(Number { pid: 412, .. })
  "4194304\n"              => :number(Number { pid: 4194304, .. })
  ""                       => :nothing
  "\0\0\0\n"               => :nothing
  "0\n"                    => :unrecognized
  "-1\n"                   => :unrecognized
  "4194305\n"              => :unrecognized
  "99999999999999999999"   => :unrecognized
  "412 413\n"              => :unrecognized
  "\n412\n"                => :unrecognized
  "pid=412\n"              => :unrecognized
}

expect parse(" ".repeat(start_size)) == :unrecognized
expect parse("41".pad_start(start_size)) == :unrecognized  // The file may go on with "23".

with Fs, Disk, FileInfo, FileControl = FakeDisk.new(), Kernel = FakeKernel {}

const lab_pid = entry("lab.pid", :pid_file)

test "a file's number is read, and a failure is reported" {
  expect read("run", lab_pid, Set()) == :unreadable("input/output error")
  fake_machine.put("run/lab.pid", "412\n")
  expect read("run", lab_pid, Set()) == :number(Number { pid: 412 })
}

test "a socket, a pipe and a leased file aren't opened" {
  expect read("run", Entry { ..lab_pid, kind: each(:socket, :pipe) }, Set()) == :nothing
  expect read("run", lab_pid, Set.of([lab_pid.id])) is :unreadable(_)
  expect Kernel.read_regular_file never called
}

test "however a number is padded, a file names that process or isn't understood" {
  padding = each(" ", "0").repeat(each(start_size - 8..=start_size + 1))
  text = "{padding}4123{each("", "\n", "\n7\n")}"
  fake_machine.put("run/lab.pid", text)
  fits = text.size < start_size or text.first_bytes(start_size).has('\n')
  expect read("run", lab_pid, Set())
    == if fits { :number(Number { pid: 4123 }) } else { :unrecognized }
}
