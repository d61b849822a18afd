const running =
  "2565 (a) Z (b\n) S 2549 2549 1421 0 -1 4194304 2977 6563 1 0 3 0 2 0 20 0 1 0 15594 17\n"

test "a process's name can't pose as the fields after it" {
  expect stat(running) == Stat {
    name: copy "a) Z (b\n".bytes,
    parent: 2549,
    is_exiting: false,
    has_exited: false,
    start: 155940ms,
  }
}

test "a zombie has only exited if it has no other threads" {
  threads = each(1, 2)
  zombie = stat("7 (a) Z 0 7 7 0 -1 4227084 0 0 0 0 0 0 0 0 20 0 {threads} 0 5 0\n")
  expect zombie.is_exiting and zombie.parent is none
  expect zombie.has_exited == (threads == 1)
}

test "a file that's cut short is refused" {
  expect stat(running.first_bytes(each(0, 4, 18, 60))) fails Malformed { file: "stat" }
  expect descriptor("pos:\t0\n") fails Malformed { file: "fdinfo" }
  expect namespace_pids("NSpid:\tx\n") fails Malformed { file: "status" }
}

test namespace_pids {
  "Name:\ta\nNSpid:\t4321\t7\nNSsid:\t1\n" => [4321, 7]
  "Name:\ta\n"                             => []
}

test descriptor {
  "flags:\t0100000\n"   => Descriptor { access: :reading, is_locked: false }
  "flags:\t02100002\n"  => Descriptor { access: :writing, is_locked: false }
  "flags:\t012000000\n" => Descriptor { access: :path_only, is_locked: false }
}

test "a lock counts, and a lease doesn't" {
  kind = each("FLOCK", "POSIX", "OFDLCK", "LEASE")
  fdinfo = "pos:\t0\nflags:\t00\nlock:\t1: {kind}  ADVISORY  WRITE 25 fe:00:99 0 EOF\n"
  expect descriptor(fdinfo).is_locked == (kind != "LEASE")
}
