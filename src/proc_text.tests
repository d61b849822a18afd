const running =
  "2565 (a) Z (b\n) S 2549 2549 1421 0 -1 4194304 2977 6563 1 0 3 0 2 0 20 0 1 0 15594 17"
    + " 1 2 3 4 140725 0\n"

test "a process's name can't pose as the fields after it" {
  expect stat(running) == Stat {
    name: copy "a) Z (b\n".bytes,
    parent: 2549,
    is_exiting: false,
    has_exited: false,
    start: 155940ms,
    stack: 140725,
  }
}

test "a zombie has only exited if it has no other threads" {
  threads = each(0, 1, 2)
  zombie = stat("7 (a) Z 0 7 7 0 -1 4227084 0 0 0 0 0 0 0 0 20 0 {threads} 0 5 0 0 0 0 0 0\n")
  expect zombie.is_exiting and zombie.parent is none
  expect zombie.has_exited == (threads == 1)
}

test "a file that's cut short is refused" {
  expect stat(running.first_bytes(each(0, 4, 18, 60))) fails Malformed { file: "stat" }
  expect descriptor("pos:\t0\n") fails Malformed { file: "fdinfo" }
  expect namespace_pids("NSpid:\tx\n") fails Malformed { file: "status" }
  expect thread_group("Name:\ta\n") fails Malformed { file: "status" }
}

test namespace_pids {
  "Name:\ta\nNSpid:\t4321\t7\nNSsid:\t1\n" => [4321, 7]
  "Name:\ta\n"                             => []
}

expect thread_group("Name:\tTgid: 5\nTgid:\t9280\nPid:\t9283\n") == 9280

test descriptor {
  "flags:\t0100000\n"   => Descriptor { access: :read_only, is_locked: false }
  "flags:\t0104001\n"   => Descriptor { access: :write_only, is_locked: false }
  "flags:\t02100002\n"  => Descriptor { access: :read_write, is_locked: false }
  "flags:\t012000000\n" => Descriptor { access: :path_only, is_locked: false }
}

test "a lock counts, and a lease doesn't" {
  kind = each("FLOCK", "POSIX", "OFDLCK", "LEASE")
  fdinfo = "pos:\t0\nflags:\t00\nlock:\t1: {kind}  ADVISORY  WRITE 25 fe:00:99 0 EOF\n"
  expect descriptor(fdinfo).is_locked == (kind != "LEASE")

  held = HeldFile { file: KernelId { device: 65024, inode: 99 }, mount: 32 }
  expect held_lock("mnt_id:\t32\n{fdinfo}") == if kind == "LEASE" { none } else { held }
}

test "locks and leases are listed, and waiting requests aren't" {
  text = """
    1: POSIX  ADVISORY  WRITE 2565 fe:00:9977957 0 EOF
    1: -> POSIX  ADVISORY  WRITE 2566 fe:00:9977957 0 EOF
    2: LEASE  ACTIVE    WRITE 77 00:12c:4294967301 0 EOF
    2: -> LEASE  BREAKER   READ 78 <none>:0 0 EOF
    3: LEASE  ACTIVE    READ 79 fe:00:6 0 EOF
    """

  expect locks(text) == [
    Lock {
      file: KernelId { device: 65024, inode: 9977957 },
      is_lease: false,
      is_for_writing: true,
    },
    Lock { file: KernelId { device: 0x10002c, inode: 5 }, is_lease: true, is_for_writing: true },
    Lock { file: KernelId { device: 65024, inode: 6 }, is_lease: true, is_for_writing: false },
  ]

  expect locks("1: POSIX\n") fails Malformed { file: "locks" }
}

test "a mount's device is found by the mount's whole id" {
  mountinfo = "320 2 0:24 / /proc rw - proc proc rw\n32 2 254:1 / / rw - ext4 /dev/vda rw\n"
  expect mount_device(mountinfo, 32) == 65025
  expect mount_device(mountinfo, 2) is none
}

test "only listeners and datagram sockets with a path may serve a file" {
  text = """
    Num       RefCount Protocol Flags    Type St Inode Path
    000000008116b531: 00000002 00000000 00010000 0001 01  1 /run/a b
    000000008116b531: 00000002 00000000 00000000 0001 03  2 /run/a b
    000000008116b531: 00000002 00000000 00000000 0002 03  3 log
    000000008116b531: 00000002 00000000 00010000 0001 01  4 @abstract
    000000008116b531: 00000002 00000000 00000000 0002 01  5
    """

  expect fileless_sockets(text) == [2, 4, 5]
}
