#!/usr/bin/env python3
"""Checks that real processes can't tell that they've been surveyed."""
import select
import stat
import threading

from harness import *
from tracer import OPENS, trace_survey

RENAME_EXCHANGE, AT_FDCWD, IN_OPEN = 2, -100, 0x20
CLONE_THREAD, NETLINK_SOCK_DIAG, SOCK_DIAG_BY_FAMILY = 0x10000, 4, 20

# Whatever their arguments, these only look at things, or stay within the program. It can write only
# to its own output, since it may open nothing for writing. A call that isn't known fails the test.
HARMLESS_CALLS = """
    access faccessat faccessat2 fstat fstatfs getcwd getdents64 lseek lstat newfstatat pread64 preadv2
    read readlink readlinkat recvfrom stat statfs statx
    clock_gettime getegid geteuid getgid getpgid getpid getrandom gettid getuid sched_getaffinity uname
    arch_prctl brk close exit exit_group madvise mmap mprotect mremap munmap prctl rseq set_robust_list
    set_tid_address write writev
    clock_nanosleep epoll_create1 epoll_ctl epoll_pwait epoll_wait eventfd2 futex restart_syscall
    rt_sigaction rt_sigprocmask rt_sigreturn sched_yield sigaltstack signalfd4
""".split()


def watch_opens(path):
    """Returns a function that says whether the file has been opened, under any name."""
    events = libc.inotify_init()
    assert libc.inotify_add_watch(events, path.encode(), IN_OPEN) >= 0
    return lambda: bool(select.select([events], [], [], 0)[0])


def is_harmless(call):
    if call.opened():
        mode = os.stat(call.opened()).st_mode
        return stat.S_ISREG(mode) or stat.S_ISDIR(mode)
    if call.result is not None:
        return True  # It was judged as it began.
    if call.name in OPENS:
        return not call.open_flags() & (os.O_WRONLY | os.O_RDWR | os.O_CREAT | os.O_TRUNC)
    if call.name == "fcntl":  # It can also lock and lease.
        return call.args[1] in [fcntl.F_GETFD, fcntl.F_GETFL, fcntl.F_DUPFD_CLOEXEC]
    if call.name == "socket":
        return (call.args[0], call.args[2]) == (socket.AF_NETLINK, NETLINK_SOCK_DIAG)
    if call.name == "sendto":  # Another type of message would destroy a socket.
        return call.read(call.args[1], "IH") == (call.args[2], SOCK_DIAG_BY_FAMILY)
    if call.name in ["poll", "ppoll"]:  # The runtime asks for no events, just whether descriptors are open.
        return not any(call.read(call.args[0], "4xh2x" * call.args[1]))
    if call.name == "prlimit64":
        return call.args[0] == 0
    if call.name in ["clone", "clone3"]:
        return CLONE_THREAD & (call.args[0] if call.name == "clone" else call.read(call.args[0], "Q")[0])
    return call.name in HARMLESS_CALLS


class Harmless(Case):
    def test_no_socket_is_connected_to(self):
        with bind("lab.sock")() as server:
            self.expect([os.getpid()], "live")
            self.assertEqual(select.select([server], [], [], 0)[0], [])

    def test_no_pipe_is_opened_whatever_its_name(self):
        os.mkfifo("lab.pid")
        os.symlink("lab.pid", "lab.lock")
        was_opened = watch_opens("lab.pid")
        self.expect([start()], "stale", "lab.pid: pipe")
        self.assertFalse(was_opened())

    def test_no_pipe_is_opened_when_it_takes_the_place_of_a_file(self):
        def swap():
            while True:
                libc.renameat2(AT_FDCWD, b"lab.pid", AT_FDCWD, b"../pipe", RENAME_EXCHANGE)

        # The pipe's waiting writer would wake at any opening, however brief.
        write("lab.pid", "")
        os.mkfifo("../pipe")
        writer = start(lambda: threading.Thread(target=hold("../pipe", os.O_WRONLY)).start())
        wait_until(lambda: is_opening_pipe(writer))
        swapper = start(lambda: threading.Thread(target=swap).start())
        for _ in range(100):
            self.survey(swapper)
        crash(swapper)
        self.assertTrue(is_opening_pipe(writer))

    def test_no_pipe_is_opened_as_the_list(self):
        os.mkfifo("../list")
        was_opened = watch_opens("../list")
        self.expect_refusal("../list", "isn't a regular file")
        self.assertFalse(was_opened())

    def test_a_lease_is_not_broken(self):
        lab = start(write_pid("lab.pid"), lease("lab.pid"))
        self.expect([lab], "live", "open for writing")
        self.assertFalse(was_signaled(lab))

    def test_a_lease_on_a_file_that_the_list_names_is_not_broken(self):
        lab = start(lease("state"))
        self.expect([lab], "live", "open for writing", services="lab - state")
        self.assertFalse(was_signaled(lab))

    def test_a_lease_on_the_list_is_not_broken(self):
        for kind, why in [(fcntl.F_WRLCK, "would signal"), (fcntl.F_RDLCK, "line 1")]:
            self.setUp()
            write("../list", "lab")
            holder = start(lease("../list", kind))
            self.expect_refusal("../list", why)
            self.assertFalse(was_signaled(holder))

    def test_files_keep_their_times(self):
        write("lab.pid", crash(start()), age=200_000)
        before = os.stat("lab.pid")
        self.expect([start()], "stale")
        self.assertEqual(os.stat("lab.pid"), before)

    def test_the_system_calls(self):
        self.expect_harmless_calls(pause=0)

    def test_the_system_calls_of_a_slow_survey(self):
        """The runtime makes some calls only once the program has run for a while."""
        self.expect_harmless_calls(pause=0.002)

    def expect_harmless_calls(self, pause):
        def watch(call):
            seen.add(call.name)
            if not is_harmless(call):
                harmful.append(call)
            time.sleep(pause)

        seen, harmful = set(), []
        os.mkdir("pacs")
        lab = start(bind("lab.sock"), hold_pipe("lab.fifo"), write_pid("lab.pid"), lock("lab.lock"))
        pacs = start(bind("pacs/api"), lambda: os.remove("pacs/api"))
        pager = crash(start(bind("pager.sock"), hold_pipe("pager.fifo"), write_pid("pager.pid")))
        start(bind("ward.sock"), write_pid("ward.pid"), lock("ward.lock"))
        xray = start(lock("xray.lock"), remove("xray.lock"), hold_pipe("xray.fifo"), remove("xray.fifo"))
        report = trace_survey([lab, pacs, pager, xray], watch)
        self.assertEqual(harmful, [])
        self.assertIn("5 services: 1 live, 1 stale, 2 inconsistent, 1 unknown", report)

        output = trace_survey([lab, pacs, pager, xray], watch, flags=["--stale-files"])
        self.assertEqual(harmful, [])
        self.assertEqual(output, f"{report}./pager.fifo\0./pager.pid\0./pager.sock\0")

        sshd = launch(install("../bin/sshd"))
        write("sshd", sshd)
        os.symlink(install("../bin/sshd"), "../link")
        services = f"sshd {os.path.abspath('../link')} sshd\npager {os.path.abspath('pager.fifo')} pager.*"
        report = trace_survey([lab, pacs, pager, xray, sshd], watch, services)
        self.assertEqual(harmful, [])
        self.assertIn("6 services: 2 live, 1 stale, 2 inconsistent, 1 unknown", report)
        self.assertLessEqual({"getpgid", "openat", "sendto", "statx"}, seen)  # All of kernel.c was watched.


main()
