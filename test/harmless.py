#!/usr/bin/env python3
"""Checks that real processes can't tell that they've been surveyed."""
import select
import shutil
import threading

from harness import *

RENAME_EXCHANGE, AT_FDCWD, IN_OPEN = 2, -100, 0x20


def watch_opens(path):
    """Returns a function that says whether the file has been opened, under any name."""
    events = libc.inotify_init()
    assert libc.inotify_add_watch(events, path.encode(), IN_OPEN) >= 0
    return lambda: bool(select.select([events], [], [], 0)[0])


class Harmless(Case):
    def test_no_socket_is_connected_to(self):
        with bind("lab.sock")() as server:
            self.expect([os.getpid()], "live")
            self.assertEqual(select.select([server], [], [], 0)[0], [])

    def test_no_pipe_is_opened_whatever_its_name(self):
        os.mkfifo("lab.pid")
        os.symlink("lab.pid", "lab.lock")
        was_opened = watch_opens("lab.pid")
        self.expect([start()], "stale", "lab.pid: pipe")
        self.assertFalse(was_opened())

    def test_no_pipe_is_opened_when_it_takes_the_place_of_a_file(self):
        def swap():
            while True:
                libc.renameat2(AT_FDCWD, b"lab.pid", AT_FDCWD, b"../pipe", RENAME_EXCHANGE)

        # The pipe's waiting writer would wake at any opening, however brief.
        write("lab.pid", "")
        os.mkfifo("../pipe")
        writer = start(lambda: threading.Thread(target=hold("../pipe", os.O_WRONLY)).start())
        wait_until(lambda: is_opening_pipe(writer))
        swapper = start(lambda: threading.Thread(target=swap).start())
        for _ in range(100):
            self.survey(swapper)
        crash(swapper)
        self.assertTrue(is_opening_pipe(writer))

    def test_a_lease_is_not_broken(self):
        def lease():
            signal.pthread_sigmask(signal.SIG_BLOCK, signal.valid_signals() - {signal.SIGALRM})
            fcntl.fcntl(os.open("lab.pid", os.O_RDWR), fcntl.F_SETLEASE, fcntl.F_WRLCK)

        lab = start(write_pid("lab.pid"), lease)
        self.expect([lab], "live", "open for writing")
        self.assertEqual(re.findall(r"(?:Sig|Shd)Pnd:\t0*(.*)", read(f"/proc/{lab}/status")), ["", ""])

    def test_files_keep_their_times(self):
        write("lab.pid", crash(start()), age=200_000)
        before = os.stat("lab.pid")
        self.expect([start()], "stale")
        self.assertEqual(os.stat("lab.pid"), before)

    @unittest.skipUnless(shutil.which("strace"), "needs strace")
    def test_the_system_calls(self):
        lab = start(bind("lab.sock"), hold_pipe("lab.fifo"), write_pid("lab.pid"), lock("lab.lock"))
        write("pager.pid", crash(start()))
        command = ["strace", "-f", "-o", "../calls", PROGRAM, ".", str(lab)]
        self.assertIn(b"lab: live", subprocess.run(command, capture_output=True).stdout)
        calls = read("../calls")
        self.assertIn("NETLINK_SOCK_DIAG", calls)
        for forbidden in [
            r"^\d+ +(connect|\w*kill|\w*sigqueueinfo|pidfd_\w+|ptrace|flock)\(",
            r"socket\(AF_UNIX",
            r"open\w*\(.*(lab\.fifo|O_WRONLY|O_RDWR|O_CREAT)",
        ]:
            self.assertEqual([line for line in calls.splitlines() if re.search(forbidden, line)], [])


main()
