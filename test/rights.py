#!/usr/bin/env python3
"""Surveys processes that have no descriptors, or that the survey has no right to inspect."""
import itertools
import threading

from harness import *

KERNEL_THREAD_FLAG = 0x200000


def kernel_threads():
    """Returns the first, unless this is a container."""
    stat = read("/proc/2/stat") if os.path.exists("/proc/2") else None
    return [2] if stat and int(stat.rsplit(")", 1)[1].split()[6]) & KERNEL_THREAD_FLAG else []


def drop_capabilities():
    """Drops them for the calling thread alone."""
    version_3 = (ctypes.c_uint32 * 2)(0x20080522, 0)
    assert libc.capset(version_3, (ctypes.c_uint32 * 6)()) == 0


def start_waiter(waiter, guarded, has_descriptors):
    """Starts a process with two threads. One waits to open lab.fifo, and the guarded keep their capabilities."""

    def run(thread):
        if thread not in guarded:
            drop_capabilities()
        both_are_ready.wait()
        os.open("lab.fifo", os.O_RDONLY) if thread == waiter else time.sleep(300)

    both_are_ready = threading.Barrier(2)
    pid = os.fork()
    if pid == 0:
        try:
            signal.alarm(300)
            os.closerange(3 * has_descriptors, 1024)
            threading.Thread(target=run, args=["second"]).start()
            run("first")
        finally:
            os._exit(1)
    wait_until(lambda: is_opening_pipe(pid))
    return pid


class Rights(Case):
    def start_without_descriptors(self, command):
        pid = subprocess.Popen(["sh", "-c", f"exec <&- >&- 2>&-; {command}"]).pid
        self.addCleanup(crash, pid)
        return pid

    def test_a_process_with_no_descriptors_that_cannot_be_inspected(self):
        os.mkfifo("lab.fifo")
        lab = self.start_without_descriptors("read x < lab.fifo")
        wait_until(lambda: is_opening_pipe(lab))
        self.expect([lab], "unknown", f"Blind spot: process {lab} ", preexec_fn=give_up_tracing)
        self.assertEqual(self.stale_files(lab, preexec_fn=give_up_tracing), [])

    def test_having_no_descriptors_is_no_blind_spot(self):
        write("lab.pid", DEAD)
        zombie, sleeper = start(), self.start_without_descriptors("exec sleep 300")
        os.kill(zombie, signal.SIGKILL)
        os.waitid(os.P_PID, zombie, os.WEXITED | os.WNOWAIT)
        wait_until(lambda: read(f"/proc/{sleeper}/comm") == "sleep\n")
        self.expect([zombie, sleeper, *kernel_threads() * (os.geteuid() == 0)], "stale")
        self.assertNotIn("Blind spot", self.report)

    @unittest.skipUnless(os.geteuid() == 0, "only root has capabilities that the survey can lack")
    def test_a_thread_that_waits_for_a_pipe_is_seen_unless_its_process_is_uninspected(self):
        os.mkfifo("lab.fifo")
        threads = ["first", "second"]
        for waiter, guarded, has_descriptors in itertools.product(threads, [[], ["first"], ["second"], threads], [False, True]):
            with self.subTest(waiter=waiter, guarded=guarded, has_descriptors=has_descriptors):
                lab = start_waiter(waiter, guarded, has_descriptors)
                self.addCleanup(crash, lab)
                self.expect([lab], "unknown", f"process {lab} is waiting to open a pipe")
                self.assertNotIn("couldn't be inspected", self.report)
                self.expect([lab], "unknown", f"Blind spot: process {lab} ", preexec_fn=give_up_tracing)
                self.assertEqual("couldn't be inspected" in self.report, bool(guarded), self.report)


main()
