#!/usr/bin/env python3
"""Surveys processes that have no descriptors, or that the survey has no right to inspect."""
from harness import *

DEAD, KERNEL_THREAD_FLAG = 4194304, 0x200000


def kernel_threads():
    """Returns the first, unless this is a container."""
    stat = read("/proc/2/stat") if os.path.exists("/proc/2") else None
    return [2] if stat and int(stat.rsplit(")", 1)[1].split()[6]) & KERNEL_THREAD_FLAG else []


class Rights(Case):
    def start_without_descriptors(self, command):
        pid = subprocess.Popen(["sh", "-c", f"exec <&- >&- 2>&-; {command}"]).pid
        self.addCleanup(crash, pid)
        return pid

    def test_a_process_with_no_descriptors_that_cannot_be_inspected(self):
        os.mkfifo("lab.fifo")
        lab = self.start_without_descriptors("read x < lab.fifo")
        wait_until(lambda: is_opening_pipe(lab))
        self.expect([lab], "unknown", f"Blind spot: process {lab} ", preexec_fn=give_up_tracing)
        self.assertEqual(self.stale_files(lab, preexec_fn=give_up_tracing), [])

    def test_having_no_descriptors_is_no_blind_spot(self):
        write("lab.pid", DEAD)
        zombie, sleeper = start(), self.start_without_descriptors("exec sleep 300")
        os.kill(zombie, signal.SIGKILL)
        os.waitid(os.P_PID, zombie, os.WEXITED | os.WNOWAIT)
        wait_until(lambda: read(f"/proc/{sleeper}/comm") == "sleep\n")
        self.expect([zombie, sleeper, *kernel_threads() * (os.geteuid() == 0)], "stale")
        self.assertNotIn("Blind spot", self.report)


main()
