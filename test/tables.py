#!/usr/bin/env python3
"""Surveys a folder while other programs' locks and sockets come and go in the kernel's tables."""
from harness import *
from tracer import trace_survey

READS = ["read", "pread64", "preadv2"]

# Each processor has its own list of locks, with the newest first.
os.sched_setaffinity(0, [min(os.sched_getaffinity(0))])


def reads_locks(call):
    return call.name in READS and os.readlink(f"/proc/{call.thread}/fd/{call.args[0]}") == "/proc/locks"


def other_lock():
    file = tempfile.TemporaryFile(dir="..")
    fcntl.flock(file, fcntl.LOCK_EX)
    return file


class Tables(Case):
    def survey_as_a_lock_goes(self, take):
        """Another program lets go of a lock, just as the survey has read the first piece of the table."""

        def let_go(call):
            if reads_locks(call) and call.result is not None:
                other.close()

        idle, lab = start(), start(*[take(f"lab{number}.lock") for number in range(200)])
        self.addCleanup(crash, lab)
        other = other_lock()
        return lab, trace_survey([idle], let_go)

    def test_a_locked_file_is_not_stale_because_another_lock_went(self):
        _, report = self.survey_as_a_lock_goes(lock)
        self.assertEqual(report.splitlines()[-1], "200 services: 0 live, 0 stale, 0 inconsistent, 200 unknown")

    def test_a_lease_is_not_broken_because_another_lock_went(self):
        lab, _ = self.survey_as_a_lock_goes(lease)
        self.assertFalse(was_signaled(lab))


main()
