#!/usr/bin/env python3
"""Surveys a folder while other programs' locks and sockets come and go in the kernel's tables."""
import random

from harness import *
from tracer import trace_survey

READS = ["read", "pread64", "preadv2"]

# Each processor has its own list of locks, with the newest first.
os.sched_setaffinity(0, [min(os.sched_getaffinity(0))])


def reads_locks(call):
    return call.name in READS and os.readlink(f"/proc/{call.thread}/fd/{call.args[0]}") == "/proc/locks"


def other_lock():
    file = tempfile.TemporaryFile(dir="..")
    fcntl.flock(file, fcntl.LOCK_EX)
    return file


def other_socket():
    server = bind("../other")()
    os.link("../other", tempfile.mktemp(dir=".."))  # so that the next one gets another inode
    os.remove("../other")
    return server


def reads_sockets(call):
    return call.name == "recvfrom"


def begins_or_ends_a_reading(call):
    return call.name == "sendto" or (reads_locks(call) and call.result == 0)


class Tables(Case):
    def survey_as_a_lock_goes(self, take):
        """Another program lets go of a lock, just as the survey has read the first piece of the table."""

        def let_go(call):
            if reads_locks(call) and call.result is not None:
                other.close()

        idle, lab = start(), start(*[take(f"lab{number}.lock") for number in range(200)])
        self.addCleanup(crash, lab)
        other = other_lock()
        return lab, trace_survey([idle], let_go)

    def test_a_locked_file_is_not_stale_because_another_lock_went(self):
        _, report = self.survey_as_a_lock_goes(lock)
        self.assertEqual(report.splitlines()[-1], "200 services: 0 live, 0 stale, 0 inconsistent, 200 unknown")

    def test_a_lease_is_not_broken_because_another_lock_went(self):
        lab, _ = self.survey_as_a_lock_goes(lease)
        self.assertFalse(was_signaled(lab))

    def test_nothing_that_stays_in_a_table_is_missed_while_the_rest_shifts(self):
        def shift(call):
            """Others go after each piece, and are back for the next reading, so repeating it won't do."""
            if begins_or_ends_a_reading(call):
                others.extend(make_other() for _ in range(most_others - len(others)))
            elif reads_table(call) and call.result is not None:
                del others[-burst:]

        takers = [lock, lambda path: lock(path, fcntl.lockf), lease, bind, bind, bind]
        for seed, take in enumerate(takers * 3):
            with self.subTest(seed=seed):
                self.setUp()
                draw = random.Random(seed)
                count, others = draw.randint(100, 800), []
                if take is bind:  # The kernel keeps them in 256 lists.
                    reads_table, make_other, burst, most_others = reads_sockets, other_socket, 256, 512
                else:
                    reads_table, make_other, burst, most_others = reads_locks, other_lock, draw.randint(1, 40), 600
                idle, lab = start(), start(*[take(f"lab{number}.lock") for number in range(count)])
                others.extend(make_other() for _ in range(most_others))
                totals = trace_survey([idle], shift).splitlines()[-1]
                is_disturbed = was_signaled(lab)
                crash(lab)
                self.assertEqual(totals, f"{count} services: 0 live, 0 stale, 0 inconsistent, {count} unknown")
                self.assertFalse(is_disturbed)


main()
