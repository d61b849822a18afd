#!/usr/bin/env python3
"""Surveys the lock files and process number files of real processes, and the launches that they show."""
from harness import *


class LocksAndNumbers(Case):
    def test_a_service_is_live_until_it_crashes(self):
        lab = start(write_pid("lab.pid"), lock("lab.lock"), hold_pipe("lab.fifo"))
        self.expect([lab], "live", f"lab.lock: lock file; locked by process {lab} (labd)")
        crash(lab)
        self.expect([lab], "stale", f"names process {lab}, which isn't running")

    def test_a_zombie_is_not_running(self):
        lab = start(write_pid("lab.pid"), lock("lab.pid", fcntl.lockf))
        self.expect([lab], "live")
        os.kill(lab, signal.SIGKILL)
        os.waitid(os.P_PID, lab, os.WEXITED | os.WNOWAIT)
        self.expect([lab], "stale", f"Supplied but not running: {lab}")

    def test_a_matching_number_alone_proves_nothing(self):
        lab = start(write_pid("lab.pid"))
        self.expect([lab], "unknown", "no open file confirms that")

    def test_a_reused_number(self):
        newcomer = start()
        write("lab.pid", newcomer, age=60)
        self.expect([newcomer], "stale", f"reused by process {newcomer}")

    def test_an_unsupplied_process_is_not_taken_for_dead(self):
        lab = start(write_pid("lab.pid"))
        self.expect([start()], "unknown", "exists but wasn't supplied")
        crash(lab)
        start(lock("lab.lock"))
        self.expect([start()], "unknown", "not by a process that was inspected")

    def test_an_uninspected_process_keeps_debris_from_being_stale(self):
        crash(start(write_pid("lab.pid"), hold_pipe("lab.fifo")))
        secretive = start(forbid_inspection)
        self.expect([start()], "stale")
        why = f"process {secretive} couldn't be inspected"
        self.expect([secretive], "unknown", why, preexec_fn=give_up_tracing)

    def test_a_number_left_by_an_earlier_launch(self):
        crash(start(write_pid("lab.pid")))
        self.expect([start(lock("lab.lock"))], "inconsistent")

    def test_a_second_launch_that_waits_for_the_lock(self):
        first = start(lock("lab.lock"))
        second = start(write_pid("lab.pid"), hold("lab.lock", os.O_RDWR))
        self.expect([first, second], "inconsistent", f"open in process {second}")

    def test_two_launches_that_each_left_a_number_and_share_a_pipe(self):
        first = start(write_pid("lab.lock"), lock("lab.lock"), hold_pipe("lab.fifo"))
        second = start(write_pid("lab.pid"), hold("lab.fifo", os.O_RDWR))
        apart = f"names process {second} (labd), which isn't from the same launch as process {first} (labd)"
        self.expect([first, second], "inconsistent", apart)

    def test_a_second_launch_that_wrote_its_number_over_a_lock(self):
        first = start(write_pid("lab.pid"), lock("lab.pid"))
        second = start(write_pid("lab.pid"), hold_pipe("lab.fifo"))
        self.expect([first, second], "inconsistent", f"not from the same launch as process {second}")
        self.expect([second], "unknown", "not by a process that was inspected")

    def test_a_worker_holds_the_lock_for_its_parent(self):
        parent = start(write_pid("lab.pid"), lambda: start(write_pid("worker"), lock("lab.lock")))
        self.expect([parent, int(read("worker"))], "live")

    def test_a_file_is_known_by_its_identity(self):
        lab = start(lock("elsewhere"))
        os.link("elsewhere", "lab.lock")
        self.expect([lab], "live")
        os.remove("lab.lock")
        write("lab.lock", "")
        self.expect([lab], "stale")

    def test_a_reader_is_not_an_owner(self):
        crash(start(write_pid("lab.pid")))
        self.expect([start(hold("lab.pid", os.O_RDONLY))], "unknown")


main()
