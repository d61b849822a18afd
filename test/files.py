#!/usr/bin/env python3
"""Surveys the lock files, pipes and process number files of real processes."""
import random
import stat
import threading

from harness import *


class Files(Case):
    def test_a_service_is_live_until_it_crashes(self):
        lab = start(write_pid("lab.pid"), lock("lab.lock"), hold_pipe("lab.fifo"))
        self.expect([lab], "live", f"lab.lock: lock file; locked by process {lab} (labd)")
        crash(lab)
        self.expect([lab], "stale", f"names process {lab}, which isn't running")

    def test_a_zombie_is_not_running(self):
        lab = start(write_pid("lab.pid"), lock("lab.pid", fcntl.lockf))
        self.expect([lab], "live")
        os.kill(lab, signal.SIGKILL)
        os.waitid(os.P_PID, lab, os.WEXITED | os.WNOWAIT)
        self.expect([lab], "stale", f"Supplied but not running: {lab}")

    def test_a_matching_number_alone_proves_nothing(self):
        lab = start(write_pid("lab.pid"))
        self.expect([lab], "unknown", "no open file confirms that")

    def test_a_reused_number(self):
        newcomer = start()
        write("lab.pid", newcomer, age=60)
        self.expect([newcomer], "stale", f"reused by process {newcomer}")

    def test_an_unsupplied_process_is_not_taken_for_dead(self):
        lab = start(write_pid("lab.pid"))
        self.expect([start()], "unknown", "exists but wasn't supplied")
        crash(lab)
        start(lock("lab.lock"))
        self.expect([start()], "unknown", "not by a process that was inspected")

    def test_an_uninspected_process_keeps_debris_from_being_stale(self):
        crash(start(write_pid("lab.pid"), hold_pipe("lab.fifo")))
        secretive = start(forbid_inspection)
        self.expect([start()], "stale")
        why = f"process {secretive} couldn't be inspected"
        self.expect([secretive], "unknown", why, preexec_fn=give_up_tracing)

    def test_a_number_left_by_an_earlier_launch(self):
        crash(start(write_pid("lab.pid")))
        self.expect([start(lock("lab.lock"))], "inconsistent")

    def test_a_second_launch_that_waits_for_the_lock(self):
        first = start(lock("lab.lock"))
        second = start(write_pid("lab.pid"), hold("lab.lock", os.O_RDWR))
        self.expect([first, second], "inconsistent", f"open in process {second}")

    def test_two_launches_that_each_left_a_number_and_share_a_pipe(self):
        first = start(write_pid("lab.lock"), lock("lab.lock"), hold_pipe("lab.fifo"))
        second = start(write_pid("lab.pid"), hold("lab.fifo", os.O_RDWR))
        apart = f"names process {second} (labd), which isn't from the same launch as process {first} (labd)"
        self.expect([first, second], "inconsistent", apart)

    def test_a_second_launch_that_wrote_its_number_over_a_lock(self):
        first = start(write_pid("lab.pid"), lock("lab.pid"))
        second = start(write_pid("lab.pid"), hold_pipe("lab.fifo"))
        self.expect([first, second], "inconsistent", f"not from the same launch as process {second}")
        self.expect([second], "unknown", "not by a process that was inspected")

    def test_a_worker_holds_the_lock_for_its_parent(self):
        parent = start(write_pid("lab.pid"), lambda: start(write_pid("worker"), lock("lab.lock")))
        self.expect([parent, int(read("worker"))], "live")

    def test_a_file_is_known_by_its_identity(self):
        lab = start(lock("elsewhere"))
        os.link("elsewhere", "lab.lock")
        self.expect([lab], "live")
        os.remove("lab.lock")
        write("lab.lock", "")
        self.expect([lab], "stale")

    def test_a_reader_is_not_an_owner(self):
        crash(start(write_pid("lab.pid")))
        self.expect([start(hold("lab.pid", os.O_RDONLY))], "unknown")

    def test_a_process_whose_first_thread_has_exited(self):
        lab = start(hold_pipe("lab.fifo"), let_first_thread_exit)
        exit_first_thread(lab)
        self.expect([lab], "live")

    def test_a_process_that_waits_to_open_a_pipe(self):
        os.mkfifo("lab.fifo")
        lab = start(lambda: threading.Thread(target=hold("lab.fifo", os.O_RDONLY)).start())
        wait_until(lambda: is_opening_pipe(lab))
        self.expect([lab], "unknown", "waiting to open a pipe")
        self.assertTrue(is_opening_pipe(lab))

    def expect_one_service(self, files, service, verdict, evidence):
        self.setUp()
        stale = int(verdict == "stale")
        counts = f"1 service: 0 live, {stale} stale, 0 inconsistent, {1 - stale} unknown\n"
        self.expect_report(files, f"{service}: {verdict}\n{evidence}\n{NOT_RUNNING}{counts}")

    def test_whole_reports_on_numbers_that_no_supplied_process_has(self):
        dead = f"  lab.pid: process number file; {NAMES_DEAD}"
        unsupplied = f"  lab.pid: process number file; {NAMES_UNSUPPLIED}"
        odd = "  lab.pid: process number file; holds something other than a process number\n"
        for files, verdict, evidence in [
            ({"lab.pid": DEAD}, "stale", dead),
            ({"lab.pid": 1}, "unknown", unsupplied),
            ({"lab.pid": DEAD, "lab.lock": 1}, "unknown", f"  lab.lock: lock file; {NAMES_UNSUPPLIED}{dead}"),
            ({"lab.pid": "thread 12"}, "unknown", odd),
            ({"lab.pid": f"{DEAD}\n1"}, "stale", dead),
            ({"lab.pid": f"1\n{DEAD}"}, "unknown", unsupplied),
        ]:
            self.expect_one_service(files, "lab", verdict, evidence)

    def test_whole_reports_on_lock_files_with_a_dead_number(self):
        dead = f"lock file; {NAMES_DEAD}"
        self.expect_one_service({"lab.lock": DEAD, "lab.lock (deleted)": 1}, "lab", "stale", f"  lab.lock: {dead}")
        path = "postgresql/.s.PGSQL.5432.lock"
        self.expect_one_service({path: f"{DEAD}\n/data\n1799499600\n5432"}, "postgresql", "stale", f"  {path}: {dead}")

    def test_each_entry_of_a_drawn_tree_is_reported_once(self):
        kinds = {".pid": "process number file", ".sock.lock": "lock file", ".sock": None, ".txt": None}
        special = {stat.S_IFSOCK: "socket", stat.S_IFIFO: "pipe"}
        for seed in range(40):
            self.setUp()
            draw, folders, expected = random.Random(seed), [""], []
            for _ in range(60):
                ending = draw.choice(list(kinds))
                stem = draw.choice(folders) + draw.choice(["lab", "Lab", "lock", "a.b"])
                mode = draw.choice([stat.S_IFDIR, stat.S_IFLNK, stat.S_IFREG, stat.S_IFREG, *special])
                path = stem if mode == stat.S_IFDIR and draw.random() < 0.7 else stem + ending
                if os.path.lexists(path):
                    continue
                if mode == stat.S_IFDIR:
                    os.mkdir(path, draw.choice([0o700, 0o1700]))
                    folders.append(f"{path}/")
                elif mode == stat.S_IFLNK:
                    os.symlink(".", path)
                else:
                    os.mknod(path, mode | 0o600)
                    if kind := special.get(mode, kinds[ending]):
                        expected.append((path, kind))
            self.survey(NOBODY)
            lines = [line for section in sections_of(self.report) for line in section.lines]
            self.assertCountEqual(lines, expected, f"seed {seed}")

    def test_odd_names(self):
        lab = start(lock(b"\xff\nx: stale.pid"), lambda: libc.prctl(PR_SET_NAME, b") Z\ny: stale"))
        self.assertEqual(self.survey(lab), {r"\xff\nx: stale": "live"})


main()
