#!/usr/bin/env python3
"""Surveys lock files and process number files that were removed while real processes had them."""
import struct

from harness import *
from history import History

# These are all shared, so that none has to wait.
LOCKS = {
    "whole file": lambda fd: fcntl.flock(fd, fcntl.LOCK_SH),
    "record": lambda fd: fcntl.lockf(fd, fcntl.LOCK_SH, 1, 5),
    "open file's record": lambda fd: fcntl.fcntl(fd, fcntl.F_OFD_SETLK, struct.pack("hhqqq", fcntl.F_RDLCK, 0, 0, 0, 0)),
}


class LockHistory(History):
    """A process relies on the files that it has locked."""

    # The service of each lock file or process number file in the folder. The rest don't count.
    SERVICES = {
        "lab.lock": "lab",
        "lab.pid": "lab",
        "lab/main.lock": "lab",
        "lab/worker/pid": "lab/worker",
        "pacs (deleted)/lock": "pacs (deleted)",
        "LCK..ttyS0": "LCK..ttyS0",
        "LCK..ttyS0 (deleted)": "LCK..ttyS0 (deleted)",
    }
    PATHS = [*SERVICES, "lab.tmp", "lab.lock (deleted)", "../lab.lock", "../run2/lab.lock"]
    MOST_STEPS, OLD = 12, OLD_LOCK

    def draw_step(self, held):
        if not self.files or self.draw.random() < 0.6:
            path, how = self.draw.choice(self.PATHS), self.draw.choice([*LOCKS.values(), None])
            file = self.files.setdefault(path, object())
            if how:
                held.add((path, file))
            return lambda: (make_folder_for(path), (how or id)(hold(path, os.O_RDWR)()))

        path = self.draw.choice(list(self.files))
        way = self.draw.choice(["remove", "keep a link", "replace", "remove the folder"])
        if way != "replace":
            return self.removal(path, way)
        del self.files[path]
        self.files[path] = object()
        return lambda: (write("../new", ""), os.rename("../new", path))


class RemovedLocks(Case):
    def test_a_second_launch_after_the_lock_file_was_removed(self):
        for how in [fcntl.flock, fcntl.lockf]:
            self.setUp()
            first = start(lock("lab.lock", how), remove("lab.lock"))
            second = start(lock("lab.lock", how), write_pid("lab.pid"))
            lines = [
                f"  lab.lock: lock file; locked by process {second} (labd)\n",
                loss("lab.lock", first, OLD_LOCK),
                f"  lab.pid: process number file; names process {second} (labd), confirmed by open files\n",
            ]
            self.expect_lines([first, second], "inconsistent", *lines)
            self.expect([second], "live")

    def test_a_second_launch_after_the_number_file_was_removed(self):
        for how in [fcntl.flock, fcntl.lockf]:
            self.setUp()
            first = start(write_pid("lab.pid"), lock("lab.pid", how), remove("lab.pid"))
            second = start(write_pid("lab.pid"), lock("lab.pid", how))
            self.expect([first, second], "inconsistent", loss("lab.pid", first, OLD_LOCK))
            self.expect([second], "live")

    def test_a_service_with_no_entry_left(self):
        lab = start(lock("lab.lock"), remove("lab.lock"))
        self.expect_lines([lab], "inconsistent", loss("lab.lock", lab, OLD_LOCK))

    def test_a_service_whose_folder_was_removed(self):
        os.mkdir("lab")
        lab = start(lock("lab/main.lock"))
        shutil.rmtree("lab")
        self.expect_lines([lab], "inconsistent", loss("lab/main.lock", lab, OLD_LOCK))

    def test_debris_beside_a_removed_lock_is_not_stale(self):
        crash(start(write_pid("lab.pid")))
        lab = start(lock("lab.lock"), remove("lab.lock"))
        self.expect([lab], "inconsistent", loss("lab.lock", lab, OLD_LOCK))

    def test_a_process_that_replaces_its_own_lock(self):
        lab = start(lock("lab.lock"), remove("lab.lock"), lock("lab.lock"))
        self.expect_lines([lab], "live", f"  lab.lock: lock file; locked by process {lab} (labd)\n")

    def test_other_removed_files_change_nothing(self):
        for take, path in [(lambda path: hold(path, os.O_RDWR), "lab.lock"), (lock, "lab.tmp"), (lock, "../lab.lock")]:
            self.setUp()
            other, lab = start(take(path), remove(path)), start(lock("lab.lock"))
            self.expect_lines([other, lab], "live", f"  lab.lock: lock file; locked by process {lab} (labd)\n")

    def test_a_lease_is_not_a_lock(self):
        self.assertEqual(self.survey(start(lease("lab.lock"), remove("lab.lock"))), {})

    def test_each_process_that_shares_the_lock_has_a_line(self):
        parent = start(lock("lab.lock"), lambda: write("../worker", start()), remove("lab.lock"))
        worker = int(read("../worker"))
        self.expect_lines([parent, worker], "inconsistent", loss("lab.lock", parent, OLD_LOCK), loss("lab.lock", worker, OLD_LOCK))

    def test_a_link_in_the_place_of_a_removed_folder_is_not_followed(self):
        for folder, target in [("lab", ".."), ("../other", "run")]:
            os.mkdir(folder)
            holder = start(lock(f"{folder}/main.lock"))
            shutil.rmtree(folder)
            os.symlink(target, folder)
            self.assertEqual(self.survey(holder), {"lab": "inconsistent"} if folder == "lab" else {})

    def test_a_folder_in_the_place_of_a_removed_file_is_not_its_service(self):
        for take in [lock, bind]:
            self.setUp()
            first = start(take("lab.lock"), remove("lab.lock"))
            os.mkdir("lab.lock")
            second = start(write_pid("lab.pid"), lock("lab.pid"))
            self.expect([first, second], "inconsistent", f"lab.lock: replaced or removed under process {first}")

    def test_folders_that_the_survey_may_not_enter(self):
        for closed, path, relocks, verdicts in [
            ("../other", "../other/run/lab.lock", False, {}),
            ("..", "./lab.lock", False, {"lab": "inconsistent"}),
            ("..", "./lab.lock", True, {"lab": "live"}),
            ("lab", "lab/worker/pid", True, {"lab": "unknown"}),
        ]:
            self.setUp()
            os.makedirs(os.path.dirname(path), exist_ok=True)
            holder = start(lock(path), remove(path), *[lock(path)] * relocks)
            self.addCleanup(os.chmod, os.path.abspath(closed), 0o700)
            os.chmod(closed, 0)
            self.assertEqual(self.survey(holder, preexec_fn=obey_file_modes), verdicts, self.report)
            self.assertNotIn("Blind spot", self.report)

    def test_a_name_that_is_too_long_for_the_mark(self):
        name = f"{'l' * 250}.lock"
        lab = start(lock(name), lambda: os.link(name, "../kept"), remove(name))
        self.assertEqual(self.survey(lab), {"l" * 250: "inconsistent"})

    def test_a_file_that_is_too_deep_for_the_kernel_to_name(self):
        def descend():
            os.chdir("..")
            for _ in range(20):
                os.makedirs("d" * 250, exist_ok=True)
                os.chdir("d" * 250)

        write("lab.lock", "")
        self.expect([start(descend, lock("a.lock"), hold("b.lock", os.O_RDWR), remove("b.lock"))], "stale")
        self.expect([start(descend, lock("c.lock"), remove("c.lock"))], "unknown", "couldn't be inspected")

    def test_just_the_lost_locks_of_a_drawn_history_are_reported(self):
        for seed in range(150):
            with self.subTest(seed=seed):
                self.setUp()
                history = LockHistory(seed)
                verdicts = history.expect_losses(self)
                for path, _ in history.losses():
                    self.assertEqual(verdicts[history.SERVICES[path]], "inconsistent", self.report)


main()
