#!/usr/bin/env python3
"""Surveys lock files and process number files that were removed while real processes had them."""
import shutil

from harness import *


def remove(path):
    return lambda: os.remove(path)


def removal(path, pid):
    return f"  {path}: replaced or removed under process {pid} (labd), which still has the old file locked\n"


class Locks(Case):
    def test_a_second_launch_after_the_lock_file_was_removed(self):
        for how in [fcntl.flock, fcntl.lockf]:
            self.setUp()
            first = start(lock("lab.lock", how), remove("lab.lock"))
            second = start(lock("lab.lock", how), write_pid("lab.pid"))
            lines = [
                f"  lab.lock: lock file; locked by process {second} (labd)\n",
                removal("lab.lock", first),
                f"  lab.pid: process number file; names process {second} (labd), confirmed by open files\n",
            ]
            self.expect_lines([first, second], "inconsistent", *lines)
            self.expect([second], "live")

    def test_a_second_launch_after_the_number_file_was_removed(self):
        for how in [fcntl.flock, fcntl.lockf]:
            self.setUp()
            first = start(write_pid("lab.pid"), lock("lab.pid", how), remove("lab.pid"))
            second = start(write_pid("lab.pid"), lock("lab.pid", how))
            self.expect([first, second], "inconsistent", removal("lab.pid", first))
            self.expect([second], "live")

    def test_a_service_with_no_entry_left(self):
        lab = start(lock("lab.lock"), remove("lab.lock"))
        self.expect_lines([lab], "inconsistent", removal("lab.lock", lab))

    def test_a_service_whose_folder_was_removed(self):
        os.mkdir("lab")
        lab = start(lock("lab/main.lock"))
        shutil.rmtree("lab")
        self.expect_lines([lab], "inconsistent", removal("lab/main.lock", lab))

    def test_debris_beside_a_removed_lock_is_not_stale(self):
        crash(start(write_pid("lab.pid")))
        lab = start(lock("lab.lock"), remove("lab.lock"))
        self.expect([lab], "inconsistent", removal("lab.lock", lab))

    def test_a_process_that_replaces_its_own_lock(self):
        lab = start(lock("lab.lock"), remove("lab.lock"), lock("lab.lock"))
        self.expect_lines([lab], "live", f"  lab.lock: lock file; locked by process {lab} (labd)\n")

    def test_other_removed_files_change_nothing(self):
        for take, path in [(lambda path: hold(path, os.O_RDWR), "lab.lock"), (lock, "lab.tmp"), (lock, "../lab.lock")]:
            self.setUp()
            other, lab = start(take(path), remove(path)), start(lock("lab.lock"))
            self.expect_lines([other, lab], "live", f"  lab.lock: lock file; locked by process {lab} (labd)\n")


main()
