#!/usr/bin/env python3
"""Checks which files a report lists, and how it words them."""
import random
import stat

from harness import *


class Reports(Case):
    def expect_one_service(self, files, service, verdict, evidence):
        self.setUp()
        stale = int(verdict == "stale")
        counts = f"1 service: 0 live, {stale} stale, 0 inconsistent, {1 - stale} unknown\n"
        self.expect_report(files, f"{service}: {verdict}\n{evidence}\n{NOT_RUNNING}{counts}")

    def test_whole_reports_on_numbers_that_no_supplied_process_has(self):
        dead = f"  lab.pid: process number file; {NAMES_DEAD}"
        unsupplied = f"  lab.pid: process number file; {NAMES_UNSUPPLIED}"
        odd = "  lab.pid: process number file; holds something other than a process number\n"
        for files, verdict, evidence in [
            ({"lab.pid": DEAD}, "stale", dead),
            ({"lab.pid": 1}, "unknown", unsupplied),
            ({"lab.pid": DEAD, "lab.lock": 1}, "unknown", f"  lab.lock: lock file; {NAMES_UNSUPPLIED}{dead}"),
            ({"lab.pid": "thread 12"}, "unknown", odd),
            ({"lab.pid": f"{DEAD}\n1"}, "stale", dead),
            ({"lab.pid": f"1\n{DEAD}"}, "unknown", unsupplied),
        ]:
            self.expect_one_service(files, "lab", verdict, evidence)

    def test_whole_reports_on_lock_files_with_a_dead_number(self):
        dead = f"lock file; {NAMES_DEAD}"
        self.expect_one_service({"lab.lock": DEAD, "lab.lock (deleted)": 1}, "lab", "stale", f"  lab.lock: {dead}")
        path = "postgresql/.s.PGSQL.5432.lock"
        self.expect_one_service({path: f"{DEAD}\n/data\n1799499600\n5432"}, "postgresql", "stale", f"  {path}: {dead}")

    def test_each_entry_of_a_drawn_tree_is_reported_once(self):
        kinds = {".pid": "process number file", ".sock.lock": "lock file", ".sock": None, ".txt": None}
        special = {stat.S_IFSOCK: "socket", stat.S_IFIFO: "pipe"}
        for seed in range(40):
            self.setUp()
            draw, folders, expected = random.Random(seed), [""], []
            for _ in range(60):
                ending = draw.choice(list(kinds))
                stem = draw.choice(folders) + draw.choice(["lab", "Lab", "lock", "a.b"])
                mode = draw.choice([stat.S_IFDIR, stat.S_IFLNK, stat.S_IFREG, stat.S_IFREG, *special])
                path = stem if mode == stat.S_IFDIR and draw.random() < 0.7 else stem + ending
                if os.path.lexists(path):
                    continue
                if mode == stat.S_IFDIR:
                    os.mkdir(path, draw.choice([0o700, 0o1700]))
                    folders.append(f"{path}/")
                elif mode == stat.S_IFLNK:
                    os.symlink(".", path)
                else:
                    os.mknod(path, mode | 0o600)
                    if kind := special.get(mode, kinds[ending]):
                        expected.append((path, kind))
            self.survey(NOBODY)
            lines = [line for section in sections_of(self.report) for line in section.lines]
            self.assertCountEqual(lines, expected, f"seed {seed}")

    def test_odd_names(self):
        lab = start(lock(b"\xff\nx: stale.pid"), lambda: libc.prctl(PR_SET_NAME, b") Z\ny: stale"))
        self.assertEqual(self.survey(lab), {r"\xff\nx: stale": "live"})


main()
