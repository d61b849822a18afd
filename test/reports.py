#!/usr/bin/env python3
"""Checks which files a report lists, and how it words them."""
import random
import stat

from harness import *


class Reports(Case):
    def expect_one_service(self, files, service, verdict, evidence):
        self.setUp()
        stale = int(verdict == "stale")
        counts = f"1 service: 0 live, {stale} stale, 0 inconsistent, {1 - stale} unknown\n"
        self.expect_report(files, f"{service}: {verdict}\n{evidence}\n{NOT_RUNNING}{counts}")

    def test_whole_reports_on_numbers_that_no_supplied_process_has(self):
        dead = f"  lab.pid: process number file; {NAMES_DEAD}"
        unsupplied = f"  lab.pid: process number file; {NAMES_UNSUPPLIED}"
        odd = "  lab.pid: process number file; holds something other than a process number\n"
        for files, verdict, evidence in [
            ({"lab.pid": DEAD}, "stale", dead),
            ({"lab.pid": 1}, "unknown", unsupplied),
            ({"lab.pid": DEAD, "lab.lock": 1}, "unknown", f"  lab.lock: lock file; {NAMES_UNSUPPLIED}{dead}"),
            ({"lab.pid": "thread 12"}, "unknown", odd),
            ({"lab.pid": f"{DEAD}\n1"}, "stale", dead),
            ({"lab.pid": f"1\n{DEAD}"}, "unknown", unsupplied),
        ]:
            self.expect_one_service(files, "lab", verdict, evidence)

    def test_whole_reports_on_lock_files_with_a_dead_number(self):
        dead = f"lock file; {NAMES_DEAD}"
        self.expect_one_service({"lab.lock": DEAD, "lab.lock (deleted)": 1}, "lab", "stale", f"  lab.lock: {dead}")
        path = "postgresql/.s.PGSQL.5432.lock"
        self.expect_one_service({path: f"{DEAD}\n/data\n1799499600\n5432"}, "postgresql", "stale", f"  {path}: {dead}")

    def test_each_name_and_ending_that_counts(self):
        locks = [".X0-lock", "LCK..ttyS0", "hl7/lock", "pacs.lck", "ward.lockfile", "xray_lock"]
        numbers = ["LAB.PID", "hl7/pid", "pacs-pid", "ward_pid", "xray.pidfile"]
        lock_file, number_file = f"lock file; {NAMES_DEAD}", f"process number file; {NAMES_DEAD}"
        self.expect_report(
            {**dict.fromkeys(locks + numbers, DEAD), "rapid": 1, "clock": 1, "LAB.PID.old": 1},
            f".X0: stale\n  .X0-lock: {lock_file}\n"
            f"LAB: stale\n  LAB.PID: {number_file}\n"
            f"LCK..ttyS0: stale\n  LCK..ttyS0: {lock_file}\n"
            f"hl7: stale\n  hl7/lock: {lock_file}  hl7/pid: {number_file}\n"
            f"pacs: stale\n  pacs-pid: {number_file}  pacs.lck: {lock_file}\n"
            f"ward: stale\n  ward.lockfile: {lock_file}  ward_pid: {number_file}\n"
            f"xray: stale\n  xray.pidfile: {number_file}  xray_lock: {lock_file}\n"
            f"{NOT_RUNNING}7 services: 0 live, 7 stale, 0 inconsistent, 0 unknown\n",
        )

    def test_a_number_may_be_padded_but_has_to_be_in_range_and_alone_on_the_first_line(self):
        odd = "process number file; holds something other than a process number\n"
        self.expect_report(
            {"a.pid": f"   {DEAD}\r", "b.pid": 0, "c.pid": DEAD + 1, "d.pid": f"\n{DEAD}", "e.pid": f"{DEAD} 1"},
            f"a: stale\n  a.pid: process number file; {NAMES_DEAD}\n"
            + "".join(f"{name}: unknown\n  {name}.pid: {odd}\n" for name in "bcde")
            + f"{NOT_RUNNING}5 services: 0 live, 1 stale, 0 inconsistent, 4 unknown\n",
        )

    def test_versions_and_inner_folders_are_services_apart_and_a_repeated_pid_counts_once(self):
        self.expect_report(
            {"php8.1-fpm.pid": DEAD, "php8.1-fpm.sock.lock": DEAD, "php8.2-fpm.pid": 1, "lab/main.pid": DEAD, "lab/worker/pid": 1},
            f"lab: stale\n  lab/main.pid: process number file; {NAMES_DEAD}\n"
            f"lab/worker: unknown\n  lab/worker/pid: process number file; {NAMES_UNSUPPLIED}\n"
            f"php8.1-fpm: stale\n  php8.1-fpm.pid: process number file; {NAMES_DEAD}  php8.1-fpm.sock.lock: lock file; {NAMES_DEAD}\n"
            f"php8.2-fpm: unknown\n  php8.2-fpm.pid: process number file; {NAMES_UNSUPPLIED}\n"
            f"{NOT_RUNNING}4 services: 0 live, 2 stale, 0 inconsistent, 2 unknown\n",
            pids=[NOBODY, NOBODY],
        )

    def test_backslashes_and_control_characters_are_escaped(self):
        shown = {"a\\b": r"a\\b", "c\nsshd: live": r"c\nsshd: live", "e\x1b[2J": r"e\x1b[2J", "röntgen": "röntgen"}
        self.expect_report(
            {f"{name}.pid": DEAD for name in shown},
            "".join(f"{name}: stale\n  {name}.pid: process number file; {NAMES_DEAD}\n" for name in shown.values())
            + f"{NOT_RUNNING}4 services: 0 live, 4 stale, 0 inconsistent, 0 unknown\n",
        )

    def test_each_entry_of_a_drawn_tree_is_reported_once(self):
        kinds = {".pid": "process number file", ".sock.lock": "lock file", ".sock": None, ".txt": None}
        special = {stat.S_IFSOCK: "socket", stat.S_IFIFO: "pipe"}
        for seed in range(40):
            self.setUp()
            draw, folders, expected = random.Random(seed), [""], []
            for _ in range(60):
                ending = draw.choice(list(kinds))
                stem = draw.choice(folders) + draw.choice(["lab", "Lab", "lock", "a.b"])
                mode = draw.choice([stat.S_IFDIR, stat.S_IFLNK, stat.S_IFREG, stat.S_IFREG, *special])
                path = stem if mode == stat.S_IFDIR and draw.random() < 0.7 else stem + ending
                if os.path.lexists(path):
                    continue
                if mode == stat.S_IFDIR:
                    os.mkdir(path, draw.choice([0o700, 0o1700]))
                    folders.append(f"{path}/")
                elif mode == stat.S_IFLNK:
                    os.symlink(".", path)
                else:
                    os.mknod(path, mode | 0o600)
                    if kind := special.get(mode, kinds[ending]):
                        expected.append((path, kind))
            self.survey(NOBODY)
            lines = [line for section in sections_of(self.report) for line in section.lines]
            self.assertCountEqual(lines, expected, f"seed {seed}")

    def test_odd_names(self):
        lab = start(lock(b"\xff\nx: stale.pid"), lambda: libc.prctl(PR_SET_NAME, b") Z\ny: stale"))
        self.assertEqual(self.survey(lab), {r"\xff\nx: stale": "live"})


main()
