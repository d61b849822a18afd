#!/usr/bin/env python3
"""Checks what --stale-files gives a script to remove."""
from harness import *

DEAD, NOBODY = 4194304, 4194303


def put(files):
    for path, text in files.items():
        os.makedirs(os.path.dirname(path) or ".", exist_ok=True)
        write(path, text)


class Paths(Case):
    def expect_paths(self, files, paths, status, said, **options):
        put(files)
        self.assertEqual((self.stale_files(NOBODY, **options), self.status), (paths, status))
        self.assertIn(said, self.report)

    def test_a_dead_number(self):
        self.expect_paths({"lab.pid": DEAD}, ["run/lab.pid"], 1, "lab: stale")

    def test_the_order_is_the_reports_and_no_folder_is_printed(self):
        self.expect_paths(
            {"lab-2.pid": DEAD, "lab.lock": "", "lab.pid": DEAD, "lab/worker.pid": DEAD, "lab/readme.txt": "x"},
            ["./run/lab.lock", "./run/lab.pid", "./run/lab/worker.pid", "./run/lab-2.pid"],
            1,
            "2 services",
            folder="./run/",
        )

    def test_nothing_of_an_unknown_service(self):
        files = {"lab.pid": DEAD, "lab.lock": 1, "pacs.pid": DEAD, "xray.pid": "starting", "xray.lock": ""}
        self.expect_paths(files, ["run/pacs.pid"], 1, "wasn't supplied")

    def test_with_a_list(self):
        self.expect_paths(
            {"mysqld/mysqld.pid": DEAD, "lock/subsys/mysqld": "", "lock/subsys/network": "", "lab.pid": DEAD},
            ["run/lock/subsys/mysqld", "run/mysqld/mysqld.pid", "run/lab.pid"],
            1,
            "Listed but not found: xray",
            services="db - mysqld/* lock/subsys/mysqld\nxray - xray.pid\n",
        )

    def test_nothing_is_escaped(self):
        files = {"a b.pid": DEAD, "c\\x2dd.pid": DEAD, "e\nsshd.pid": DEAD, "sshd.pid": 1}
        self.expect_paths(files, ["run/a b.pid", "run/c\\x2dd.pid", "run/e\nsshd.pid"], 1, "4 services")

    def test_names_keep_their_bytes(self):
        # Stet holds the byte 0xFF as the character U+10FEFF, which a name may have too.
        for name in [os.fsdecode(b"lab\xff.pid"), "lab\U0010feff.pid", "röntgen.pid"]:
            self.setUp()
            self.expect_paths({name: DEAD}, [f"run/{name}"], 1, "1 stale")

    def test_the_folder_is_as_it_was_typed(self):
        link = os.fsdecode(b"link\xff")
        os.symlink("run", f"../{link}")
        for folder in [link, "run/.", "run/../run", os.getcwd()]:
            self.expect_paths({"lab.pid": DEAD}, [f"{folder}/lab.pid"], 1, "1 stale", folder=folder)
        self.expect_paths({}, ["run//lab.pid"], 1, "1 stale", folder="run//")

    def test_no_stale_files(self):
        self.expect_paths({"readme.txt": "x"}, [], 0, "0 services")

    def test_no_survey(self):
        self.expect_paths({"lab.pid": DEAD}, [], 2, "services.txt", services="lab -\n")
        self.expect_paths({}, [], 2, "no such file or folder", folder="missing")


main()
