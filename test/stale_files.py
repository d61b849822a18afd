#!/usr/bin/env python3
"""Checks what --stale-files gives a script to remove."""
from harness import *


class Paths(Case):
    def test_a_dead_number(self):
        write("lab.pid", DEAD)
        self.expect_stale_files([NOBODY], ["lab.pid"], "lab: stale")

    def test_the_order_is_the_reports_and_no_folder_is_printed(self):
        put({"lab-2.pid": DEAD, "lab.lock": "", "lab.pid": DEAD, "lab/worker.pid": DEAD, "lab/readme.txt": "x"})
        paths = ["lab.lock", "lab.pid", "lab/worker.pid", "lab-2.pid"]
        self.expect_stale_files([NOBODY], paths, "2 services", folder="./run/", prefix="./run/")

    def test_nothing_of_an_unknown_service(self):
        put({"lab.pid": DEAD, "lab.lock": 1, "pacs.pid": DEAD, "xray.pid": "starting", "xray.lock": ""})
        self.expect_stale_files([NOBODY], ["pacs.pid"], "wasn't supplied")

    def test_with_a_list(self):
        put({"mysqld/mysqld.pid": DEAD, "lock/subsys/mysqld": "", "lock/subsys/network": "", "lab.pid": DEAD})
        paths = ["lock/subsys/mysqld", "mysqld/mysqld.pid", "lab.pid"]
        services = "db - mysqld/* lock/subsys/mysqld\nxray - xray.pid\n"
        self.expect_stale_files([NOBODY], paths, "Listed but not found: xray", services=services)

    def test_nothing_is_escaped(self):
        put({"a b.pid": DEAD, "c\\x2dd.pid": DEAD, "e\nsshd.pid": DEAD, "sshd.pid": 1})
        self.expect_stale_files([NOBODY], ["a b.pid", "c\\x2dd.pid", "e\nsshd.pid"], "4 services")

    def test_names_keep_their_bytes(self):
        # Stet holds the byte 0xFF as the character U+10FEFF, which a name may have too.
        for name in [os.fsdecode(b"lab\xff.pid"), "lab\U0010feff.pid", "röntgen.pid"]:
            self.setUp()
            write(name, DEAD)
            self.expect_stale_files([NOBODY], [name], "1 stale")

    def test_the_folder_is_as_it_was_typed(self):
        write("lab.pid", DEAD)
        link = os.fsdecode(b"link\xff")
        os.symlink("run", f"../{link}")
        for folder in [link, "run/.", "run/../run", os.getcwd()]:
            self.expect_stale_files([NOBODY], ["lab.pid"], "1 stale", folder=folder, prefix=f"{folder}/")
        self.expect_stale_files([NOBODY], ["lab.pid"], "1 stale", folder="run//", prefix="run//")

    def test_no_stale_files(self):
        write("readme.txt", "x")
        self.expect_stale_files([NOBODY], [], "0 services", status=0)

    def test_no_survey(self):
        write("lab.pid", DEAD)
        self.expect_stale_files([NOBODY], [], "services.txt", status=2, services="lab -\n")
        self.expect_stale_files([NOBODY], [], "no such file or folder", status=2, folder="missing")

    def test_no_process_or_a_file_in_the_folders_place(self):
        write("lab.pid", DEAD)
        self.expect_stale_files([], [], "PID", status=2)
        self.expect_stale_files([NOBODY], [], "isn't a folder", status=2, folder="run/lab.pid")


class Processes(Case):
    def test_a_crashed_service_is_removed_by_the_readmes_pipeline(self):
        pids = [start(bind("pacs.sock")), start()]
        crash(start(hold_pipe("lab.fifo"), lock("lab.lock"), write_pid("lab.pid"), bind("lab.sock")))
        self.expect_stale_files(pids, ["lab.fifo", "lab.lock", "lab.pid", "lab.sock"])
        self.assertEqual(len(os.listdir()), 5)

        pipeline = '"$PROGRAM" --stale-files run "$@" | xargs -0r rm --'
        subprocess.run(["sh", "-c", pipeline, "sh", *map(str, pids)], cwd="..", capture_output=True, check=True)
        self.expect_stale_files(pids, [], status=0)
        self.assertEqual(os.listdir(), ["pacs.sock"])

    def test_what_an_earlier_launch_left(self):
        crash(start(bind("lab.ctl"), write_pid("lab.pid"), hold_pipe("lab.fifo"), lock("lab.lock")))
        for name in ["lab.fifo", "lab.lock"]:
            os.utime(name, (time.time() - 3600,) * 2)
        self.expect_stale_files([start(bind("lab.sock")), start()], ["lab.ctl", "lab.pid"], "lab: inconsistent")

    def test_another_processs_number_is_stale_only_if_it_was_reused(self):
        pids = [start(bind("lab.sock")), start()]
        write("lab.pid", pids[1], age=3600)
        self.expect_stale_files(pids, ["lab.pid"], "lab: inconsistent")
        write("lab.pid", pids[1])
        self.expect_stale_files(pids, [], "lab: inconsistent")

    def test_only_a_dead_socket_in_a_replaced_ones_place_is_stale(self):
        first = start(bind("lab.sock"))
        second = start(remove("lab.sock"), bind("lab.sock"))
        self.expect_stale_files([first, second], [], "lab: inconsistent")
        self.expect_stale_files([first], [], "lab: inconsistent")
        self.expect_stale_files([first, crash(second)], ["lab.sock"], "lab: inconsistent")
        os.remove("lab.sock")
        self.expect_stale_files([first], [], "lab: inconsistent")

    def test_a_file_that_is_in_use_stays_though_it_names_a_dead_process(self):
        for step, is_supplied in [(lock("lab.pid"), True), (lock("lab.pid"), False), (hold("lab.pid", os.O_RDONLY), True)]:
            self.setUp()
            crash(start(bind("lab.ctl"), write_pid("lab.pid")))
            lab, user = start(bind("lab.sock")), start(step)
            self.expect_stale_files([lab] + [user] * is_supplied, ["lab.ctl"], "lab: inconsistent", "which isn't running")

    def test_nothing_is_stale_while_a_process_cannot_be_inspected(self):
        crash(start(bind("lab.ctl"), write_pid("lab.pid")))
        with open("lab.lock", "w") as file:
            lab = launch("cat", file.fileno(), preexec_fn=give_up_tracing)
        self.expect_stale_files([lab], ["lab.ctl", "lab.pid"], "lab: inconsistent", preexec_fn=give_up_tracing)
        pids = [lab, start(forbid_inspection)]
        self.expect_stale_files(pids, [], "lab: inconsistent", "couldn't be inspected", preexec_fn=give_up_tracing)


main()
