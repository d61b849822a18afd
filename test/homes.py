#!/usr/bin/env python3
"""Surveys idle pipes and blank lock files that are grouped apart from the rest of their home."""
from harness import *

DEAD, NOBODY = 4194304, 4194303


class Homes(Case):
    def expect_survey(self, pids, verdicts, printed, **options):
        self.assertEqual(self.survey(*pids, **options), verdicts, self.report)
        self.assertEqual(self.stale_files(*pids, **options), [f"run/{path}" for path in printed], self.report)

    def start_lab_with_old_locks(self):
        os.makedirs("lab/locks")
        write("lab/locks/db.lock", "")
        os.mkfifo("lab/locks/cmd.fifo")
        for name in ["db.lock", "cmd.fifo"]:
            os.utime(f"lab/locks/{name}", (time.time() - 3600,) * 2)
        return start(bind("lab/api.sock"))

    def test_idle_files_are_unknown_until_their_home_has_only_debris(self):
        lab = self.start_lab_with_old_locks()
        self.expect_survey([lab], {"lab": "live", "lab/locks": "unknown"}, [])
        why = "not seen in use; may belong to lab, which shares its home and isn't stale\n"
        self.assertEqual(self.report.count(why), 2, self.report)
        printed = ["lab/api.sock", "lab/locks/cmd.fifo", "lab/locks/db.lock"]
        self.expect_survey([crash(lab)], {"lab": "stale", "lab/locks": "stale"}, printed)

    def test_a_dead_socket_shows_that_they_are_debris(self):
        lab = self.start_lab_with_old_locks()
        crash(start(bind("lab/locks/old.sock")))
        printed = ["lab/locks/cmd.fifo", "lab/locks/db.lock", "lab/locks/old.sock"]
        self.expect_survey([lab], {"lab": "live", "lab/locks": "stale"}, printed)

    def test_a_pipe_in_a_folder_that_gets_a_second_number_file(self):
        put({"lab/import.pid": DEAD})
        lab = start(bind("lab/api.sock"), write_pid("lab/api.pid"))
        os.mkfifo("lab/commands.fifo")
        self.expect_survey([lab], {"lab/api": "live", "lab/commands": "unknown", "lab/import": "stale"}, ["lab/import.pid"])

    def test_a_pipe_that_the_list_leaves_out(self):
        os.mkdir("lab")
        lab = start(bind("lab/api.sock"), write_pid("lab/api.pid"))
        os.mkfifo("lab/commands.fifo")
        self.expect_survey([lab], {"lab": "unknown", "laboratory": "live"}, [], services="laboratory - lab/*.pid lab/*.sock")

    def test_a_sticky_home_does_not_count(self):
        os.mkdir("spool", 0o1777)
        write("spool/backup.lock", "")
        lab = start(bind("spool/lab.sock"))
        self.expect_survey([lab], {"spool/backup": "stale", "spool/lab": "live"}, ["spool/backup.lock"])

    def test_a_home_named_lock_does_not_count(self):
        put({"lock/lab.pid": 1, "lock/backup.lock": ""})
        self.expect_survey([NOBODY], {"lock/backup": "stale", "lock/lab": "unknown"}, ["lock/backup.lock"])

    def test_an_unknown_service_counts(self):
        put({"lab/lab.pid": 1, "lab/locks/db.lock": ""})
        self.expect_survey([NOBODY], {"lab": "unknown", "lab/locks": "unknown"}, [])

    def test_a_lock_beside_a_dead_number_is_stale(self):
        put({"pacs/pacs.pid": 1, "pacs/import.pid": DEAD, "pacs/import.lock": "", "pacs/queue.lock": ""})
        verdicts = {"pacs/import": "stale", "pacs/pacs": "unknown", "pacs/queue": "unknown"}
        self.expect_survey([NOBODY], verdicts, ["pacs/import.lock", "pacs/import.pid"])

    def test_a_service_in_another_home_does_not_count(self):
        put({"lab/lab.pid": DEAD, "lab/locks/db.lock": "", "pacs.pid": 1, "xray.lock": ""})
        verdicts = {"lab": "stale", "lab/locks": "stale", "pacs": "unknown", "xray": "stale"}
        self.expect_survey([NOBODY], verdicts, ["lab/lab.pid", "lab/locks/db.lock", "xray.lock"])

    def test_a_home_takes_in_its_subfolders_and_the_files_of_its_name(self):
        put({"lab.pid": 1, "lab/locks/db.lock": "", "lab2/locks/db.lock": "", "pacs/pids/pacs.pid": 1, "pacs/locks/queue.lock": ""})
        unknown = dict.fromkeys(["lab", "lab/locks", "pacs/locks", "pacs/pids"], "unknown")
        self.expect_survey([NOBODY], {**unknown, "lab2/locks": "stale"}, ["lab2/locks/db.lock"])

    def test_a_listed_service_is_stale_in_any_home(self):
        put({"lab.pid": 1, "lab.lock": "", "lab/queue.lock": ""})
        verdicts = {"lab": "unknown", "laboratory": "unknown", "queue": "stale"}
        self.expect_survey([NOBODY], verdicts, ["lab/queue.lock"], services="laboratory - lab.pid\nqueue - lab/queue.lock\n")


main()
