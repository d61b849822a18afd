#!/usr/bin/env python3
"""Surveys idle pipes and blank lock files that are grouped apart from the rest of their home."""
import random
import stat

from harness import *


class Tree:
    """Draws a folder of idle files, other debris, signs of life and a list. `lab` is its one process."""

    FOLDERS = ["lab", "lab/locks", "lab/lock", "lab/a/b", "lab2", "lab.sock", "lock", "lock/lab", "spool", "spool/lab"]
    NAMES = ["lab", "lab2", "lock", "spool", "db"]
    IDLE, DEBRIS = ["pipe", "blank lock"], ["dead socket", "dead number", "blank number", "lock with a dead number"]
    ALIVE = ["bound socket", "held lock", "unsupplied number", "removed socket", "removed lock"]

    def __init__(self, seed):
        draw, self.uses = random.Random(seed), {}
        self.sticky = {folder for folder in self.FOLDERS if draw.random() < 0.2}
        for folder in self.FOLDERS:
            os.makedirs(folder)
            os.chmod(folder, 0o1700 if folder in self.sticky else 0o700)
        for _ in range(draw.randint(2, 12)):
            use = draw.choice(self.IDLE * 6 + self.DEBRIS + self.ALIVE)
            ending = ".lock" if "lock" in use else ".pid" if "number" in use else ".fifo" if use == "pipe" else ".ctl"
            name = draw.choice(self.NAMES) + draw.choice(["", "", ".sock"]) + ending
            self.uses[os.path.join(draw.choice([""] * 3 + self.FOLDERS), name)] = use
        self.listed = {name: draw.choice([*self.uses, "none"]) for name in draw.sample(["lab", "lab/locks", "x", "y"], draw.randint(0, 2))}
        self.lab = start(*[self.step(path, use, draw.choice([0, 3600])) for path, use in self.uses.items()])

    def step(self, path, use, age):
        if use in ["pipe", "dead socket"]:
            return lambda: os.mknod(path, 0o600 | (stat.S_IFIFO if use == "pipe" else stat.S_IFSOCK))
        if use.startswith("blank") or use.endswith("number"):
            return lambda: write(path, DEAD if "dead" in use else 1 if "unsupplied" in use else "", age)
        take = bind(path) if "socket" in use else lock(path)
        return lambda: (take(), use.startswith("removed") and os.remove(path))

    def home(self, path):
        """Returns None for one that doesn't count. No drawn name has a dot before its endings."""
        home = path.split("/" if "/" in path else ".")[0]
        return None if home in self.sticky or home == "lock" else home

    def stale_services(self, paths_of):
        """Returns the stale ones, given each service's paths."""
        debris = {name for name, paths in paths_of.items() if not any(self.uses[path] in self.ALIVE for path in paths)}
        occupied = {self.home(path) for name in paths_of.keys() - debris for path in paths_of[name]} - {None}
        idle = {name for name in debris - self.listed.keys() if all(self.uses[path] in self.IDLE for path in paths_of[name])}
        return debris - {name for name in idle if any(self.home(path) in occupied for path in paths_of[name])}


class Homes(Case):
    def start_lab_with_old_locks(self):
        os.makedirs("lab/locks")
        write("lab/locks/db.lock", "")
        os.mkfifo("lab/locks/cmd.fifo")
        for name in ["db.lock", "cmd.fifo"]:
            os.utime(f"lab/locks/{name}", (time.time() - 3600,) * 2)
        return start(bind("lab/api.sock"))

    def test_idle_files_are_unknown_until_their_home_has_only_debris(self):
        lab = self.start_lab_with_old_locks()
        self.expect_stale_files([lab], [], verdicts={"lab": "live", "lab/locks": "unknown"})
        why = "not seen in use; may belong to lab, which shares its home and isn't stale\n"
        self.assertEqual(self.report.count(why), 2, self.report)
        printed = ["lab/api.sock", "lab/locks/cmd.fifo", "lab/locks/db.lock"]
        self.expect_stale_files([crash(lab)], printed, verdicts={"lab": "stale", "lab/locks": "stale"})

    def test_a_dead_socket_shows_that_they_are_debris(self):
        lab = self.start_lab_with_old_locks()
        crash(start(bind("lab/locks/old.sock")))
        printed = ["lab/locks/cmd.fifo", "lab/locks/db.lock", "lab/locks/old.sock"]
        self.expect_stale_files([lab], printed, verdicts={"lab": "live", "lab/locks": "stale"})

    def test_a_pipe_in_a_folder_that_gets_a_second_number_file(self):
        put({"lab/import.pid": DEAD})
        lab = start(bind("lab/api.sock"), write_pid("lab/api.pid"))
        os.mkfifo("lab/commands.fifo")
        self.expect_stale_files([lab], ["lab/import.pid"], verdicts={"lab/api": "live", "lab/commands": "unknown", "lab/import": "stale"})

    def test_a_pipe_that_the_list_leaves_out(self):
        os.mkdir("lab")
        lab = start(bind("lab/api.sock"), write_pid("lab/api.pid"))
        os.mkfifo("lab/commands.fifo")
        self.expect_stale_files([lab], [], verdicts={"lab": "unknown", "laboratory": "live"}, services="laboratory - lab/*.pid lab/*.sock")

    def test_a_sticky_home_does_not_count(self):
        os.mkdir("spool", 0o1777)
        write("spool/backup.lock", "")
        lab = start(bind("spool/lab.sock"))
        self.expect_stale_files([lab], ["spool/backup.lock"], verdicts={"spool/backup": "stale", "spool/lab": "live"})

    def test_a_home_named_lock_does_not_count(self):
        put({"lock/lab.pid": 1, "lock/backup.lock": ""})
        self.expect_stale_files([NOBODY], ["lock/backup.lock"], verdicts={"lock/backup": "stale", "lock/lab": "unknown"})

    def test_an_unknown_service_counts(self):
        put({"lab/lab.pid": 1, "lab/locks/db.lock": ""})
        self.expect_stale_files([NOBODY], [], verdicts={"lab": "unknown", "lab/locks": "unknown"})

    def test_a_blank_number_file_is_stale_in_any_home(self):
        put({"lab/lab.pid": 1})
        for path in ["lab/locks/db.lock", "lab/old/worker.pid"]:
            make_folder_for(path)
            os.mknod(path)
        self.expect_stale_files([NOBODY], ["lab/old/worker.pid"], verdicts={"lab": "unknown", "lab/locks": "unknown", "lab/old": "stale"})

    def test_a_lock_beside_a_dead_number_is_stale(self):
        put({"pacs/pacs.pid": 1, "pacs/import.pid": DEAD, "pacs/import.lock": "", "pacs/queue.lock": ""})
        verdicts = {"pacs/import": "stale", "pacs/pacs": "unknown", "pacs/queue": "unknown"}
        self.expect_stale_files([NOBODY], ["pacs/import.lock", "pacs/import.pid"], verdicts=verdicts)

    def test_a_service_in_another_home_does_not_count(self):
        put({"lab/lab.pid": DEAD, "lab/locks/db.lock": "", "pacs.pid": 1, "xray.lock": ""})
        verdicts = {"lab": "stale", "lab/locks": "stale", "pacs": "unknown", "xray": "stale"}
        self.expect_stale_files([NOBODY], ["lab/lab.pid", "lab/locks/db.lock", "xray.lock"], verdicts=verdicts)

    def test_a_home_takes_in_its_subfolders_and_the_files_of_its_name(self):
        put({"lab.pid": 1, "lab/locks/db.lock": "", "lab2/locks/db.lock": "", "pacs/pids/pacs.pid": 1, "pacs/locks/queue.lock": ""})
        unknown = dict.fromkeys(["lab", "lab/locks", "pacs/locks", "pacs/pids"], "unknown")
        self.expect_stale_files([NOBODY], ["lab2/locks/db.lock"], verdicts={**unknown, "lab2/locks": "stale"})

    def test_a_listed_service_is_stale_in_any_home(self):
        put({"lab.pid": 1, "lab.lock": "", "lab/queue.lock": ""})
        verdicts = {"lab": "unknown", "laboratory": "unknown", "queue": "stale"}
        self.expect_stale_files([NOBODY], ["lab/queue.lock"], verdicts=verdicts, services="laboratory - lab.pid\nqueue - lab/queue.lock\n")

    def test_just_the_debris_of_a_drawn_tree_is_stale(self):
        for seed in range(150):
            with self.subTest(seed=seed):
                self.setUp()
                tree = Tree(seed)
                services = "".join(f"{name} - {path}\n" for name, path in tree.listed.items())
                printed = self.stale_files(tree.lab, services=services)
                crash(tree.lab)
                sections = sections_of(self.report)
                paths_of = {section.name: [path for path, _ in section.lines] for section in sections}
                stale = tree.stale_services(paths_of)
                self.assertCountEqual(sum(paths_of.values(), []), tree.uses)
                for name, verdict, _ in sections:
                    paths = {f"run/{path}" for path in paths_of[name]}
                    if name in stale:
                        self.assertEqual((verdict, paths & set(printed)), ("stale", paths), self.report)
                    elif all(tree.uses[path] in tree.IDLE for path in paths_of[name]):
                        self.assertEqual((verdict, paths & set(printed)), ("unknown", set()), self.report)
                    else:
                        self.assertNotEqual(verdict, "stale", self.report)


main()
