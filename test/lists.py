#!/usr/bin/env python3
"""Surveys folders whose services are given in a list."""
import random
import stat

from harness import *


def matches(pattern, path):
    return re.fullmatch("[^/]*".join(map(re.escape, pattern.split("*"))), path)


def lines_of(report):
    """Returns the service, the path and the kind on each line of evidence."""
    return [(section.name, *line) for section in sections_of(report) for line in section.lines]


def draw_tree(draw):
    """Fills the folder, and returns the paths of its regular files and of all that's in it."""
    folders, files, paths = [""], [], []
    for _ in range(30):
        path = draw.choice(folders) + draw.choice(["lab", "lock", ".a", "l?b"]) + draw.choice(["", "", ".pid", ".lock"])
        mode = draw.choice([stat.S_IFDIR, stat.S_IFLNK, stat.S_IFREG, stat.S_IFREG, stat.S_IFSOCK, stat.S_IFIFO])
        if path in paths:
            continue
        paths.append(path)
        if mode == stat.S_IFDIR:
            os.mkdir(path)
            folders.append(f"{path}/")
        elif mode == stat.S_IFLNK:
            os.symlink(".", path)
        else:
            os.mknod(path, mode | 0o600)
            files += [path] * (mode == stat.S_IFREG)
    return files, paths


def draw_pattern(draw, paths):
    pattern = draw.choice(paths)
    for _ in range(draw.choice([0, 0, 1, 2])):
        at = draw.randint(0, len(pattern))
        pattern = f"{pattern[:at]}*{pattern[at + draw.randint(0, 6):]}"
    return pattern if not {".", ".."} & set(pattern.split("/")) else "*"


class Lists(Case):
    def test_two_services_in_one_folder(self):
        self.expect_report(
            {"postgresql/.s.PGSQL.5432.lock": f"{DEAD}\n/data", "postgresql/.s.PGSQL.5433.lock": "1\n/test"},
            f"pg-main: stale\n  postgresql/.s.PGSQL.5432.lock: lock file; {NAMES_DEAD}\n"
            f"pg-test: unknown\n  postgresql/.s.PGSQL.5433.lock: lock file; {NAMES_UNSUPPLIED}\n"
            f"{NOT_RUNNING}2 services: 0 live, 1 stale, 0 inconsistent, 1 unknown\n",
            services="# name program files\npg-main /usr/bin/postgres postgresql/*5432*\n\n"
            "  pg-test\t-\tpostgresql/*.s.PGSQL.5433.lock*\r\n",
        )

    def test_the_first_line_wins_and_the_rest_is_grouped_as_without_a_list(self):
        self.expect_report(
            {"lab.pid": DEAD, "lab2.pid": 1, "php/a.pid": DEAD, "php/b.pid": 1},
            f"alpha: unknown\n  lab2.pid: process number file; {NAMES_UNSUPPLIED}\n"
            f"php/b: unknown\n  php/b.pid: process number file; {NAMES_UNSUPPLIED}\n"
            f"zeta: stale\n  lab.pid: process number file; {NAMES_DEAD}  php/a.pid: process number file; {NAMES_DEAD}\n"
            f"{NOT_RUNNING}3 services: 0 live, 1 stale, 0 inconsistent, 2 unknown\n",
            services="zeta - lab.pid php/a.pid\nalpha - *.pid\n",
        )

    def test_services_that_are_not_found(self):
        self.expect_report(
            {"pacs/readme.txt": 1},
            f"{NOT_RUNNING}Listed but not found: pacs, xray\n0 services: 0 live, 0 stale, 0 inconsistent, 0 unknown\n",
            services="xray - xray.pid\npacs /usr/bin/pacs pacs/*",
        )

    def test_only_a_path_without_a_star_makes_a_lock_file(self):
        self.expect_report(
            {"mysqld/mysqld.pid": DEAD, "lock/subsys/mysqld": DEAD, "lock/subsys/network": 1},
            f"mysqld: stale\n  lock/subsys/mysqld: lock file; {NAMES_DEAD}  mysqld/mysqld.pid: process number file; {NAMES_DEAD}\n"
            f"{NOT_RUNNING}Listed but not found: others\n1 service: 0 live, 1 stale, 0 inconsistent, 0 unknown\n",
            services="mysqld - lock/subsys/mysqld\nothers - lock/subsys/*\n",
        )

    def test_the_last_list_counts_and_only_a_star_is_special_in_a_path(self):
        write("../first.txt", "all - *")
        self.expect_report(
            {"l?b.pid": DEAD, "lab.pid": 1, "#x.pid": DEAD},
            f"lab: unknown\n  lab.pid: process number file; {NAMES_UNSUPPLIED}\n"
            f"odd: stale\n  #x.pid: process number file; {NAMES_DEAD}  l?b.pid: process number file; {NAMES_DEAD}\n"
            f"{NOT_RUNNING}2 services: 0 live, 1 stale, 0 inconsistent, 1 unknown\n",
            flags=["--services", "../first.txt"],
            services="odd - l?b.pid #x.pid\n",
        )

    def test_a_file_that_a_later_line_names_belongs_to_the_first_that_matches(self):
        lab = start(lock("state"))
        self.expect([lab], "live", "state: lock file; locked by", "not found: pacs", services="lab - *\npacs - state")

    def test_a_named_file_that_was_removed_under_its_holder(self):
        for folder in ["subsys", "other"]:
            os.mkdir(folder)
        lab = start(*[step(path) for path in ["subsys/lab", "other/lab", "lab", "../lab"] for step in [lock, remove]])
        services = "lab - subsys/lab other/*"
        self.expect_lines([lab], "inconsistent", loss("subsys/lab", lab, OLD_LOCK), services=services)
        os.rmdir("subsys")
        self.expect_lines([lab], "inconsistent", loss("subsys/lab", lab, OLD_LOCK), services=services)
        self.assertEqual(self.survey(lab), {})

    def test_a_process_that_replaces_its_own_named_file(self):
        self.expect([start(lock("state"), remove("state"), lock("state"))], "live", services="lab - state")

    def test_a_group_with_a_listed_name_joins_that_service(self):
        lab = start(lock("lab.lock"), write_pid("main.pid"))
        for services in ["lab - main.pid", "lab - nothing *.pid"]:
            self.expect([lab], "live", "lab.lock", "main.pid", "\n\n1 service", services=services)
        self.assertEqual(self.survey(lab, services="lab - nothing"), {"lab": "live", "main": "unknown"})
        self.assertNotIn("not found", self.report)

    def test_two_running_clusters(self):
        os.mkdir("postgresql")
        sockets = [f"postgresql/.s.PGSQL.{port}" for port in [5432, 5433]]
        pids = [start(bind(path), write_pid(f"{path}.lock")) for path in sockets]
        services = "pg-main - postgresql/*5432*\npg-test - postgresql/*5433*\n"
        self.assertEqual(self.survey(*pids), {"postgresql": "inconsistent"})
        self.assertEqual(self.survey(*pids, services=services), {"pg-main": "live", "pg-test": "live"})
        os.remove(sockets[1])
        self.assertEqual(self.survey(*pids, services=services), {"pg-main": "live", "pg-test": "inconsistent"})
        self.assertIn(f"{sockets[1]}: replaced or removed under process {pids[1]}", self.report)

    def test_a_folder_that_cannot_be_read(self):
        write("lab.pid", DEAD)
        os.mkdir("private", 0)
        self.addCleanup(os.chmod, os.path.abspath("private"), 0o700)
        closed = "  private: couldn't be examined: access is denied\n"
        for services in ["lab - lab.pid private/*.sock", "private - */a private/b\nlab - private"]:
            self.survey(NOBODY, services=services, preexec_fn=obey_file_modes)
            sections = f"lab: unknown\n  lab.pid: process number file; {NAMES_DEAD}{closed}\nprivate: unknown\n{closed}\n"
            self.assertEqual(self.report, f"{sections}{NOT_RUNNING}2 services: 0 live, 0 stale, 0 inconsistent, 2 unknown\n")
        verdicts = self.survey(NOBODY, services="lab - public/*", preexec_fn=obey_file_modes)
        self.assertEqual(verdicts, {"lab": "stale", "private": "unknown"})

    def test_names_that_are_not_utf8(self):
        lab = start(lock(b"\xff.lock"))
        self.assertEqual(self.survey(lab, services=b"\xfe - \xff*\n\xfd - a"), {r"\xfe": "live"})
        self.assertIn(r"Listed but not found: \xfd", self.report)

    def test_each_entry_of_a_drawn_tree_is_reported_once_under_a_drawn_list(self):
        for seed in range(60):
            self.setUp()
            draw = random.Random(seed)
            files, paths = draw_tree(draw)
            names = draw.sample(["lab", "lock/lab", "pacs", "xray", "ward"], 4)
            listed = {name: [draw_pattern(draw, paths) for _ in range(draw.randint(1, 3))] for name in names}

            self.survey(NOBODY)
            without = lines_of(self.report)
            passed_over = set(files) - {path for _, path, _ in without}
            named = [(None, path, "lock file") for path in passed_over if any(path in each for each in listed.values())]
            expected = [
                (next((name for name in names if any(matches(each, path) for each in listed[name])), group), path, kind)
                for group, path, kind in without + named
            ]
            missing = sorted(set(names) - {name for name, _, _ in expected})

            self.survey(NOBODY, services="".join(f"{name} - {' '.join(listed[name])}\n" for name in names))
            self.assertCountEqual(lines_of(self.report), expected, f"seed {seed}")
            self.assertEqual(re.findall("not found: (.*)", self.report), [", ".join(missing)] * bool(missing))

    def test_bad_lines(self):
        for services, why in [
            ("# services\n\nlab - lab.pid ../lab.lock\npacs -\n", "line 3"),
            ("lab - lab.pid\nlab - lab.lock\n", "line 2"),
            ("sshd sshd.pid sshd.lock\n", "line 1"),
            ("#\n" * 100_000 + "lab", "line 100001"),
        ]:
            self.expect_refusal(list_option(services)[1], why)

    def test_lists_that_cannot_be_read(self):
        self.expect_refusal("services.txt", "no such file")
        for path in ["..", "/dev/null"]:
            self.expect_refusal(path, "isn't a regular file")
        os.close(os.open("../secret", os.O_CREAT, 0))
        self.expect_refusal("../secret", "denied", preexec_fn=obey_file_modes)

    def test_a_list_is_read_through_links(self):
        write("../list", "lab")
        os.symlink("list", "../link")
        self.expect_refusal("../link", "line 1")
        with open("../list") as file:
            os.remove("../list")
            self.expect_refusal("/dev/stdin", "line 1", stdin=file)


main()
