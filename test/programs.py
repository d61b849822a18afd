#!/usr/bin/env python3
"""Surveys services whose real processes run the listed program, or only seem to."""
from harness import *

CONFIRMED = "confirmed by the listed program"
UNCONFIRMED = "but neither an open file nor the listed program confirms that"
AS_WITHOUT = "but no open file confirms that"


def listed(program):
    return f"lab {os.path.join(os.getcwd(), program)} lab.*\n"


class Programs(Case):
    def setUp(self):
        super().setUp()
        self.program = install("../opt/bin/lab")
        self.launch_lab(self.program)

    def launch_lab(self, program, *kept, **options):
        self.lab = launch(program, *kept, **options)
        write("lab.pid", self.lab)

    def expect_number(self, services, verdict, ending, name="lab"):
        line = f"  lab.pid: process number file; names process {self.lab} ({name}), {ending}\n"
        self.expect_lines([self.lab], verdict, line, services=services)

    def test_a_number_is_confirmed_by_the_program(self):
        self.expect_number(listed(self.program), "live", CONFIRMED)
        self.expect_number(listed(self.program) + "xray - xray.pid", "live", CONFIRMED)
        self.assertIn("Listed but not found: xray\n1 service: 1 live", self.report)

    def test_links_and_upgrades(self):
        os.symlink("opt/bin", "../bin")
        os.symlink("../../bin/lab", "../opt/bin/alias")
        os.symlink(os.path.abspath("../bin/alias"), "../link")
        for change in [
            lambda: None,
            lambda: (os.link(self.program, "../kept"), install(self.program)),
            lambda: os.remove("../kept"),
            lambda: os.remove(self.program),
            lambda: os.symlink(install("../libexec/lab"), self.program),
        ]:
            change()
            for program in [self.program, "../bin/lab", "../link"]:
                self.expect_number(listed(program), "live", CONFIRMED)
        self.expect_number(listed("../libexec/lab"), "unknown", UNCONFIRMED)

    def test_a_hard_link_is_the_same_file(self):
        os.link(self.program, "../link")
        self.expect_number(listed("../link"), "live", CONFIRMED)

    def test_a_program_whose_folder_was_removed_or_replaced(self):
        for change in [
            lambda: shutil.rmtree("../opt"),
            lambda: install(self.program),
            lambda: (os.rename("../opt", "../opt2"), os.symlink("opt2", "../opt")),
        ]:
            change()
            self.expect_number(listed(self.program), "live", CONFIRMED)

    def test_a_copy_or_a_namesake_does_not_count(self):
        copy = install("../other/lab")
        os.symlink("loop", "../loop")
        for change in [lambda: None, lambda: install(self.program)]:
            change()
            for program in [copy, "../missing/lab", "../loop", "../opt/bin", "/", f"/{'a' * 5000}"]:
                self.expect_number(listed(program), "unknown", UNCONFIRMED)

    def test_a_name_that_only_looks_removed_does_not_count(self):
        self.launch_lab(install(f"{self.program} (deleted)"))
        self.expect_number(listed(self.program), "unknown", UNCONFIRMED, name="lab (deleted)")
        self.launch_lab(self.program, executable=install("../other/lab"))  # It's only an argument.
        self.expect_number(listed(self.program), "unknown", UNCONFIRMED)

    def test_a_script_runs_its_interpreter(self):
        write("../lab", "#!/bin/sh\nread -r line")
        os.chmod("../lab", 0o700)
        self.launch_lab("../lab")
        self.expect_number(listed("../lab"), "unknown", UNCONFIRMED)
        self.expect_number(listed("/bin/sh"), "live", CONFIRMED)

    def test_without_a_program_or_the_process(self):
        self.expect_number("lab - lab.*", "unknown", AS_WITHOUT)
        self.expect_number(f"lab - lab.*\npacs {self.program} pacs.*", "unknown", AS_WITHOUT)
        self.expect([launch(self.program)], "unknown", "exists but wasn't supplied\n", services=listed(self.program))

    def test_an_executable_that_cannot_be_found_out(self):
        secretive = start(forbid_inspection, write_pid("lab.pid"))
        services = listed(os.readlink("/proc/self/exe"))
        self.expect([secretive], "unknown", UNCONFIRMED, services=services, preexec_fn=give_up_tracing)

    def test_a_process_whose_first_thread_has_exited(self):
        self.lab = start(write_pid("lab.pid"), let_first_thread_exit)
        exit_first_thread(self.lab)
        self.expect_number(listed(os.readlink("/proc/self/exe")), "live", CONFIRMED, name="labd")

    def test_a_reused_number_is_stale_whatever_the_program(self):
        write("lab.pid", self.lab, age=3600)
        os.mkdir("../closed", 0)
        self.addCleanup(os.chmod, os.path.abspath("../closed"), 0o700)
        for program in [self.program, "../missing", "../closed/lab"]:
            reused = f"its number was reused by process {self.lab} (lab)"
            self.expect([self.lab], "stale", reused, services=listed(program), preexec_fn=obey_file_modes)

    def expect_beside(self, make, verdict, *evidence):
        """`make` adds an entry, and returns a second process that runs the program."""
        self.setUp()
        other = make()
        evidence = [text.format(lab=self.lab, other=other) for text in evidence]
        self.expect([self.lab, other], verdict, *evidence, services=listed(self.program))
        return other

    def test_debris_beside_a_confirmed_number(self):
        for add in [lambda: bind("lab.sock")().close(), lambda: write("lab.lock", "", age=3600)]:
            self.expect_beside(lambda: (add(), launch(self.program))[1], "inconsistent", CONFIRMED, "not seen in use")

    def test_a_second_launch_that_is_only_named(self):
        def name_another():
            write("lab.lock", other := launch(self.program))
            return other

        apart = "names process {lab} (lab), which isn't from the same launch as process {other} (lab)"
        self.expect_beside(name_another, "inconsistent", apart)

    def test_a_second_launch_that_owns_an_entry(self):
        def hand_over(file):
            with file:
                return launch(self.program, file.fileno())

        def locked():
            fcntl.flock(file := open("lab.pid"), fcntl.LOCK_EX)
            return file

        for take in [bind("lab.sock"), locked]:
            self.expect_beside(lambda: hand_over(take()), "inconsistent", AS_WITHOUT)
        self.expect([self.lab], "unknown", "not by a process that was inspected", services=listed(self.program))

    def test_open_files_come_first(self):
        with bind("lab.sock")() as server:
            self.launch_lab(self.program, server.fileno())
        for program in [self.program, "../missing"]:
            self.expect([self.lab], "live", "confirmed by open files", services=listed(program))

    def test_a_service_with_a_blank_file_that_the_list_names(self):
        for folder in ["mysqld", "lock/subsys"]:
            os.makedirs(folder)
        os.rename("lab.pid", "mysqld/mysqld.pid")
        write("lock/subsys/mysqld", "")
        services = f"mysqld {self.program} mysqld/* lock/subsys/mysqld"
        lines = "\n  lock/subsys/mysqld: lock file; .*\n  mysqld/mysqld.pid: process number file; .*\n\n"
        for verdict in ["live", "stale"]:
            self.assertEqual(self.survey(self.lab, services=services), {"mysqld": verdict})
            self.assertRegex(self.report, f"^mysqld: {verdict}{lines}")
            if verdict == "live":
                crash(self.lab)

        write("mysqld/mysqld.pid", mysqld := launch(self.program))
        other = start(lock("lock/subsys/mysqld"), remove("lock/subsys/mysqld"))
        self.assertEqual(self.survey(mysqld, other, services=services), {"mysqld": "inconsistent"})
        self.assertIn(loss("lock/subsys/mysqld", other, OLD_LOCK), self.report)


main()
