#!/usr/bin/env python3
"""Surveys the sockets of real processes."""
from harness import *


class Sockets(Case):
    def test_a_socket_is_live_until_its_owner_crashes(self):
        for kind in [socket.SOCK_STREAM, socket.SOCK_DGRAM, socket.SOCK_SEQPACKET]:
            lab = start(bind("lab.sock", kind), write_pid("lab.pid"))
            self.expect([lab], "live", f"lab.sock: socket; bound by process {lab} (labd)")
            self.expect([crash(lab)], "stale")
            os.remove("lab.sock")

    def test_a_socket_that_was_renamed_into_place(self):
        lab = start(bind("new"), lambda: os.rename("new", "lab.sock"))
        self.expect([lab], "live")

    def test_a_socket_of_an_unsupplied_process(self):
        start(bind("lab.sock"))
        self.expect([start()], "unknown", "not by a process that was inspected")

    def test_other_sockets_do_not_keep_debris_from_being_stale(self):
        crash(start(bind("lab.sock")))
        busy = start(socket.socket, socket.socketpair, bind(f"\0{os.getcwd()}"), bind("../other"))
        self.expect([busy], "stale")

    def test_a_connection_that_outlasts_its_listener(self):
        def accept_and_close():
            with bind("lab.sock")() as server:
                client = socket.socket(socket.AF_UNIX)
                client.connect("lab.sock")
                return client, server.accept()

        self.expect([start(accept_and_close)], "unknown", "has a connection in")

    def test_a_dead_socket_beside_a_new_launch(self):
        crash(start(bind("lab.sock")))
        self.expect([start(write_pid("lab.pid"), lock("lab.lock"))], "inconsistent")

    def test_two_living_launches(self):
        first = start(write_pid("lab.pid"), lock("lab.lock"))
        second = start(write_pid("lab.pid"), bind("lab.sock"))
        self.expect([first, second], "inconsistent", f"not from the same launch as process {second}")

    def test_a_socket_replaced_under_its_owner(self):
        first = start(bind(os.path.abspath("lab.sock")))
        replaced = f"lab.sock: replaced or removed under process {first}"
        os.remove("lab.sock")
        self.expect([first], "inconsistent", replaced)
        second = start(bind(os.path.abspath("lab.sock")))
        self.expect([first, second], "inconsistent", replaced, f"bound by process {second}")
        self.expect([first, crash(second)], "inconsistent", replaced)
        self.expect([crash(first)], "stale")

    def test_a_replaced_socket_that_was_bound_through_a_link(self):
        os.symlink(os.getcwd(), "../var-run")
        first = start(bind(os.path.abspath("../var-run/lab.sock")))
        os.rename("lab.sock", "../moved")
        self.expect([first, start(bind("lab.sock"))], "inconsistent", "replaced or removed")

    def test_a_socket_replaced_under_an_owner_that_has_left_its_folder(self):
        first = start(bind("lab.sock"), lambda: os.chdir("/"))
        os.remove("lab.sock")
        second = start(bind("lab.sock"), write_pid("lab.pid"))
        self.expect([first, second], "unknown", f"may have been replaced or removed under process {first}")

    def test_a_socket_replaced_under_a_process_that_was_not_supplied(self):
        start(bind(os.path.abspath("lab.sock")))
        os.remove("lab.sock")
        second = start(bind("lab.sock"), write_pid("lab.pid"))
        self.expect([second], "unknown", "may have been replaced or removed under a process that wasn't inspected")

    def test_a_socket_elsewhere_that_was_bound_through_a_descriptor(self):
        def bind_through(number):
            fd = os.open("../elsewhere", os.O_PATH)
            server = socket.socket(socket.AF_UNIX)
            if os.fork() == 0:  # The descriptor's number may be one that this process needs.
                bound = socket.socket(fileno=os.dup2(server.fileno(), 100))
                os.dup2(fd, number)
                bound.bind(f"/proc/self/fd/{number}/other{number}.sock")
                os._exit(0)
            assert os.wait()[1] == 0
            return server

        os.mkdir("../elsewhere")
        other = start(lambda: [bind_through(number) for number in range(3, 20)])
        self.expect([start(bind("lab.sock")), other], "live")

    def test_a_socket_whose_folder_was_removed(self):
        os.mkdir("lab")
        lab = start(bind("./lab//api"))
        os.remove("lab/api")
        os.rmdir("lab")
        self.expect([lab], "inconsistent", "lab/api: replaced or removed")

    def lose_the_folder(self, enter, name, *steps):
        """Returns a process that has entered lab and bound the name, and the line that it's due."""
        self.setUp()
        os.mkdir("lab")
        lab = start(*steps, lambda: enter("lab"), bind(name))
        shutil.rmtree("lab")
        return lab, loss("lab/api.sock", lab, OLD_SOCKET)

    def expect_loss_of_the_folder(self, enter, name):
        lab, line = self.lose_the_folder(enter, name)
        self.expect_lines([lab], "inconsistent", line)
        os.mkfifo("lab.fifo")
        write("lab.lock", "")
        self.expect([lab], "inconsistent", line)
        self.assertEqual(self.stale_files(lab), [])

        lab, line = self.lose_the_folder(enter, name, lock("lab.lock"))
        self.expect([lab], "inconsistent", line)

    def test_an_owner_whose_working_folder_was_removed(self):
        self.expect_loss_of_the_folder(os.chdir, "api.sock")

    @unittest.skipUnless(os.geteuid() == 0, "only root may change its root")
    def test_an_owner_whose_root_was_removed(self):
        self.expect_loss_of_the_folder(os.chroot, "/api.sock")

    def test_a_removed_working_folder_below_one_that_the_survey_may_not_enter(self):
        lab, line = self.lose_the_folder(os.chdir, "api.sock")
        self.addCleanup(os.chmod, os.path.abspath(".."), 0o700)
        os.chmod("..", 0)
        self.expect_lines([lab], "inconsistent", line, preexec_fn=obey_file_modes)

    def test_a_working_folder_whose_name_only_looks_removed(self):
        os.mkdir("../run (deleted)")
        other = start(lambda: os.chdir("../run (deleted)"), bind("api.sock"), remove("api.sock"))
        self.assertEqual(self.survey(other), {})

    @unittest.skipUnless(os.geteuid() == 0, "only root may change its root")
    def test_sockets_that_were_bound_before_a_move_to_a_root_that_is_removed(self):
        os.mkdir("empty")
        lab = start(*[bind(os.path.abspath(path)) for path in ["lab.sock", "../other"]], lambda: os.chroot("empty"))
        os.rmdir("empty")
        self.expect([lab], "live")
        os.remove("lab.sock")
        self.expect([lab], "unknown", f"lab.sock: may have been replaced or removed under process {lab}")

    def test_a_process_that_replaces_its_own_socket(self):
        self.expect([start(bind("lab.sock"), lambda: os.remove("lab.sock"), bind("lab.sock"))], "live")

    def test_a_socket_that_cannot_be_seen_is_not_taken_for_removed(self):
        os.mkdir("lab")
        self.addCleanup(os.chmod, os.path.abspath("lab"), 0o700)
        lab = start(bind("lab/api"))
        for mode in [0o100, 0o400]:
            os.chmod("lab", mode)
            self.expect([lab], "unknown", "couldn't be examined", preexec_fn=obey_file_modes)

    def test_a_folder_is_seen_to_be_gone_from_one_that_cannot_be_listed(self):
        """The lock isn't reported, as a removed file's name is only trusted where the listing saw its whole way."""
        os.makedirs("lab/worker")
        self.addCleanup(os.chmod, os.path.abspath("lab"), 0o700)
        lab = start(bind("lab/worker/api"), lock("lab/worker/lock"))
        shutil.rmtree("lab/worker")
        os.chmod("lab", 0o100)
        self.assertEqual(self.survey(lab, preexec_fn=obey_file_modes), {"lab": "unknown", "lab/worker": "inconsistent"})
        self.assertIn(f"lab/worker: inconsistent\n{loss('lab/worker/api', lab, OLD_SOCKET)}\n", self.report)

    def test_services_are_judged_apart(self):
        os.mkdir("pacs")
        pacs = start(bind("pacs/api"), write_pid("pacs.pid"))
        crash(start(bind("pager.sock"), write_pid("pager.pid")))
        self.assertEqual(self.survey(pacs), {"pacs": "live", "pager": "stale"})


main()
