#!/usr/bin/env python3
"""Surveys a folder while its services are at work."""
import threading

from harness import *
from tracer import trace_survey

ROUNDS = 100


def keep_doing(action):
    def repeat():
        while True:
            action()

    return lambda: threading.Thread(target=repeat, daemon=True).start()


class Races(Case):
    def expect_always(self, lab, allowed):
        try:
            for _ in range(ROUNDS):
                self.assertIn(self.survey(lab)["lab"], allowed, self.report)
        finally:
            crash(lab)

    def test_a_busy_server_stays_live(self):
        def serve():
            pipe = os.open("lab.fifo", os.O_RDWR)
            os.write(pipe, b".")
            os.read(pipe, 1)
            os.close(pipe)
            with socket.socket(socket.AF_UNIX) as client:
                client.connect("lab.sock")
                kept[0].accept()[0].close()

        kept = []
        steps = [lambda: kept.append(bind("lab.sock")()), hold_pipe("lab.fifo"), write_pid("lab.pid")]
        self.expect_always(start(*steps, keep_doing(serve)), ["live"])

    def test_a_reader_that_keeps_reopening_its_pipe_is_no_blind_spot(self):
        os.mkfifo("pacs.fifo")
        write("lab.pid", DEAD)
        self.expect_always(start(keep_doing(lambda: os.close(os.open("pacs.fifo", os.O_RDWR)))), ["stale"])

    def test_a_socket_that_is_always_bound_is_never_stale(self):
        def bind_again():
            server = bind("../next")()
            os.rename("../next", "lab.sock")
            kept[:] = [server]

        kept = []
        self.expect_always(start(bind_again, keep_doing(bind_again)), ["live", "unknown"])

    def test_a_file_that_is_always_locked_is_never_stale(self):
        def lock_again():
            file = open("../next-lock", "w")
            fcntl.flock(file, fcntl.LOCK_EX)
            os.rename("../next-lock", "lab.lock")
            kept[:] = [file]

        kept = []
        self.expect_always(start(lock_again, keep_doing(lock_again)), ["live", "unknown"])

    def test_a_thread_that_exits_as_its_files_are_listed_is_not_taken_to_have_none(self):
        def exit_before_the_listing(call):
            if call.opened_path() == f"/proc/{lab}/task/{lab}/fd":
                exit_first_thread(lab)

        lab = start(hold_pipe("lab.fifo"), let_first_thread_exit)
        report = trace_survey([lab], exit_before_the_listing)
        self.assertIn("lab: unknown", report)
        self.assertIn(f"process {lab} couldn't be inspected: it was exiting or changing", report)

    def test_a_service_that_starts_after_the_inspections_is_not_stale(self):
        def start_as_the_sockets_are_listed(call):
            if call.name == "socket" and call.result is None:
                start(write_pid("lab.pid"), hold_pipe("pacs.fifo"))

        crash(start(write_pid("lab.pid")))
        report = trace_survey([start()], start_as_the_sockets_are_listed)
        self.assertIn("2 services: 0 live, 0 stale, 0 inconsistent, 2 unknown", report)
        self.assertIn("lab.pid: changed during the survey", report)

    def test_a_file_that_changes_belongs_to_the_line_that_matches_it(self):
        def start_as_the_sockets_are_listed(call):
            if call.name == "socket" and call.result is None:
                start(write_pid("new.pid"), write_pid("state"))

        report = trace_survey([start()], start_as_the_sockets_are_listed, services="lab - *.pid state")
        lines = "  new.pid: changed during the survey\n  state: changed during the survey\n"
        self.assertIn(f"lab: unknown\n{lines}\n1 service", report)


main()
