#!/usr/bin/env python3
"""Surveys a folder while its services are at work."""
import threading

from harness import *

ROUNDS = 100


def keep_doing(action):
    def repeat():
        while True:
            action()

    return lambda: threading.Thread(target=repeat, daemon=True).start()


class Races(Case):
    def expect_always(self, lab, allowed):
        try:
            for _ in range(ROUNDS):
                self.assertIn(self.survey(lab)["lab"], allowed, self.report)
        finally:
            crash(lab)

    def test_a_busy_server_stays_live(self):
        def serve():
            pipe = os.open("lab.fifo", os.O_RDWR)
            os.write(pipe, b".")
            os.read(pipe, 1)
            os.close(pipe)
            with socket.socket(socket.AF_UNIX) as client:
                client.connect("lab.sock")
                kept[0].accept()[0].close()

        kept = []
        steps = [lambda: kept.append(bind("lab.sock")()), hold_pipe("lab.fifo"), write_pid("lab.pid")]
        self.expect_always(start(*steps, keep_doing(serve)), ["live"])

    def test_a_socket_that_is_always_bound_is_never_stale(self):
        def bind_again():
            server = bind("../next")()
            os.rename("../next", "lab.sock")
            kept[:] = [server]

        kept = []
        self.expect_always(start(bind_again, keep_doing(bind_again)), ["live", "unknown"])

    def test_a_file_that_is_always_locked_is_never_stale(self):
        def lock_again():
            file = open("../next-lock", "w")
            fcntl.flock(file, fcntl.LOCK_EX)
            os.rename("../next-lock", "lab.lock")
            kept[:] = [file]

        kept = []
        self.expect_always(start(lock_again, keep_doing(lock_again)), ["live", "unknown"])


main()
