#!/usr/bin/env python3
"""Surveys a folder while its services are at work."""
import itertools
import threading

from harness import *
from tracer import trace_survey

ROUNDS = 100
WAITING = 255  # A PipeUser's other states are the numbers of descriptors.


def keep_doing(action):
    def repeat():
        while True:
            action()

    return lambda: threading.Thread(target=repeat, daemon=True).start()


class PipeUser:
    """A process that has lab.fifo open as some descriptor, or is waiting to open it, as it's told."""

    def __init__(self):
        self.orders, self.order_writer = os.pipe()
        self.pid = start(lambda: threading.Thread(target=self.obey).start())

    def obey(self):
        held = None
        while order := os.read(self.orders, 1)[0]:
            if held is None or order == WAITING:
                if held is not None:
                    os.close(held)
                held = os.open("lab.fifo", os.O_RDONLY)
            if order != WAITING:
                os.dup2(held, order)
                os.close(held)
                held = order

    def pipe_descriptors(self):
        names = os.listdir(f"/proc/{self.pid}/fd")
        return [int(fd) for fd in names if os.path.realpath(f"/proc/{self.pid}/fd/{fd}").endswith("lab.fifo")]

    def become(self, state):
        os.write(self.order_writer, bytes([state]))
        if state == WAITING:
            return wait_until(lambda: is_opening_pipe(self.pid) and not self.pipe_descriptors())
        with open("lab.fifo", "rb+", buffering=0):  # This lets it stop waiting.
            wait_until(lambda: self.pipe_descriptors() == [state])

    def end(self):
        crash(self.pid)
        os.close(self.orders)
        os.close(self.order_writer)


class Races(Case):
    def expect_always(self, lab, allowed):
        try:
            for _ in range(ROUNDS):
                self.assertIn(self.survey(lab)["lab"], allowed, self.report)
        finally:
            crash(lab)

    def test_a_busy_server_stays_live(self):
        def serve():
            pipe = os.open("lab.fifo", os.O_RDWR)
            os.write(pipe, b".")
            os.read(pipe, 1)
            os.close(pipe)
            with socket.socket(socket.AF_UNIX) as client:
                client.connect("lab.sock")
                kept[0].accept()[0].close()

        kept = []
        steps = [lambda: kept.append(bind("lab.sock")()), hold_pipe("lab.fifo"), write_pid("lab.pid")]
        self.expect_always(start(*steps, keep_doing(serve)), ["live"])

    def test_a_socket_that_is_always_bound_is_never_stale(self):
        def bind_again():
            server = bind("../next")()
            os.rename("../next", "lab.sock")
            kept[:] = [server]

        kept = []
        self.expect_always(start(bind_again, keep_doing(bind_again)), ["live", "unknown"])

    def test_a_file_that_is_always_locked_is_never_stale(self):
        def lock_again():
            file = open("../next-lock", "w")
            fcntl.flock(file, fcntl.LOCK_EX)
            os.rename("../next-lock", "lab.lock")
            kept[:] = [file]

        kept = []
        self.expect_always(start(lock_again, keep_doing(lock_again)), ["live", "unknown"])

    def test_a_thread_that_exits_as_its_files_are_listed_is_not_taken_to_have_none(self):
        def exit_first_thread(_signal, _frame):
            threading.Thread(target=wait_for_script_to_end).start()
            libc.pthread_exit(None)

        def exit_before_the_listing(call):
            if call.opened() and os.readlink(call.opened()) == f"/proc/{lab}/task/{lab}/fd":
                os.kill(lab, signal.SIGUSR1)
                wait_until(lambda: ") Z " in read(f"/proc/{lab}/stat"))

        lab = start(hold_pipe("lab.fifo"), lambda: signal.signal(signal.SIGUSR1, exit_first_thread))
        report = trace_survey([lab], exit_before_the_listing)
        self.assertIn("lab: unknown", report)
        self.assertIn(f"process {lab} couldn't be inspected: it was exiting or changing", report)

    def test_a_pipe_whose_reader_goes_back_to_waiting_is_not_stale(self):
        def leave_before_the_listing(call):
            if call.opened() and os.readlink(call.opened()) == f"/proc/{lab.pid}/task/{lab.pid}/fd":
                client.close()
                wait_until(lambda: is_opening_pipe(lab.pid))

        os.mkfifo("lab.fifo")
        script = "while :; do while read -r line; do :; done < lab.fifo; done"
        lab = subprocess.Popen(["sh", "-c", script], stdin=subprocess.DEVNULL)
        self.addCleanup(crash, lab.pid)
        client = open("lab.fifo", "w")
        wait_until(lambda: os.readlink(f"/proc/{lab.pid}/fd/0").endswith("lab.fifo"))
        self.assertIn("lab: unknown", trace_survey([lab.pid], leave_before_the_listing))

    def test_no_change_in_how_a_pipe_is_used_makes_it_stale_whenever_it_comes(self):
        def change_at_a_call(call):
            nonlocal calls, is_inspecting
            if call.opened() and os.readlink(call.opened()).startswith(f"/proc/{lab.pid}/"):
                is_inspecting = True
            if call.name == "socket":
                is_inspecting = False
            if is_inspecting and call.result is not None and call.name not in ["close", "fstat"]:
                calls += 1
                if calls == chosen:
                    lab.become(after)

        os.mkfifo("lab.fifo")
        for before, after in [(WAITING, 100), (100, WAITING), (100, 200), (200, 100)]:
            with self.subTest(before=before, after=after):
                for chosen in itertools.count(1):
                    lab, calls, is_inspecting = PipeUser(), 0, False
                    lab.become(before)
                    report = trace_survey([lab.pid], change_at_a_call)
                    lab.end()
                    self.assertRegex(report, "^lab: (live|unknown)", f"at call {chosen}")
                    if calls < chosen:
                        break
                self.assertGreater(chosen, 10)

    def test_a_service_that_starts_after_the_inspections_is_not_stale(self):
        def start_as_the_sockets_are_listed(call):
            if call.name == "socket" and call.result is None:
                start(write_pid("lab.pid"), hold_pipe("pacs.fifo"))

        crash(start(write_pid("lab.pid")))
        report = trace_survey([start()], start_as_the_sockets_are_listed)
        self.assertIn("2 services: 0 live, 0 stale, 0 inconsistent, 2 unknown", report)
        self.assertIn("lab.pid: changed during the survey", report)


main()
