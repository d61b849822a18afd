#!/usr/bin/env python3
"""Surveys a pipe while its user waits to open it, opens it again or moves its descriptor."""
import contextlib
import itertools
import threading

from harness import *
from tracer import trace_survey

WAITING = 255  # A PipeUser's other states are the numbers of descriptors.


def pipe_descriptors(pid):
    found = []
    for fd in os.listdir(f"/proc/{pid}/fd"):
        with contextlib.suppress(FileNotFoundError):  # It's just been closed.
            if os.path.samefile(f"/proc/{pid}/fd/{fd}", "lab.fifo"):
                found.append(int(fd))
    return found


class PipeUser:
    """A process that has lab.fifo open as some descriptor, or is waiting to open it, as it's told."""

    def __init__(self):
        self.orders, self.order_writer = os.pipe()
        self.pid = start(lambda: threading.Thread(target=self.obey).start())

    def obey(self):
        held = None
        while order := os.read(self.orders, 1)[0]:
            if held is None or order == WAITING:
                if held is not None:
                    os.close(held)
                held = os.open("lab.fifo", os.O_RDONLY)
            if order != WAITING:
                os.dup2(held, order)
                os.close(held)
                held = order

    def become(self, state):
        os.write(self.order_writer, bytes([state]))
        if state == WAITING:
            return wait_until(lambda: is_opening_pipe(self.pid) and not pipe_descriptors(self.pid))
        with open("lab.fifo", "rb+", buffering=0):  # This lets it stop waiting.
            wait_until(lambda: pipe_descriptors(self.pid) == [state])

    def end(self):
        crash(self.pid)
        os.close(self.orders)
        os.close(self.order_writer)


class PipeOpening(Case):
    def test_a_process_that_waits_to_open_a_pipe(self):
        os.mkfifo("lab.fifo")
        lab = start(lambda: threading.Thread(target=hold("lab.fifo", os.O_RDONLY)).start())
        wait_until(lambda: is_opening_pipe(lab))
        self.expect([lab], "unknown", "waiting to open a pipe")
        self.assertTrue(is_opening_pipe(lab))

    def test_a_pipe_whose_reader_goes_back_to_waiting_is_not_stale(self):
        def leave_before_the_listing(call):
            if call.opened_path() == f"/proc/{lab.pid}/task/{lab.pid}/fd":
                client.close()
                wait_until(lambda: is_opening_pipe(lab.pid))

        os.mkfifo("lab.fifo")
        script = "while :; do while read -r line; do :; done < lab.fifo; done"
        lab = subprocess.Popen(["sh", "-c", script], stdin=subprocess.DEVNULL)
        self.addCleanup(crash, lab.pid)
        client = open("lab.fifo", "w")
        wait_until(lambda: pipe_descriptors(lab.pid) == [0])
        self.assertIn("lab: unknown", trace_survey([lab.pid], leave_before_the_listing))

    def test_no_change_in_how_a_pipe_is_used_makes_it_stale_whenever_it_comes(self):
        def change_at_a_call(call):
            nonlocal calls, is_inspecting
            if call.opened_path().startswith(f"/proc/{lab.pid}/"):
                is_inspecting = True
            if call.name == "socket":
                is_inspecting = False
            if is_inspecting and call.result is not None and call.name not in ["close", "fstat"]:
                calls += 1
                if calls == chosen:
                    lab.become(after)

        os.mkfifo("lab.fifo")
        for before, after in [(WAITING, 100), (100, WAITING), (100, 200), (200, 100)]:
            with self.subTest(before=before, after=after):
                for chosen in itertools.count(1):
                    lab, calls, is_inspecting = PipeUser(), 0, False
                    lab.become(before)
                    report = trace_survey([lab.pid], change_at_a_call)
                    lab.end()
                    self.assertRegex(report, "^lab: (live|unknown)", f"at call {chosen}")
                    if calls < chosen:
                        break
                self.assertGreater(chosen, 10)


main()
