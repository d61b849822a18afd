#!/usr/bin/env python3
"""Surveys pipes that real processes have open only for writing."""
from harness import *


def open_pipe(path, flags):
    """It needn't wait for a partner, as it's its own for a moment."""

    def step():
        with open(path, "rb+", buffering=0):
            return os.open(path, flags)

    return step


def only_written(path, pids):
    holders = ", ".join(f"process {pid} (labd)" for pid in pids)
    return f"  {path}: pipe; held open by {holders}; only for writing, which doesn't show ownership\n"


feed = open_pipe("lab.fifo", os.O_WRONLY)


class Writers(Case):
    def crash_under_a_client(self, *steps):
        """Returns the service that has crashed, and its client, which takes the steps."""
        lab = start(hold_pipe("lab.fifo"))
        client = start(*steps, feed)
        return crash(lab), client

    def test_a_client_does_not_keep_a_crashed_service_live(self):
        lab, client = start(hold_pipe("lab.fifo")), start(feed)
        both = f"  lab.fifo: pipe; held open by process {client} (labd), process {lab} (labd)\n"
        self.expect_lines([client, lab], "live", both)
        self.expect_lines([client, crash(lab)], "unknown", only_written("lab.fifo", [client]))

    def test_a_dead_or_reused_number_does_not_make_the_client_an_owner(self):
        lab, client = self.crash_under_a_client()
        for pid, age in [(lab, 0), (client, 3600)]:
            write("lab.pid", pid, age)
            self.expect([lab, client], "unknown", only_written("lab.fifo", [client]))

    def test_a_writer_that_has_a_socket_or_is_named_is_an_owner(self):
        for step in [bind("lab.sock"), write_pid("lab.pid")]:
            self.setUp()
            lab, writer = self.crash_under_a_client(step)
            self.expect([lab, writer], "live", f"  lab.fifo: pipe; held open by process {writer} (labd)\n")

    def test_a_writer_whose_parent_is_named_is_an_owner(self):
        lab = start(hold_pipe("lab.fifo"))
        parent = start(write_pid("lab.pid"), lambda: write("../writer", start(feed)))
        self.expect([crash(lab), parent, int(read("../writer"))], "live")

    def test_a_client_of_a_pipe_that_its_service_has_closed_is_not_another_launch(self):
        os.mkfifo("lab.fifo")
        lab, client = start(bind("lab.sock"), write_pid("lab.pid")), start(feed)
        self.expect([lab, client], "unknown", only_written("lab.fifo", [client]))


main()
