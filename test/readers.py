#!/usr/bin/env python3
"""Surveys pipes that were removed or replaced while real processes had them open."""
from harness import *


def loss(path, pid):
    return f"  {path}: replaced or removed under process {pid} (labd), which still has the old pipe open for reading\n"


class Readers(Case):
    def test_a_pipe_that_is_made_again_under_its_reader(self):
        first = start(hold_pipe("lab.fifo"), remove("lab.fifo"))
        os.mkfifo("lab.fifo")
        self.expect([first], "inconsistent", loss("lab.fifo", first))
        self.assertEqual(self.stale_files(first), [])
        second = start(open_pipe("lab.fifo", os.O_RDONLY), write_pid("lab.pid"))
        self.expect([first, second], "inconsistent", loss("lab.fifo", first))

    def test_a_pipe_that_is_only_removed(self):
        lab = start(hold_pipe("lab.fifo"), remove("lab.fifo"))
        self.expect_lines([lab], "unknown", loss("lab.fifo", lab))

    def test_a_reader_that_catches_up_with_its_new_pipe(self):
        def reopen(_signal, _frame):
            open_pipe("lab.fifo", os.O_RDONLY)()
            write("../reopened", "")

        lab = start(lock("lab.lock"), hold_pipe("lab.fifo"), lambda: signal.signal(signal.SIGUSR1, reopen))
        os.remove("lab.fifo")
        self.expect([lab], "unknown", loss("lab.fifo", lab))
        os.mkfifo("lab.fifo")
        self.expect([lab], "inconsistent", loss("lab.fifo", lab))
        self.assertEqual(self.stale_files(lab), [])
        os.kill(lab, signal.SIGUSR1)
        wait_until(lambda: os.path.exists("../reopened"))
        self.expect([lab], "live")

    def test_a_writer_that_still_has_the_old_pipe(self):
        os.mkfifo("lab.fifo")
        client = start(open_pipe("lab.fifo", os.O_WRONLY))
        lab = start(lambda: os.close(open_pipe("lab.fifo", os.O_RDONLY)()), remove("lab.fifo"), hold_pipe("lab.fifo"))
        self.expect_lines([lab, client], "live", f"  lab.fifo: pipe; held open by process {lab} (labd)\n")


main()
