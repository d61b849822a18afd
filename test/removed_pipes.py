#!/usr/bin/env python3
"""Surveys pipes that were removed or replaced while real processes had them open."""
from harness import *
from history import History

SUCCESSORS = {"pipe": os.mkfifo, "file": lambda path: write(path, ""), "link": lambda path: os.symlink("nowhere", path), "folder": os.mkdir}


class PipeHistory(History):
    """A process relies on the pipes that it reads."""

    # The service of each pipe in the folder. The rest don't count.
    SERVICES = {"lab.fifo": "lab", "lab/in": "lab", "lab/worker/in": "lab/worker", "pacs.lock": "pacs", "in": "in", "in (deleted)": "in (deleted)"}
    PATHS = [*SERVICES, "../lab.fifo", "../run2/lab.fifo"]
    MOST_STEPS, OLD = 10, OLD_PIPE
    NOT_A_PIPE = object()

    def draw_step(self, held):
        pipes = [path for path, file in self.files.items() if file is not self.NOT_A_PIPE]
        path = self.draw.choice([*self.PATHS, *pipes])
        if path not in self.files:
            self.files[path] = object()
            opening = self.draw_opening(path, held)
            return lambda: (make_folder_for(path), os.mkfifo(path), opening())
        if path not in pipes:
            return lambda: None

        way = self.draw.choice(["open"] * 4 + ["remove", "keep a link", "remove the folder", "pipe", *SUCCESSORS])
        if way == "open":
            return self.draw_opening(path, held)
        removal = self.removal(path, way)
        if way in SUCCESSORS:
            self.files[path] = object() if way == "pipe" else self.NOT_A_PIPE
        return lambda: (removal(), SUCCESSORS.get(way, id)(path))

    def draw_opening(self, path, held):
        flags = self.draw.choice([os.O_RDONLY, os.O_RDWR, os.O_WRONLY, os.O_PATH])
        if flags in [os.O_RDONLY, os.O_RDWR]:
            held.add((path, self.files[path]))
        return open_pipe(path, flags)


class RemovedPipes(Case):
    def test_a_pipe_that_is_made_again_under_its_reader(self):
        first = start(hold_pipe("lab.fifo"), remove("lab.fifo"))
        os.mkfifo("lab.fifo")
        self.expect([first], "inconsistent", loss("lab.fifo", first, OLD_PIPE))
        self.assertEqual(self.stale_files(first), [])
        second = start(open_pipe("lab.fifo", os.O_RDONLY), write_pid("lab.pid"))
        self.expect([first, second], "inconsistent", loss("lab.fifo", first, OLD_PIPE))

    def test_a_pipe_that_is_only_removed(self):
        lab = start(hold_pipe("lab.fifo"), remove("lab.fifo"))
        self.expect_lines([lab], "unknown", loss("lab.fifo", lab, OLD_PIPE))

    def test_a_reader_that_catches_up_with_its_new_pipe(self):
        def reopen(_signal, _frame):
            open_pipe("lab.fifo", os.O_RDONLY)()
            write("../reopened", "")

        lab = start(lock("lab.lock"), hold_pipe("lab.fifo"), lambda: signal.signal(signal.SIGUSR1, reopen))
        os.remove("lab.fifo")
        self.expect([lab], "unknown", loss("lab.fifo", lab, OLD_PIPE))
        os.mkfifo("lab.fifo")
        self.expect([lab], "inconsistent", loss("lab.fifo", lab, OLD_PIPE))
        self.assertEqual(self.stale_files(lab), [])
        os.kill(lab, signal.SIGUSR1)
        wait_until(lambda: os.path.exists("../reopened"))
        self.expect([lab], "live")

    def test_a_writer_that_still_has_the_old_pipe(self):
        os.mkfifo("lab.fifo")
        client = start(open_pipe("lab.fifo", os.O_WRONLY))
        lab = start(lambda: os.close(open_pipe("lab.fifo", os.O_RDONLY)()), remove("lab.fifo"), hold_pipe("lab.fifo"))
        self.expect_lines([lab, client], "live", f"  lab.fifo: pipe; held open by process {lab} (labd)\n")

    def test_just_the_lost_pipes_of_a_drawn_history_are_reported(self):
        for seed in range(150):
            with self.subTest(seed=seed):
                self.setUp()
                history = PipeHistory(seed)
                verdicts, losses = history.expect_losses(self), history.losses()

                # With no lock or number in use, nothing else can make a service inconsistent.
                replaced = {history.SERVICES[path] for path, _ in losses if path in history.files}
                for path, _ in losses:
                    name = history.SERVICES[path]
                    self.assertEqual(verdicts[name], "inconsistent" if name in replaced else "unknown", self.report)


main()
