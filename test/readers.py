#!/usr/bin/env python3
"""Surveys pipes that were removed or replaced while real processes had them open."""
import random

from harness import *

# The service of each pipe in the folder. The rest don't count.
SERVICES = {"lab.fifo": "lab", "lab/in": "lab", "lab/worker/in": "lab/worker", "pacs.lock": "pacs", "in": "in", "in (deleted)": "in (deleted)"}
PATHS = [*SERVICES, "../lab.fifo", "../run2/lab.fifo"]
SUCCESSORS = {"pipe": os.mkfifo, "file": lambda path: write(path, ""), "link": lambda path: os.symlink("nowhere", path), "folder": os.mkdir}


class History:
    """Draws what processes do, one after another, and keeps track of the pipes that they read."""

    def __init__(self, seed):
        self.draw, self.pipes, self.others, self.read = random.Random(seed), {}, set(), {}
        for _ in range(3):
            read = set()
            steps = [self.draw_step(read) for _ in range(self.draw.randint(1, 10))]
            if os.geteuid() == 0 and self.draw.random() < 0.3:
                steps.append(lambda: os.chroot(tempfile.mkdtemp(dir=START)))
            self.read[start(*steps, lambda: os.chdir("/"))] = read

    def draw_step(self, read):
        path = self.draw.choice([*PATHS, *self.pipes])
        folder = os.path.dirname(path)
        if path in self.others:
            return lambda: None
        if path not in self.pipes:
            self.pipes[path] = object()
            opening = self.draw_opening(path, read)
            return lambda: (os.makedirs(folder or ".", exist_ok=True), os.mkfifo(path), opening())

        way = self.draw.choice(["open"] * 4 + ["remove", "keep a link", "remove the folder", "pipe", *SUCCESSORS])
        if way == "open":
            return self.draw_opening(path, read)
        del self.pipes[path]
        if way == "keep a link":
            return lambda: (os.link(path, tempfile.mktemp(dir="..")), os.remove(path))
        if way == "remove the folder" and folder not in ["", ".."]:
            self.pipes = {each: pipe for each, pipe in self.pipes.items() if not each.startswith(f"{folder}/")}
            self.others = {each for each in self.others if not each.startswith(f"{folder}/")}
            return lambda: shutil.rmtree(folder)
        if way == "pipe":
            self.pipes[path] = object()
        elif way in SUCCESSORS:
            self.others.add(path)
        return lambda: (os.remove(path), SUCCESSORS.get(way, id)(path))

    def draw_opening(self, path, read):
        flags = self.draw.choice([os.O_RDONLY, os.O_RDWR, os.O_WRONLY, os.O_PATH])
        if flags in [os.O_RDONLY, os.O_RDWR]:
            read.add((path, self.pipes[path]))
        return open_pipe(path, flags)

    def lost_pipes(self):
        """Returns each path at which a process reads some pipe, but not one that's there now."""
        return {
            (path, pid)
            for pid, read in self.read.items()
            for path, _ in read
            if path in SERVICES and (path, self.pipes.get(path)) not in read
        }


class Readers(Case):
    def test_a_pipe_that_is_made_again_under_its_reader(self):
        first = start(hold_pipe("lab.fifo"), remove("lab.fifo"))
        os.mkfifo("lab.fifo")
        self.expect([first], "inconsistent", loss("lab.fifo", first, OLD_PIPE))
        self.assertEqual(self.stale_files(first), [])
        second = start(open_pipe("lab.fifo", os.O_RDONLY), write_pid("lab.pid"))
        self.expect([first, second], "inconsistent", loss("lab.fifo", first, OLD_PIPE))

    def test_a_pipe_that_is_only_removed(self):
        lab = start(hold_pipe("lab.fifo"), remove("lab.fifo"))
        self.expect_lines([lab], "unknown", loss("lab.fifo", lab, OLD_PIPE))

    def test_a_reader_that_catches_up_with_its_new_pipe(self):
        def reopen(_signal, _frame):
            open_pipe("lab.fifo", os.O_RDONLY)()
            write("../reopened", "")

        lab = start(lock("lab.lock"), hold_pipe("lab.fifo"), lambda: signal.signal(signal.SIGUSR1, reopen))
        os.remove("lab.fifo")
        self.expect([lab], "unknown", loss("lab.fifo", lab, OLD_PIPE))
        os.mkfifo("lab.fifo")
        self.expect([lab], "inconsistent", loss("lab.fifo", lab, OLD_PIPE))
        self.assertEqual(self.stale_files(lab), [])
        os.kill(lab, signal.SIGUSR1)
        wait_until(lambda: os.path.exists("../reopened"))
        self.expect([lab], "live")

    def test_a_writer_that_still_has_the_old_pipe(self):
        os.mkfifo("lab.fifo")
        client = start(open_pipe("lab.fifo", os.O_WRONLY))
        lab = start(lambda: os.close(open_pipe("lab.fifo", os.O_RDONLY)()), remove("lab.fifo"), hold_pipe("lab.fifo"))
        self.expect_lines([lab, client], "live", f"  lab.fifo: pipe; held open by process {lab} (labd)\n")

    def test_just_the_lost_pipes_of_a_drawn_history_are_reported(self):
        for seed in range(150):
            with self.subTest(seed=seed):
                self.setUp()
                history = History(seed)
                verdicts, lost = self.survey(*history.read), history.lost_pipes()
                for pid in history.read:
                    crash(pid)
                lines = re.findall(r".*replaced or removed.*\n", self.report)
                self.assertCountEqual(lines, [loss(path, pid, OLD_PIPE) for path, pid in lost])

                # With no lock or number in use, nothing else can make a service inconsistent.
                replaced = {SERVICES[path] for path, _ in lost if path in history.pipes or path in history.others}
                for path, _ in lost:
                    name = SERVICES[path]
                    self.assertEqual(verdicts[name], "inconsistent" if name in replaced else "unknown", self.report)


main()
