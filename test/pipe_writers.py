#!/usr/bin/env python3
"""Surveys pipes that real processes have open only for writing."""
import random

from harness import *


def only_written(path, pids):
    holders = ", ".join(f"process {pid} (labd)" for pid in pids)
    return f"  {path}: pipe; held open by {holders}; only for writing, which doesn't show ownership\n"


feed = open_pipe("lab.fifo", os.O_WRONLY)


class Scene:
    """Draws how a parent, its two children and a stranger use one service's entries."""

    ROLES, PIPES = ["parent", "child", "sibling", "stranger"], ["lab.in", "lab.out"]
    RELATIVES = [{"parent", "child"}, {"parent", "sibling"}]
    ENDS = [[]] * 8 + [[os.O_WRONLY]] * 6 + [[os.O_RDONLY], [os.O_RDWR], [os.O_WRONLY, os.O_RDONLY]]

    def __init__(self, seed):
        draw = random.Random(seed)
        self.ends = {(role, pipe): draw.choice(self.ENDS) for role in self.ROLES for pipe in self.PIPES}
        self.binder, self.locker = [draw.choice(self.ROLES + [None] * 12) for _ in range(2)]
        self.named, self.age = draw.choice(self.ROLES + [None] * 3), draw.choice([0, 0, 3600])

    def may_own(self, writer):
        """Whether one of its launch owns an entry in another way, or is named by a number that's its own."""
        readers = [role for (role, _), ends in self.ends.items() if set(ends) - {os.O_WRONLY}]
        tied = [*readers, self.binder, self.locker, None if self.age else self.named]
        return any(role == writer or {role, writer} in self.RELATIVES for role in tied)

    def play(self, writing_flags):
        """Returns each role's process. One that would only write opens the pipe with its writing_flags."""

        def steps(role):
            yield lambda: write(f"../{role}", os.getpid())
            for pipe in self.PIPES:
                ends = self.ends[role, pipe]
                for flags in [writing_flags(role)] if ends == [os.O_WRONLY] else ends:
                    yield open_pipe(pipe, flags)
            if role == self.binder:
                yield bind("lab.sock")
            if role == self.locker:
                yield lock("lab.lock")

        for pipe in self.PIPES:
            os.mkfifo(pipe)
        start(lambda: [start(*steps(role)) for role in ["child", "sibling"]], *steps("parent"))
        start(*steps("stranger"))
        pids = {role: int(read(f"../{role}")) for role in self.ROLES}
        if self.named:
            write("lab.pid", pids[self.named], self.age)
        return pids


class PipeWriters(Case):
    def crash_under_a_client(self, *steps):
        """Returns the service that has crashed, and its client, which takes the steps."""
        lab = start(hold_pipe("lab.fifo"))
        client = start(*steps, feed)
        return crash(lab), client

    def test_a_client_does_not_keep_a_crashed_service_live(self):
        lab, client = start(hold_pipe("lab.fifo")), start(feed)
        both = f"  lab.fifo: pipe; held open by process {client} (labd), process {lab} (labd)\n"
        self.expect_lines([client, lab], "live", both)
        self.expect_lines([client, crash(lab)], "unknown", only_written("lab.fifo", [client]))

    def test_a_dead_or_reused_number_does_not_make_the_client_an_owner(self):
        lab, client = self.crash_under_a_client()
        for pid, age in [(lab, 0), (client, 3600)]:
            write("lab.pid", pid, age)
            self.expect([lab, client], "unknown", only_written("lab.fifo", [client]))

    def test_a_writer_that_has_a_socket_or_is_named_is_an_owner(self):
        for step in [bind("lab.sock"), write_pid("lab.pid")]:
            self.setUp()
            lab, writer = self.crash_under_a_client(step)
            self.expect([lab, writer], "live", f"  lab.fifo: pipe; held open by process {writer} (labd)\n")

    def test_a_writer_whose_parent_is_named_is_an_owner(self):
        lab = start(hold_pipe("lab.fifo"))
        parent = start(write_pid("lab.pid"), lambda: write("../writer", start(feed)))
        self.expect([crash(lab), parent, int(read("../writer"))], "live")

    def test_a_client_of_a_pipe_that_its_service_has_closed_is_not_another_launch(self):
        os.mkfifo("lab.fifo")
        lab, client = start(bind("lab.sock"), write_pid("lab.pid")), start(feed)
        self.expect([lab, client], "unknown", only_written("lab.fifo", [client]))

    def survey_scene(self, scene, writing_flags):
        self.setUp()
        pids = scene.play(writing_flags)
        verdicts = self.survey(*pids.values())
        for role in ["child", "sibling"]:
            os.kill(pids[role], signal.SIGKILL)
        for role in ["parent", "stranger"]:
            crash(pids[role])
        return pids, verdicts

    def test_each_writer_of_a_drawn_scene_counts_as_a_reader_or_as_a_mere_holder(self):
        for seed in range(120):
            with self.subTest(seed=seed):
                scene = Scene(seed)
                _, expected = self.survey_scene(scene, lambda role: os.O_RDONLY if scene.may_own(role) else os.O_PATH)
                pids, verdicts = self.survey_scene(scene, lambda _: os.O_WRONLY)
                self.assertEqual(verdicts, expected, self.report)
                for pipe in scene.PIPES:
                    holders = [role for role in scene.ROLES if scene.ends[role, pipe]]
                    if any(scene.may_own(role) for role in holders):
                        names = ", ".join(f"process {pids[role]} \\(labd\\)" for role in holders)
                        self.assertRegex(self.report, f"  {pipe}: pipe; held open by {names}(\n|; not from the same launch)")
                    elif holders:
                        self.assertIn(only_written(pipe, [pids[role] for role in holders]), self.report)


main()
