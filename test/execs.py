#!/usr/bin/env python3
"""Surveys a process while it executes itself again, from a thread that isn't its first."""
import random

from harness import *
from reloader import Reloader
from tracer import trace_survey


def name_opened(call, pid):
    """Returns the last name of the file that the call has opened, if it's in the process's folder in /proc."""
    path = call.opened_path()
    return os.path.basename(path) if path.startswith(f"/proc/{pid}/") else None


class Execs(Case):
    def setUp(self):
        super().setUp()
        os.mkfifo("p.fifo")
        self.lab = Reloader("p.fifo")
        self.addCleanup(self.lab.end)
        write("lab.pid", self.lab.pid)

    def expect_nothing_stale(self, on_call):
        output = trace_survey([self.lab.pid], on_call, flags=["--stale-files"])
        self.lab.finish_exec()
        self.assertRegex(output, r"\n2 services: \d live, 0 stale, 0 inconsistent, \d unknown\n$")
        self.assertTrue("p: live" in output or f"process {self.lab.pid} couldn't be inspected" in output, output)

    def test_an_exec_that_lasts_from_the_listing_of_its_files_to_the_next_check(self):
        def follow(call):
            name = name_opened(call, self.lab.pid)
            if name == "fd":
                self.lab.begin_exec()
            if name == "stat":
                self.lab.finish_exec()

        self.expect_nothing_stale(follow)

    def test_a_process_that_executes_once_is_looked_at_again(self):
        def follow(call):
            if name_opened(call, self.lab.pid) == "fd" and not execs:
                execs.append((self.lab.begin_exec(), self.lab.finish_exec()))

        execs = []
        report = trace_survey([self.lab.pid], follow)
        self.assertIn("p: live", report)
        self.assertNotIn("Blind spot", report)

    def test_wherever_execs_begin_and_end_the_process_is_seen_whole_or_is_a_blind_spot(self):
        def follow(call):
            steps = plan.get(name_opened(call, self.lab.pid), [])
            if steps and draw.random() < 0.7:
                for step in steps:
                    step()

        begin, finish = self.lab.begin_exec, self.lab.finish_exec
        for seed in range(120):
            with self.subTest(seed=seed):
                draw = random.Random(seed)
                plan = {name: draw.choice([[begin], [finish], [finish, begin], []]) for name in ["stat", "task", "fd", "fdinfo"]}
                plan[draw.choice(["stat", "wchan"])] = [finish]
                self.expect_nothing_stale(follow)


main()
