#!/usr/bin/env python3
"""Surveys two processes that execute themselves every millisecond, 12,000 times and four at a time.

Run it in an empty folder, with the built program's full name in $PROGRAM.
"""
import os
import sys
from concurrent.futures import ThreadPoolExecutor

sys.path.append(os.path.join(os.path.dirname(__file__), "../test"))
from harness import *
from reloader import start_reloader


class Execs(Case):
    def test_no_file_is_ever_printed(self):
        os.mkfifo("p.fifo")
        os.mkfifo("q.fifo")
        pids = [start_reloader(pipe, "again").pid for pipe in ["p.fifo", "q.fifo"]]
        for pid, path in zip(pids, ["lab.pid", "pacs.pid"]):
            self.addCleanup(crash, pid)
            write(path, pid)

        command = [PROGRAM, "--stale-files", ".", *map(str, pids)]
        with ThreadPoolExecutor(4) as pool:
            runs = list(pool.map(lambda _: subprocess.run(command, capture_output=True, text=True, timeout=120), range(12_000)))
        print(sum("Blind spot" in run.stderr for run in runs), "runs had a blind spot")
        self.assertEqual([run.stdout for run in runs if run.stdout], [])
        self.assertEqual({run.returncode for run in runs}, {1})


main()
