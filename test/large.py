#!/usr/bin/env python3
"""Surveys far more than a real runtime folder holds, so that a quadratic step would time out."""
import collections
import threading

from harness import *

PROCESSES, SERVICES_EACH, DEAD_SERVICES, THREADS = 100, 100, 20_000, 1000


class Large(Case):
    def test_many_services(self):
        dead = crash(start())
        for number in range(DEAD_SERVICES):
            write(f"dead{number}.pid", dead, age=60)
        labs = []
        for process in range(PROCESSES):
            names = [f"lab{process}-{number}" for number in range(SERVICES_EACH)]
            steps = [(bind(f"{name}.sock"), lock(f"{name}.lock"), write_pid(f"{name}.pid")) for name in names]
            labs.append(start(*[step for three in steps for step in three]))
        counts = collections.Counter(self.survey(*labs, dead).values())
        self.assertEqual(counts, {"live": PROCESSES * SERVICES_EACH, "stale": DEAD_SERVICES})

    def test_many_listed_services(self):
        program = install("../bin/lab")
        labs, lines = [launch(program) for _ in range(PROCESSES)], []
        for number in range(DEAD_SERVICES):
            write(f"lab{number}.pid", labs[number % PROCESSES], age=3600 * (number % 2))
            write(f"state{number}", "")
            lines += [f"lab{number} {program} lab{number}.* state{number}", f"gone{number} /opt/{number} gone{number}/*"]
        counts = collections.Counter(self.survey(*labs, services="\n".join(lines)).values())
        self.assertEqual(counts, {"live": DEAD_SERVICES // 2, "stale": DEAD_SERVICES // 2})

    def test_one_service_with_many_workers_and_entries(self):
        os.mkdir("lab")
        sockets = [bind(f"lab/{number}") for number in range(300)]
        workers = lambda: write("workers", " ".join(str(start()) for _ in range(300)))
        lab = start(write_pid("lab/pid"), *sockets, workers)
        for number in range(20_000):
            os.mkfifo(f"lab/{number}.fifo")
        self.expect([lab, *read("workers").split()], "live")

    def test_many_stale_files(self):
        os.mkdir("lab")
        lab, dead = start(bind("lab/api")), crash(start())
        paths = [path for number in range(DEAD_SERVICES) for path in [f"dead{number}.pid", f"lab/{number}.lock"]]
        for path in paths:
            write(path, dead, age=60)
        self.assertEqual(self.stale_files(lab), sorted(f"run/{path}" for path in paths))

    def test_many_removed_locks(self):
        labs = []
        for process in range(PROCESSES):
            paths = [f"lab{process}-{number}.lock" for number in range(SERVICES_EACH)]
            labs.append(start(*map(lock, paths), lambda: [os.remove(path) for path in paths]))
            self.addCleanup(crash, labs[-1])  # So many locks slow every other script's surveys.
        counts = collections.Counter(self.survey(*labs).values())
        self.assertEqual(counts, {"inconsistent": PROCESSES * SERVICES_EACH})

    def test_many_replaced_pipes(self):
        labs = []
        for process in range(PROCESSES):
            paths = [f"lab{process}-{number}.fifo" for number in range(SERVICES_EACH)]
            labs.append(start(*map(hold_pipe, paths), lambda: [(os.remove(path), os.mkfifo(path)) for path in paths]))
        counts = collections.Counter(self.survey(*labs).values())
        self.assertEqual(counts, {"inconsistent": PROCESSES * SERVICES_EACH})

    def test_many_clients_that_write_to_many_pipes(self):
        os.mkdir("lab")
        pipes = [f"lab/{number}" for number in range(300)]
        lab = start(*map(hold_pipe, pipes))
        clients = [start(*[hold(pipe, os.O_WRONLY) for pipe in pipes]) for _ in range(PROCESSES)]
        self.expect([lab, *clients], "live")
        self.expect([crash(lab), *clients], "unknown", "only for writing")

    def test_many_threads_that_files_name(self):
        def add_threads():
            for _ in range(THREADS):
                threading.Thread(target=wait_for_script_to_end).start()

        lab = start(add_threads)
        for thread in os.listdir(f"/proc/{lab}/task"):
            write(f"old{thread}.pid", thread, age=3600)
            write(f"new{thread}.pid", thread)
        counts = collections.Counter(self.survey(lab).values())
        self.assertEqual(counts, {"stale": THREADS + 1, "unknown": THREADS + 1})


main()
