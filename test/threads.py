#!/usr/bin/env python3
"""Surveys processes that have several threads, and files that hold those threads' numbers."""
import calendar
import threading

from harness import *
from tracer import trace_survey

HOUR, IN_OPEN = 3600, 0x20


def add_thread():
    def work():
        libc.prctl(PR_SET_NAME, b"worker")
        is_named.set()
        wait_for_script_to_end()

    is_named = threading.Event()
    threading.Thread(target=work).start()
    is_named.wait()


def add_thread_until_opened(name):
    """Adds a thread that ends when someone opens that file in its folder in /proc."""

    def step():
        events = libc.inotify_init()
        thread = threading.Thread(target=os.read, args=(events, 4096))
        thread.start()
        path = f"/proc/{os.getpid()}/task/{thread.native_id}/{name}"
        assert libc.inotify_add_watch(events, path.encode(), IN_OPEN) >= 0

    return step


def start_java(*steps):
    """Starts a process named java, and returns its number and those of its other threads."""
    java = start(lambda: libc.prctl(PR_SET_NAME, b"java"), *steps)
    return java, *[int(thread) for thread in os.listdir(f"/proc/{java}/task") if int(thread) != java]


class Threads(Case):
    def test_a_number_that_a_new_thread_has_reused(self):
        java, thread = start_java(add_thread)
        for path, kind in [("lab.pid", "process number file"), ("lab.lock", "lock file")]:
            write(path, thread, age=HOUR)
            self.expect([java], "stale")
            reuse = rf"its number was reused by thread {thread} of process {java} \(java\)"
            self.assertRegex(self.report, rf"\n  {path}: {kind}; written \S+Z; {reuse}, started \S+Z\n")

    def test_a_thread_of_an_unsupplied_process(self):
        _java, thread = start_java(add_thread)
        write("lab.pid", thread, age=HOUR)
        self.expect([start()], "unknown", f"names process {thread}, which exists but wasn't supplied")

    def test_an_uninspected_process_keeps_it_from_being_stale(self):
        java, thread = start_java(add_thread)
        write("lab.pid", thread, age=HOUR)
        secretive = start(forbid_inspection)
        why = f"process {secretive} couldn't be inspected"
        self.expect([java, secretive], "unknown", why, preexec_fn=give_up_tracing)

    def test_the_threads_of_an_uninspected_process_are_still_named(self):
        java, thread = start_java(add_thread, forbid_inspection)
        write("lab.pid", thread, age=HOUR)
        evidence = [f"reused by thread {thread} of process {java} (java)", "a blind spot below"]
        self.expect([java], "unknown", *evidence, preexec_fn=give_up_tracing)

    def test_a_reused_number_beside_a_bound_socket(self):
        java, thread = start_java(add_thread)
        write("lab.pid", thread, age=HOUR)
        reuse = f"its number was reused by thread {thread} of process {java} (java)"
        self.expect([java, start(bind("lab.sock"))], "inconsistent", reuse)

    def test_a_new_thread_of_a_process_that_is_older_than_the_file(self):
        began = time.time()
        java, thread = start_java(lambda: time.sleep(6), add_thread)
        write("lab.pid", thread, age=time.time() - began - 2)
        self.expect([java], "stale", f"reused by thread {thread} of process {java} (java)")
        started = calendar.timegm(time.strptime(re.search(r"started (\S+)", self.report)[1], "%Y-%m-%dT%H:%M:%SZ"))
        self.assertTrue(began + 4.9 <= started <= time.time(), self.report)

    def test_a_thread_that_may_have_written_the_file(self):
        java, thread = start_java(add_thread)
        write("lab.pid", thread)
        self.expect([java], "unknown", f"names thread {thread} of process {java} (java), but no open file confirms that")

    def test_a_thread_whose_process_owns_an_entry(self):
        java, thread = start_java(add_thread, bind("lab.sock"))
        write("lab.pid", thread)
        named = f"names thread {thread} of process {java} (java), confirmed by open files"
        self.expect([java], "live", named, f"bound by process {java} (java)")
        other = start(lock("lab.lock"))
        self.expect([java, other], "inconsistent", named, f"not from the same launch as process {java} (java)")

    def test_the_first_thread_is_the_process(self):
        java, _thread = start_java(add_thread)
        write("lab.pid", java, age=HOUR)
        self.expect([java], "stale", f"reused by process {java} (java)")

    def test_supplying_a_thread_does_not_supply_its_process(self):
        java, thread, sibling = start_java(add_thread, add_thread)
        for number in [java, sibling]:
            write("lab.pid", number, age=HOUR)
            self.expect([thread], "unknown", f"names process {number}, which exists but wasn't supplied")
        write("lab.pid", thread, age=HOUR)
        self.expect([thread], "stale", f"reused by process {thread} (worker)")

    def test_a_thread_that_is_supplied_with_its_process(self):
        java, thread = start_java(add_thread)
        write("lab.pid", thread, age=HOUR)
        for pids in [[java, thread], [thread, java]]:
            self.expect(pids, "stale", f"reused by thread {thread} of process {java} (java)")

    def test_a_process_whose_first_thread_has_exited(self):
        lab = start(hold_pipe("lab.fifo"), let_first_thread_exit)
        exit_first_thread(lab)
        self.expect([lab], "live")

    def test_a_thread_that_ends_as_it_is_read_hides_nothing(self):
        def wait_between_open_and_read(call):
            if call.opened_path() == f"{folder}/{name}":
                wait_until(lambda: not os.path.exists(folder))
                waits.append(name)

        waits = []
        for name in ["stat", "wchan"]:
            java, thread = start_java(add_thread_until_opened(name))
            folder = f"/proc/{java}/task/{thread}"
            write("lab.pid", thread, age=HOUR)
            self.assertIn("lab: stale", trace_survey([java], wait_between_open_and_read))
        self.assertEqual(waits, ["stat", "wchan"])


main()
