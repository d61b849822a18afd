"""Helpers for the scripts that survey real processes. Every child ends when its script does."""
import collections
import ctypes
import fcntl
import os
import re
import shutil
import signal
import socket
import subprocess
import tempfile
import threading
import time
import traceback
import unittest

PROGRAM = os.environ["PROGRAM"]
START, SCRIPT = os.getcwd(), os.getpid()
PR_SET_DUMPABLE, PR_SET_NAME, PR_CAPBSET_DROP = 4, 15, 24
CAP_DAC_OVERRIDE, CAP_DAC_READ_SEARCH, CAP_SYS_PTRACE = 1, 2, 19
libc = ctypes.CDLL(None)
lifeline, lifeline_writer = os.pipe()

# No process has either number. A dead service's files hold DEAD, and a test with no process supplies NOBODY.
DEAD, NOBODY = 4194304, 4194303


def wait_for_script_to_end():
    os.read(lifeline, 1)
    os._exit(0)


def start(*steps):
    """Starts a process named labd, which takes the steps and then keeps what they return."""
    ready, ready_writer = os.pipe()
    pid = os.fork()
    if pid == 0:
        try:
            signal.alarm(300)
            libc.prctl(PR_SET_NAME, b"labd")
            if os.getppid() == SCRIPT:
                os.close(lifeline_writer)
            _kept = [step() for step in steps]
            os.write(ready_writer, b".")
            wait_for_script_to_end()
        except BaseException:
            traceback.print_exc()
        os._exit(1)
    os.close(ready_writer)
    assert os.read(ready, 1) == b".", "a child's step failed"
    os.close(ready)
    return pid


def install(path):
    """Puts a new copy of cat at the path, as an upgrade would, and returns its full name."""
    os.makedirs(os.path.dirname(path), exist_ok=True)
    os.rename(shutil.copy(shutil.which("cat"), f"{path}.new"), path)
    return os.path.abspath(path)


def launch(program, *kept, **options):
    """Starts a copy of cat, which has those descriptors open and waits for the script to end."""
    return subprocess.Popen([program], stdin=lifeline, pass_fds=kept, **options).pid


def crash(pid):
    os.kill(pid, signal.SIGKILL)
    os.waitpid(pid, 0)
    return pid


def wait_until(condition):
    deadline = time.monotonic() + 30
    while not condition():
        assert time.monotonic() < deadline, "timed out"
        time.sleep(0.01)


def read(path):
    with open(path) as file:
        return file.read()


def is_opening_pipe(pid):
    waits = [read(f"/proc/{pid}/task/{thread}/wchan") for thread in os.listdir(f"/proc/{pid}/task")]
    return "wait_for_partner" in waits or "fifo_open" in waits


def is_zombie(pid):
    """Its other threads may still be running."""
    return ") Z " in read(f"/proc/{pid}/stat")


def exit_first_thread(pid):
    """Leaves a child running in a second thread alone. It has to have taken the step let_first_thread_exit."""
    os.kill(pid, signal.SIGUSR1)
    wait_until(lambda: is_zombie(pid))


def was_signaled(pid):
    return re.findall(r"(?:Sig|Shd)Pnd:\t0*(.*)", read(f"/proc/{pid}/status")) != ["", ""]


def write(path, text, age=0):
    with open(path, "w") as file:
        file.write(f"{text}\n")
    if age:
        os.utime(path, (time.time() - age,) * 2)


def make_folder_for(path):
    os.makedirs(os.path.dirname(path) or ".", exist_ok=True)


def put(files):
    for path, text in files.items():
        make_folder_for(path)
        write(path, text)


def list_option(services):
    """Saves a list of services beside the surveyed folder, and returns the arguments that give it."""
    if services is None:
        return []
    with open("../services.txt", "wb") as file:
        file.write(os.fsencode(services))
    return ["--services", "../services.txt"]


# Pieces of a report.

NAMES_DEAD = f"names process {DEAD}, which isn't running\n"
NAMES_UNSUPPLIED = "names process 1, which exists but wasn't supplied\n"
NOT_RUNNING = f"Supplied but not running: {NOBODY}\n"
OLD_SOCKET, OLD_LOCK, OLD_PIPE = "socket", "file locked", "pipe open for reading"

Section = collections.namedtuple("Section", "name verdict lines")


def loss(path, pid, old):
    return f"  {path}: replaced or removed under process {pid} (labd), which still has the old {old}\n"


def sections_of(report):
    """Each of a section's lines is a path and the first thing that's said of it, such as its kind."""
    found = re.findall(r"^(\S.*): (live|stale|inconsistent|unknown)\n((?:  .*\n)*)", report, re.M)
    return [Section(name, verdict, re.findall(r"^  (\S+): ([^;\n]+)", lines, re.M)) for name, verdict, lines in found]


# Steps for a child.


def remove(path):
    return lambda: os.remove(path)


def write_pid(path):
    return lambda: write(path, os.getpid())


def hold(path, flags):
    return lambda: os.open(path, flags | os.O_CREAT)


def lock(path, how=fcntl.flock):
    def step():
        fd = os.open(path, os.O_RDWR | os.O_CREAT)
        how(fd, fcntl.LOCK_EX)

    return step


def lease(path, kind=fcntl.F_WRLCK):
    """Any signal that the lease brings is left pending, since SIGIO would end the process."""

    def step():
        signal.pthread_sigmask(signal.SIG_BLOCK, signal.valid_signals() - {signal.SIGALRM})
        access = os.O_RDWR if kind == fcntl.F_WRLCK else os.O_RDONLY
        fcntl.fcntl(os.open(path, access | os.O_CREAT), fcntl.F_SETLEASE, kind)

    return step


def bind(path, kind=socket.SOCK_STREAM):
    def step():
        server = socket.socket(socket.AF_UNIX, kind)
        server.bind(path)
        if kind != socket.SOCK_DGRAM:
            server.listen()
        return server

    return step


def hold_pipe(path):
    return lambda: (os.mkfifo(path), os.open(path, os.O_RDONLY | os.O_NONBLOCK))


def open_pipe(path, flags):
    """It needn't wait for a partner, as it's its own for a moment."""

    def step():
        with open(path, "rb+", buffering=0):
            return os.open(path, flags)

    return step


def let_first_thread_exit():
    def hand_over(_signal, _frame):
        threading.Thread(target=wait_for_script_to_end).start()
        libc.pthread_exit(None)

    signal.signal(signal.SIGUSR1, hand_over)


def forbid_inspection():
    libc.prctl(PR_SET_DUMPABLE, 0)


def give_up_tracing():
    """Root may inspect any process, unless it gives up this capability."""
    libc.prctl(PR_CAPBSET_DROP, CAP_SYS_PTRACE)


def obey_file_modes():
    for capability in [CAP_DAC_OVERRIDE, CAP_DAC_READ_SEARCH]:
        libc.prctl(PR_CAPBSET_DROP, capability)


class Case(unittest.TestCase):
    """Each test runs in an empty folder, which is the one that's surveyed."""

    def setUp(self):
        folder = os.path.join(tempfile.mkdtemp(dir=START), "run")
        os.mkdir(folder)
        os.chdir(folder)

    def verdicts(self):
        """Returns each service's verdict in the latest report."""
        sections = sections_of(self.report)
        verdicts = {section.name: section.verdict for section in sections}
        self.assertEqual(len(verdicts), len(sections), "a service was reported twice")
        return verdicts

    def survey(self, *pids, services=None, flags=(), **options):
        """Returns each service's verdict, and keeps the whole report."""
        command = [PROGRAM, *flags, *list_option(services), ".", *map(str, pids)]
        done = subprocess.run(command, capture_output=True, text=True, timeout=120, **options)
        self.report = done.stdout
        verdicts = self.verdicts()
        is_all_live = all(verdict == "live" for verdict in verdicts.values())
        is_all_live &= not re.search("^Listed but not found: ", done.stdout, re.M)
        self.assertEqual((done.returncode, done.stderr), (0 if is_all_live else 1, ""))
        return verdicts

    def expect(self, pids, verdict, *evidence, **options):
        """Expects lab to be the only service."""
        self.assertEqual(self.survey(*pids, **options), {"lab": verdict}, self.report)
        for text in evidence:
            self.assertIn(text, self.report)

    def expect_lines(self, pids, verdict, *lines, **options):
        """Expects lab to be the only service, and to have just these lines."""
        self.expect(pids, verdict, f"lab: {verdict}\n{''.join(lines)}\n", **options)

    def expect_report(self, files, report, pids=(NOBODY,), **options):
        """Expects just that report on the files. By default, no running process is supplied."""
        put(files)
        self.survey(*pids, **options)
        self.assertEqual(self.report, report)

    def stale_files(self, *pids, folder="run", services=None, **options):
        """Returns the printed paths, and keeps the report and the status. It runs above the folder.

        Both have to be as they are without the option.
        """

        def run(*flags):
            command = [PROGRAM, *flags, folder, *map(str, pids)]
            return subprocess.run(command, capture_output=True, timeout=120, cwd="..", **options)

        listed = ["--services", "services.txt"] if list_option(services) else []
        done, plain = run(*listed, "--stale-files"), run(*listed)
        self.assertEqual((done.returncode, done.stderr), (plain.returncode, plain.stdout + plain.stderr))
        self.status, self.report = done.returncode, done.stderr.decode()
        *paths, rest = os.fsdecode(done.stdout).split("\0")
        self.assertEqual(rest, "")
        return paths

    def expect_stale_files(self, pids, paths, *said, verdicts=None, status=1, prefix="run/", **options):
        """Expects just these paths to be printed, in order, each after the prefix."""
        printed = self.stale_files(*pids, **options)
        self.assertEqual((printed, self.status), ([prefix + path for path in paths], status), self.report)
        for text in said:
            self.assertIn(text, self.report)
        if verdicts is not None:
            self.assertEqual(self.verdicts(), verdicts, self.report)

    def expect_refusal(self, list_path, why, **options):
        command = [PROGRAM, "--services", list_path, ".", str(NOBODY)]
        done = subprocess.run(command, capture_output=True, text=True, timeout=120, **options)
        self.assertEqual((done.returncode, done.stdout), (2, ""))
        self.assertIn(list_path, done.stderr)
        self.assertIn(why, done.stderr)


def main():
    unittest.main(warnings="ignore")  # Children leave files open on purpose.
