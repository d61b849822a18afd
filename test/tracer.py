"""Stops the program at each of its system calls, as strace would. It needs only what the build does."""
import collections
import struct

from harness import *

TRACEME, SYSCALL, SETOPTIONS, GET_SYSCALL_INFO = 0, 24, 0x4200, 0x420E
MARK_CALLS, FOLLOW_FORKS, FOLLOW_THREADS, FOLLOW_EXECS, END_WITH_TRACER = 0x1, 0x6, 0x8, 0x10, 0x100000
ALL_THREADS, AT_CALL, ENTERING = 0x40000000, signal.SIGTRAP | 0x80, 1
PR_SET_SECCOMP, PR_SET_NO_NEW_PRIVS, SECCOMP_MODE_FILTER = 22, 38, 2
OPENS = ["open", "openat", "openat2"]


def call_numbers():
    """They differ from one processor to another, so this asks the C compiler."""
    command = ["cc", "-E", "-dM", "-include", "sys/syscall.h", "-"]
    macros = dict(re.findall(r"#define (__NR\w+) (\w+)\n", subprocess.check_output(command, input="", text=True)))
    values = {name[5:]: macros.get(value, value) for name, value in macros.items() if name.startswith("__NR_")}
    return {name: int(value) for name, value in values.items() if value.isdigit()}


NUMBERS = call_numbers()
NAMES = {number: name for name, number in NUMBERS.items()}


class Call(collections.namedtuple("Call", "thread name args result")):
    """The result is None as the call begins."""

    def read(self, address, layout):
        with open(f"/proc/{self.thread}/mem", "rb", buffering=0) as memory:
            return struct.unpack(layout, os.pread(memory.fileno(), struct.calcsize(layout), address))

    def open_flags(self):
        if self.name == "openat2":
            return self.read(self.args[2], "Q")[0]
        return self.args[1 if self.name == "open" else 2]

    def opened(self):
        """Returns a link to the file that this call has opened, if it has."""
        has_opened = self.name in OPENS and self.result is not None and self.result >= 0
        return f"/proc/{self.thread}/fd/{self.result}" if has_opened else None

    def opened_path(self):
        """Returns the full name of the file that this call has opened, or "" if it hasn't opened one."""
        return os.readlink(self.opened()) if self.opened() else ""


def ptrace(request, thread, address=0, data=0):
    return libc.ptrace(request, thread, ctypes.c_void_p(address), ctypes.c_void_p(data))


def stay_readable():
    """The program turns off its core dumps, after which only root could read its calls' arguments.

    So this has every prctl succeed without doing anything.
    """
    load_number, jump_if_equal, answer, succeed, allow = 0x20, 0x15, 0x06, 0x50000, 0x7FFF0000
    steps = [(load_number, 0, 0, 0), (jump_if_equal, 0, 1, NUMBERS["prctl"]), (answer, 0, 0, succeed), (answer, 0, 0, allow)]
    code = ctypes.create_string_buffer(b"".join(struct.pack("HBBI", *step) for step in steps))
    assert libc.prctl(PR_SET_NO_NEW_PRIVS, 1, 0, 0, 0) == 0
    assert libc.prctl(PR_SET_SECCOMP, SECCOMP_MODE_FILTER, struct.pack("HP", len(steps), ctypes.addressof(code))) == 0


def trace_survey(pids, on_call, services=None, flags=()):
    """Returns the output. The calling thread waits for on_call, as each call begins and as it ends."""

    def prepare():
        os.setpgid(0, 0)
        signal.alarm(120)
        stay_readable()
        assert ptrace(TRACEME, 0) == 0

    with tempfile.TemporaryFile("w+") as report:
        command = [PROGRAM, *flags, *list_option(services), ".", *map(str, pids)]
        survey = subprocess.Popen(command, stdout=report, stderr=report, preexec_fn=prepare)
        os.waitpid(survey.pid, 0)
        options = MARK_CALLS | FOLLOW_FORKS | FOLLOW_THREADS | FOLLOW_EXECS | END_WITH_TRACER
        assert ptrace(SETOPTIONS, survey.pid, data=options) == 0
        ptrace(SYSCALL, survey.pid)
        follow(survey.pid, on_call)
        report.seek(0)
        return report.read()


def follow(pid, on_call):
    calls, info = {}, ctypes.create_string_buffer(88)  # struct ptrace_syscall_info
    while True:
        thread, status = os.waitpid(-pid, ALL_THREADS)
        if not os.WIFSTOPPED(status):
            if thread == pid:
                return
            continue

        # A thread that has stopped may still be ended by another's exit.
        stop = os.WSTOPSIG(status)
        if stop == AT_CALL and ptrace(GET_SYSCALL_INFO, thread, len(info), ctypes.addressof(info)) > 0:
            stage, value, *args = struct.unpack_from("B23xq6Q", info)
            if stage == ENTERING:
                calls[thread] = Call(thread, NAMES.get(value, f"call {value}"), args, None)
            on_call(calls[thread] if stage == ENTERING else calls[thread]._replace(result=value))
        is_from_tracing = stop in [AT_CALL, signal.SIGTRAP, signal.SIGSTOP]
        ptrace(SYSCALL, thread, data=0 if is_from_tracing else stop)
