"""A process that has a pipe open, and executes itself again from its second thread."""
from harness import *
from tracer import ALL_THREADS, ptrace

SEIZE = 0x4206
SOURCE = """
#define _GNU_SOURCE
#include <pthread.h>
#include <unistd.h>

static void *idle(void *unused) {
  for (;;) pause();
}

// With an argument it waits for 1 ms, and without one for a byte of input.
static void *reload(void *arguments) {
  char order, **words = arguments;
  if (words[1] ? usleep(1000) == 0 : read(0, &order, 1) == 1) execv(words[0], words);
  _exit(1);
}

int main(int count, char **words) {
  pthread_t thread;
  pthread_create(&thread, 0, reload, words);
  if (count == 1) {
    pthread_create(&thread, 0, idle, 0);
    pthread_setname_np(thread, "idle");
  }
  idle(0);
}
"""
BUILT = os.path.join(tempfile.mkdtemp(dir=START), "labd")
subprocess.run(["cc", "-x", "c", "-pthread", "-o", BUILT, "-"], input=SOURCE, text=True, check=True)


def start_reloader(path, *arguments):
    with open(path, "rb+", buffering=0), open(path) as pipe:
        options = {"stdin": subprocess.PIPE, "bufsize": 0, "preexec_fn": lambda: signal.alarm(600)}
        return subprocess.Popen([BUILT, *arguments], pass_fds=[pipe.fileno()], **options)


class Reloader:
    """Holds an exec still, at the point where the first thread has exited and not yet been replaced.

    The kernel waits there until every other thread has been reaped, and only its tracer can reap one.
    """

    def __init__(self, path):
        self.process, self.held = start_reloader(path), None
        self.pid = self.process.pid
        wait_until(self.idle_thread)

    def idle_thread(self):
        try:
            names = {int(each): read(f"/proc/{each}/comm") for each in os.listdir(f"/proc/{self.pid}/task")}
        except (FileNotFoundError, ProcessLookupError):  # The threads are still changing.
            return None
        return next((thread for thread, name in names.items() if name == "idle\n"), None)

    def begin_exec(self):
        if not self.held:
            self.held = self.idle_thread()
            assert ptrace(SEIZE, self.held) == 0
            self.process.stdin.write(b".")
            wait_until(lambda: is_zombie(self.pid))

    def finish_exec(self):
        if self.held:
            os.waitpid(self.held, ALL_THREADS)
            self.held = None
            wait_until(self.idle_thread)

    def end(self):
        self.finish_exec()
        self.process.kill()
        self.process.wait()
