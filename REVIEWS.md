# Reviews
Bugs 1, 4 and 6 have been fixed, as have the replaced pipe and most of the idle files that were grouped
apart. The owner has accepted the other findings as limits, and README.md gives those that could hurt.

## 2027-01-09, at fbfe55d

I ran the built program on real processes, and found three bugs. In each, a supplied process has lost
its socket, and the survey doesn't say so. No file that a supplied process had open, locked or bound
was ever printed as stale.

### Bugs
FOLDER is `run`. A and B are unrelated, running, supplied and can be inspected.

**1. A running service is called stale, or live, once the folder that it works in is removed.**
- Input: A works in `run/lab`, binds `api.sock` by that relative name, and never moves. Make a blank
  `run/lab.lock` and a pipe `run/lab.fifo`, which A doesn't keep open. Lab is live. Now `rm -r run/lab`,
  and run `leftovers --stale-files run A`.
- Right answer: `lab: inconsistent`, with `lab/api.sock: replaced or removed under process A`, and no
  path printed. README.md's table says so, and its exception for a relative name is for an owner that
  "has moved since". The program gives that answer if A bound the full name.
- What it did: `lab: stale`, with no word of A, and it printed `run/lab.fifo` and `run/lab.lock` for
  `rm`. If A has `lab.lock` locked instead, and there's no pipe, it says `lab: live` and exits with 0,
  though no client can reach lab. If all of lab's files were in the folder, it reports nothing and
  exits with 0.

**2. Two living launches are called live, if the first one's folder was moved aside.**
- Input: A works in `run/lab`, writes `lab.pid` there and binds `api.sock` by that relative name.
  `mv run/lab lab.old; mkdir run/lab`. B starts just as A did. Run `leftovers run A B`.
- Right answer: inconsistent, or at least unknown, and exit status 1. B's socket has taken the path of
  A's, and rule 5 of NOTES.md excepts a relative name only in a process that wasn't inspected. With
  full names it's inconsistent, and with `rm -r` in place of `mv` it's unknown.
- What it did: `lab: live`, with no word of A, and exit status 0.

**3. A socket that was bound by a full name is lost unnoticed, if that name no longer leads into FOLDER.**
- Input: A locks `run/lab.lock`, and binds the full name of `run/lab/api.sock`. Remove `run/lab`, and
  put a link to a folder outside `run` in its place. B binds the same full name. Run `leftovers run A B`.
- Right answer: not live, and exit status 1. A's socket was replaced, and none of rule 5's exceptions
  applies. A removed lock is traced in just this case.
- What it did: `lab: live`, with only the lock's line, and exit status 0. These are live too:
  - The same without B, and with a regular file or a dangling link in the folder's place.
  - A binds `var-run/lab.sock` by its full name, where `var-run` is a link to `run`. The link is
    removed, and B replaces `run/lab.sock`.
  - A binds `/proc/A/fd/N/lab.sock`, where N is open on `run`, and B replaces `run/lab.sock`.
  - A locks `run/lab.lock` and binds `/proc/self/fd/N/lab.sock`, and the socket is then removed.

### For the owner to decide
README.md or NOTES.md allows each of these, and I saw each happen. They matter more now that the
README's command removes whatever is printed.

`--stale-files` prints these, though something may still need them:
- **A live service's idle pipe and blank lock, if they're grouped apart from it.** `pacs/` is live with
  an idle `commands.fifo` and `queue.lock`. Add one dead `pacs/import.pid`, and the folder is shared,
  so both are printed. So is `lab/locks/db.lock` under a live `lab/`, and an idle `lab.fifo` whose
  `lab.pid` is a link to a running process's number.
- **Files that are never meant to be open.** A blank lock that works just by existing, as a shell's
  `set -C; : > backup.lock` makes, is printed while its job runs. So is a copy that I made of systemd's
  placeholders, `systemd/inaccessible/fifo` and `sock`. A list has no way to say "leave these alone".
- **A pipe whose reader is stopped while it waits to open it.** With `cat lab.fifo` waiting, the pipe
  is unknown. After a SIGSTOP it's stale, with no blind spot.
- **A lock file that a supplied process has only mapped,** and a pipe or unlocked file that's open only
  in a process that wasn't supplied, such as one that started after `ps` ran.
- **A number file whose first line is dead,** while its second names a running process.
- **A running service's own number file, if it looks older than the process,** as after the clock is
  set forward. It's printed even when the process that it names has the service's socket bound. I
  backdated the file, and didn't set the clock.

These are called live:
- A second launch, after the first one's lock file was renamed, or after its socket was replaced if
  that was bound under a temporary name, or by a relative name in a process that wasn't supplied.
- A service whose socket was removed, if it bound a relative name and then changed its folder.

And two more:
- A lease that's taken during the survey gets its holder a signal. It did in 3 of 8 tries.
- If the program alone is killed while it writes over 1 MiB of paths, the last can be cut short, and
  xargs passes it on. I got `./laborat`. `rm` would take a file that has such a name. Neither
  README.md nor NOTES.md warns of this.

### Tried, with nothing wrong
- FOLDER as `link/../run`, `~`, `-`, empty, a file, and with odd bytes. A full or closed output.
- Odd names, a tree deeper than 4,096 bytes, hard links, odd numbers, and times at the ends of 64 bits.
- Lists with a byte order mark, zero bytes, brackets, `**` and odd PROGRAMs.
- All kernel threads and the survey itself as PIDs, a process with some 25 odd descriptors, open file
  description locks, a lock with 150 waiters, and a client that bound its own socket.
- Size: 600 workers that share 500 sockets take 4.5 s, and 10,000 lines like `pg/*5432*` take 8 s.
  30,000 record locks elsewhere on the machine take 2 s, and 100,000 take 23 s.

Not tried: containers, other mounts, other users, a clock that's really set, a thread with its own
descriptor table, upgrades of a PROGRAM, and the other gaps that README.md names.

## 2027-01-09, second review, at 0cc55b4

I looked where the first review didn't: processes that change as they're inspected, threads, a survey
with fewer rights, upgrades, and the rest of README.md's gaps. I found seven more bugs. In the first
three, `--stale-files` prints a file of a supplied process that's running. The three above still stand,
as the code hasn't changed.

### Bugs
FOLDER is `run`. A and B are unrelated, running, supplied and can be inspected, unless I say otherwise.

**4. A process that executes itself again, from any thread but its first, can be called not running.**
- Input: A is a C program whose first thread pauses, while a second sleeps for 1 ms and calls `execv` on
  the same program, as a daemon may do to reload. `run/lab.pid` holds A, and A keeps `run/p.fifo` open
  for reading throughout. I had two such processes, and ran `leftovers --stale-files run A1 A2` in four
  loops at once, on four cores.
- Right answer: no path printed, ever. A's number never stops running, and its pipe is never closed.
  Rules 2 and 8 forbid it. A blind spot would do, and 621 of the runs gave one.
- What it did: in 11 of 15,932 runs it said `names process A, which isn't running` and `Supplied but not
  running: A`, called both services stale, and printed both files. In 6 more it printed the pipe alone,
  with no blind spot. It's a narrow race: I saw none in 15,000 runs with 100 ms between executions, and
  none in 15,000 where the first thread executes.

**5. A lock file that's renamed and then removed under its holder goes unnoticed.**
- Input: A writes `run/lab.pid` and locks `run/lab.lock`. `mv run/lab.lock run/lab.lock.old`, and then
  `rm run/lab.lock.old`. B starts just as A did. Run `leftovers run A B`.
- Right answer: not live, and exit status 1. A has a removed lock file of lab locked, which is rule 9.
  README.md excepts a file that was "only renamed", and both pages say that the survey goes by the name
  that the holder opened. Without the `mv`, lab is inconsistent.
- What it did: `lab: live`, with no word of A, and exit status 0.
- Also: A locks `run/lab/lab.lock`, beside an idle `run/lab.fifo`. After `mv run/lab trash; rm -r trash`,
  lab is stale, and `run/lab.fifo` is printed.

**6. A process that can't be inspected counts as inspected, if it has no descriptors.**
- Input: `mkfifo run/lab.fifo`. A is `sh -c 'exec <&- >&- 2>&-; read x < run/lab.fifo'`, and is waiting
  to open the pipe. Run `leftovers --stale-files run A` as root without CAP_SYS_PTRACE, as
  `give_up_tracing` in test/harness.py does. The survey is then denied A's links, and A's wchan reads `0`.
- Right answer: `lab: unknown`, a blind spot, and no path, by rule 2 and the spec's last rule. That's the
  answer with the capability, or if A leaves its three descriptors open.
- What it did: `lab: stale`, with no blind spot, and it printed `run/lab.fifo`.

**7. Two more ways for a service to be live after its socket was replaced.**
- Input: A works in `run`, binds `lab.sock` by that relative name, and then moves to `run/data`. Remove
  the socket, and start B just as A. Run `leftovers run A B`.
- Right answer: lab isn't live. A was inspected, so none of rule 5's exceptions applies.
- What it did: `lab: live`. It blamed a service `data` for a `data/lab.sock` that never existed, so the
  exit status was 1. NOTES.md's line on looking up a socket's name gives this answer, against rule 5.
- Also: A writes `run/lab/lab.pid`, and binds the full name of `run/lab/api.sock`. Rename that to
  `api.sock.old`, and put a link to B's socket, outside `run`, in its place. Clients now reach B, but lab
  is live, with exit status 0.

**8. A socket that's properly closed during the survey is said to have been removed under its owner.**
- Input: A is a healthy lab in `run/lab`. Its client B binds a datagram socket `run/lab/reply` by its
  full name, waits 5 ms, closes it, only then removes it, waits 20 ms, and does it again.
- Right answer: live, or unknown, as for any service that changes during the survey.
- What it did: in 3 of 500 runs, `lab: inconsistent`, with `lab/reply: replaced or removed under process
  B, which still has the old socket`. That was never true.

**9. Supplying a process's threads takes time that grows as their number squared.**
- Input: A has 3,000 idle threads and one lock. Run `leftovers run $(ps -L -o tid= -p A)`. NOTES.md
  allows threads' numbers as PIDs.
- Right answer: the same verdict in seconds. With A's number alone it takes 0.08 s.
- What it did: it took 157 s. 1,000 threads took 16 s, and 2,000 took 62 s.

**10. An unsupplied process's lock is overlooked if it's shared with the owner.**
- Input: `run/lab.pid` holds A. Both A and C have a shared `flock` on it, and C isn't supplied.
- Right answer: unknown. NOTES.md says that a file that names an owner "is still unknown if it's locked
  by a process that wasn't inspected".
- What it did: `lab: live`, with no word of the other lock, and exit status 0.

### For the owner to decide
I saw each of these happen. The pages allow them, or don't say.

`--stale-files` prints these, though something may still need them:
- **A live service's idle pipe, if the list gives the service another name and leaves the pipe out.**
  With `laboratory - lab/*.pid lab/*.sock`, `lab/cmd.fifo` is printed. With no list, it's live.
- **A data file that the list names, if it holds a number.** With `lab - lab/port`, the number is taken
  for a dead process's. A healthy lab is then inconsistent, and `lab/port` is printed.
- **A pipe that a supplied process has open only in a thread with its own descriptor table,** or that's
  on its way through a socket to be received. README.md names only the first.

These are called live, with exit status 0:
- **A service whose pipe was removed or replaced under its reader.** If it has a lock too, a new pipe
  `dates from its owner's lifetime`, though no client can get through. README.md doesn't name this gap.
- **Two running launches that both have the same pipe open for reading, or the same unlocked file open
  for writing,** even if the number names only one. With such a lock file and no number, each may also
  have a socket of its own. The proved rule allows this, but NOTES.md says that an entry that's owned by
  another launch makes the service inconsistent.
- A second launch, after the first one's lock was removed, if the first wasn't supplied or had linked its
  lock into place. And a crashed service whose pipe a client reads.

And three small ones:
- A healthy service is inconsistent if it binds a relative name elsewhere, and then moves into FOLDER.
- If `--services` is given twice, the first list is dropped without a word.
- The totals are spelled in two ways: `20,000 services: 0 live, 20000 stale`.

Bug 1 also happens to a process that has made `run/lab` its root, and has bound `/api.sock`.

### Tried, with nothing wrong
- PROGRAM through three links, during and after an upgrade as dpkg makes one, after two upgrades, and
  with its folder removed and made again. After a link is pointed at a new version, it's unknown.
- A service whose threads and descriptors keep coming and going, 500 times.
- A socket's name of 108 bytes, and file names with the code points that stand for bytes that aren't UTF-8.
- A limit of 3 to 13 open files, and 20,000 paths through slow pipes that don't block.

Not tried: containers, other mounts, other users, a clock that's really set, and the whole of `ps -e`.
