# Reviews

## 2027-01-09, at fbfe55d

I ran the built program on real processes, and found three bugs. In each, a supplied process has lost
its socket, and the survey doesn't say so. No file that a supplied process had open, locked or bound
was ever printed as stale.

### Bugs
FOLDER is `run`. A and B are unrelated, running, supplied and can be inspected.

**1. A running service is called stale, or live, once the folder that it works in is removed.**
- Input: A works in `run/lab`, binds `api.sock` by that relative name, and never moves. Make a blank
  `run/lab.lock` and a pipe `run/lab.fifo`, which A doesn't keep open. Lab is live. Now `rm -r run/lab`,
  and run `leftovers --stale-files run A`.
- Right answer: `lab: inconsistent`, with `lab/api.sock: replaced or removed under process A`, and no
  path printed. README.md's table says so, and its exception for a relative name is for an owner that
  "has moved since". The program gives that answer if A bound the full name.
- What it did: `lab: stale`, with no word of A, and it printed `run/lab.fifo` and `run/lab.lock` for
  `rm`. If A has `lab.lock` locked instead, and there's no pipe, it says `lab: live` and exits with 0,
  though no client can reach lab. If all of lab's files were in the folder, it reports nothing and
  exits with 0.

**2. Two living launches are called live, if the first one's folder was moved aside.**
- Input: A works in `run/lab`, writes `lab.pid` there and binds `api.sock` by that relative name.
  `mv run/lab lab.old; mkdir run/lab`. B starts just as A did. Run `leftovers run A B`.
- Right answer: inconsistent, or at least unknown, and exit status 1. B's socket has taken the path of
  A's, and rule 5 of NOTES.md excepts a relative name only in a process that wasn't inspected. With
  full names it's inconsistent, and with `rm -r` in place of `mv` it's unknown.
- What it did: `lab: live`, with no word of A, and exit status 0.

**3. A socket that was bound by a full name is lost unnoticed, if that name no longer leads into FOLDER.**
- Input: A locks `run/lab.lock`, and binds the full name of `run/lab/api.sock`. Remove `run/lab`, and
  put a link to a folder outside `run` in its place. B binds the same full name. Run `leftovers run A B`.
- Right answer: not live, and exit status 1. A's socket was replaced, and none of rule 5's exceptions
  applies. A removed lock is traced in just this case.
- What it did: `lab: live`, with only the lock's line, and exit status 0. These are live too:
  - The same without B, and with a regular file or a dangling link in the folder's place.
  - A binds `var-run/lab.sock` by its full name, where `var-run` is a link to `run`. The link is
    removed, and B replaces `run/lab.sock`.
  - A binds `/proc/A/fd/N/lab.sock`, where N is open on `run`, and B replaces `run/lab.sock`.
  - A locks `run/lab.lock` and binds `/proc/self/fd/N/lab.sock`, and the socket is then removed.

### For the owner to decide
README.md or NOTES.md allows each of these, and I saw each happen. They matter more now that the
README's command removes whatever is printed.

`--stale-files` prints these, though something may still need them:
- **A live service's idle pipe and blank lock, if they're grouped apart from it.** `pacs/` is live with
  an idle `commands.fifo` and `queue.lock`. Add one dead `pacs/import.pid`, and the folder is shared,
  so both are printed. So is `lab/locks/db.lock` under a live `lab/`, and an idle `lab.fifo` whose
  `lab.pid` is a link to a running process's number.
- **Files that are never meant to be open.** A blank lock that works just by existing, as a shell's
  `set -C; : > backup.lock` makes, is printed while its job runs. So is a copy that I made of systemd's
  placeholders, `systemd/inaccessible/fifo` and `sock`. A list has no way to say "leave these alone".
- **A pipe whose reader is stopped while it waits to open it.** With `cat lab.fifo` waiting, the pipe
  is unknown. After a SIGSTOP it's stale, with no blind spot.
- **A lock file that a supplied process has only mapped,** and a pipe or unlocked file that's open only
  in a process that wasn't supplied, such as one that started after `ps` ran.
- **A number file whose first line is dead,** while its second names a running process.
- **A running service's own number file, if it looks older than the process,** as after the clock is
  set forward. It's printed even when the process that it names has the service's socket bound. I
  backdated the file, and didn't set the clock.

These are called live:
- A second launch, after the first one's lock file was renamed, or after its socket was replaced if
  that was bound under a temporary name, or by a relative name in a process that wasn't supplied.
- A service whose socket was removed, if it bound a relative name and then changed its folder.

And two more:
- A lease that's taken during the survey gets its holder a signal. It did in 3 of 8 tries.
- If the program alone is killed while it writes over 1 MiB of paths, the last can be cut short, and
  xargs passes it on. I got `./laborat`. `rm` would take a file that has such a name. Neither
  README.md nor NOTES.md warns of this.

### Tried, with nothing wrong
- FOLDER as `link/../run`, `~`, `-`, empty, a file, and with odd bytes. A full or closed output.
- Odd names, a tree deeper than 4,096 bytes, hard links, odd numbers, and times at the ends of 64 bits.
- Lists with a byte order mark, zero bytes, brackets, `**` and odd PROGRAMs.
- All kernel threads and the survey itself as PIDs, a process with some 25 odd descriptors, open file
  description locks, a lock with 150 waiters, and a client that bound its own socket.
- Size: 600 workers that share 500 sockets take 4.5 s, and 10,000 lines like `pg/*5432*` take 8 s.
  30,000 record locks elsewhere on the machine take 2 s, and 100,000 take 23 s.

Not tried: containers, other mounts, other users, a clock that's really set, a thread with its own
descriptor table, upgrades of a PROGRAM, and the other gaps that README.md names.
