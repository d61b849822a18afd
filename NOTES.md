# Notes

## Rules that must always hold
1. **The survey disturbs nothing.** It never connects to a socket, opens a named pipe, sends a signal,
   or changes or removes a file. The one exception is a lease that's taken during the survey on a lock
   file, a process number file or LIST. Reading that file can make the kernel signal the lease's holder.
2. **Nothing is called stale while it may be in use.** That's while a process is seen to have it open,
   locked or bound, while a supplied process couldn't be inspected, or while part of it couldn't be
   read. To print a file with `--stale-files` is to call it stale, here and in rule 3. That option prints
   every entry of a stale service once, and nothing of a live or unknown service.
3. **A file is never stale while its writer may still run.** That's any file that may have been written
   while the process or thread that it names was running. The exception is a clock that was set forward
   after that started, if the service doesn't hold the file and /proc has no record of it from before.
4. **A matching number alone never makes a service live,** whether it's a process's or a thread's. Nor
   does writing to a pipe, with no other evidence. A PROGRAM never makes a service live by a reused
   number, and never decides whether it's stale.
5. **A service that has lost a file under a living process is never live or stale,** unless that process
   has the new file in the same way too. This is about a socket that was replaced under its owner. It's
   also about a lock file or a process number file that an inspected process has locked, and a pipe that
   one reads, once that's replaced or removed. The exceptions are:
   - A socket that was bound under a temporary name, or from another network namespace.
   - A socket with a relative name, if its owner wasn't inspected or has moved within FOLDER since, or
     the owner's working folder was renamed.
   - A socket with a full name that no longer leads into FOLDER.
   - A socket that was renamed, if something that isn't an entry, such as a link, took its place.
   - A locked file or a pipe that was opened by another name, or that was renamed or had its folder
     renamed, even if it was then removed or made again.
6. **A service whose files come from two launches is never live,** whatever its PROGRAM is, unless:
   - It has no number and no owned lock, and only its sockets and pipes have unrelated owners.
   - Both launches read the same pipe, have the same unlocked file open for writing, or share a lock.
   - The first has lost its files in a way that rule 5 excepts.
7. **Debris is called stale when every supplied process was inspected,** even if its process number has
   gone to a newer supplied process, or to a newer thread of one. The exceptions are:
   - An unlisted service with only idle pipes and blank lock files, if they may be a neighbor's. It's
     never stale in a live service's home, unless that's sticky or named `lock`.
   - An unused pipe or socket whose user the kernel may be hiding.
   - A service that a socket's name wrongly points to.
   - A file that rule 3 protects after the clock was set forward.
8. **Every socket, pipe, lock file and process number file is reported exactly once,** with its evidence,
   whatever the list says.

## Other rules
These are the ones that neither SPEC.md nor README.md gives.

### Entries
- Sockets and pipes are known by their type. A regular file is a process number file if it's named
  `pid` or ends in `.pid`, `-pid`, `_pid` or `.pidfile`. It's a lock file if it's named `lock`, ends in
  `.lock`, `-lock`, `_lock`, `.lockfile` or `.lck`, or begins with `LCK..`. Names and endings may be in
  either case, apart from `LCK..`.
- Links in the folder aren't followed or reported. Other file systems in it are named, not entered.
- Either kind of file names a process if its first line is a number from 1 to 4,194,304. A blank
  file names nobody. One that has anything else in it, or can't be read, is unknown unless a process
  owns it.
- A subfolder that has gone is one service, even if it was a shared one.
- A service is in the home of each path that it has a line for, even one that was removed, changed or
  couldn't be examined. If several in a home aren't stale, its idle files' lines name the first.

### Processes and their numbers
- At least one PID is required, so that a failed `pgrep` can't make everything look stale.
- A process counts as inspected after two looks in a row with no exec between them. It's a blind spot
  if six looks don't give that, if the thread that's looked through exits, or if the survey is denied
  even one of its threads. Without CAP_SYS_PTRACE, that goes for kernel threads too.
- Processes that weren't supplied aren't inspected. But if the kernel says that a socket is bound, a
  file is locked or a named process or thread exists, the service isn't called stale.
- A zombie isn't running, unless some of its threads are.
- A number counts as reused if its process started over two seconds after the file was last written.
- The evidence names a supplied process's thread as `thread 9283 of process 9280 (java)`. Any other
  thread is reported as a process that exists but wasn't supplied.
- A thread's number that's supplied as a PID, without its process, is taken for a process's. It
  doesn't supply the other threads.

### Owners and launches
- While a file is locked, a process that merely has it open for writing doesn't own it.
- A stream socket that's connected doesn't show ownership, even if it's a client that bound its own.
- A pipe's writer that doesn't own it counts as merely having it open, and makes no other writer an
  owner. The pipe's line says "only for writing" if such writers are its only holders.
- Two processes are of one launch if one descends from the other, by way of supplied processes.
  Descent from process 1 doesn't count.
- The first of a service's files to name an owner, or an owner's relative, stands for its launch. If
  none does, the first lock file or process number file that's owned stands for it. An entry that's
  owned by another launch, or names one, makes the service inconsistent, unless the first launch owns
  that entry too and it names no other.
- A file that names an owner is still unknown if it's locked by a process that wasn't inspected,
  unless an inspected process has a lock on it too.
- An unused pipe or blank lock file leaves a service live if it dates from an owner's lifetime. If
  it's older than every owner, it's from an earlier launch, and the service is inconsistent.
- A service that changes during the survey is unknown, whatever else was seen. Otherwise
  inconsistent comes before unknown.

### Files that were replaced or removed
- A socket's name is looked up from its owner's present root and working folder, or from where they
  were if they've been removed. If that leads neither to the socket nor into the surveyed folder, or
  the owner wasn't inspected, the survey guesses. It tries a full name from its own root. It matches
  an inspected owner's relative name, or one through /proc/self, with each socket of the same last
  name. A service that a guess points to is unknown, even if the socket was really a namesake
  elsewhere on that disk.
- A removed file or pipe gets one line for each inspected process that still has it locked or reads
  it, even if its service has no entry or subfolder left. Shared locks and record locks count, and
  leases don't. A pipe that's open for both reading and writing counts.
- Such a file counts as removed once the name that it was opened by is, even if it has other links. If
  its folder can't be examined, the service is unknown. If the kernel can't give its name, which
  happens beyond 4,095 bytes, its holder counts as uninspected.
- A pipe counts as replaced if anything at all is at its path, even a regular file, a link or a folder.

### The list
- LIST may be a link to a regular file, and may have any size. Its white space is ASCII's. A `#`
  after a line's first word begins no comment, and only `*` is special in a PATH.
- If `--services` is given twice, the last list counts.
- A PATH without `*` makes a lock file on any line, even if an earlier line takes that file.
- A group that joins a listed service by its name is listed, so it can be stale in any home.
- A part that couldn't be examined goes to every listed service whose PATH could lead to or into it,
  and not just the first. It also stays where it would be without the list. No service has it twice.
- A hard link to PROGRAM is the same file. PROGRAM is looked up from the survey's root, so a
  container's own file of that name is a namesake. An executable still counts if a link has taken its
  place, or its folder's.
- A thread's number, or a number inside a container, is confirmed by its process's program.
- If two unrelated processes own files by the listed program, the later file's line names its process
  and says that it isn't from the same launch.

### The output
- An inconsistent service's stale files are printed even if another part of it couldn't be examined,
  or an older file at the same path was replaced under its owner.
- A closed standard error counts as a lost report, so hide the report with `2>/dev/null`, not `2>&-`.
- Times are in UTC. The report escapes control characters, backslashes and bytes that aren't UTF-8.
