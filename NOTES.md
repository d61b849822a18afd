# Notes

## Open questions about the spec
- **May the survey read number files, if a lease can be taken at any moment?** Opening a leased file
  sends its holder SIGIO, which ends a program that doesn't expect it. Files that are listed as leased
  aren't opened, but a lease can come just after that, and then rule 1 is broken. Linux has no safe
  way to read one, so the alternative is to read no numbers. They're read.
- **Does locking a pipe show that its writer owns it?** Clients often lock a pipe to take turns at
  writing, so it doesn't. Such a pipe is unknown, like any other that's only written to.
- **Should more than a process's open files be searched?** A file that's only mapped, or is open in a
  thread with its own descriptor table, is stale unless it's locked or names the process. Seeing those
  means reading each process's maps and each thread's descriptors, which is slow for a large server.
- **May the survey borrow a process's socket, to ask which file it's bound to?** It doesn't, as that
  comes close to breaking rule 1, so it goes by the name that was bound. That misses rule 5 for a
  socket that was renamed into place and then replaced: the temporary name is reported, and the
  service may be live. And an owner that binds a relative name elsewhere, and then moves into the
  folder, is wrongly said to have lost a socket there.
- **Does a number file's second line name a process?** Some servers list one on each line, and others
  put a port or a time there. Only the first counts, so a file can be stale while a later one runs.
- **When did a thread start, if the clock was set forward while its process ran?** Nothing says
  whether that came before or after the thread's start, so rules 6 and 8 can clash. Rule 8 wins: the
  thread's start is put back by as much as its process's is. So such debris may stay unknown.
- **Is an unused pipe or socket debris, if the kernel may be hiding its user?** Every supplied
  process may have been inspected, and yet one is waiting to open some pipe, or has a socket that
  can't be traced, or the kernel won't list its sockets. Then rule 6 gives way to "never stale": a
  service with that kind of entry is unknown. All other debris is still stale.
- **Are sockets and pipes with unrelated owners two launches, if there's no lock or number?** A folder
  such as /run/user/1000 is like that when all is well, and nothing tells it from two launches. So
  rule 5 isn't applied to it, and it's live.

## Rules that must always hold
1. The survey disturbs nothing. It never connects to a socket, opens a named pipe, signals a process
   or changes a file.
2. Nothing is called stale while a supplied process that couldn't be inspected might be using it.
3. Nothing is called stale while a process is seen to use it, or while part of it couldn't be read.
4. A matching number alone, whether a process's or a thread's, never makes a service live.
5. A service whose socket was replaced under a living owner, or whose files come from two launches,
   is never called live.
6. Debris is called stale when every supplied process was inspected, even if its process number has
   gone to a newer process, or to a newer thread of a supplied one.
7. Every socket, pipe, lock file and process number file is reported once, with its evidence.
8. A file that may have been written while the process or thread that it names was running is never
   stale, so long as that still runs.
9. A service is never live or stale while an inspected process has a removed lock file or process
   number file of it locked, unless that process has locked the new one too.
10. Writing to a pipe, with no other evidence, never makes a service live, and a pipe that's seen
    open is never stale.

## Other rules
- At least one PID is required, so that a failed `pgrep` can't make everything look stale.
- Any supplied process that couldn't be inspected might be using any file, so one such process keeps
  every service from being stale.
- Processes that weren't supplied aren't inspected. But if the kernel says that a socket is bound, a
  file is locked or a named process or thread exists, the service isn't called stale.
- Sockets and pipes are known by their type. A regular file is a process number file if it's named
  `pid` or ends in `.pid`, `-pid`, `_pid` or `.pidfile`. It's a lock file if it's named `lock`, ends in
  `.lock`, `-lock`, `_lock`, `.lockfile` or `.lck`, or begins with `LCK..`. Others are passed over.
- Links in the folder aren't followed or reported. Other file systems in it are named, not entered.
- Either kind of file names a process if its first line is a number from 1 to 4,194,304. A blank
  file names nobody. One that has anything else in it, or can't be read, is unknown unless a process
  owns it.
- A number counts as reused if its process started over two seconds after the file was last written.
  With a start that fits, and no open file to confirm it, the number is only unknown.
- The number of a supplied process's thread is judged like the process's own, but by the thread's
  start. The evidence names its bearer as `thread 9283 of process 9280 (java)`. A thread of a process
  that wasn't supplied is reported as a process that exists but wasn't supplied.
- A thread's number that's supplied as a PID, without its process, is taken for a process's. It
  doesn't supply the other threads.
- A number also matches a supplied process, or a thread of one, that has it inside a container.
- A zombie isn't running, unless some of its threads are.
- Two processes are of one launch if one descends from the other, by way of supplied processes.
  Descent from process 1 doesn't count.
- The first of a service's files to name an owner, or an owner's relative, stands for its launch. If
  none does, the first lock file or process number file that's owned stands for it. An entry that's
  owned by another launch, or names one, makes the service inconsistent.
- A file that names an owner is still unknown if it's locked by a process that wasn't inspected.
- While a file is locked, a process that merely has it open for writing doesn't own it.
- A process that has a pipe open only for writing owns it only if it, or a process of its launch,
  owns one of that service's entries in another way, or is named by one with a number that wasn't
  reused. Any other writer counts as merely having it open, and makes no other writer an owner.
- A pipe's line says "only for writing" if such writers are its only holders.
- An unused pipe or blank lock file leaves a service live if it dates from an owner's lifetime. If
  it's older than every owner, it's from an earlier launch, and the service is inconsistent.
- A socket's name is looked up from its owner's present root and working folder. If that leads neither
  to the socket nor into the surveyed folder, or the owner wasn't inspected, the survey guesses. It
  tries a full name from its own root. It matches an inspected owner's relative name, or one through
  /proc/self, with each socket of the same last name. A service that a guess points to is unknown,
  even if the socket was really a namesake elsewhere on that disk.
- A removed lock file or process number file makes its service inconsistent, even if no entry or
  subfolder is left. Each inspected process that still has it locked gets one line, unless it has
  locked the file now at that path too. Shared locks and record locks count, and leases don't.
- A locked file counts as removed once the name that it was opened by is, even if it has other links.
  If its folder can't be examined, the service is unknown. If the kernel can't give its name, which
  happens beyond 4,095 bytes, its holder counts as uninspected.
- A subfolder that has gone is one service, even if it was a shared one.
- A stream socket that's connected doesn't show ownership, even if it's a client that bound its own.
- A service that changes during the survey is unknown, whatever else was seen. Otherwise
  inconsistent comes before unknown.
- Times are in UTC. Control characters, backslashes and bytes that aren't UTF-8 in names are escaped.
