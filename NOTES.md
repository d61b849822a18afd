# Notes

## Open questions about the spec
- **Is a pipe that's renamed aside, and then made again, "replaced under its reader"?** The kernel keeps
  only a file's latest name, so the survey can't tell that the reader ever had the old one. The new
  pipe can then be stale, and rule 16 has that exception.
- **Should a blank process number file count as a blank lock file in a home?** The ticket names only
  pipes and lock files, so it doesn't, and its service can be stale in any home.

## Rules that must always hold
1. The survey never connects to a socket, opens a named pipe, sends a signal or changes a file. It
   disturbs nothing, with one exception: if a lease is taken on a lock file, a process number file
   or LIST during the survey, reading that file can make the kernel signal the lease's holder.
2. Nothing is called stale while a supplied process that couldn't be inspected might be using it.
3. Nothing is called stale while a process is seen to use it, or while part of it couldn't be read.
4. A matching number alone, whether a process's or a thread's, never makes a service live.
5. A service whose socket was replaced under a living owner is never called live, unless:
   - The socket was bound under a temporary name, or from another network namespace.
   - Its name was relative, and its owner wasn't inspected or has moved within FOLDER since, or the
     owner's working folder was renamed.
   - Its name was a full one that no longer leads into FOLDER.
   - It was renamed, and something that isn't an entry, such as a link, took its place.

   Nor is one whose files come from two launches, unless:
   - It has no number and no owned lock, and only its sockets and pipes have unrelated owners.
   - Both launches read the same pipe, have the same unlocked file open for writing, or share a lock.
   - The first has lost its files in a way that's excepted here, or in rule 9 or 16.
6. Debris is called stale when every supplied process was inspected, even if its process number has
   gone to a newer supplied process, or to a newer thread of one. There are four exceptions. After
   the clock was set forward, rule 8 outweighs this one. An unused pipe or socket is unknown if the
   kernel may be hiding its user. A socket's name may wrongly point to the debris's service. And idle
   pipes and blank lock files are unknown if they may be a neighbor's, as README.md's "Homes" says.
7. Every socket, pipe, lock file and process number file is reported once, with its evidence.
8. A file that may have been written while the process or thread that it names was running is never
   stale, so long as that still runs. The exception is a clock that was set forward after it
   started, if the service doesn't hold that file and /proc has no record of it from before.
9. A service is never live or stale while an inspected process has a removed lock file or process
   number file of it locked, unless that process has locked the new one too. The exception is a file
   that was opened by another name, or was renamed or had its folder renamed before it was removed.
10. Writing to a pipe, with no other evidence, never makes a service live, and a pipe that's seen
    open is never stale.
11. Whether a service is stale never depends on its PROGRAM. A PROGRAM never makes a service live by
    a reused number, or with files from two launches.
12. Whatever the list says, every entry that's reported without it is still reported exactly once.
13. `--stale-files` prints every entry of a stale service once, and nothing of a live or unknown
    service. To print a file is to call it stale, so rules 2, 3 and 8 hold for each one.
14. `--stale-files` changes no verdict, and the program itself removes nothing.
15. An unlisted service with only idle pipes and blank lock files is never stale in a live service's
    home, unless that's sticky or named `lock`.
16. A service whose pipe was replaced or removed under an inspected reader is never live or stale,
    unless that reads the new one too. It has the same exception as rule 9, and a pipe that's only
    renamed doesn't count as replaced.

## Other rules
- At least one PID is required, so that a failed `pgrep` can't make everything look stale.
- Any supplied process that couldn't be inspected might be using any file, so one such process keeps
  every service from being stale.
- A process can't be inspected if the survey is denied even one of its threads. Without
  CAP_SYS_PTRACE, that goes for kernel threads too.
- A process counts as inspected after two looks in a row with no exec between them. It's a blind spot
  if six looks don't give that, or if the thread that's looked through exits.
- Processes that weren't supplied aren't inspected. But if the kernel says that a socket is bound, a
  file is locked or a named process or thread exists, the service isn't called stale.
- Sockets and pipes are known by their type. A regular file is a process number file if it's named
  `pid` or ends in `.pid`, `-pid`, `_pid` or `.pidfile`. It's a lock file if it's named `lock`, ends in
  `.lock`, `-lock`, `_lock`, `.lockfile` or `.lck`, or begins with `LCK..`. Any other is passed
  over, unless a PATH without `*` names it, on any line of the list. Then it's a lock file.
- Links in the folder aren't followed or reported. Other file systems in it are named, not entered.
- Either kind of file names a process if its first line is a number from 1 to 4,194,304. A blank
  file names nobody. One that has anything else in it, or can't be read, is unknown unless a process
  owns it.
- A number counts as reused if its process started over two seconds after the file was last written.
  With a start that fits, and no open file or listed program to confirm it, it's only unknown.
- The number of a supplied process's thread is judged like the process's own, but by the thread's
  start. The evidence names its bearer as `thread 9283 of process 9280 (java)`. A thread of a process
  that wasn't supplied is reported as a process that exists but wasn't supplied.
- A thread's number that's supplied as a PID, without its process, is taken for a process's. It
  doesn't supply the other threads.
- A number also matches a supplied process, or a thread of one, that has it inside a container.
- A zombie isn't running, unless some of its threads are.
- Two processes are of one launch if one descends from the other, by way of supplied processes.
  Descent from process 1 doesn't count.
- The first of a service's files to name an owner, or an owner's relative, stands for its launch. If
  none does, the first lock file or process number file that's owned stands for it. An entry that's
  owned by another launch, or names one, makes the service inconsistent, unless the first launch owns
  that entry too and it names no other.
- A file that names an owner is still unknown if it's locked by a process that wasn't inspected,
  unless an inspected process has a lock on it too.
- While a file is locked, a process that merely has it open for writing doesn't own it.
- A process that has a pipe open only for writing owns it only if it, or a process of its launch,
  owns one of that service's entries in another way, or is named by one with a number that wasn't
  reused. Any other writer counts as merely having it open, and makes no other writer an owner.
  Locking the pipe changes none of that.
- A pipe's line says "only for writing" if such writers are its only holders.
- An unused pipe or blank lock file leaves a service live if it dates from an owner's lifetime. If
  it's older than every owner, it's from an earlier launch, and the service is inconsistent.
- A service is in the home of each path that it has a line for, even one that was removed, changed or
  couldn't be examined. If several in a home aren't stale, its idle files' lines name the first.
- A group that joins a listed service by its name is listed, so it can be stale in any home.
- A socket's name is looked up from its owner's present root and working folder, or from where they
  were if they've been removed. If that leads neither to the socket nor into the surveyed folder, or
  the owner wasn't inspected, the survey guesses. It tries a full name from its own root. It matches
  an inspected owner's relative name, or one through /proc/self, with each socket of the same last
  name. A service that a guess points to is unknown, even if the socket was really a namesake
  elsewhere on that disk.
- A removed lock file or process number file makes its service inconsistent, even if no entry or
  subfolder is left. Each inspected process that still has it locked gets one line, unless it has
  locked the file now at that path too. Shared locks and record locks count, and leases don't.
- A locked file counts as removed once the name that it was opened by is, even if it has other links.
  That name follows any renaming. If its folder can't be examined, the service is unknown. If the
  kernel can't give its name, which happens beyond 4,095 bytes, its holder counts as uninspected.
- A lock file that was opened by another name, and then linked into place, is like one that was
  renamed: its removal goes unnoticed.
- A removed pipe gets one line for each inspected process that still has it open for reading, or for
  reading and writing. It counts as removed just as a locked file does. It counts as replaced if
  anything at all is at its path, even a regular file, a link or a folder.
- A subfolder that has gone is one service, even if it was a shared one.
- A stream socket that's connected doesn't show ownership, even if it's a client that bound its own.
- A service that changes during the survey is unknown, whatever else was seen. Otherwise
  inconsistent comes before unknown. But a socket that's made, closed and removed between the two
  listings of the folder may be said to have been removed under its owner.
- LIST may be a link to a regular file, and may have any size. Its white space is ASCII's. A `#`
  after a line's first word begins no comment, and only `*` is special in a PATH.
- A part that couldn't be examined goes to every listed service whose PATH could lead to or into it,
  and not just the first. It also stays where it would be without the list. No service has it twice.
- A hard link to PROGRAM is the same file. PROGRAM is looked up from the survey's root, so a
  container's own file of that name is a namesake.
- An executable that was replaced by a link still counts, and so does one whose folder was.
- A thread's number, or a number inside a container, is confirmed by its process's program.
- If two unrelated processes own files by the listed program, the later file's line names its process
  and says that it isn't from the same launch.
- An inconsistent service's stale files are printed even if another part of it couldn't be examined,
  or an older file at the same path was replaced under its owner.
- A closed standard error counts as a lost report, so hide the report with `2>/dev/null`, not `2>&-`.
- If `--services` is given twice, the last list counts.
- Times are in UTC. The report escapes control characters, backslashes and bytes that aren't UTF-8.
