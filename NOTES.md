# Notes

## Open questions about the spec
- **What is a service?** The spec doesn't say how entries are grouped. They go by folder and by
  name, as README.md says, so a service that spreads unrelated names over the top folder shows as
  several.
- **Is a process number with a fitting start time enough to be live?** Here it isn't. A service that
  leaves only a process number file, and doesn't keep it open, is unknown while that process runs.
- **Which uninspected processes "might be using" a file?** Here all of them, since any process can
  inherit a file or be sent one. So one such process keeps every service from being stale.
- **What about processes that weren't supplied?** They aren't inspected. But if the kernel says that
  a socket is bound, a file is locked or a named process exists, the service isn't called stale.

## Rules that must always hold
1. The survey disturbs nothing. It never connects to a socket, opens a named pipe, signals a process
   or changes a file.
2. Nothing is called stale while a supplied process that couldn't be inspected might be using it.
3. Nothing is called stale while a process is seen to use it, or while part of it couldn't be read.
4. A matching process number alone never makes a service live.
5. A service whose socket was replaced under a living owner, or whose files come from two launches,
   is never called live.
6. Debris is called stale when every supplied process was inspected, even if its process number has
   gone to a newer process.
7. Every socket, pipe, lock file and process number file is reported once, with its evidence.
