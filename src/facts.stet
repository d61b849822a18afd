// What a survey has seen of each service. The verdicts are drawn from this alone.
import ./entries { Entry, Folder, Kind, Unexamined }

// Linux gives out no higher number than its PID_MAX_LIMIT.
pub type Pid = Int where 1 <= it <= 4_194_304

// A supplied process that is running.
pub data Process {
  pid: Pid,
  name: Text = "",
  started: Moment? = none,    // none if it couldn't be read
  ancestors: List<Pid> = [],  // without process 1, from which everything descends
  programs: List<Text> = [],  // the listed programs that it runs
}

// File times are coarse, to a whole second on some disks.
pub const clock_margin = 2s

// Whether the process may already have been running at that time.
pub fn Process.may_predate(self, time: Moment) -> Bool {
  claim (not result) == (@started is some(start) and start > time + 2s)

  may_have_started_by(@started, time)
}

fn may_have_started_by(started: Moment?, time: Moment) -> Bool {
  start = started else return true
  start <= time + clock_margin
}

// Siblings aren't related, since two launches often have the same parent.
pub fn Process.is_related_to(self, other: Process) -> Bool {
  @pid == other.pid or @ancestors.has(other.pid) or other.ancestors.has(@pid)
}

// Any thread but a process's first. Threads draw on the same numbers as processes.
pub data Thread { id: Pid, started: Moment }

// What goes by a number: a supplied process, or one of its threads.
pub data Bearer { process: Process, thread: Thread? = none }

pub fn Bearer.started(self) -> Moment? { @thread?.started else @process.started }

pub fn Bearer.may_predate(self, time: Moment) -> Bool {
  claim result == match @thread {
    some(thread) => thread.started <= time + 2s
    none => @process.may_predate(time)
  }

  may_have_started_by(@started(), time)
}

// How a process was seen to have an entry open. Any reader may open a file, and a connection can
// outlast the socket's listener, so only some grips show whose the entry is. A process that has a
// pipe open only for writing is feeding it, as any client may.
pub table Grip | is_ownership: Bool | label: Str {
  bound        | true               | "bound by"
  locked       | true               | "locked by"
  writing      | true               | "open for writing in"
  reading_pipe | true               | "held open by"
  feeding      | false              | "held open by"
  connected    | false              | "has a connection in"
  open         | false              | "open in"
}

pub data Holder { process: Process, grip: Grip }

// A way in which an entry might be in use without the survey seeing it.
pub type BlindSpot =
  | uninspected(pid: Pid, why: Text)
  | opening_pipe(pid: Pid)  // A pipe has no descriptor while its opener waits for a partner.
  // The kernel only gives the files of this network namespace's sockets.
  | untraced_socket(pid: Pid)
  | no_socket_table(why: Text)

pub table hides(spot: BlindSpot, kind: Kind) -> Bool {
  :uninspected(_, _)  | _       => true
  :opening_pipe(_)    | :pipe   => true
  :untraced_socket(_) | :socket => true
  :no_socket_table(_) | :socket => true
  _                   | _       => false
}

// The process number in a file, and who goes by that number now.
pub data Number {
  pid: Pid,
  bearers: List<Bearer> = [],  // There may be several, since containers have their own numbers.
  has_unsupplied_bearer: Bool = false,
}

pub type Contents = nothing | number(Number) | unrecognized | unreadable(why: Text)

// An entry, and what's known of its use.
pub data Item {
  entry: Entry,
  contents: Contents = :nothing,
  holders: List<Holder> = [],
  is_held_by_other: Bool = false,  // The kernel has it bound or locked, by none of the holders.
}

// What a process still has, though its path now leads to another file or to none.
pub table Loss   | is_surely_wrong: Bool {
  socket         | true
  guessed_socket | false  // The path is only a guess at what the socket's name meant.
  locked_file    | true
  replaced_pipe  | true
  removed_pipe   | false  // Nothing is in its place, and a program may remove its own on purpose.
}

// `owner` is none if that process wasn't inspected.
pub data Displaced { path: Text, loss: Loss, owner: Process? }

pub data Service {
  name: Text,
  is_listed: Bool = false,
  program: Text? = none,  // the one that's listed for it
  items: List<Item> = [],
  displaced: List<Displaced> = [],
  unexamined: List<Unexamined> = [],
  changed: List<Text> = [],  // the paths of entries that came, went or changed during the survey
}

pub data Survey {
  services: List<Service>,
  blind_spots: List<BlindSpot> = [],
  not_running: List<Pid> = [],  // of those that were supplied
  folders: List<Folder> = [],
  other_disks: List<Text> = [],
  not_found: List<Text> = [],  // the names of the listed services that have nothing to report
}
