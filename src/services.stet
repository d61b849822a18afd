// Decides which service an entry belongs to, from its path.
import ./entries { Listing }

const socket_and_pipe_endings: List<Text> = [
  ".sock", "-sock", "_sock", ".socket", ".fifo", ".pipe", ".ctl", ".control", ".in", ".out",
]

const endings: List<Text> = entries.pid_endings + entries.lock_endings + socket_and_pipe_endings

// In a shared folder, each file's name says whose it is. Any other folder is one service's.
pub type Grouping { folders: Set<Text>, shared_folders: Set<Text> }

pub fn Grouping.of(listing: Listing) -> Grouping {
  var shared_folders = Set<Text>(), folders_with_pid_file = Set<Text>()
  for folder in listing.folders {
    (_, name) = split_path(folder.path)
    if folder.path == "" or folder.is_sticky or name == "lock" { shared_folders.add(folder.path) }
  }

  for entry in listing.entries {
    if entry.kind is not :pid_file { continue }
    (folder, _) = split_path(entry.path)
    if folders_with_pid_file.has(folder) { shared_folders.add(folder) }
    folders_with_pid_file.add(folder)
  }

  Grouping { folders: Set.of(listing.folders.map(folder => folder.path)), shared_folders }
}

pub fn Grouping.service_of(self, path: Str) -> Text {
  if @folders.has(path) { return path }
  (folder, name) = split_path(path)
  if @shared_folders.has(folder) { entries.join(folder, stem(name)) } else { folder }
}

// Returns the folder and the last name.
fn split_path(path: Str) -> (Str, Str) {
  (before, after) = path.cut_last('/')
  if after is some(name) { (before, name) } else { ("", path) }
}

// Takes off the endings that say what a file is for, so that a.sock.lock goes with a.sock. Other
// dots stay, so that php8.1.pid doesn't go with php8.2.pid.
fn stem(name: Str) -> Str {
  var rest = name
  loop {
    lower = rest.lower_ascii()
    ending =
      endings.first_where(each => each.size < lower.size and lower.ends_with(each)) else return rest
    rest = rest.first_bytes(rest.size - ending.size)
  }
}
