// Looks up a name as a process would. Left to itself, the kernel would do it for the survey, so a
// link or a .. could leave the process's root, and /proc/self would be the survey.
import file_details
import system
import ./entries { FileId }
import ./proc_files { in_proc, metadata_in_proc }

pub const most_links = 40  // MAXSYMLINKS

// `folder` is as far as the name leads, short of its last part, as a path below /proc. `rest` is
// the parts after that, which are more than one if a folder has been removed.
pub data Place { folder: Text, rest: List<Text> }

// `view` is the process's folder in /proc. Returns none if the name's links make a loop, or if it
// goes through /proc/self, as the descriptor that it meant has usually been closed since.
pub fn follow(view: Str, name: Str) -> Place? {
  root = "{view}/root"
  var folder = if name.starts_with("/") { copy root } else { "{view}/cwd" }
  var ahead = parts_of(name).reversed(), links = 0
  while ahead.size > 1 {
    part = ahead[ahead.size - 1]
    if part is "self" | "thread-self" and is_same(folder, "{root}/proc") { return none }
    next = if part == ".." and is_same(folder, root) { "{folder}/." } else { "{folder}/{part}" }
    found = file_details.metadata(in_proc(next), false) else break
    if found.kind is not :folder | :link { break }
    _ = ahead.pop()
    if found.kind is :folder {
      folder = next
      continue
    }

    links += 1
    if links > most_links { return none }
    target = system.decode_file_name(file_details.link_target(in_proc(next)))
    if target.starts_with("/") { folder = root }
    ahead.append(parts_of(target).reversed())
  }

  Place { folder, rest: ahead.reversed() }
}

pub fn parts_of(name: Str) -> List<Text> {
  name.split('/').filter(part => part != "" and part != ".").map(part => Text(part))
}

fn is_same(a: Str, b: Str) -> Bool { id_of(a) == id_of(b) }

pub fn id_of(path: Str) -> FileId? { metadata_in_proc(path).map(found => FileId.of(found)) }
