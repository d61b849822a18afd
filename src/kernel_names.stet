// Follows the names that links in /proc give. A file that was removed keeps the name that it had,
// with a mark at the end.
import file_details
import io
import system
import unix { Metadata }
import ./entries { FileId }
import ./kernel { Kernel }
import ./lookups { Place }
import ./proc_files { in_proc, metadata_in_proc }
import ./proc_text

pub const mark = " (deleted)"

// The last folder that's left on a file's way, and the rest of its name.
pub data Trail { folder: FileId, rest: Text }

// Where a removed file was.
pub data FormerName {
  name: Text,     // its full name, as the kernel spells it
  trail: Trail?,  // none if the survey may not enter a folder on the way
}

pub fn FormerName.of(root: Str, name: Str) -> FormerName {
  FormerName { name, trail: trail_of(root, name) catch io.Error { reason: :denied, .. } { none } }
}

// Returns where a place was, if the working folder or the root that it starts from has been
// removed. `view` is the process's folder in /proc.
pub fn former_name_of(view: Str, place: Place) -> FormerName? {
  (link, way) = place.folder.trim_prefix("{view}/").cut('/')
  (root, start) = try name_before_removal(view, link)

  // The way to a place goes through no links, so each .. takes off one part.
  var parts = lookups.parts_of(start)
  for part in lookups.parts_of(way else "") + place.rest {
    if part == ".." { _ = parts.pop() } else { parts.push(part) }
  }

  FormerName.of(root, "/{parts.join("/")}")
}

// If a process's exe, cwd or root has been removed, returns the root of names and the name it had.
pub fn name_before_removal(view: Str, link: Str) -> (Text, Text)? {
  file = try metadata_in_proc("{view}/{link}")
  target = target_of("{view}/{link}") catch e {
    if e is :name_too_long and file.links > 0 { return none }
    fail e
  }

  name = try target.strip_suffix(mark)
  root = root_of_names(view, Kernel.mount_of("/proc/{view}/{link}"))

  // The mark may be part of the file's real name.
  if file.links > 0 and is_named("{root}{target}", file) { none } else { (root, Text(name)) }
}

pub fn target_of(link: Str) -> Text { system.decode_file_name(Kernel.link_in_proc(link)) }

// A name that the survey may not look up is taken for real, unless it's too long to be.
pub fn is_named(path: Str, file: Metadata) -> Bool {
  found = file_details.metadata(in_proc(path), false) catch e {
    if e.reason is not :denied | :invalid { fail e }
    return e.reason is :denied
  }

  found is some(metadata) and metadata.is_same_file(file)
}

// The kernel spells a name from the survey's root if the file is on one of the survey's mounts.
// Otherwise it starts from the top of the file's mounts, which may be above its process's root.
pub fn root_of_names(view: Str, mount: Int) -> Text {
  is_ours = proc_text.mount_device(io.read("/proc/self/mountinfo"), mount) is not none
  if is_ours { return "self/root" }

  depth = lookups.parts_of(target_of("{view}/root")).size
  "{view}/root{"/..".repeat(depth)}"
}

// The kernel's names go through no links, so a link on the way has taken a removed folder's place.
pub fn trail_of(root: Str, name: Str) -> Trail {
  parts = lookups.parts_of(name)
  var path = Text(root)
  var folder = lookups.id_of(root) else fail io.error(in_proc(root), :missing)
  var reached = 0
  while reached < parts.size - 1 {
    path.add("/{parts[reached]}")
    found = file_details.metadata(in_proc(path), false) else break
    if found.kind is not :folder { break }
    folder = FileId.of(found)
    reached += 1
  }

  Trail { folder, rest: parts[reached..].join("/") }
}
