// Tells which of the listed programs a process runs. Nothing here fails: a program or an executable
// that can't be found out just doesn't count, so that it can't keep a service from being stale.
import file_details
import ./entries { FileId }
import ./kernel_names { Trail, name_before_removal, target_of, trail_of }
import ./lookups
import ./proc_files { in_proc }

// Each list holds PROGRAMs, as the list of services spells them.
pub type Programs {
  by_file: Map<FileId, List<Text>>,
  by_place: Map<Trail, List<Text>>,  // where an executable may have been, before it was removed
}

pub fn Programs.empty() -> Programs { Programs { by_file: Map(), by_place: Map() } }

pub fn Programs.find(paths: Set<Text>) -> Programs {
  var programs = Programs.empty()
  for path in paths {
    if (lookups.id_of("self/root{path}") catch _ { none }) is some(file) {
      programs.by_file.get_or_insert(file, []).push(path)
    }

    programs.add_places(path) catch _ {}
  }

  programs
}

// Any link on the program's way may have taken the place of the executable, or of its folder.
fn Programs.add_places(edit self, program: Str) {
  var name = Text(program)
  for _ in 0..=lookups.most_links {
    place = trail_of("self/root", name)
    @by_place.get_or_insert(place, []).push_unique(program)

    parts = lookups.parts_of(name)
    (next, after) = place.rest.cut('/')
    folder = parts[..parts.size - lookups.parts_of(place.rest).size].join("/")
    link = "self/root/{folder}/{next}"
    if file_details.metadata(in_proc(link), false)?.kind is not some(:link) { return }
    target = target_of(link)
    name = "{if target.starts_with("/") { "" } else { folder }}/{target}/{after else ""}"
  }
}

// `view` is the process's folder in /proc.
pub fn Programs.run_by(self, view: Str) -> List<Text> {
  if @by_file.is_empty() and @by_place.is_empty() { return [] }

  file = (lookups.id_of("{view}/exe") catch _ { none }) else return []
  by_file = @by_file.get(file) else []
  place = (former_place(view) catch _ { none }) else return by_file
  by_file + (@by_place.get(place) else [])
}

// Returns where the process's executable was, if it has been replaced or removed.
fn former_place(view: Str) -> Trail? {
  (root, name) = try name_before_removal(view, "exe")
  trail_of(root, name)
}
