// Finds the sockets, locked files and pipes that a process still has, though their names lead
// elsewhere now.
import system
import ./entries { Entry, FileId, Kind, Listing, last_name }
import ./facts { Displaced, Grip, Loss }
import ./kernel_names { FormerName }
import ./kernel_tables { Translator }
import ./lookups { Place }
import ./proc_files { metadata_in_proc }
import ./processes { Hold, Inspection }
import ./removed_files { RemovedFile }
import ./socket_table { BoundSocket }

// The inspections' sockets have to be traced first. A process gets a blind spot if one of its
// sockets' names can't be looked up. `top` is the surveyed folder's full name.
pub fn find_sockets(
  edit inspections: [Inspection],
  table: [BoundSocket],
  listing: Listing,
  top: Str,
  translator: Translator,
) -> List<Displaced> {
  claim every at, inspection in inspections { inspection.extends((old inspections)[at]) }

  servers = table.filter(socket => not socket.is_connection and translator.is_on_disk(socket.file))
  by_inode = Map.of(servers, socket => (socket.inode, socket))
  places = Places.of(listing, top)

  var displaced = List<Displaced>()
  for edit inspection in inspections {
    var has_untraced = false
    for inode, _ in inspection.sockets {
      socket = by_inode.get(inode) else continue
      lost = places.lost_by(inspection, socket, translator.files_for(socket.file)) catch _ {
        has_untraced = true
        continue
      }

      displaced.append(lost)
    }

    if has_untraced {
      inspection.blind_spots.push_unique(:untraced_socket(inspection.process.pid))
    }
  }

  seen = Set.of(inspections.flat_map(inspection => inspection.sockets.keys()))
  for socket in servers {
    if seen.has(socket.inode) { continue }

    // With no process to ask, a guess by last name would doubt every socket that has a namesake.
    guesses = places.guess_by_full_name(system.decode_file_name(socket.name)) else continue
    for path in guesses {
      if places.is_lost(path, translator.files_for(socket.file), Set()) {
        displaced.push(Displaced { path, loss: :guessed_socket, owner: none })
      }
    }
  }

  displaced
}

// `top` is the surveyed folder's full name.
pub fn find_files(
  inspections: [Inspection],
  listing: Listing,
  top: Str,
  translator: Translator,
) -> List<Displaced> {
  spec known = Places.of(listing, top)

  // A lock that was traced to the folder is reported, unless its process has locked the new file
  // too, or that can't be seen.
  claim every inspection in inspections {
    every lock in inspection.removed_files {
      if lock.kind is not :pipe
          and translator.is_on_disk(lock.file)
          and known.path_of_removed(lock) is some(path) {
        result.has(Displaced { path, loss: :locked_file, owner: inspection.process })
          or known.is_out_of_sight(path)
          or any entry in listing.entries {
            entry.path == path and inspection.holds.has(Hold { file: entry.id, grip: :locked })
          }
      }
    }
  }

  // So is a pipe, unless its process reads the new one too. It was replaced if the path is taken.
  claim every inspection in inspections {
    every pipe in inspection.removed_files {
      if pipe.kind is :pipe
          and translator.is_on_disk(pipe.file)
          and known.former_path(pipe.former) is some(path) {
        result.has(Displaced {
          path,
          loss: if is_taken(path, listing) { :replaced_pipe } else { :removed_pipe },
          owner: inspection.process,
        })
          or known.is_out_of_sight(path)
          or any entry in listing.entries {
            entry.path == path and inspection.holds.has(Hold { file: entry.id, grip: :pipe_end })
          }
      }
    }
  }

  places = Places.of(listing, top)
  inspections.flat_map(inspection => places.files_lost_by(inspection, translator))
}

spec fn is_taken(path: Text, listing: Listing) -> Bool {
  (any entry in listing.entries { entry.path == path })
    or (any folder in listing.folders { folder.path == path })
    or listing.other_disks.has(path)
    or listing.passed_over.has(path)
}

// The paths in the surveyed folder, indexed for each way of looking a socket or a removed file up.
type Places {
  top: Text,
  folders: Map<FileId, Text>,
  files: Map<Text, FileId>,
  others: Set<Text>,  // whatever isn't an entry
  sockets_by_last_name: Map<Text, List<Entry>>,
  unexamined: Set<Text>,
  lock_paths: Set<Text>,
}

fn Places.of(listing: Listing, top: Str) -> Places {
  claim every path, file in result.files {
    any entry in listing.entries { entry.path == path and entry.id == file }
  }

  claim every path: Text {
    (result.files.has(path) or result.others.has(path)) == is_taken(path, listing)
  }

  sockets = listing.entries.filter(entry => entry.kind is :socket)
  Places {
    top,
    folders: Map.of(listing.folders, folder => (folder.id, folder.path)),
    files: Map.of(listing.entries, entry => (entry.path, entry.id)),
    others: Set.of(
      listing.folders.map(folder => folder.path) + listing.other_disks + listing.passed_over
    ),
    sockets_by_last_name: sockets.group_by(entry => last_name(entry.path)),
    unexamined: Set.of(listing.unexamined.map(part => part.path)),
    lock_paths: listing.lock_paths,
  }
}

// Returns the paths at which the process has lost this socket, or may have. `own` is the socket's
// file, if that's in the surveyed folder.
fn Places.lost_by(
  self,
  inspection: Inspection,
  socket: BoundSocket,
  own: [FileId],
) -> List<Displaced> {
  Inspection { process, view, holds, .. } = inspection
  name = system.decode_file_name(socket.name)

  // The process may have changed its root or its working folder since it bound the name.
  (paths, loss) = match @look_up(view, name, socket) {
    some(found) => (found, Loss.socket)
    none => (@guess_by_full_name(name) else @guess_by_last_name(name, own), Loss.guessed_socket)
  }

  paths
    .filter(path => @is_lost(path, own, holds))
    .map(path => Displaced { path, loss, owner: copy process })
}

// Returns the path in the folder, if any, that a socket's name has for its process. Returns none if
// the name leads neither to the socket nor into the folder.
fn Places.look_up(self, view: Str, name: Str, socket: BoundSocket) -> List<Text>? {
  place = try lookups.follow(view, name)
  if not is_from_our_root(name, place) {
    if @path_of(place) is some(path) { return [path] }
    if is_file_of(place, socket) { return [] }
  }

  // Every name breaks off in a root that was removed, so it takes more to show that one is ours.
  path = try @former_path(try kernel_names.former_name_of(view, place))
  if @fits_our_root(name, socket) catch _ { false } { none } else { [path] }
}

// Whether a name leads to the socket or into the folder, from the survey's own root.
fn Places.fits_our_root(self, name: Str, socket: BoundSocket) -> Bool {
  name.starts_with("/")
    and lookups.follow("self", name) is some(place)
    and (@path_of(place) is not none or is_file_of(place, socket))
}

// Returns the path in the folder, if any, that a name has under the survey's own root. Returns none
// if the name doesn't give its whole way from a root.
fn Places.guess_by_full_name(self, name: Str) -> List<Text>? {
  if not name.starts_with("/") { return none }

  // A folder that the survey can't enter is outside the surveyed one, or is already unexamined.
  found = @path_of(try lookups.follow("self", name)) catch _ { none }
  if found is some(path) { [path] } else { [] }
}

// Returns the sockets that have the same last name, unless the one that's meant is among them.
fn Places.guess_by_last_name(self, name: Str, own: [FileId]) -> List<Text> {
  namesakes = @sockets_by_last_name.get(last_name(name)) else return []
  if namesakes.any(entry => own.has(entry.id)) { [] } else { namesakes.map(entry => entry.path) }
}

// Whether a socket that was bound at this path can't be reached there now. `holds` is its
// process's.
fn Places.is_lost(self, path: Str, own: [FileId], holds: Set<Hold>) -> Bool {
  if @unexamined.has(path) or @unexamined.has(path.cut_last('/').0) { return false }
  match @files.get(path) {
    // A process that has bound the new socket too has replaced its own.
    some(file) => not own.has(file) and not holds.has(Hold { file, grip: :bound })
    // Some servers bind a temporary name, and then rename the socket.
    none => own.is_empty()
  }
}

// Returns each path once, however many of its files the process has had.
fn Places.files_lost_by(self, inspection: Inspection, translator: Translator) -> List<Displaced> {
  claim every removed in inspection.removed_files {
    if translator.is_on_disk(removed.file) and @path_of_removed(removed) is some(path) {
      @has_successor(inspection, path, removed.kind)
        or @is_out_of_sight(path)
        or result.has(Displaced {
          path,
          loss: @loss_at(path, removed.kind),
          owner: inspection.process,
        })
    }
  }

  lost = inspection.removed_files.filter_map(removed => {
    if translator.is_on_disk(removed.file) { @displacement_of(removed, inspection) } else { none }
  })

  Set.of(lost).keys()
}

fn Places.displacement_of(self, removed: RemovedFile, inspection: Inspection) -> Displaced? {
  path = try @path_of_removed(removed)
  if @has_successor(inspection, path, removed.kind) or @is_out_of_sight(path) { return none }

  Displaced { path, loss: @loss_at(path, removed.kind), owner: inspection.process }
}

fn Places.loss_at(self, path: Str, kind: Kind) -> Loss {
  if kind is not :pipe { return :locked_file }
  if @files.has(path) or @others.has(path) { :replaced_pipe } else { :removed_pipe }
}

// Returns the path that a removed file had, if it was in the surveyed folder and counts there.
fn Places.path_of_removed(self, removed: RemovedFile) -> Text? {
  path = try @former_path(removed.former)
  counts = removed.kind is :pipe or entries.kind_of_path(path, @lock_paths) is not none
  if counts { path } else { none }
}

// Folders are compared by identity where they can be, since another mount gives the same folder
// another name.
fn Places.former_path(self, former: FormerName) -> Text? {
  match former.trail {
    some(trail) => entries.join(try @folders.get(trail.folder), trail.rest)
    none => Text(try former.name.strip_prefix("{@top.trim_suffix("/")}/"))
  }
}

// A process that has locked the new file too, or reads the new pipe too, has replaced its own.
fn Places.has_successor(self, inspection: Inspection, path: Str, kind: Kind) -> Bool {
  grip: Grip = if kind is :pipe { :pipe_end } else { :locked }
  @files.get(path) is some(file) and inspection.holds.has(Hold { file, grip })
}

// Whether the path, or a folder on its way, couldn't be examined.
fn Places.is_out_of_sight(self, path: Str) -> Bool {
  var rest = path
  while not @unexamined.has(rest) {
    (folder, some(_)) = rest.cut_last('/') else return false
    rest = folder
  }

  true
}

// Whether a name that breaks off under its process's root gets further under the survey's.
fn is_from_our_root(name: Str, theirs: Place) -> Bool {
  if not name.starts_with("/") or theirs.rest.size == 1 { return false }
  ours = (lookups.follow("self", name) catch _ { none }) else return false
  ours.rest.size < theirs.rest.size
}

fn is_file_of(place: Place, socket: BoundSocket) -> Bool {
  found = metadata_in_proc("{place.folder}/{place.rest.join("/")}") else return false
  found.kind is :socket and u32.wrap(found.inode) == socket.file.inode
}

// Returns a place's path, if it's in the surveyed folder. Folders are compared by identity.
fn Places.path_of(self, place: Place) -> Text? {
  entries.join(try @folders.get(try lookups.id_of(place.folder)), place.rest.join("/"))
}
