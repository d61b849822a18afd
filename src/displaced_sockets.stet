// Finds the sockets that a process still has, though the names that they were bound by lead
// elsewhere now.
import system
import ./entries { Entry, FileId, Listing, last_name }
import ./facts { Displaced, Loss }
import ./kernel_names
import ./kernel_tables { Translator }
import ./lookups { Place }
import ./places { Places }
import ./proc_files { metadata_in_proc }
import ./processes { Hold, Inspection }
import ./socket_table { BoundSocket }

// The inspections' sockets have to be traced first. A process gets a blind spot if one of its
// sockets' names can't be looked up. `top` is the surveyed folder's full name.
pub fn find(
  edit inspections: [Inspection],
  table: [BoundSocket],
  listing: Listing,
  top: Str,
  translator: Translator,
) -> List<Displaced> {
  claim every at, inspection in inspections { inspection.extends((old inspections)[at]) }

  servers = table.filter(socket => not socket.is_connection and translator.is_on_disk(socket.file))
  by_inode = Map.of(servers, socket => (socket.inode, socket))
  search = Search.of(listing, top)

  var displaced = List<Displaced>()
  for edit inspection in inspections {
    var has_untraced = false
    for inode, _ in inspection.sockets {
      socket = by_inode.get(inode) else continue
      lost = search.lost_by(inspection, socket, translator.files_for(socket.file)) catch _ {
        has_untraced = true
        continue
      }

      displaced.append(lost)
    }

    if has_untraced {
      inspection.blind_spots.push_unique(:untraced_socket(inspection.process.pid))
    }
  }

  seen = Set.of(inspections.flat_map(inspection => inspection.sockets.keys()))
  for socket in servers {
    if seen.has(socket.inode) { continue }

    // With no process to ask, a guess by last name would doubt every socket that has a namesake.
    :into_folder(path) =
      search.guess_by_full_name(system.decode_file_name(socket.name)) else continue
    if search.is_lost(path, translator.files_for(socket.file), Set()) {
      displaced.push(Displaced { path, loss: :guessed_socket, owner: none })
    }
  }

  displaced
}

type Search { places: Places, sockets_by_last_name: Map<Text, List<Entry>> }

fn Search.of(listing: Listing, top: Str) -> Search {
  sockets = listing.entries.filter(entry => entry.kind is :socket)
  Search {
    places: Places.of(listing, top),
    sockets_by_last_name: sockets.group_by(entry => last_name(entry.path)),
  }
}

// Where a socket's name leads, by one way of following it.
type Lead =
  | into_folder(path: Text)
  | elsewhere  // It's no concern of the surveyed folder's.
  | unsettled  // This way can't tell, so the next has to be tried.

// Returns the paths at which the process has lost this socket, or may have. `own` is the socket's
// file, if that's in the surveyed folder.
fn Search.lost_by(
  self,
  inspection: Inspection,
  socket: BoundSocket,
  own: [FileId],
) -> List<Displaced> {
  Inspection { process, view, holds, .. } = inspection
  name = system.decode_file_name(socket.name)

  // The process may have changed its root or its working folder since it bound the name.
  (paths, loss): (List<Text>, Loss) = match @look_up(view, name, socket) {
    :into_folder(path) => ([path], :socket)
    :elsewhere => return []
    :unsettled => (@guess(name, own), :guessed_socket)
  }

  paths
    .filter(path => @is_lost(path, own, holds))
    .map(path => Displaced { path, loss, owner: copy process })
}

// Follows a name as its process would. That's unsettled if it leads neither to the socket nor into
// the folder.
fn Search.look_up(self, view: Str, name: Str, socket: BoundSocket) -> Lead {
  place = lookups.follow(view, name) else return :unsettled
  if not is_from_our_root(name, place) {
    if @places.path_of(place) is some(path) { return :into_folder(path) }
    if is_file_of(place, socket) { return :elsewhere }
  }

  // Every name breaks off in a root that was removed, so it takes more to show that one is ours.
  former = kernel_names.former_name_of(view, place) else return :unsettled
  path = @places.former_path(former) else return :unsettled
  if @fits_our_root(name, socket) catch _ { false } { :unsettled } else { :into_folder(path) }
}

// Whether a name that breaks off under its process's root gets further under the survey's.
fn is_from_our_root(name: Str, theirs: Place) -> Bool {
  if not name.starts_with("/") or theirs.rest.size == 1 { return false }
  ours = (lookups.follow("self", name) catch _ { none }) else return false
  ours.rest.size < theirs.rest.size
}

// Whether a name leads to the socket or into the folder, from the survey's own root.
fn Search.fits_our_root(self, name: Str, socket: BoundSocket) -> Bool {
  name.starts_with("/")
    and lookups.follow("self", name) is some(place)
    and (@places.path_of(place) is not none or is_file_of(place, socket))
}

fn is_file_of(place: Place, socket: BoundSocket) -> Bool {
  found = metadata_in_proc("{place.folder}/{place.rest.join("/")}") else return false
  found.kind is :socket and u32.wrap(found.inode) == socket.file.inode
}

// Returns the paths in the folder that a name may have meant.
fn Search.guess(self, name: Str, own: [FileId]) -> List<Text> {
  match @guess_by_full_name(name) {
    :into_folder(path) => [path]
    :elsewhere => []
    :unsettled => @guess_by_last_name(name, own)
  }
}

// Follows a name from the survey's own root. That's unsettled if it doesn't give its whole way from
// a root.
fn Search.guess_by_full_name(self, name: Str) -> Lead {
  if not name.starts_with("/") { return :unsettled }

  // A folder that the survey can't enter is outside the surveyed one, or is already unexamined.
  place = (lookups.follow("self", name) catch _ { return :elsewhere }) else return :unsettled
  path = (@places.path_of(place) catch _ { none }) else return :elsewhere
  :into_folder(path)
}

// Returns the sockets that have the same last name, unless the one that's meant is among them.
fn Search.guess_by_last_name(self, name: Str, own: [FileId]) -> List<Text> {
  namesakes = @sockets_by_last_name.get(last_name(name)) else return []
  if namesakes.any(entry => own.has(entry.id)) { [] } else { namesakes.map(entry => entry.path) }
}

// Whether a socket that was bound at this path can't be reached there now. `holds` is its
// process's.
fn Search.is_lost(self, path: Str, own: [FileId], holds: Set<Hold>) -> Bool {
  if @is_out_of_sight(path) { return false }
  match @places.files.get(path) {
    // A process that has bound the new socket too has replaced its own.
    some(file) => not own.has(file) and not holds.has(Hold { file, grip: :bound })
    // Some servers bind a temporary name, and then rename the socket.
    none => own.is_empty()
  }
}

// A socket's name is followed folder by folder, even through one that can't be listed. So if its
// path runs on for two more parts below such a folder, the next one was found to be gone.
fn Search.is_out_of_sight(self, path: Str) -> Bool {
  @places.steps_to_unexamined(path) is some(steps) and steps <= 1
}
