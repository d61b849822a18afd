// Finds sockets that a process still has, though the name that it bound leads elsewhere now.
import system
import ./entries { FileId, Listing }
import ./facts { Displaced }
import ./kernel_tables { Translator }
import ./processes { Hold, Inspection }
import ./socket_table { BoundSocket }

// The inspections' sockets have to be traced first. A process gets a blind spot if one of its
// sockets' names can't be looked up.
pub fn find_all(
  edit inspections: [Inspection],
  table: [BoundSocket],
  listing: Listing,
  translator: Translator,
) -> List<Displaced> {
  claim every at, inspection in inspections { inspection.extends((old inspections)[at]) }

  servers = table.filter(socket => not socket.is_connection and translator.is_on_disk(socket.file))
  by_inode = Map.of(servers, socket => (socket.inode, socket))
  folders = Map.of(listing.folders, folder => (folder.id, folder.path))
  files = Map.of(listing.entries, entry => (entry.path, entry.id))
  unexamined = Set.of(listing.unexamined.map(part => part.path))

  var displaced = List<Displaced>()
  for edit inspection in inspections {
    var has_untraced = false
    for inode, _ in inspection.sockets {
      socket = by_inode.get(inode) else continue
      place = locate(inspection.view, system.decode_file_name(socket.name), folders) catch _ {
        has_untraced = true
        continue
      }

      path = place else continue
      if unexamined.has(path) or unexamined.has(path.cut_last('/').0) { continue }

      is_displaced = match files.get(path) {
        // A process that has bound the new socket too has replaced its own.
        some(file) => not inspection.holds.has(Hold { file, grip: :bound })
        // Some servers bind a temporary name, and then rename the socket.
        none => translator.files_for(socket.file).is_empty()
      }

      if is_displaced {
        displaced.push(Displaced { path, owner: inspection.process })
      }
    }

    if has_untraced {
      inspection.blind_spots.push_unique(:untraced_socket(inspection.process.pid))
    }
  }

  displaced
}

// Returns the path in the surveyed folder that a process means by `name`, if it's there. Folders
// are compared by identity, as /var/run is a link to /run. The last of them may have been removed.
fn locate(view: Str, name: Str, folders: Map<FileId, Text>) -> Text? {
  origin = if name.starts_with("/") { "root" } else { "cwd" }
  parts = name.split('/').filter(part => part != "" and part != ".")
  for depth in reverse 0..parts.size {
    above = parts[..depth].join("/")
    folder = processes.metadata_in_proc("{view}/{origin}/{above}") else continue
    return entries.join(try folders.get(FileId.of(folder)), parts[depth..].join("/"))
  }

  none
}
