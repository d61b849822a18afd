// Traces the supplied processes' sockets to the files that they're bound to.
import io
import ./entries { FileId }
import ./kernel_tables { Translator }
import ./proc_files { in_proc, metadata_in_proc, read_if_there }
import ./proc_text
import ./processes { Hold, Inspection }
import ./socket_table { BoundSocket }

// Adds each process's holds on socket files, and a blind spot if it may have one that isn't known.
// The table has to be read after the inspections, or it would lack the newest of their sockets.
pub fn trace_all(edit inspections: [Inspection], table: [BoundSocket], translator: Translator) {
  claim every at, inspection in inspections { inspection.extends((old inspections)[at]) }

  by_inode = Map.of(table, socket => (socket.inode, socket))
  fileless = fileless_sockets(inspections)
  for edit inspection in inspections {
    var has_untraced = false
    for inode, fd in inspection.sockets {
      if by_inode.get(inode) is some(socket) {
        for file in translator.files_for(socket.file) {
          inspection.holds.add(Hold {
            file,
            grip: if socket.is_connection { :connected } else { :bound },
          })
        }
      } else if not has_untraced and not fileless.has(inode) {
        has_untraced = may_be_open_unix_socket(inspection, fd, inode) catch _ { true }
      }
    }

    if has_untraced {
      inspection.blind_spots.push(:untraced_socket(inspection.process.pid))
    }
  }
}

// Returns the sockets that don't serve any file, in this network namespace or a supplied process's.
// One that can't be read is passed over, which can only leave more sockets untraced.
fn fileless_sockets(inspections: [Inspection]) -> Set<Int> {
  var fileless = Set<Int>(), namespaces = Set<FileId?>()
  views = inspections.filter(each => not each.sockets.is_empty()).map(each => each.view)
  for view in ["self"] + views {
    {
      namespace = metadata_in_proc("{view}/ns/net").map(found => FileId.of(found))
      if not namespaces.has(namespace) {
        fileless.extend(proc_text.fileless_sockets(io.read(in_proc("{view}/net/unix"))))
        namespaces.add(namespace)
      }
    } catch _ {}
  }

  fileless
}

// A socket that no table has may be of another family, or may have been closed since.
fn may_be_open_unix_socket(inspection: Inspection, fd: Str, inode: Int) -> Bool {
  view = inspection.view
  fdinfo = read_if_there(in_proc("{view}/fdinfo/{fd}")) else return inspection.has_lost_view()
  if not proc_text.is_unix_socket(fdinfo) { return false }
  socket = metadata_in_proc("{view}/fd/{fd}") else return inspection.has_lost_view()
  socket.inode == inode
}
