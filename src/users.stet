// Finds who uses each entry, from the supplied processes and the kernel's tables.
part proofs/users

import ./bindings
import ./displaced_files
import ./displaced_sockets
import ./entries { FileId, Listing }
import ./facts { BlindSpot, Contents, Displaced, Grip, Holder, Item, Pid }
import ./kernel { Kernel }
import ./kernel_tables { Translator }
import ./matching
import ./processes { Inspection, Listed, is_gone, lists_uninspected, was_inspected }
import ./programs { Programs }
import ./socket_table

pub data Users {
  items: List<Item>,
  displaced: List<Displaced>,
  blind_spots: List<BlindSpot>,
  not_running: List<Pid>,
}

// `top` is the surveyed folder's full name. `all_contents` has an element for each entry. `locked`
// is what any process at all has locked. `programs` is those that the list of services gives.
pub fn find(
  top: Str,
  listing: Listing,
  all_contents: [Contents],
  supplied: Set<Pid>,
  locked: Set<FileId>,
  translator: Translator,
  programs: Set<Text>,
) -> Users {
  require all_contents.size == listing.entries.size
  claim if succeeds { result.items.map(item => item.entry) == listing.entries }
  claim if succeeds {
    every pid in supplied {
      is_gone(pid) or was_inspected(pid) or lists_uninspected(result.blind_spots, pid)
    }
  }

  claim if succeeds { processes.has_cause(result.blind_spots) }
  claim if succeeds {
    every item in result.items { is_complete(item) }
  }

  claim if succeeds {
    every item in result.items {
      not locked.has(item.entry.id) or item.is_held_by_other or not item.holders.is_empty()
    }
  }

  claim if succeeds {
    any displaced_sockets.find(_, _, _, _, _) returned sockets {
      any displaced_files.find(_, _, _, _) returned files { result.displaced == sockets + files }
    }
  }

  // Removed files are looked for in all that the inspections saw.
  claim before displaced_files.find(later, listed, folder, _) {
    listed == listing and folder == top and any processes.inspect_all(_, _, _, _) returned earlier {
      later.size == earlier.size and every at, each in later { each.extends(earlier[at]) }
    }
  }

  claim if succeeds {
    any trace_sockets(_, _, _, _) returned traced { traced.blind_spots == result.blind_spots }
  }

  wanted = Set.of(listing.entries.map(entry => entry.id))
  named = named_numbers(all_contents)
  lock_names = Set.of(listing.lock_paths.map(path => entries.last_name(path)))
  var inspections = processes.inspect_all(supplied, wanted, named, Listed {
    lock_names,
    programs: Programs.find(programs),
  })

  spec seen = inspections
  running = Set.of(inspections.map(each => each.process.pid))
  sockets = trace_sockets(edit inspections, listing, top, translator)

  threads = processes.thread_ids(inspections)
  unsupplied = unsupplied_numbers(named, supplied.union(threads))
  taken = locked.union(sockets.bound)
  items = matching.match_all(listing.entries, all_contents, inspections, taken, unsupplied)
  prove every item in items {
    wanted.has(item.entry.id) and (if item.contents is :number(number) { named.has(number.pid) })
  }

  prove every item in items { lists_users(item, seen) } by {
    extending_loses_no_user(item, seen, inspections, taken)
  }

  prove every pid in supplied {
    is_gone(pid) or any each in inspections { each.process.pid == pid }
  }

  prove every item in items {
    if item.contents is :number(number) {
      number.has_unsupplied_bearer
        or supplied.has(number.pid)
        or threads.has(number.pid)
        or is_gone(number.pid)
    }
  }

  prove every item in items {
    if item.contents is :number(number) and number.bearers.is_empty() {
      not threads.has(number.pid) and every each in inspections { each.process.pid != number.pid }
    }
  } by {
    own_numbers_have_bearers(item, inspections)
  }

  prove every item in items { is_accounted_for(item) }
  Users {
    items,
    displaced: sockets.displaced + displaced_files.find(inspections, listing, top, translator),
    blind_spots: sockets.blind_spots,
    not_running: supplied.difference(running).keys(),
  }
}

// The processes were asked about the entry and its number, and nothing that they showed was lost.
pub spec fn is_complete(item: Item) -> Bool {
  is_accounted_for(item) and any processes.inspect_all(_, wanted, named, _) returned seen {
    wanted.has(item.entry.id)
      and (if item.contents is :number(number) { named.has(number.pid) })
      and lists_users(item, seen)
  }
}

// A number is only taken for free if the kernel says so, or its process is a zombie.
spec fn is_accounted_for(item: Item) -> Bool {
  if item.contents is :number(number) {
    number.has_unsupplied_bearer or not number.bearers.is_empty() or is_gone(number.pid)
  }
}

spec fn lists_users(item: Item, inspections: [Inspection]) -> Bool {
  (if item.contents is :number(number) { matching.lists_bearers(number, inspections) })
    and every inspection in inspections {
      every hold in inspection.holds {
        hold.file != item.entry.id
          or any holder in item.holders { holder.process == inspection.process }
      }
    }
}

data Traced { bound: Set<FileId>, displaced: List<Displaced>, blind_spots: List<BlindSpot> }

// Adds the sockets to what the processes hold. The result has all of their blind spots.
fn trace_sockets(
  edit inspections: [Inspection],
  listing: Listing,
  top: Str,
  translator: Translator,
) -> Traced {
  claim every at, inspection in inspections { inspection.extends((old inspections)[at]) }
  claim if succeeds {
    every inspection in old inspections {
      every spot in inspection.blind_spots { result.blind_spots.has(spot) }
    }
  }

  claim if succeeds {
    every spot in result.blind_spots {
      spot is not :uninspected(_, _)
        or any inspection in old inspections { inspection.blind_spots.has(spot) }
    }
  }

  claim if succeeds {
    every inspection in inspections {
      every spot in inspection.blind_spots { result.blind_spots.has(spot) }
    }
  }

  claim if succeeds and Kernel.unix_sockets failed _ {
    any spot in result.blind_spots { spot is :no_socket_table(_) }
  }

  var blind_spots = List<BlindSpot>()
  messages = Kernel.unix_sockets() catch e {
    blind_spots.push(:no_socket_table(e.message()))
    []
  }

  sockets = socket_table.parse(messages)
  bindings.trace_all(edit inspections, sockets, translator)
  displaced = displaced_sockets.find(edit inspections, sockets, listing, top, translator)
  Traced {
    bound: Set.of(sockets.flat_map(socket => translator.files_for(socket.file))),
    displaced,
    blind_spots: blind_spots + inspections.flat_map(each => each.blind_spots),
  }
}

fn named_numbers(all_contents: [Contents]) -> Set<Pid> {
  claim every each in all_contents {
    if each is :number(number) { result.has(number.pid) }
  }

  Set.of(all_contents.filter_map(each => if each is :number(number) { number.pid } else { none }))
}

fn unsupplied_numbers(named: Set<Pid>, supplied: Set<Pid>) -> Set<Pid> {
  claim every pid in named {
    result.has(pid) or supplied.has(pid) or Kernel.has_process(pid) returned false
  }

  claim every pid in result { not supplied.has(pid) }

  named.filter(pid => not supplied.has(pid) and Kernel.has_process(pid))
}
