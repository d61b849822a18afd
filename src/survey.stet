// Gathers the facts about a folder and the supplied processes.
import io
import tasks
import ./bindings
import ./contents
import ./displacement
import ./entries { Entry, FileId, Listing }
import ./facts { BlindSpot, Contents, Displaced, Item, Pid, Service, Survey }
import ./kernel { Kernel }
import ./kernel_tables { Translator }
import ./matching
import ./processes { Inspection, is_gone, lists_uninspected, was_inspected }
import ./services { Grouping, Ungrouped }
import ./socket_table
import ./verdicts

// The clock that stamps files ticks at least every 10 ms.
const longer_than_a_tick = 20ms

pub fn run(path: Path, pids: [Pid]) -> Survey {
  // A supplied process that's still there is either inspected to the end, or is a blind spot.
  claim if succeeds {
    every pid in pids {
      is_gone(pid) or was_inspected(pid) or lists_uninspected(result.blind_spots, pid)
    }
  }

  claim if succeeds { processes.has_cause(result.blind_spots) }

  // So nothing is stale unless each of them was inspected.
  claim if succeeds {
    every service in result.services {
      verdicts.judge(service, result.blind_spots).verdict is not :stale
        or every pid in pids { is_gone(pid) or was_inspected(pid) }
    }
  }

  // Each entry that was listed is in the result once, and so is each part that couldn't be
  // examined.
  claim if succeeds {
    any entries.list(_) returned listed {
      is_permutation(
        result.services.flat_map(service => service.items).map(item => item.entry),
        listed.entries,
      )
        and every part in listed.unexamined {
          any service in result.services { service.unexamined.has(part) }
        }
    }
  }

  top = io.Folder.open_to_read(path)
  listing = entries.list(top)

  // Inodes are reused at once. After this, a file that's made again has another time at least.
  _ = tasks.sleep(longer_than_a_tick)

  translator = Translator.new(listing.entries, kernel_tables.disk_of(top))
  locks = kernel_tables.read_locks(translator)
  top_path = io.real_path(path)
  all_contents = listing.entries.map(entry => contents.read(top_path, entry, locks.leased))

  supplied = Set.of(pids)
  wanted = Set.of(listing.entries.map(entry => entry.id))
  named = named_numbers(all_contents)
  var inspections = processes.inspect_all(supplied, wanted, named)
  running = Set.of(inspections.map(each => each.process.pid))

  sockets = trace_sockets(edit inspections, listing, translator)

  unsupplied = unsupplied_numbers(named, supplied.union(processes.thread_ids(inspections)))
  taken = locks.locked.union(sockets.bound)
  items = matching.match_all(listing.entries, all_contents, inspections, taken, unsupplied)

  // A service that started after its processes were inspected would otherwise look like debris.
  changed = changed_paths(items, entries.list(top).entries)
  found = Ungrouped { items, displaced: sockets.displaced, unexamined: listing.unexamined, changed }

  Survey {
    services: Grouping.of(listing).group(found),
    blind_spots: sockets.blind_spots,
    not_running: supplied.difference(running).keys(),
    other_disks: listing.other_disks,
  }
}

data Traced { bound: Set<FileId>, displaced: List<Displaced>, blind_spots: List<BlindSpot> }

// Adds the sockets to what the processes hold. The result has all of their blind spots.
fn trace_sockets(
  edit inspections: [Inspection],
  listing: Listing,
  translator: Translator,
) -> Traced {
  claim every at, inspection in inspections { inspection.extends((old inspections)[at]) }
  claim if succeeds {
    every inspection in old inspections {
      every spot in inspection.blind_spots { result.blind_spots.has(spot) }
    }
  }

  claim if succeeds {
    every spot in result.blind_spots {
      spot is not :uninspected(_, _)
        or any inspection in old inspections { inspection.blind_spots.has(spot) }
    }
  }

  claim if succeeds and Kernel.unix_sockets failed _ {
    any spot in result.blind_spots { spot is :no_socket_table(_) }
  }

  var blind_spots = List<BlindSpot>()
  messages = Kernel.unix_sockets() catch e {
    blind_spots.push(:no_socket_table(e.message()))
    []
  }

  sockets = socket_table.parse(messages)
  bindings.trace_all(edit inspections, sockets, translator)
  displaced = displacement.find_all(edit inspections, sockets, listing, translator)
  Traced {
    bound: Set.of(sockets.flat_map(socket => translator.files_for(socket.file))),
    displaced,
    blind_spots: blind_spots + inspections.flat_map(each => each.blind_spots),
  }
}

fn named_numbers(all_contents: [Contents]) -> Set<Pid> {
  Set.of(all_contents.filter_map(each => if each is :number(number) { number.pid } else { none }))
}

fn unsupplied_numbers(named: Set<Pid>, supplied: Set<Pid>) -> Set<Pid> {
  named.filter(pid => not supplied.has(pid) and Kernel.has_process(pid))
}

// Returns the paths of the entries that have come, gone or changed since the items were listed.
fn changed_paths(items: [Item], now: [Entry]) -> List<Text> {
  var unmatched = Map.of(now, entry => (entry.path, entry)), changed = List<Text>()
  for item in items {
    is_same = unmatched.swap_remove(item.entry.path) is some(entry) and is_unchanged(item, entry)
    if not is_same { changed.push(item.entry.path) }
  }

  changed + unmatched.keys()
}

// Traffic moves a pipe's time. That's only news if no supplied process has the pipe open.
fn is_unchanged(item: Item, now: Entry) -> Bool {
  is_open_pipe = item.entry.kind is :pipe and item.is_owned()
  now.id == item.entry.id
    and now.kind == item.entry.kind
    and (is_open_pipe or now.modified == item.entry.modified)
}
