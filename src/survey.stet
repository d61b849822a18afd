// Gathers the facts about a folder and the supplied processes.
part proofs/survey

import io
import tasks
import ./contents
import ./displaced_files
import ./displaced_sockets
import ./entries { Entry }
import ./facts { Item, Pid, Service, Survey }
import ./kernel_tables { Translator }
import ./processes { is_gone, lists_uninspected, was_inspected }
import ./service_list { ServiceList }
import ./services { Grouping, Ungrouped }
import ./terms
import ./users
import ./verdicts

// The clock that stamps files ticks at least every 10 ms.
const longer_than_a_tick = 20ms

pub fn run(path: Path, pids: [Pid], list: ServiceList = ServiceList.empty()) -> Survey {
  // A supplied process that's still there is either inspected to the end, or is a blind spot.
  claim if succeeds {
    every pid in pids {
      is_gone(pid) or was_inspected(pid) or lists_uninspected(result.blind_spots, pid)
    }
  }

  claim if succeeds { processes.has_cause(result.blind_spots) }
  claim if succeeds {
    any users.find(_, _, _, _, _, _, _) returned seen { seen.blind_spots == result.blind_spots }
  }

  // So nothing is stale unless each of them was inspected.
  claim if succeeds {
    if verdicts.judge_all(result) returns judgments {
      every judgment in judgments {
        judgment.verdict is not :stale or every pid in pids { is_gone(pid) or was_inspected(pid) }
      }
    }
  }

  // Each entry that was listed is in the result once, and so is each part that couldn't be
  // examined.
  claim if succeeds {
    any entries.list(_, _) returned listed {
      is_permutation(
        result.services.flat_map(service => service.items).map(item => item.entry),
        listed.entries,
      )
        and every part in listed.unexamined {
          any service in result.services { service.unexamined.has(part) }
        }
    }
  }

  // A listed service gets each part that's out of sight, if one of its PATHs could lead there.
  claim if succeeds {
    any entries.list(_, _) returned listed {
      every part in services.out_of_sight(listed) {
        every name: Text {
          not list.may_reach(name, part.path) or any service in result.services {
            service.name == name and service.unexamined.has(part)
          }
        }
      }
    }
  }

  // Each entry lists all who were seen to hold it or to go by its number.
  claim if succeeds {
    every service in result.services {
      every item in service.items { users.is_complete(item) }
    }
  }

  // The table of locks is heeded: a leased file isn't read, and a locked one counts as held.
  claim before contents.read(_, _, leased) {
    any kernel_tables.read_locks(_) returned table { leased == table.leased }
  }

  claim if succeeds {
    any kernel_tables.read_locks(_) returned table {
      every service in result.services {
        every item in service.items {
          not table.locked.has(item.entry.id)
            or item.is_held_by_other
            or not item.holders.is_empty()
        }
      }
    }
  }

  // Each replaced socket, removed file and change reaches a service, which then can't be live or
  // stale.
  claim if succeeds {
    any displaced_files.find(_, _, _, _) returned displaced {
      every file in displaced {
        any service in result.services { service.displaced.has(file) }
      }
    }
  }

  claim if succeeds {
    (any displaced_sockets.find(_, _, _, _, _) returned displaced {
      every socket in displaced {
        any service in result.services { service.displaced.has(socket) }
      }
    })
      and any changed_paths(_, _) returned changed {
        every each in changed {
          any service in result.services { service.changed.has(each) }
        }
      }
  }

  // The rule on homes gets the folders that were listed, and knows just which services are listed.
  claim if succeeds {
    any entries.list(_, _) returned listed {
      result.folders == listed.folders and result.other_disks == listed.other_disks
    }
  }

  claim if succeeds {
    every service in result.services { service.is_listed == list.lines.has(service.name) }
  }

  // Each service is judged by its own line's program, if it has one.
  claim if succeeds {
    every service in result.services { service.program == list.program_of(service.name) }
  }

  // A listed service is said not to be found just when it has no section.
  claim if succeeds {
    every name: Text {
      result.not_found.has(name)
        == (list.lines.has(name) and every service in result.services { service.name != name })
    }
  }

  top = io.Folder.open_to_read(path)
  listing = entries.list(top, list.lock_paths())

  // Inodes are reused at once. After this, a file that's made again has another time at least.
  _ = tasks.sleep(longer_than_a_tick)

  translator = Translator.new(listing.entries.map(entry => entry.id), kernel_tables.disk_of(top))
  locks = kernel_tables.read_locks(translator)
  top_path = io.real_path(path)
  all_contents = listing.entries.map(entry => contents.read(top_path, entry, locks.leased))

  used = users.find(
    top_path,
    listing,
    all_contents,
    Set.of(pids),
    locks.locked,
    translator,
    list.programs(),
  )

  // A service that started after its processes were inspected would otherwise look like debris.
  changed = changed_paths(used.items, entries.list(top, listing.lock_paths).entries)
  grouping = Grouping.of(listing, list)
  found = Ungrouped {
    items: used.items,
    displaced: used.displaced,
    gaps: grouping.gaps(listing),
    changed,
  }

  grouped = grouping.group(found)
  proof grouping_loses_nothing(grouping, found, grouped)
  Survey {
    services: grouped,
    blind_spots: used.blind_spots,
    not_running: used.not_running,
    folders: listing.folders,
    other_disks: listing.other_disks,
    not_found: not_found(list, grouped),
  }
}

fn not_found(list: ServiceList, found: [Service]) -> List<Text> {
  claim every name: Text {
    result.has(name) == (list.lines.has(name) and every service in found { service.name != name })
  }

  names = Set.of(found.map(service => service.name))
  list.lines.keys().filter(name => not names.has(name)).sorted()
}

// Returns the paths of the entries that have come, gone or changed since the items were listed.
fn changed_paths(items: [Item], now: [Entry]) -> List<Text> {
  var unmatched = Map.of(now, entry => (entry.path, entry)), changed = List<Text>()
  for item in items {
    is_same = unmatched.swap_remove(item.entry.path) is some(entry) and is_unchanged(item, entry)
    if not is_same { changed.push(item.entry.path) }
  }

  changed + unmatched.keys()
}

// Traffic moves a pipe's time. That's only news if no supplied process has the pipe open.
fn is_unchanged(item: Item, now: Entry) -> Bool {
  is_open_pipe = item.holders.any(holder => holder.grip is :reading_pipe | :feeding)
  now.id == item.entry.id
    and now.kind == item.entry.kind
    and (is_open_pipe or now.modified == item.entry.modified)
}
