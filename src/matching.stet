// Matches entries with the processes that hold them, or that they name.
import ./entries { Entry, FileId }
import ./facts { Bearer, Contents, Grip, Holder, Item, Number, Pid }
import ./processes { Hold, Inspection }

// `taken` is what's locked or bound, by any process at all. `unsupplied` is the numbers that are in
// use by processes that weren't supplied.
pub fn match_all(
  found: [Entry],
  all_contents: [Contents],
  inspections: [Inspection],
  taken: Set<FileId>,
  unsupplied: Set<Pid>,
) -> List<Item> {
  require all_contents.size == found.size
  claim result.map(item => item.entry) == found
  claim every item in result { lists_holders(item, inspections, taken) }
  claim every at, item in result {
    match all_contents[at] {
      :number(read) => item.contents is :number(number)
        and number.pid == read.pid
        and number.has_unsupplied_bearer == unsupplied.has(number.pid)
        and lists_bearers(number, inspections)
      else => item.contents == all_contents[at]
    }
  }

  holders = holders_of(inspections, taken)
  bearers = bearers_of(inspections)
  List.filled_by(found.size, at => {
    entry = found[at]
    contents: Contents = match all_contents[at] {
      :number(Number { pid, .. }) => :number(Number {
        pid,
        bearers: without_repeats(bearers.get(pid) else []),
        has_unsupplied_bearer: unsupplied.has(pid),
      })
      other => other
    }

    own = holders.get(entry.id) else []
    is_explained = own.any(holder => holder.grip is :locked | :bound | :connected)
    Item {
      entry,
      contents,
      holders: own,
      is_held_by_other: taken.has(entry.id) and not is_explained,
    }
  })
}

// The item's holders are just the processes that were seen to hold it, and a lock or a binding that
// none of them has is someone else's.
pub spec fn lists_holders(item: Item, inspections: [Inspection], taken: Set<FileId>) -> Bool {
  (every holder: Holder {
    item.holders.has(holder)
      == any inspection in inspections { is_holder(holder, item.entry.id, inspection, taken) }
  })
    and item.is_held_by_other
      == (taken.has(item.entry.id)
        and every holder in item.holders { holder.grip is not :locked | :bound | :connected })
}

spec fn is_holder(
  holder: Holder,
  file: FileId,
  inspection: Inspection,
  taken: Set<FileId>,
) -> Bool {
  holder.process == inspection.process and any hold in inspection.holds {
    hold.file == file
      and holder.grip
        == if hold.grip is :writing and taken.has(file) { Grip.open } else { hold.grip }
  }
}

// The number's bearers are just the inspected processes and threads that go by it, inside a
// container or not. A thread that was also supplied as a process need only be there as a thread.
pub spec fn lists_bearers(number: Number, inspections: [Inspection]) -> Bool {
  (every bearer in number.bearers {
    any inspection in inspections { is_bearer(bearer, number.pid, inspection) }
  })
    and every inspection in inspections {
      process = inspection.process
      (not goes_by(number.pid, process.pid, inspection.inner_pids)
          or number.bearers.has(Bearer { process })
          or any bearer in number.bearers { bearer.thread?.id == process.pid })
        and every (thread, inner_pids) in inspection.named_threads {
          not goes_by(number.pid, thread.id, inner_pids)
            or number.bearers.has(Bearer { process, thread })
        }
    }
}

spec fn is_bearer(bearer: Bearer, number: Pid, inspection: Inspection) -> Bool {
  bearer.process == inspection.process and match bearer.thread {
    none => goes_by(number, inspection.process.pid, inspection.inner_pids)
    some(thread) => any (named, inner_pids) in inspection.named_threads {
      named == thread and goes_by(number, thread.id, inner_pids)
    }
  }
}

spec fn goes_by(number: Pid, own: Pid, inner_pids: [Pid]) -> Bool {
  number == own or inner_pids.has(number)
}

fn holders_of(inspections: [Inspection], taken: Set<FileId>) -> Map<FileId, List<Holder>> {
  claim every file: FileId {
    every holder: Holder {
      (result.get(file) else []).has(holder)
        == any inspection in inspections { is_holder(holder, file, inspection, taken) }
    }
  }

  by_key(inspections.flat_map(inspection => holders_in(inspection, taken)))
}

fn holders_in(inspection: Inspection, taken: Set<FileId>) -> List<(FileId, Holder)> {
  claim every file: FileId {
    every holder: Holder {
      result.has((file, holder)) == is_holder(holder, file, inspection, taken)
    }
  }

  inspection.holds.map(hold => {
    // While a file is locked, whoever else has it open may be a second launch that's waiting.
    grip = if hold.grip is :writing and taken.has(hold.file) { :open } else { hold.grip }
    (hold.file, Holder { process: copy inspection.process, grip })
  })
}

fn bearers_of(inspections: [Inspection]) -> Map<Pid, List<Bearer>> {
  claim every pid: Pid {
    every bearer: Bearer {
      (result.get(pid) else []).has(bearer)
        == any inspection in inspections { is_bearer(bearer, pid, inspection) }
    }
  }

  by_key(inspections.flat_map(as_process) + inspections.flat_map(as_threads))
}

fn as_process(inspection: Inspection) -> List<(Pid, Bearer)> {
  claim every pid: Pid {
    every bearer: Bearer {
      result.has((pid, bearer)) == (bearer.thread is none and is_bearer(bearer, pid, inspection))
    }
  }

  numbered(Bearer { process: inspection.process }, inspection.process.pid, inspection.inner_pids)
}

fn as_threads(inspection: Inspection) -> List<(Pid, Bearer)> {
  claim every pid: Pid {
    every bearer: Bearer {
      result.has((pid, bearer))
        == (bearer.thread is not none and is_bearer(bearer, pid, inspection))
    }
  }

  inspection.named_threads.flat_map(((thread, inner_pids)) => {
    numbered(Bearer { process: copy inspection.process, thread }, thread.id, inner_pids)
  })
}

fn numbered(bearer: Bearer, own: Pid, inner_pids: [Pid]) -> List<(Pid, Bearer)> {
  claim every pid: Pid {
    every each: Bearer {
      result.has((pid, each)) == (each == bearer and goes_by(pid, own, inner_pids))
    }
  }

  ([own] + inner_pids).map(pid => (pid, bearer))
}

fn by_key<K: Key + Copy, V: Equal + Copy>(take pairs: List<(K, V)>) -> Map<K, List<V>> {
  claim every key: K {
    every value: V {
      (result.get(key) else []).has(value) == (old pairs).has((key, value))
    }
  }

  var values = Map<K, List<V>>()
  for (key, value) in take pairs { values.get_or_insert(key, []).push(value) }
  values
}

// A thread that was supplied along with its process is still a thread.
fn without_repeats(bearers: [Bearer]) -> List<Bearer> {
  claim every bearer in result { bearers.has(bearer) }
  claim every bearer in bearers {
    result.has(bearer)
      or (bearer.thread is none and any other in result { other.thread?.id == bearer.process.pid })
  }

  threads = Set.of(bearers.filter_map(bearer => bearer.thread?.id))
  bearers.filter(bearer => bearer.thread is not none or not threads.has(bearer.process.pid))
}
