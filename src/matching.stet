// Matches entries with the processes that hold them, or that they name.
import ./entries { Entry, FileId }
import ./facts { Bearer, Contents, Holder, Item, Number, Pid }
import ./processes { Inspection }

pub type Index {
  holders: Map<FileId, List<Holder>>,
  bearers: Map<Pid, List<Bearer>>,
  taken: Set<FileId>,    // locked or bound, by any process at all
  unsupplied: Set<Pid>,  // numbers that are in use by processes that weren't supplied
}

pub fn Index.new(inspections: [Inspection], taken: Set<FileId>, unsupplied: Set<Pid>) -> Index {
  var index = Index { holders: Map(), bearers: bearers_of(inspections), taken, unsupplied }
  for inspection in inspections {
    process = inspection.process
    for hold in inspection.holds {
      // While a file is locked, whoever else has it open may be a second launch that's waiting.
      grip = if hold.grip is :writing and taken.has(hold.file) { :open } else { hold.grip }
      index.holders.get_or_insert(hold.file, []).push(Holder { process, grip })
    }
  }

  index
}

fn bearers_of(inspections: [Inspection]) -> Map<Pid, List<Bearer>> {
  var bearers = Map<Pid, List<Bearer>>()
  threads = processes.thread_ids(inspections)
  for inspection in inspections {
    process = inspection.process

    // A thread that was supplied along with its process is still a thread.
    if threads.has(process.pid) { continue }
    for pid in [process.pid] + inspection.inner_pids {
      bearers.get_or_insert(pid, []).push(Bearer { process })
    }
  }

  for inspection in inspections {
    for (thread, numbers) in inspection.named_threads {
      bearer = Bearer { process: copy inspection.process, thread }
      for pid in numbers { bearers.get_or_insert(pid, []).push(bearer) }
    }
  }

  bearers
}

pub fn Index.item(self, entry: Entry, contents: Contents) -> Item {
  holders = @holders.get(entry.id) else []
  Item {
    entry,
    contents: if contents is :number(number) { :number(@look_up(number.pid)) } else { contents },
    holders,
    is_held_by_other: @taken.has(entry.id)
      and not holders.any(holder => holder.grip is :locked | :bound | :connected),
  }
}

fn Index.look_up(self, pid: Pid) -> Number {
  Number { pid, bearers: @bearers.get(pid) else [], has_unsupplied_bearer: @unsupplied.has(pid) }
}
