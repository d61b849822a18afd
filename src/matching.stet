// Matches entries with the processes that hold them, or that they name.
import ./entries { Entry, FileId }
import ./facts { Contents, Holder, Item, Number, Pid, Process }
import ./processes { Inspection }

pub type Index {
  holders: Map<FileId, List<Holder>>,
  bearers: Map<Pid, List<Process>>,
  taken: Set<FileId>,    // locked or bound, by any process at all
  unsupplied: Set<Pid>,  // numbers that are in use by processes that weren't supplied
}

pub fn Index.new(inspections: [Inspection], taken: Set<FileId>, unsupplied: Set<Pid>) -> Index {
  var index = Index { holders: Map(), bearers: Map(), taken, unsupplied }
  for inspection in inspections {
    process = inspection.process
    for pid in [process.pid] + inspection.inner_pids {
      index.bearers.get_or_insert(pid, []).push(process)
    }

    for hold in inspection.holds {
      // While a file is locked, whoever else has it open may be a second launch that's waiting.
      grip = if hold.grip is :writing and taken.has(hold.file) { :open } else { hold.grip }
      index.holders.get_or_insert(hold.file, []).push(Holder { process, grip })
    }
  }

  index
}

pub fn Index.item(self, entry: Entry, contents: Contents) -> Item {
  holders = @holders.get(entry.id) else []
  Item {
    entry,
    contents: if contents is :number(number) { :number(@look_up(number.pid)) } else { contents },
    holders,
    is_held_by_other: @taken.has(entry.id)
      and not holders.any(holder => holder.grip is :locked | :bound | :connected),
  }
}

fn Index.look_up(self, pid: Pid) -> Number {
  Number { pid, bearers: @bearers.get(pid) else [], has_unsupplied_bearer: @unsupplied.has(pid) }
}
