// What it means to own an entry, and for a service's entries to be of one launch. Only claims use
// this, and it calls none of the code that they're about.
import ./facts { Bearer, Holder, Item, Process, Service }
import ./settlement { SettledItem }

pub spec fn are_related(a: Process, b: Process) -> Bool {
  a.pid == b.pid or a.ancestors.has(b.pid) or b.ancestors.has(a.pid)
}

pub spec fn was_running(started: Moment?, item: Item) -> Bool {
  not (started is some(start) and start > item.entry.modified + 2s)
}

// It goes by the file's number, which wasn't reused to give it to it.
pub spec fn is_timely(bearer: Bearer, item: Item) -> Bool {
  was_running(bearer.thread?.started else bearer.process.started, item)
}

// The grip shows ownership by itself.
pub spec fn owns(holder: Holder) -> Bool {
  holder.grip is :bound | :locked | :writing | :reading_pipe
}

// The process, or one of its launch, owns one of the entries outright or is rightly named by one.
pub spec fn is_tied_to(process: Process, service: Service) -> Bool {
  opaque

  any item in service.items {
    (any holder in item.holders { owns(holder) and are_related(process, holder.process) })
      or names_a_relative(item, process)
  }
}

pub spec fn names_a_relative(item: Item, process: Process) -> Bool {
  item.contents is :number(number) and any bearer in number.bearers {
    is_timely(bearer, item) and are_related(process, bearer.process)
  }
}

// The process owns the entry outright, or feeds it and is tied to the service.
pub spec fn owns_by_holding(process: Process, item: Item, service: Service) -> Bool {
  any holder in item.holders {
    holder.process == process
      and (owns(holder) or (holder.grip is :feeding and is_tied_to(process, service)))
  }
}

// The file names the process by a number that wasn't reused, and it runs the service's program.
pub spec fn names_runner(item: Item, process: Process, service: Service) -> Bool {
  service.program is some(program)
    and process.programs.has(program)
    and item.contents is :number(number)
    and any bearer in number.bearers { bearer.process == process and is_timely(bearer, item) }
}

// A pipe or a blank file that nobody has just now.
pub spec fn is_resting(item: Item) -> Bool {
  item.contents is :nothing
    and item.entry.kind is not :socket
    and item.holders.is_empty()
    and not item.is_held_by_other
}

// The rest of the terms are about entries whose owners have been settled.
pub spec fn has_owner(item: SettledItem) -> Bool { not item.owners.is_empty() }

pub spec fn are_owners_of(owners: [Process], items: [SettledItem]) -> Bool {
  (every item in items {
    every owner in item.owners { owners.has(owner) }
  })
    and every owner in owners {
      any item in items { item.owners.has(owner) }
    }
}

pub spec fn is_owned_lock(item: SettledItem) -> Bool {
  item.seen.entry.kind is :lock_file | :pid_file and has_owner(item)
}

pub spec fn has_number(item: SettledItem) -> Bool { item.seen.contents is :number(_) }

// It's old enough to have written the file, or its process owns the file.
spec fn may_have_written(bearer: Bearer, item: SettledItem) -> Bool {
  is_timely(bearer, item.seen) or any owner in item.owners { owner.pid == bearer.process.pid }
}

// The processes that a file may mean by its number. In containers, there can be several.
pub spec fn writers(item: SettledItem) -> [Bearer] {
  :number(number) = item.seen.contents else return []
  number.bearers.filter(bearer => may_have_written(bearer, item))
}

pub spec fn is_owned_in_launch(item: SettledItem, process: Process) -> Bool {
  any owner in item.owners { are_related(process, owner) }
}

spec fn dates_from_an_owner(item: SettledItem, items: [SettledItem]) -> Bool {
  any other in items {
    any owner in other.owners { was_running(owner.started, item.seen) }
  }
}

// Each owned entry has an owner in the launch of `leader`, and each number names one of that
// launch.
spec fn is_led_by(items: [SettledItem], leader: Process) -> Bool {
  every item in items {
    (not has_owner(item) or is_owned_in_launch(item, leader))
      and (not has_number(item)
        or any writer in writers(item) { are_related(leader, writer.process) })
  }
}

// Like is_led_by, but whichever of its bearers a number means.
pub spec fn is_in_one_line(items: [SettledItem], leader: Process) -> Bool {
  every item in items {
    (not has_owner(item) or is_owned_in_launch(item, leader))
      and every writer in writers(item) { are_related(leader, writer.process) }
  }
}

spec fn follows_lock(items: [SettledItem], lock: SettledItem) -> Bool {
  every item in items {
    not has_owner(item) or any owner in lock.owners { is_owned_in_launch(item, owner) }
  }
}

// All of the entries go with a process that a file names, or failing that, with the owners of one
// lock. With no number and no owned lock, nothing stands for a launch (README.md).
pub spec fn is_one_launch(items: [SettledItem]) -> Bool {
  if any item in items { has_number(item) } {
    any item in items {
      any writer in writers(item) { is_led_by(items, writer.process) }
    }
  } else if any item in items { is_owned_lock(item) } {
    any lock in items { is_owned_lock(lock) and follows_lock(items, lock) }
  } else {
    true
  }
}

pub spec fn is_lock_or_number(item: SettledItem) -> Bool { is_owned_lock(item) or has_number(item) }

// The entry is owned or holds a number, and is tied to no process outside that launch.
pub spec fn belongs_to(item: SettledItem, launch: [Process]) -> Bool {
  (has_owner(item) or has_number(item))
    and (every owner in item.owners { launch.has(owner) })
    and every writer in writers(item) { launch.has(writer.process) }
}

// An entry that no supplied process owns may be another launch's, if someone else has it bound or
// locked, or if it names nobody and is older than every owner.
pub spec fn may_be_anothers(item: SettledItem, items: [SettledItem]) -> Bool {
  not has_owner(item)
    and (item.seen.is_held_by_other
      or (not has_number(item) and not dates_from_an_owner(item, items)))
}

// The entries of a service that's running as it should. Each process that a file names, or failing
// that an owner of each lock, is related to all the rest. Its workers needn't be related to each
// other.
pub spec fn are_healthy(items: [SettledItem]) -> Bool {
  (any item in items { has_owner(item) })
    and (every item in items { is_sound(item, items) })
    and if any item in items { has_number(item) } {
      every item in items {
        every writer in writers(item) { is_in_one_line(items, writer.process) }
      }
    } else {
      every lock in items { not is_owned_lock(lock) or follows_lock(items, lock) }
    }
}

// The entry names a living process, or is owned, or is a pipe or blank lock that's idle for now.
spec fn is_sound(item: SettledItem, items: [SettledItem]) -> Bool {
  if has_number(item) {
    return not writers(item).is_empty() and not item.seen.is_held_by_other
  }

  has_owner(item) or (is_resting(item.seen) and dates_from_an_owner(item, items))
}
