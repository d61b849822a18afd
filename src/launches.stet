// What it means for a service's entries to be of one launch. Only claims use this, and it calls
// none of the code that they're about.
import ./facts { Bearer, Grip, Holder, Item, Process, Service }

pub spec fn are_related(a: Process, b: Process) -> Bool {
  a.pid == b.pid or a.ancestors.has(b.pid) or b.ancestors.has(a.pid)
}

pub spec fn owns(holder: Holder) -> Bool {
  holder.grip is :bound | :locked | :writing | :pipe_end | :named
}

pub spec fn has_owner(item: Item) -> Bool {
  any holder in item.holders { owns(holder) }
}

pub spec fn are_owners_of(owners: [Process], items: [Item]) -> Bool {
  (every item in items {
    every holder in item.holders { not owns(holder) or owners.has(holder.process) }
  })
    and every owner in owners {
      any item in items {
        any holder in item.holders { owns(holder) and holder.process == owner }
      }
    }
}

pub spec fn is_owned_lock(item: Item) -> Bool {
  item.entry.kind is :lock_file | :pid_file and has_owner(item)
}

pub spec fn was_running(started: Moment?, item: Item) -> Bool {
  not (started is some(start) and start > item.entry.modified + 2s)
}

// It's old enough to have written the file, or its process owns the file.
spec fn may_have_written(bearer: Bearer, item: Item) -> Bool {
  was_running(bearer.thread?.started else bearer.process.started, item)
    or any holder in item.holders { owns(holder) and holder.process.pid == bearer.process.pid }
}

// The processes that a file may mean by its number. In containers, there can be several.
pub spec fn writers(item: Item) -> [Bearer] {
  :number(number) = item.contents else return []
  number.bearers.filter(bearer => may_have_written(bearer, item))
}

pub spec fn is_owned_in_launch(item: Item, process: Process) -> Bool {
  any holder in item.holders { owns(holder) and are_related(process, holder.process) }
}

// The process, or one of its launch, owns one of the entries or is rightly named by one.
pub spec fn is_tied_to(process: Process, service: Service) -> Bool {
  opaque

  any item in service.items {
    is_owned_in_launch(item, process)
      or any writer in writers(item) { are_related(process, writer.process) }
  }
}

// `settled` is `seen`, except that each process that feeds a pipe and is tied to the service owns
// that pipe.
pub spec fn is_settled(settled: Item, seen: Item, service: Service) -> Bool {
  settled == Item { ..seen, holders: settled.holders }
    and settled.holders.size == seen.holders.size
    and every at, holder in seen.holders {
      settled.holders[at].process == holder.process
        and settled.holders[at].grip
          == if holder.grip is :feeding and is_tied_to(holder.process, service) {
            Grip.pipe_end
          } else {
            holder.grip
          }
    }
}

// The file names the process by a number that wasn't reused, and it runs the service's program.
pub spec fn names_runner(item: Item, process: Process, service: Service) -> Bool {
  service.program is some(program)
    and process.programs.has(program)
    and item.contents is :number(number)
    and any bearer in number.bearers {
      bearer.process == process and was_running(bearer.thread?.started else process.started, item)
    }
}

// `confirmed` is `seen`, except that each process that it names owns it if it runs the program. The
// other terms here are about a service that's settled, and then confirmed if it had no owner.
pub spec fn is_confirmed(confirmed: Item, seen: Item, service: Service) -> Bool {
  confirmed == Item { ..seen, holders: confirmed.holders } and every holder: Holder {
    confirmed.holders.has(holder)
      == (seen.holders.has(holder)
        or (holder.grip is :named and names_runner(seen, holder.process, service)))
  }
}

spec fn has_number(service: Service) -> Bool {
  any item in service.items { item.contents is :number(_) }
}

spec fn dates_from_an_owner(item: Item, service: Service) -> Bool {
  any other in service.items {
    any holder in other.holders { owns(holder) and was_running(holder.process.started, item) }
  }
}

// Each owned entry has an owner in the launch of `leader`, and each number names one of that
// launch.
spec fn is_led_by(service: Service, leader: Process) -> Bool {
  every item in service.items {
    (not has_owner(item) or is_owned_in_launch(item, leader))
      and (item.contents is not :number(_)
        or any writer in writers(item) { are_related(leader, writer.process) })
  }
}

spec fn follows_lock(service: Service, lock: Item) -> Bool {
  every item in service.items {
    not has_owner(item)
      or any holder in lock.holders { owns(holder) and is_owned_in_launch(item, holder.process) }
  }
}

// All of the entries go with a process that a file names, or failing that, with the owners of one
// lock. With no number and no owned lock, nothing stands for a launch (README.md).
pub spec fn is_one_launch(service: Service) -> Bool {
  if has_number(service) {
    any item in service.items {
      any writer in writers(item) { is_led_by(service, writer.process) }
    }
  } else if any item in service.items { is_owned_lock(item) } {
    any lock in service.items { is_owned_lock(lock) and follows_lock(service, lock) }
  } else {
    true
  }
}

pub spec fn is_lock_or_number(item: Item) -> Bool {
  is_owned_lock(item) or item.contents is :number(_)
}

// The entry is owned or holds a number, and is tied to no process outside that launch.
pub spec fn belongs_to(item: Item, launch: [Process]) -> Bool {
  (has_owner(item) or item.contents is :number(_))
    and (every holder in item.holders { not owns(holder) or launch.has(holder.process) })
    and every writer in writers(item) { launch.has(writer.process) }
}

// An entry that no supplied process owns may be another launch's, if someone else has it bound or
// locked, or if it names nobody and is older than every owner.
pub spec fn may_be_anothers(item: Item, service: Service) -> Bool {
  not has_owner(item)
    and (item.is_held_by_other
      or (item.contents is not :number(_) and not dates_from_an_owner(item, service)))
}

// A service that's running as it should. Each process that a file names, or failing that an owner
// of each lock, is related to all the rest. Its workers needn't be related to each other.
pub spec fn is_healthy(service: Service) -> Bool {
  service.displaced.is_empty()
    and service.unexamined.is_empty()
    and service.changed.is_empty()
    and (any item in service.items { has_owner(item) })
    and (every item in service.items { is_sound(item, service) })
    and if has_number(service) {
      every item in service.items {
        every writer in writers(item) { is_in_one_line(service, writer.process) }
      }
    } else {
      every lock in service.items { not is_owned_lock(lock) or follows_lock(service, lock) }
    }
}

// The entry names a living process, or is owned, or is a pipe or blank lock that's idle for now.
spec fn is_sound(item: Item, service: Service) -> Bool {
  if item.contents is :number(_) {
    return not writers(item).is_empty() and not item.is_held_by_other
  }

  has_owner(item) or (is_resting(item) and dates_from_an_owner(item, service))
}

// A pipe or a blank file that nobody has just now.
pub spec fn is_resting(item: Item) -> Bool {
  item.contents is :nothing
    and item.entry.kind is not :socket
    and item.holders.is_empty()
    and not item.is_held_by_other
}

// Like is_led_by, but whichever of its bearers a number means.
pub spec fn is_in_one_line(service: Service, leader: Process) -> Bool {
  every item in service.items {
    (not has_owner(item) or is_owned_in_launch(item, leader))
      and every writer in writers(item) { are_related(leader, writer.process) }
  }
}
