// Settles which processes own a service's entries. Most grips show that by themselves, but a pipe's
// writer and a listed program only do along with the service's other facts.
import ./facts { Bearer, Holder, Item, Process, Service }
import ./launches { are_owners_of, are_related, owns, writers }
import ./terms { shows_an_owner }

// Returns the service with all of its owners, including those that only the other facts make so.
pub fn settle(service: Service) -> Service {
  spec fed = settle_feeders(service)

  claim result == Service { ..service, items: result.items }
  claim result.items.size == service.items.size

  // The program only matters if no entry has an owner without it.
  claim if any item in fed.items { launches.has_owner(item) } {
    result == fed
  } else {
    result == confirm_numbers(fed)
  }

  settled = settle_feeders(service)
  if settled.items.any(item => item.is_owned()) { settled } else { confirm_numbers(settled) }
}

// Makes a process an owner of each file that rightly names it, if it runs the service's program.
pub fn confirm_numbers(take service: Service) -> Service {
  claim result == Service { ..old service, items: result.items }
  claim result.items.size == (old service).items.size
  claim every at, item in (old service).items {
    launches.is_confirmed(result.items[at], item, old service)
  }

  program = service.program else return service
  items = service.items.map(item => Item { ..item, holders: item.holders + runners(item, program) })
  Service { ..service, items }
}

fn runners(item: Item, program: Text) -> List<Holder> {
  :number(number) = item.contents else return []
  number.bearers
    .filter(
      bearer => bearer.may_predate(item.entry.modified) and bearer.process.programs.has(program)
    )
    .map(bearer => Holder { process: bearer.process, grip: :named })
}

// A process that feeds a pipe may be the service, writing its output, or a mere client. This makes
// it an owner of the pipe if something else ties its launch to the service.
pub fn settle_feeders(service: Service) -> Service {
  claim result == Service { ..service, items: result.items }
  claim result.items.size == service.items.size
  claim every at, item in service.items { launches.is_settled(result.items[at], item, service) }
  claim if any item in result.items { launches.has_owner(item) } { shows_an_owner(service) }

  anchors = anchors_of(service)
  items = service.items.map(item => {
    holders = item.holders.map(holder => {
      is_owner = holder.grip is :feeding and anchors.any(each => each.is_related_to(holder.process))
      Holder { ..holder, grip: if is_owner { :pipe_end } else { holder.grip } }
    })

    Item { ..item, holders }
  })

  Service { ..service, items }
}

// Returns each process that owns an entry outright or is rightly named by one, once.
fn anchors_of(service: Service) -> List<Process> {
  claim every process: Process {
    launches.is_tied_to(process, service) == any anchor in result { are_related(anchor, process) }
  }

  named = service.items.flat_map(item => possible_writers(item).map(bearer => bearer.process))
  anchors = Set.of(owners_of(service.items) + named).keys()
  prove every item in service.items {
    (every holder in item.holders { not owns(holder) or anchors.has(holder.process) })
      and every writer in writers(item) { anchors.has(writer.process) }
  }

  anchors
}

// Returns those who go by a file's number, unless it was reused to give it to them.
pub fn possible_writers(item: Item) -> List<Bearer> {
  claim result == writers(item)

  :number(number) = item.contents else return []

  // Owning the file itself outweighs the times, which are off if the clock has been set since.
  number.bearers.filter(bearer => {
    bearer.may_predate(item.entry.modified) or item.is_owned_by(bearer.process.pid)
  })
}

// Returns each process that owns any of the items, once.
pub fn owners_of(items: [Item]) -> List<Process> {
  claim result.is_empty() == not items.any(item => item.is_owned())
  claim are_owners_of(result, items)

  var owners = Set<Process>()
  for item in items {
    for holder in item.holders {
      if holder.grip.is_ownership { owners.add(holder.process) }
    }
  }

  owners.keys()
}
