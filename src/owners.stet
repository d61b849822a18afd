// Settles which processes own a service's entries. Most grips show that by themselves, but a pipe's
// writer and a listed program only do along with the service's other facts.
import ./facts { Bearer, Item, Process, Service }
import ./launches { are_owners_of, are_related, has_owner, is_tied_to, names_runner, owns }
import ./settlement { SettledItem, Settlement }
import ./terms { shows_an_owner }

pub fn settle(service: Service) -> Settlement {
  claim result.items.size == service.items.size

  // The program only matters if no entry has an owner without it.
  claim every at, item in service.items {
    result.items[at].seen == item and every process: Process {
      result.items[at].owners.has(process)
        == if shows_an_owner(service) {
          launches.owns_by_holding(process, item, service)
        } else {
          names_runner(item, process, service)
        }
    }
  }

  held = settle_by_holders(service)
  if held.any(item => item.is_owned()) { return Settlement { items: held, witness: :open_files } }
  program = service.program else return Settlement { items: held, witness: :open_files }

  items = service.items.map(item => SettledItem { seen: item, owners: runners(item, program) })
  is_confirmed = items.any(item => item.is_owned())
  Settlement { items, witness: if is_confirmed { :program } else { :program_in_vain } }
}

// A process that feeds a pipe may be the service, writing its output, or a mere client. It's an
// owner of the pipe if something else ties its launch to the service.
fn settle_by_holders(service: Service) -> List<SettledItem> {
  claim result.size == service.items.size
  claim every at, item in service.items {
    result[at].seen == item and every process: Process {
      result[at].owners.has(process) == launches.owns_by_holding(process, item, service)
    }
  }

  claim (any item in result { has_owner(item) }) == shows_an_owner(service)

  anchors = anchors_of(service)
  service.items.map(item => {
    owners = item.holders.filter_map(holder => {
      is_owner = holder.grip.is_ownership
        or (holder.grip is :feeding and anchors.any(each => each.is_related_to(holder.process)))
      if is_owner { holder.process } else { none }
    })

    SettledItem { seen: item, owners }
  })
}

// Returns each process that owns an entry outright or is rightly named by one, once.
fn anchors_of(service: Service) -> List<Process> {
  claim every process: Process {
    is_tied_to(process, service) == any anchor in result { are_related(anchor, process) }
  }

  named = service.items.flat_map(item => timely_bearers(item).map(bearer => bearer.process))
  anchors = Set.of(outright_owners(service.items) + named).keys()
  prove every item in service.items {
    (every holder in item.holders { not owns(holder) or anchors.has(holder.process) })
      and every bearer in timely_bearers(item) { anchors.has(bearer.process) }
  }

  anchors
}

// Returns each process whose grip on any of the items shows ownership, once.
fn outright_owners(items: [Item]) -> List<Process> {
  claim every process: Process {
    result.has(process) == any item in items {
      any holder in item.holders { owns(holder) and holder.process == process }
    }
  }

  var owners = Set<Process>()
  for item in items {
    for holder in item.holders {
      if holder.grip.is_ownership { owners.add(holder.process) }
    }
  }

  owners.keys()
}

// Returns the processes that a file rightly names, and that run the program.
fn runners(item: Item, program: Text) -> List<Process> {
  timely_bearers(item)
    .filter(bearer => bearer.process.programs.has(program))
    .map(bearer => bearer.process)
}

// Returns those who go by a file's number, unless it was reused to give it to them.
fn timely_bearers(item: Item) -> List<Bearer> {
  :number(number) = item.contents else return []
  number.bearers.filter(bearer => bearer.may_predate(item.entry.modified))
}

// Returns each process that owns any of the items, once.
pub fn owners_of(items: [SettledItem]) -> List<Process> {
  claim result.is_empty() == not items.any(item => item.is_owned())
  claim are_owners_of(result, items)

  var owners = Set<Process>()
  for item in items {
    for owner in item.owners { owners.add(owner) }
  }

  owners.keys()
}
