// Nothing about an idle pipe or a blank lock file says whose it is. This finds the services that
// have only those, and that share a home with one that may be running.
import ./entries { Listing }
import ./facts { BlindSpot, Item, Service }
import ./launches
import ./service_list { ServiceList }
import ./services { stem }
import ./verdicts

// A path's home is the subfolder of the surveyed folder that holds it, at any depth. A file that's
// in none has its name without endings.
pub type Homes { folders: Set<Text>, sticky_folders: Set<Text> }

pub fn Homes.of(listing: Listing) -> Homes {
  sticky = listing.folders.filter(folder => folder.is_sticky)
  Homes {
    folders: Set.of(listing.folders.map(folder => folder.path) + listing.other_disks),
    sticky_folders: Set.of(sticky.map(folder => folder.path)),
  }
}

fn home_of_file(path: Str) -> Text {
  (first, rest) = path.cut('/')
  if rest is none { stem(first) } else { first }
}

// A part that couldn't be examined may be a folder itself.
fn Homes.home_of_part(self, path: Str) -> Text {
  if @folders.has(path) { path.cut('/').0 } else { home_of_file(path) }
}

// Returns the homes of a service's paths, apart from those that are there for everyone to use.
fn Homes.of_service(self, service: Service) -> List<Text> {
  homes = service.items.map(item => home_of_file(item.entry.path))
    + service.displaced.map(lost => home_of_file(lost.path))
    + service.changed.map(path => home_of_file(path))
    + service.unexamined.map(part => @home_of_part(part.path))
  homes.filter(home => not entries.is_communal(home, @sticky_folders.has(home)))
}

// Gives a neighbor to each unlisted service that's stale by itself, has only pipes and blank lock
// files, and shares its home with one that isn't stale.
pub fn Homes.add_neighbors(
  self,
  all: [Service],
  list: ServiceList,
  blind_spots: [BlindSpot],
) -> List<Service> {
  claim result.size == all.size
  claim result.flat_map(service => service.items) == all.flat_map(service => service.items)
  claim every at, service in all {
    result[at] == Service { ..service, neighbor: result[at].neighbor }
  }

  // Just those get one, so all other debris stays stale.
  claim every at, service in all {
    service.neighbor is not none
      or (result[at].neighbor is not none)
        == (has_only_idle_files(service)
          and not list.lines.has(service.name)
          and verdicts.judge(service, blind_spots).verdict is :stale
          and any other in all {
            @are_neighbors(service, other)
              and verdicts.judge(other, blind_spots).verdict is not :stale
          })
  }

  // No unlisted service with only idle files is stale in a live service's home.
  claim every service in result {
    every other in result {
      if has_only_idle_files(service)
          and not list.lines.has(service.name)
          and @are_neighbors(service, other)
          and verdicts.judge(other, blind_spots).verdict is :live {
        verdicts.judge(service, blind_spots).verdict is not :stale
      }
    }
  }

  if not all.any(service => is_anonymous(service, list)) { return all }

  residents = all.map(service => Resident {
    name: copy service.name,
    homes: @of_service(service),
    is_stale: verdicts.judge(service, blind_spots).verdict is :stale,
  })

  occupants = occupants_of(residents)
  settled = all.map(service => @with_neighbor(service, occupants, list, blind_spots))
  prove every service in all {
    (any home in @of_service(service) { occupants.has(home) }) == any other in all {
      @are_neighbors(service, other) and verdicts.judge(other, blind_spots).verdict is not :stale
    }
  }

  prove every at, service in all {
    if verdicts.judge(settled[at], blind_spots).verdict is :live { settled[at] == service }
  }

  prove every at, service in all { @of_service(settled[at]) == @of_service(service) }
  settled
}

data Resident { name: Text, homes: List<Text>, is_stale: Bool }

fn Homes.with_neighbor(
  self,
  service: Service,
  occupants: Map<Text, Text>,
  list: ServiceList,
  blind_spots: [BlindSpot],
) -> Service {
  claim if has_only_idle_files(service)
      and not list.lines.has(service.name)
      and verdicts.judge(service, blind_spots).verdict is :stale
      and any home in @of_service(service) { occupants.has(home) } {
    result == Service { ..service, neighbor: result.neighbor } and result.neighbor is not none
  } else {
    result == service
  }

  if not is_anonymous(service, list) or verdicts.judge(service, blind_spots).verdict is not :stale {
    return service
  }

  home = @of_service(service).first_where(each => occupants.has(each)) else return service
  Service { ..service, neighbor: occupants.get(home) }
}

// Returns the first service in each home that isn't stale.
fn occupants_of(residents: [Resident]) -> Map<Text, Text> {
  claim every home: Text {
    result.has(home) == any each in residents { each.homes.has(home) and not each.is_stale }
  }

  var occupants = Map<Text, Text>()
  for at, resident in residents {
    invariant every home: Text {
      occupants.has(home)
        == any each in residents[..at] { each.homes.has(home) and not each.is_stale }
    }

    if not resident.is_stale { move_in(edit occupants, resident.homes, resident.name) }
  }

  occupants
}

fn move_in(edit occupants: Map<Text, Text>, homes: [Text], name: Text) {
  claim every home: Text {
    occupants.has(home) == ((old occupants).has(home) or homes.has(home))
  }

  for home in homes {
    if not occupants.has(home) { occupants[home] = name }
  }
}

pub spec fn has_only_idle_files(service: Service) -> Bool {
  every item in service.items {
    item.entry.kind is :pipe | :lock_file and launches.is_resting(item)
  }
}

pub spec fn Homes.are_neighbors(self, service: Service, other: Service) -> Bool {
  any home in @of_service(service) { @of_service(other).has(home) }
}

fn is_anonymous(service: Service, list: ServiceList) -> Bool {
  not list.lines.has(service.name) and service.items.all(is_pipe_or_blank_lock)
}

fn is_pipe_or_blank_lock(item: Item) -> Bool {
  item.entry.kind is :pipe | :lock_file and item.contents is :nothing
}
