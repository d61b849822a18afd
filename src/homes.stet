// Nothing about an idle pipe or a blank lock file says whose it is. This finds the services that
// have only those, and that share a home with one that may be running.
import ./entries { Listing }
import ./facts { BlindSpot, Item, Service }
import ./service_list { ServiceList }
import ./services { stem }
import ./verdicts

// A path's home is the subfolder of the surveyed folder that holds it, at any depth. A file that's
// in none has its name without endings.
pub type Homes { folders: Set<Text>, sticky_folders: Set<Text> }

pub fn Homes.of(listing: Listing) -> Homes {
  sticky = listing.folders.filter(folder => folder.is_sticky)
  Homes {
    folders: Set.of(listing.folders.map(folder => folder.path) + listing.other_disks),
    sticky_folders: Set.of(sticky.map(folder => folder.path)),
  }
}

fn home_of_file(path: Str) -> Text {
  (first, rest) = path.cut('/')
  if rest is none { stem(first) } else { first }
}

// A part that couldn't be examined may be a folder itself.
fn Homes.home_of_part(self, path: Str) -> Text {
  if @folders.has(path) { path.cut('/').0 } else { home_of_file(path) }
}

// Returns the homes of a service's paths, apart from those that are there for everyone to use.
fn Homes.of_service(self, service: Service) -> List<Text> {
  homes = service.items.map(item => home_of_file(item.entry.path))
    + service.displaced.map(lost => home_of_file(lost.path))
    + service.changed.map(path => home_of_file(path))
    + service.unexamined.map(part => @home_of_part(part.path))
  homes.filter(home => home != "lock" and not @sticky_folders.has(home))
}

// Gives a neighbor to each unlisted service that's stale by itself, has only pipes and blank lock
// files, and shares its home with one that isn't stale.
pub fn Homes.add_neighbors(
  self,
  take all: List<Service>,
  list: ServiceList,
  blind_spots: [BlindSpot],
) -> List<Service> {
  asked = Set.of(all.filter(each => is_anonymous(each, list)).flat_map(each => @of_service(each)))
  var occupants = Map<Text, Text>()
  for service in all {
    homes = @of_service(service)
    if not homes.any(home => asked.has(home)) or is_stale(service, blind_spots) { continue }
    for home in homes { _ = occupants.get_or_insert(home, service.name) }
  }

  for edit service in all {
    if is_anonymous(service, list) and is_stale(service, blind_spots) {
      service.neighbor = @of_service(service).filter_map(home => occupants.get(home)).first()
    }
  }

  all
}

fn is_anonymous(service: Service, list: ServiceList) -> Bool {
  not list.lines.has(service.name) and service.items.all(is_pipe_or_blank_lock)
}

fn is_pipe_or_blank_lock(item: Item) -> Bool {
  item.entry.kind is :pipe | :lock_file and item.contents is :nothing
}

fn is_stale(service: Service, blind_spots: [BlindSpot]) -> Bool {
  verdicts.judge(service, blind_spots).verdict is :stale
}
