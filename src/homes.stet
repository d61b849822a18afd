// Nothing about an idle pipe or a blank lock file says whose it is. This finds the services that
// have only those, and that share a home with one that may be running.
import ./entries
import ./facts { Item, Service, Survey }
import ./launches
import ./services { stem }

// `is_stale` says whether each service is stale when it's judged alone. For each one whose files
// may be a neighbor's, this returns the first service in its home that isn't stale.
pub fn find_neighbors(survey: Survey, is_stale: [Bool]) -> List<Text?> {
  spec known = Homes.of(survey)

  require is_stale.size == survey.services.size
  claim result.size == survey.services.size

  // Just those get one, so all other debris stays stale.
  claim every at, service in survey.services {
    (result[at] is not none)
      == (is_stale[at]
        and is_unlisted_and_idle(service)
        and any other_at, other in survey.services {
          known.are_neighbors(service, other) and not is_stale[other_at]
        })
  }

  all = survey.services
  is_in_doubt = List.filled_by(all.size, at => is_stale[at] and could_be_anyones(all[at]))
  if not is_in_doubt.has(true) { return List.filled(all.size, none) }

  homes = Homes.of(survey)
  occupants = homes.first_occupants(all, is_stale)
  List.filled_by(all.size, at => {
    if not is_in_doubt[at] { return none }
    occupants.get(try homes.of_service(all[at]).first_where(home => occupants.has(home)))
  })
}

// Whether neither the list nor the service's own files say whose they are.
fn could_be_anyones(service: Service) -> Bool {
  claim result == is_unlisted_and_idle(service)

  not service.is_listed and service.items.all(is_unused_pipe_or_blank_lock)
}

fn is_unused_pipe_or_blank_lock(item: Item) -> Bool {
  item.entry.kind is :pipe | :lock_file
    and item.contents is :nothing
    and item.holders.is_empty()
    and not item.is_held_by_other
}

// A path's home is the subfolder of the surveyed folder that holds it, at any depth. A file that's
// in none has its name without endings.
pub type Homes { folders: Set<Text>, sticky_folders: Set<Text> }

pub fn Homes.of(survey: Survey) -> Homes {
  sticky = survey.folders.filter(folder => folder.is_sticky)
  Homes {
    folders: Set.of(survey.folders.map(folder => folder.path) + survey.other_disks),
    sticky_folders: Set.of(sticky.map(folder => folder.path)),
  }
}

fn home_of_file(path: Str) -> Text {
  (first, rest) = path.cut('/')
  if rest is none { stem(first) } else { first }
}

// A part that couldn't be examined may be a folder itself.
fn Homes.home_of_part(self, path: Str) -> Text {
  if @folders.has(path) { path.cut('/').0 } else { home_of_file(path) }
}

// Returns the homes of a service's paths, apart from those that are there for everyone to use.
fn Homes.of_service(self, service: Service) -> List<Text> {
  homes = service.items.map(item => home_of_file(item.entry.path))
    + service.displaced.map(lost => home_of_file(lost.path))
    + service.changed.map(path => home_of_file(path))
    + service.unexamined.map(part => @home_of_part(part.path))
  homes.filter(home => not entries.is_communal(home, @sticky_folders.has(home)))
}

// Returns the name of the first service in each home that isn't stale.
fn Homes.first_occupants(self, all: [Service], is_stale: [Bool]) -> Map<Text, Text> {
  require is_stale.size == all.size
  claim every home: Text {
    result.has(home)
      == any at, service in all { @of_service(service).has(home) and not is_stale[at] }
  }

  var occupants = Map<Text, Text>()
  for next, service in all {
    invariant every home: Text {
      occupants.has(home)
        == any at in 0..next { @of_service(all[at]).has(home) and not is_stale[at] }
    }

    if not is_stale[next] {
      occupy_vacant_homes(edit occupants, @of_service(service), service.name)
    }
  }

  occupants
}

fn occupy_vacant_homes(edit occupants: Map<Text, Text>, homes: [Text], name: Text) {
  claim every home: Text {
    occupants.has(home) == ((old occupants).has(home) or homes.has(home))
  }

  for home in homes {
    if not occupants.has(home) { occupants[home] = name }
  }
}

pub spec fn is_unlisted_and_idle(service: Service) -> Bool {
  not service.is_listed and every item in service.items {
    item.entry.kind is :pipe | :lock_file and launches.is_resting(item)
  }
}

pub spec fn Homes.are_neighbors(self, service: Service, other: Service) -> Bool {
  any home in @of_service(service) { @of_service(other).has(home) }
}
