// Decides which service an entry belongs to, from its path and the list of services.
part proofs/services

import ./entries { Listing, Unexamined }
import ./facts { Displaced, Item, Service }
import ./service_list { ServiceList }

const socket_and_reading_pipeings: List<Text> = [
  ".sock", "-sock", "_sock", ".socket", ".fifo", ".pipe", ".ctl", ".control", ".in", ".out",
]

const endings: List<Text> = entries.pid_endings + entries.lock_endings + socket_and_reading_pipeings

// The list comes first. Then in a shared folder, each file's name says whose it is. Any other
// folder is one service's.
pub type Grouping { pub readonly list: ServiceList, folders: Set<Text>, shared_folders: Set<Text> }

pub fn Grouping.of(listing: Listing, list: ServiceList) -> Grouping {
  claim identical(result.list, list)

  var shared_folders = Set<Text>(), folders_with_pid_file = Set<Text>()
  for folder in listing.folders {
    if folder.path == "" or entries.is_communal(folder.path, folder.is_sticky) {
      shared_folders.add(folder.path)
    }
  }

  for entry in listing.entries {
    if entry.kind is not :pid_file { continue }
    (folder, _) = split_path(entry.path)
    if folders_with_pid_file.has(folder) { shared_folders.add(folder) }
    folders_with_pid_file.add(folder)
  }

  Grouping { list, folders: Set.of(listing.folders.map(folder => folder.path)), shared_folders }
}

// Returns the service of the file or folder that's at the path.
pub fn Grouping.service_of(self, path: Str) -> Text {
  @list.service_of(path) else @name_without_list(path)
}

// A file that was removed stays its service's, even if a folder has taken its name.
fn Grouping.service_that_lost(self, lost: Displaced) -> Text {
  @list.service_of(lost.path) else @name_from_parent(lost.path)
}

// A folder is a service of its own name.
fn Grouping.name_without_list(self, path: Str) -> Text {
  if @folders.has(path) { path } else { @name_from_parent(path) }
}

// A file belongs to the folder that it's in, unless that's a shared one.
fn Grouping.name_from_parent(self, path: Str) -> Text {
  (folder, name) = split_path(path)
  if @shared_folders.has(folder) { entries.join(folder, stem(name)) } else { folder }
}

// A part that couldn't be examined, and one of the services that may have files there.
pub data Gap { service: Text, part: Unexamined }

pub fn Grouping.gaps(self, listing: Listing) -> List<Gap> {
  claim every part in listing.unexamined {
    any gap in result { gap.part == part }
  }

  claim every part in out_of_sight(listing) {
    every name: Text {
      not @list.may_reach(name, part.path) or result.has(Gap { service: name, part })
    }
  }

  own = listing.unexamined.map(part => Gap { service: @name_without_list(part.path), part })
  listed = out_of_sight(listing).flat_map(part => {
    @list.services_reaching(part.path).map(service => Gap { service, part: copy part })
  })

  Set.of(own + listed).keys()
}

pub fn out_of_sight(listing: Listing) -> List<Unexamined> {
  claim every part in listing.unexamined { result.has(part) }
  claim every path in listing.other_disks {
    any part in result { part.path == path }
  }

  listing.unexamined
    + listing.other_disks.map(path => Unexamined { path, why: "another file system" })
}

// All that a survey found in the folder, whichever service it belongs to.
pub data Ungrouped {
  items: List<Item>,
  displaced: List<Displaced>,
  gaps: List<Gap>,
  changed: List<Text>,
}

// Returns the services in order of name.
pub fn Grouping.group(self, found: Ungrouped) -> List<Service> {
  claim @is_grouped(found, result)

  // Whatever the names are, no entry is lost or repeated.
  claim is_permutation(result.flat_map(service => service.items), found.items)

  claim every service in result {
    service.is_listed == @list.lines.has(service.name)
      and service.program == @list.program_of(service.name)
  }

  claim every gap in found.gaps {
    any service in result {
      service.name == gap.service and service.unexamined.has(gap.part)
    }
  }

  shares = @share_out(found)
  services = shares.names().map(name => @service_named(name, shares))
  proof shares_make_a_grouping(self, found, shares, services)
  services
}

// What was found, by the name of the service that it belongs to.
data Shares {
  items: Map<Text, List<Item>>,
  displaced: Map<Text, List<Displaced>>,
  gaps: Map<Text, List<Gap>>,
  changed: Map<Text, List<Text>>,
}

fn Grouping.share_out(self, found: Ungrouped) -> Shares {
  claim @are_shares_of(result, found)

  Shares {
    items: found.items.group_by(item => @service_of(item.entry.path)),
    displaced: found.displaced.group_by(lost => @service_that_lost(lost)),
    gaps: found.gaps.group_by(gap => gap.service),
    changed: found.changed.group_by(path => @service_of(path)),
  }
}

fn Shares.names(self) -> List<Text> {
  claim result.all_distinct(name => name)
  claim every name: Text { result.has(name) == @has(name) }

  Set.of(@items.keys() + @displaced.keys() + @gaps.keys() + @changed.keys()).keys().sorted()
}

fn Grouping.service_named(self, name: Text, shares: Shares) -> Service {
  Service {
    name,
    is_listed: @list.lines.has(name),
    program: @list.program_of(name),
    items: shares.items.get(name) else [],
    displaced: shares.displaced.get(name) else [],
    unexamined: (shares.gaps.get(name) else []).map(gap => gap.part),
    changed: shares.changed.get(name) else [],
  }
}

// Everything is in the one service that its path belongs to, once, and nothing else is in any.
pub spec fn Grouping.is_grouped(self, found: Ungrouped, services: [Service]) -> Bool {
  services.all_distinct(service => service.name)
    and (every service in services { @is_share(found, service) })
    and (every item in found.items { @has_service_for(item.entry.path, services) })
    and (every lost in found.displaced {
      any service in services { service.name == @service_that_lost(lost) }
    })
    and (every gap in found.gaps {
      any service in services { service.name == gap.service }
    })
    and every path in found.changed { @has_service_for(path, services) }
}

spec fn Grouping.has_service_for(self, path: Str, services: [Service]) -> Bool {
  any service in services { service.name == @service_of(path) }
}

spec fn Grouping.is_share(self, found: Ungrouped, service: Service) -> Bool {
  Service { name, is_listed, program, items, displaced, unexamined, changed } = service
  is_listed == @list.lines.has(name)
    and program == @list.program_of(name)
    and items == found.items.filter(item => @service_of(item.entry.path) == name)
    and displaced == found.displaced.filter(lost => @service_that_lost(lost) == name)
    and unexamined == found.gaps.filter(gap => gap.service == name).map(gap => gap.part)
    and changed == found.changed.filter(path => @service_of(path) == name)
    and items.size + displaced.size + unexamined.size + changed.size > 0
}

// Returns the folder and the last name.
fn split_path(path: Str) -> (Str, Str) {
  (before, after) = path.cut_last('/')
  if after is some(name) { (before, name) } else { ("", path) }
}

// Takes off the endings that say what a file is for, so that a.sock.lock goes with a.sock. Other
// dots stay, so that php8.1.pid doesn't go with php8.2.pid.
pub fn stem(name: Str) -> Str {
  var rest = name
  loop {
    lower = rest.lower_ascii()
    ending =
      endings.first_where(each => each.size < lower.size and lower.ends_with(each)) else return rest
    rest = rest.first_bytes(rest.size - ending.size)
  }
}
