// Why examining each entry against the leaders tells one launch from two.
part of findings

spec fn names_an_owner(item: Item, owners: [Process]) -> Bool {
  any writer in writers(item) {
    any owner in owners { are_related(owner, writer.process) }
  }
}

spec fn are_leaders_of(leaders: [Process], items: [Item], owners: [Process]) -> Bool {
  opaque

  if any item in items { names_an_owner(item, owners) } {
    leaders.size == 1 and any item in items {
      any writer in writers(item) { writer.process == leaders[0] }
    }
  } else if any item in items { is_owned_lock(item) } {
    any lock in items { is_owned_lock(lock) and are_owners_of(leaders, [lock]) }
  } else {
    leaders.is_empty()
  }
}

// Whether an entry fits the launch, apart from how the process that it names stands to the leader.
spec fn is_in_place(item: Item, owners: [Process], leaders: [Process]) -> Bool {
  if launches.has_owner(item)
      and not leaders.is_empty()
      and not any leader in leaders { is_owned_in_launch(item, leader) } {
    return false
  }

  if item.contents is :number(_) {
    return names_an_owner(item, owners) and not item.is_held_by_other
  }

  launches.has_owner(item)
    or (launches.is_resting(item)
      and any owner in owners { launches.was_running(owner.started, item) })
}

// These two differ only if a number has several bearers, in containers.
spec fn must_fit(item: Item, owners: [Process], leaders: [Process]) -> Bool {
  opaque

  is_in_place(item, owners, leaders)
    and (leaders.is_empty()
      or every writer in writers(item) { are_related(leaders[0], writer.process) })
}

spec fn may_fit(item: Item, owners: [Process], leaders: [Process]) -> Bool {
  opaque

  is_in_place(item, owners, leaders)
    and (leaders.is_empty()
      or item.contents is not :number(_)
      or any writer in writers(item) { are_related(leaders[0], writer.process) })
}

pub proof fn healthy_entries_fit(service: Service, owners: [Process], leaders: [Process]) {
  require are_owners_of(owners, service.items), are_leaders_of(leaders, service.items, owners)
  claim if launches.is_healthy(service) {
    every item in service.items { must_fit(item, owners, leaders) }
  }

  if launches.is_healthy(service) {
    prove every item in service.items { must_fit(item, owners, leaders) } by {
      healthy_entry_fits(service, owners, leaders, item)
    }
  }
}

proof fn healthy_entry_fits(service: Service, owners: [Process], leaders: [Process], item: Item) {
  require are_owners_of(owners, service.items), are_leaders_of(leaders, service.items, owners)
  require launches.is_healthy(service), service.items.has(item)
  claim must_fit(item, owners, leaders)

  if service.items.first_where(each => each.contents is :number(_)) is some(file) {
    healthy_file_names_an_owner(service, owners, file)
    if item.contents is :number(_) { healthy_file_names_an_owner(service, owners, item) }
    prove leaders.size == 1 and launches.is_in_one_line(service, leaders[0])
  } else {
    prove every each in service.items { writers(each).is_empty() }
  }

  prove is_in_place(item, owners, leaders)
}

proof fn healthy_file_names_an_owner(service: Service, owners: [Process], file: Item) {
  require are_owners_of(owners, service.items), launches.is_healthy(service)
  require service.items.has(file), file.contents is :number(_)
  claim names_an_owner(file, owners)

  prove launches.is_in_one_line(service, writers(file)[0].process)
}

pub proof fn fitting_entries_are_one_launch(
  service: Service,
  owners: [Process],
  leaders: [Process],
) {
  require are_owners_of(owners, service.items), are_leaders_of(leaders, service.items, owners)
  claim if every item in service.items { may_fit(item, owners, leaders) } {
    launches.is_one_launch(service)
      and every item in service.items { not launches.may_be_anothers(item, service) }
  }
}

// An entry that somebody has may be found dead too, so this only settles the others.
pub spec fn finds_if_dead(finding: Finding, item: Item) -> Bool {
  if finding is :names_nobody(_) | :names_newer(_) {
    item.contents is :number(_) and not may_name_its_writer(item)
  } else if finding is :unused and item.entry.kind is :socket {
    item.contents is :nothing
  } else {
    not ((item.entry.kind is :socket or item.contents is :number(_)) and is_abandoned(item))
  }
}
