// Why examining each entry against the leaders tells one launch from two.
part of findings

spec fn names_an_owner(item: SettledItem, owners: [Process]) -> Bool {
  any writer in writers(item) {
    any owner in owners { are_related(owner, writer.process) }
  }
}

spec fn are_leaders_of(leaders: [Process], items: [SettledItem], owners: [Process]) -> Bool {
  opaque

  if any item in items { names_an_owner(item, owners) } {
    leaders.size == 1 and any item in items {
      any writer in writers(item) { writer.process == leaders[0] }
    }
  } else if any item in items { is_owned_lock(item) } {
    any lock in items { is_owned_lock(lock) and are_owners_of(leaders, [lock]) }
  } else {
    leaders.is_empty()
  }
}

// Whether an entry fits the launch, apart from how the process that it names stands to the leader.
spec fn is_in_place(item: SettledItem, owners: [Process], leaders: [Process]) -> Bool {
  if has_owner(item)
      and not leaders.is_empty()
      and not any leader in leaders { is_owned_in_launch(item, leader) } {
    return false
  }

  if has_number(item) {
    return names_an_owner(item, owners) and not item.seen.is_held_by_other
  }

  has_owner(item)
    or (launches.is_resting(item.seen)
      and any owner in owners { launches.was_running(owner.started, item.seen) })
}

// These two differ only if a number has several bearers, in containers.
spec fn must_fit(item: SettledItem, owners: [Process], leaders: [Process]) -> Bool {
  opaque

  is_in_place(item, owners, leaders)
    and (leaders.is_empty()
      or every writer in writers(item) { are_related(leaders[0], writer.process) })
}

spec fn may_fit(item: SettledItem, owners: [Process], leaders: [Process]) -> Bool {
  opaque

  is_in_place(item, owners, leaders)
    and (leaders.is_empty()
      or not has_number(item)
      or any writer in writers(item) { are_related(leaders[0], writer.process) })
}

pub proof fn healthy_entries_fit(items: [SettledItem], owners: [Process], leaders: [Process]) {
  require are_owners_of(owners, items), are_leaders_of(leaders, items, owners)
  claim if launches.are_healthy(items) {
    every item in items { must_fit(item, owners, leaders) }
  }

  if launches.are_healthy(items) {
    prove every item in items { must_fit(item, owners, leaders) } by {
      healthy_entry_fits(items, owners, leaders, item)
    }
  }
}

proof fn healthy_entry_fits(
  items: [SettledItem],
  owners: [Process],
  leaders: [Process],
  item: SettledItem,
) {
  require are_owners_of(owners, items), are_leaders_of(leaders, items, owners)
  require launches.are_healthy(items), items.has(item)
  claim must_fit(item, owners, leaders)

  if items.first_where(each => has_number(each)) is some(file) {
    healthy_file_names_an_owner(items, owners, file)
    if has_number(item) { healthy_file_names_an_owner(items, owners, item) }
    prove leaders.size == 1 and launches.is_in_one_line(items, leaders[0])
  } else {
    prove every each in items { writers(each).is_empty() }
  }

  prove is_in_place(item, owners, leaders)
}

proof fn healthy_file_names_an_owner(items: [SettledItem], owners: [Process], file: SettledItem) {
  require are_owners_of(owners, items), launches.are_healthy(items)
  require items.has(file), has_number(file)
  claim names_an_owner(file, owners)

  prove launches.is_in_one_line(items, writers(file)[0].process)
}

pub proof fn fitting_entries_are_one_launch(
  items: [SettledItem],
  owners: [Process],
  leaders: [Process],
) {
  require are_owners_of(owners, items), are_leaders_of(leaders, items, owners)
  claim if every item in items { may_fit(item, owners, leaders) } {
    launches.is_one_launch(items)
      and every item in items { not launches.may_be_anothers(item, items) }
  }
}

// An entry that somebody has may be found dead too, so this only settles the others.
pub spec fn finds_if_dead(finding: Finding, item: Item) -> Bool {
  if finding is :names_nobody(_) | :names_newer(_) {
    item.contents is :number(_) and not may_name_its_writer(item)
  } else if finding is :unused and item.entry.kind is :socket {
    item.contents is :nothing
  } else {
    not ((item.entry.kind is :socket or item.contents is :number(_)) and is_abandoned(item))
  }
}
