// Why sharing out what was found puts each thing in one service, once.
part of services

spec fn Shares.has(self, name: Text) -> Bool {
  @items.has(name) or @displaced.has(name) or @gaps.has(name) or @changed.has(name)
}

spec fn Grouping.are_shares_of(self, shares: Shares, found: Ungrouped) -> Bool {
  (every item in found.items { shares.has(@service_of(item.entry.path)) })
    and (every lost in found.displaced { shares.has(@service_that_lost(lost)) })
    and (every gap in found.gaps { shares.has(gap.service) })
    and (every path in found.changed { shares.has(@service_of(path)) })
    and every name: Text { not shares.has(name) or @has_share_for(name, shares, found) }
}

spec fn Grouping.has_share_for(self, name: Text, shares: Shares, found: Ungrouped) -> Bool {
  items = found.items.filter(item => @service_of(item.entry.path) == name)
  displaced = found.displaced.filter(lost => @service_that_lost(lost) == name)
  gaps = found.gaps.filter(gap => gap.service == name)
  changed = found.changed.filter(path => @service_of(path) == name)
  (shares.items.get(name) else []) == items
    and (shares.displaced.get(name) else []) == displaced
    and (shares.gaps.get(name) else []) == gaps
    and (shares.changed.get(name) else []) == changed
    and items.size + displaced.size + gaps.size + changed.size > 0
}

proof fn shares_make_a_grouping(
  grouping: Grouping,
  found: Ungrouped,
  shares: Shares,
  services: [Service],
) {
  require grouping.are_shares_of(shares, found)
  require services == shares.names().map(name => grouping.service_named(name, shares))
  claim grouping.is_grouped(found, services)
  claim is_permutation(services.flat_map(service => service.items), found.items)
  claim every gap in found.gaps {
    every service in services {
      service.name != gap.service or service.unexamined.has(gap.part)
    }
  }

  prove every name in shares.names() {
    any service in services { service.name == name }
  }

  prove every item: Item {
    services.flat_map(service => service.items).count_of(item) == found.items.count_of(item)
  } by {
    counts_add_up(grouping, found, services, item)
  }

  prove every gap in found.gaps {
    every service in services {
      service.name != gap.service or service.unexamined.has(gap.part)
    }
  } by {
    gap_is_shared(grouping, found, services, gap)
  }
}

proof fn gap_is_shared(grouping: Grouping, found: Ungrouped, services: [Service], gap: Gap) {
  require found.gaps.has(gap), every service in services { grouping.is_share(found, service) }
  claim every service in services {
    service.name != gap.service or service.unexamined.has(gap.part)
  }
}

proof fn counts_add_up(grouping: Grouping, found: Ungrouped, services: [Service], item: Item) {
  require services.all_distinct(service => service.name)
  require every service in services { grouping.is_share(found, service) }
  claim services.flat_map(service => service.items).count_of(item)
    == if grouping.has_service_for(item.entry.path, services) {
      found.items.count_of(item)
    } else {
      0
    }

  if services.size > 0 {
    counts_add_up(grouping, found, services[..services.size - 1], item)
  }
}
