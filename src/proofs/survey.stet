// Why all that a survey found is in its services.
part of survey

proof fn grouping_loses_nothing(grouping: Grouping, found: Ungrouped, grouped: [Service]) {
  spec items = grouped.flat_map(service => service.items)

  require grouping.is_grouped(found, grouped), is_permutation(items, found.items)

  claim is_permutation(items.map(item => item.entry), found.items.map(item => item.entry))
  claim every service in grouped {
    not terms.is_blank(service) and every item in service.items { found.items.has(item) }
  }

  claim every lost in found.displaced {
    any service in grouped { service.displaced.has(lost) }
  }

  claim every path in found.changed {
    any service in grouped { service.changed.has(path) }
  }
}
