// Why settling the owners changes nothing that the verdicts promise about the facts.
part of verdicts

// What a live service's entries have to be like, for its program to have misled nobody.
spec fn is_upheld(items: [SettledItem]) -> Bool {
  (any item in items { launches.has_owner(item) }) and every item in items {
    is_current(item)
      and (not item.seen.is_held_by_other
        or (not launches.has_number(item) and launches.has_owner(item)))
  }
}

proof fn settled_owners_are_grounded(service: Service) {
  claim every item in settle(service).items { is_grounded(item) }
}

proof fn live_needs_an_owner_or_a_program(service: Service) {
  spec settled = settle(service).items

  claim if is_upheld(settled) and not shows_an_owner(service) {
    shows_its_program(service) and every item in service.items { is_unchallenged(item) }
  }

  if is_upheld(settled) and not shows_an_owner(service) {
    prove every at, item in service.items {
      every owner in settled[at].owners { launches.names_runner(item, owner, service) }
    }
  }
}

pub spec fn tells_if_dead(evidence: Evidence, item: Item, blind_spots: [BlindSpot]) -> Bool {
  opaque

  finds_if_dead(evidence.finding, item)
    and evidence.is_hidden == any spot in blind_spots { facts.hides(spot, item.entry.kind) }
}
