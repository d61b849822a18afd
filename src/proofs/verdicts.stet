// Why settling the owners changes nothing that the verdicts promise about the facts.
part of verdicts

// What a live service that's settled has to be like, for its program to have misled nobody.
spec fn is_upheld(service: Service) -> Bool {
  (any item in service.items { launches.has_owner(item) }) and every item in service.items {
    is_current(item)
      and (not item.is_held_by_other
        or (item.contents is not :number(_) and launches.has_owner(item)))
  }
}

proof fn settling_keeps_debris(service: Service, blind_spots: [BlindSpot]) {
  claim is_debris(settle(service)) == is_debris(service)
  claim is_in_sight(settle(service).items, blind_spots) == is_in_sight(service.items, blind_spots)
}

proof fn live_needs_an_owner_or_a_program(service: Service) {
  claim if is_upheld(settle(service)) and not shows_an_owner(service) {
    shows_its_program(service) and every item in service.items { is_unchallenged(item) }
  }

  if is_upheld(settle(service)) and not shows_an_owner(service) {
    spec fed = settle_feeders(service)
    spec confirmed = confirm_numbers(fed)
    prove settle(service) == confirmed
    prove every at, item in service.items {
      every holder in confirmed.items[at].holders {
        not owns(holder) or launches.names_runner(item, holder.process, service)
      }
    }
  }
}

pub spec fn tells_if_dead(evidence: Evidence, item: Item, blind_spots: [BlindSpot]) -> Bool {
  opaque

  finds_if_dead(evidence.finding, item)
    and evidence.is_hidden == any spot in blind_spots { facts.hides(spot, item.entry.kind) }
}

proof fn settling_keeps_the_dead(service: Service, blind_spots: [BlindSpot]) {
  claim every at, item in service.items {
    every evidence: Evidence {
      if tells_if_dead(evidence, settle(service).items[at], blind_spots) {
        tells_if_dead(evidence, item, blind_spots)
      }
    }
  }
}
