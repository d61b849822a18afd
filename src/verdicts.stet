// Judges a service by the facts about it. Each entry gets a finding, each finding points to a
// verdict, and the service gets the most troubling of those.
import ./facts { BlindSpot, Item, Service }

pub type Verdict = live | stale | inconsistent | unknown

pub type Finding = owned | unused | open_but_unowned | held_by_other

pub data Evidence {
  finding: Finding,
  is_hidden: Bool,  // A blind spot could hide a use of the entry.
  points_to: Verdict,
}

// `evidence` has one element for each of the service's items, in the same order.
pub data Judgment { verdict: Verdict, evidence: List<Evidence> }

pub fn judge(service: Service, blind_spots: [BlindSpot]) -> Judgment {
  claim result.evidence.size == service.items.size

  // Nothing is stale while a supplied process couldn't be inspected.
  claim if result.verdict is :stale and not service.items.is_empty() {
    every spot in blind_spots { spot is not :uninspected(_, _) }
  }

  // Nothing is stale while it's seen in use, or while part of it is unexamined.
  claim if result.verdict is :stale {
    service.unexamined.is_empty()
      and every item in service.items { item.holders.is_empty() and not item.is_held_by_other }
  }

  has_owner = service.items.any(item => item.is_owned())
  evidence = service.items.map(item => {
    finding = examine(item)
    is_hidden = blind_spots.any(spot => facts.hides(spot, item.entry.kind))
    Evidence { finding, is_hidden, points_to: weigh(finding, has_owner, is_hidden) }
  })

  Judgment { verdict: conclude(service, evidence), evidence }
}

fn examine(item: Item) -> Finding {
  if item.is_owned() { return :owned }
  if item.is_held_by_other { return :held_by_other }
  if not item.holders.is_empty() { return :open_but_unowned }
  :unused
}

// `has_owner` is whether a supplied process owns any entry of the service.
table weigh(finding: Finding, has_owner: Bool, is_hidden: Bool) -> Verdict {
  :owned                              | _     | _     => :live
  :open_but_unowned or :held_by_other | _     | _     => :unknown
  _                                   | _     | true  => :unknown
  :unused                             | true  | false => :inconsistent
  :unused                             | false | false => :stale
}

fn conclude(service: Service, evidence: [Evidence]) -> Verdict {
  if evidence.any(each => each.points_to is :inconsistent) { return :inconsistent }
  if not service.unexamined.is_empty() { return :unknown }
  if evidence.any(each => each.points_to is :unknown) { return :unknown }
  if evidence.any(each => each.points_to is :live) { :live } else { :stale }
}
