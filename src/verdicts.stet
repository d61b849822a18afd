// Judges a survey by its facts. A service's owners are settled first. Then each entry gets a
// finding, each finding points to a verdict, and the service gets the most troubling of those.
part proofs/verdicts

import ./facts { BlindSpot, Item, Process, Service, Survey }
import ./findings { Finding, examine, finds_if_dead, leaders_of }
import ./homes { Homes }
import ./launches { are_related }
import ./owners { owners_of, settle }
import ./settlement { SettledItem, Settlement, Witness }
import ./terms {
  has_sure_loss, is_abandoned, is_blank, is_current, is_debris, is_grounded, is_in_sight, is_intact,
  is_unchallenged, may_name_its_writer, shows_an_owner, shows_its_program,
}

pub type Verdict = live | stale | inconsistent | unknown

pub data Evidence {
  finding: Finding,
  is_hidden: Bool,  // A blind spot could hide a use of the entry.
  points_to: Verdict,
}

// `evidence` has one element for each of the service's items, in the same order.
pub data Judgment {
  verdict: Verdict,
  evidence: List<Evidence>,
  witness: Witness,
  neighbor: Text? = none,  // another service, whose idle files these may be
}

// Returns a judgment for each service, in the same order.
pub fn judge_all(survey: Survey) -> List<Judgment> {
  spec known = Homes.of(survey)
  spec spots = survey.blind_spots

  claim result.size == survey.services.size

  // Each is judged alone, except that one whose idle files may be a neighbor's is unknown.
  claim every at, service in survey.services { is_due(result[at], judge(service, spots)) }
  claim every at, service in survey.services {
    (result[at].neighbor is not none)
      == (judge(service, spots).verdict is :stale
        and homes.is_unlisted_and_idle(service)
        and any other in survey.services {
          known.are_neighbors(service, other) and judge(other, spots).verdict is not :stale
        })
  }

  // No unlisted service with only idle files is stale in a live service's home.
  claim every at, service in survey.services {
    every other_at, other in survey.services {
      if homes.is_unlisted_and_idle(service)
          and known.are_neighbors(service, other)
          and result[other_at].verdict is :live {
        result[at].verdict is not :stale
      }
    }
  }

  // Nothing is stale while a supplied process couldn't be inspected.
  claim if every service in survey.services { not is_blank(service) } {
    every judgment in result {
      judgment.verdict is not :stale or every spot in spots { spot is not :uninspected(_, _) }
    }
  }

  var judgments = survey.services.map(service => judge(service, survey.blind_spots))
  neighbors = homes.find_neighbors(survey, judgments.map(each => each.verdict is :stale))
  for at, edit judgment in judgments {
    judgment.neighbor = neighbors[at]
    if judgment.neighbor is not none { judgment.verdict = :unknown }
  }

  judgments
}

// `alone` is the service's judgment without regard to the others.
spec fn is_due(judgment: Judgment, alone: Judgment) -> Bool {
  if judgment.neighbor is none {
    judgment == alone
  } else {
    alone.verdict is :stale
      and judgment == Judgment { ..alone, verdict: :unknown, neighbor: judgment.neighbor }
  }
}

// Judges a service alone, by its own facts.
pub fn judge(service: Service, blind_spots: [BlindSpot]) -> Judgment {
  spec settled = settle(service).items

  claim result.evidence.size == service.items.size and result.neighbor is none

  // Nothing is stale while a supplied process couldn't be inspected.
  claim if result.verdict is :stale and not service.items.is_empty() {
    every spot in blind_spots { spot is not :uninspected(_, _) }
  }

  // Nor is a pipe that a process may be opening, or a socket that may be bound out of sight.
  claim if result.verdict is :stale { is_in_sight(service.items, blind_spots) }

  // Nothing is stale while it's seen in use, or while part of it is unexamined or changing.
  claim if result.verdict is :stale {
    service.displaced.is_empty()
      and service.unexamined.is_empty()
      and service.changed.is_empty()
      and every item in service.items { item.holders.is_empty() and not item.is_held_by_other }
  }

  // Neither a number alone nor writing to a pipe alone makes anything live.
  claim if result.verdict is :live { shows_an_owner(service) or shows_its_program(service) }

  // A program makes nothing live by a reused number, or while someone else has a file locked.
  claim if result.verdict is :live and not shows_an_owner(service) {
    every item in service.items { is_unchallenged(item) }
  }

  // Nothing is stale while the process or thread that it names may still be running.
  claim if result.verdict is :stale {
    every item in service.items { not may_name_its_writer(item) }
  }

  // A socket, locked file or pipe that was replaced makes it inconsistent, unless it's changing.
  claim if service.changed.is_empty() and has_sure_loss(service) { result.verdict is :inconsistent }

  // A live service has nothing replaced, no dead socket, and no file that names a dead or newer
  // bearer.
  claim if result.verdict is :live {
    service.displaced.is_empty() and every item in settled { is_current(item) }
  }

  // Nor has it a part that couldn't be examined.
  claim if result.verdict is :live { service.unexamined.is_empty() }

  // Debris is called stale when every supplied process was inspected. Other blind spots only matter
  // if it has the kind of entry that they hide.
  claim if is_debris(service) and is_in_sight(service.items, blind_spots) {
    result.verdict is :stale
  }

  // Files from two launches aren't live.
  claim if result.verdict is :live { launches.is_one_launch(settled) }
  claim if result.verdict is :live {
    every item in settled { not launches.may_be_anothers(item, settled) }
  }

  // A healthy service is live, whatever blind spots there are.
  claim if is_intact(service) and launches.are_healthy(settled) { result.verdict is :live }

  // The evidence shows which sockets and numbers are dead, whatever the verdict is.
  claim every at, item in service.items { tells_if_dead(result.evidence[at], item, blind_spots) }

  proof settled_owners_are_grounded(service)
  proof live_needs_an_owner_or_a_program(service)
  settlement = settle(service)
  evidence = gather_evidence(settlement, blind_spots)
  Judgment { verdict: conclude(service, evidence), evidence, witness: settlement.witness }
}

fn gather_evidence(settlement: Settlement, blind_spots: [BlindSpot]) -> List<Evidence> {
  spec settled = settlement.items
  spec is_unowned = every item in settled { not launches.has_owner(item) }

  claim result.size == settled.size
  claim every at, item in settled {
    (result[at].points_to is :stale)
      == (is_unowned and is_abandoned(item.seen) and not result[at].is_hidden)
  }

  claim every at, item in settled {
    not is_grounded(item) or tells_if_dead(result[at], item.seen, blind_spots)
  }

  // Nothing points to a live service without an owner, or to a stale one with an owner.
  claim every each in result {
    if is_unowned { each.points_to is not :live } else { each.points_to is not :stale }
  }

  claim if not is_unowned and every each in result { each.points_to is :live } {
    is_upheld(settled)
      and launches.is_one_launch(settled)
      and every item in settled { not launches.may_be_anothers(item, settled) }
  }

  claim if launches.are_healthy(settled) {
    every each in result { each.points_to is :live }
  }

  Settlement { items, witness } = settlement
  owners = owners_of(items)
  leaders = leaders_of(items, owners)
  proof findings.healthy_entries_fit(items, owners, leaders)
  proof findings.fitting_entries_are_one_launch(items, owners, leaders)
  items.map(item => {
    finding = examine(item, owners, leaders, witness)
    is_hidden = blind_spots.any(spot => facts.hides(spot, item.seen.entry.kind))
    Evidence { finding, is_hidden, points_to: weigh(finding, not owners.is_empty(), is_hidden) }
  })
}

// `has_owner` is whether a supplied process owns any entry of the service.
table weigh(finding: Finding, has_owner: Bool, is_hidden: Bool) -> Verdict {
  :owned or :idle or :names_owner(_)  | true             | _     => :live
  :names_nobody(_) or :names_newer(_) | true             | _     => :inconsistent
  :owned_apart_from(_)                | true             | false => :inconsistent
  :names_apart_from(_, _)             | true             | false => :inconsistent
  :unused or :names_bystander(_)      | true             | false => :inconsistent
  :unused or :names_nobody(_) or :names_newer(_) | false | false => :stale
  _                                   | _                | _     => :unknown
}

fn conclude(service: Service, evidence: [Evidence]) -> Verdict {
  // What was seen of a service that's starting or stopping may never have been true all at once.
  if not service.changed.is_empty() { return :unknown }
  if service.displaced.any(lost => lost.loss.is_surely_wrong) { return :inconsistent }
  if evidence.any(each => each.points_to is :inconsistent) { return :inconsistent }
  if not service.displaced.is_empty() or not service.unexamined.is_empty() { return :unknown }
  if evidence.any(each => each.points_to is :unknown) { return :unknown }
  if evidence.any(each => each.points_to is :live) { :live } else { :stale }
}

pub proof fn staleness_ignores_the_program(
  service: Service,
  blind_spots: [BlindSpot],
  other: Text?,
) {
  claim (judge(service, blind_spots).verdict is :stale)
    == (judge(Service { ..service, program: other }, blind_spots).verdict is :stale)
}

// Two unrelated launches each have an entry to themselves, and between them all of the locks and
// numbers. Then whatever else they share, and in whatever order it's found, the service isn't live.
pub proof fn two_launches_are_never_live(
  service: Service,
  blind_spots: [BlindSpot],
  first: [Process],
  second: [Process],
) {
  spec settled = settle(service).items

  require every a in first {
    every b in second { not are_related(a, b) }
  }

  require any item in settled { launches.belongs_to(item, first) }
  require any item in settled { launches.belongs_to(item, second) }
  require any item in settled { launches.is_lock_or_number(item) }
  require every item in settled {
    if launches.is_lock_or_number(item) {
      launches.belongs_to(item, first) or launches.belongs_to(item, second)
    }
  }

  claim judge(service, blind_spots).verdict is not :live

  prove not launches.is_one_launch(settled)
}
