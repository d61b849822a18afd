// Judges a service by the facts about it. Each entry gets a finding, each finding points to a
// verdict, and the service gets the most troubling of those.
import ./facts { BlindSpot, Item, Number, Pid, Process, Service }

pub type Verdict = live | stale | inconsistent | unknown

pub type Finding =
  | owned
  | unused
  | open_but_unowned
  | held_by_other
  | unrecognized
  | unreadable(why: Text)
  | names_owner(Process)      // or a relative of an owner
  | names_bystander(Process)  // It's old enough to have written the file, but isn't tied to it.
  | names_newer(Process)      // The number has been reused.
  | names_unsupplied(Pid)
  | names_nobody(Pid)

pub data Evidence {
  finding: Finding,
  is_hidden: Bool,  // A blind spot could hide a use of the entry.
  points_to: Verdict,
}

// `evidence` has one element for each of the service's items, in the same order.
pub data Judgment { verdict: Verdict, evidence: List<Evidence> }

pub fn judge(service: Service, blind_spots: [BlindSpot]) -> Judgment {
  claim result.evidence.size == service.items.size

  // Nothing is stale while a supplied process couldn't be inspected.
  claim if result.verdict is :stale and not service.items.is_empty() {
    every spot in blind_spots { spot is not :uninspected(_, _) }
  }

  // Nothing is stale while it's seen in use, or while part of it is unexamined.
  claim if result.verdict is :stale {
    service.unexamined.is_empty()
      and every item in service.items { item.holders.is_empty() and not item.is_held_by_other }
  }

  // A number alone makes nothing live: a supplied process has to own one of the entries.
  claim if result.verdict is :live {
    any item in service.items {
      any holder in item.holders { holder.grip is :bound | :locked | :writing | :pipe_end }
    }
  }

  // Nothing is stale while the process that it names may still be running.
  claim if result.verdict is :stale {
    every item in service.items { not may_name_its_writer(item) }
  }

  owners = owners_of(service.items)
  has_owner = service.items.any(item => item.is_owned())
  evidence = service.items.map(item => {
    finding = examine(item, owners)
    is_hidden = blind_spots.any(spot => facts.hides(spot, item.entry.kind))
    Evidence { finding, is_hidden, points_to: weigh(finding, has_owner, is_hidden) }
  })

  Judgment { verdict: conclude(service, evidence), evidence }
}

spec fn may_name_its_writer(item: Item) -> Bool {
  match item.contents {
    :nothing => false
    :unrecognized | :unreadable(_) => true
    :number(number) => number.has_unsupplied_bearer or any process in number.bearers {
      not (process.started is some(start) and start > item.entry.modified + 2s)
    }
  }
}

// Returns each process that owns any of the items, once.
fn owners_of(items: [Item]) -> List<Process> {
  claim result.is_empty() or items.any(item => item.is_owned())

  var owners = List<Process>(), seen = Set<Pid>()
  for item in items {
    for holder in item.holders {
      if holder.grip.is_ownership and not seen.has(holder.process.pid) {
        seen.add(holder.process.pid)
        owners.push(holder.process)
      }
    }
  }

  owners
}

fn examine(item: Item, owners: [Process]) -> Finding {
  // Once the service has an owner, what matters most about a file is whom it names.
  if item.contents is :number(number) and not owners.is_empty() {
    return examine_number(item, number, owners)
  }

  if item.is_owned() { return :owned }
  if item.is_held_by_other { return :held_by_other }
  if not item.holders.is_empty() { return :open_but_unowned }
  match item.contents {
    :number(number) => examine_number(item, number, owners)
    :unrecognized => :unrecognized
    :unreadable(why) => :unreadable(why)
    :nothing => :unused
  }
}

fn examine_number(item: Item, number: Number, owners: [Process]) -> Finding {
  // Owning the file itself outweighs the times, which are off if the clock has been set since.
  writers = number.bearers.filter(process => {
    process.may_predate(item.entry.modified) or item.is_owned_by(process.pid)
  })

  owner = writers.first_where(writer => owners.any(each => each.is_related_to(writer)))
  if owner is some(process) { return :names_owner(process) }
  if number.has_unsupplied_bearer { return :names_unsupplied(number.pid) }
  if writers.first() is some(process) { return :names_bystander(process) }
  if number.bearers.first() is some(process) { return :names_newer(process) }
  :names_nobody(number.pid)
}

// `has_owner` is whether a supplied process owns any entry of the service.
table weigh(finding: Finding, has_owner: Bool, is_hidden: Bool) -> Verdict {
  :owned or :names_owner(_)           | true             | _     => :live
  :names_nobody(_) or :names_newer(_) | true             | _     => :inconsistent
  :unused or :names_bystander(_)      | true             | false => :inconsistent
  :unused or :names_nobody(_) or :names_newer(_) | false | false => :stale
  _                                   | _                | _     => :unknown
}

fn conclude(service: Service, evidence: [Evidence]) -> Verdict {
  if evidence.any(each => each.points_to is :inconsistent) { return :inconsistent }
  if not service.unexamined.is_empty() { return :unknown }
  if evidence.any(each => each.points_to is :unknown) { return :unknown }
  if evidence.any(each => each.points_to is :live) { :live } else { :stale }
}
